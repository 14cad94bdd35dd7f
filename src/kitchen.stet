// Everything that's known about a kitchen, put together from its four files.
import ./cookbook { Cookbook }
import ./pantry
import ./safety
import ./setup { Setup }

pub data Files { kitchen: Text, recipes: Text, prices: Text, declarations: Text }

pub type Kitchen {
  pub readonly setup: Setup,
  pub readonly book: Cookbook,
  safe: List<List<Bool>>,  // by group, and then by recipe
}
  claim @safe.size == @setup.groups.size
  claim every group, row in @safe {
    row.size == @book.recipes.size and every recipe in 0..row.size {
      row[recipe] == safety.is_safe(@book, recipe, @setup.groups[group].avoids)
    }
  }

pub fn load(files: Files) -> Kitchen {
  settings = setup.parse(files.kitchen)
  ingredients = pantry.parse(files.prices, files.declarations, settings.allergens)
  book = cookbook.parse(files.recipes, ingredients, settings.meals)
  safe = settings.groups.map(group => safety.safe_recipes(book, group.avoids))
  Kitchen { setup: settings, book, safe }
}

pub fn Kitchen.is_safe(self, recipe: Size, group: Size) -> Bool {
  claim result == safety.is_safe(@book, recipe, @setup.groups[group].avoids)

  @safe[group][recipe]
}
