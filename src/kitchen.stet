// Everything that's known about a kitchen, put together from its four files.
import ./bulk
import ./cookbook { Cookbook }
import ./costing { Demand, Portions, Resource }
import ./pantry
import ./safety
import ./setup { Setup }
import ./source { Mistake }

pub data Files { kitchen: Text, recipes: Text, prices: Text, declarations: Text }

// A recipe that can be served at a meal.
pub data Dish { recipe: Size, demand: Demand }

pub type Kitchen {
  pub readonly setup: Setup,
  pub readonly book: Cookbook,
  pub readonly dishes: List<Dish>,     // in order of their names
  pub readonly unused: List<Mistake>,  // entries in the files that have no effect
  safe: List<List<Bool>>,              // by group, and then by recipe
}
  claim @safe.size == @setup.groups.size
  claim every group, row in @safe {
    row.size == @book.recipes.size and every recipe in 0..row.size {
      row[recipe] == safety.is_safe(@book, recipe, @setup.groups[group].avoids)
    }
  }
  claim every dish in @dishes { dish.demand.is_true_of(@book, dish.recipe) }

  // **No dish is overlooked.** The dishes are just the recipes that have meals.
  claim lists_every_dish(@book, @dishes)

spec fn lists_every_dish(book: Cookbook, dishes: [Dish]) -> Bool {
  every index, recipe in book.recipes {
    (recipe.meals.size > 0) == any dish in dishes { dish.recipe == index }
  }
}

pub fn load(files: Files) -> Kitchen {
  settings = setup.parse(files.kitchen)
  supplies = pantry.parse(files.prices, files.declarations, settings.allergens)
  book = cookbook.parse(files.recipes, supplies.ingredients, settings.meals)
  safe = settings.groups.map(group => safety.safe_recipes(book, group.avoids))
  unused = supplies.unused_rows + book.unused_recipes()
  Kitchen { setup: settings, book, dishes: dishes_in(book), unused, safe }
}

fn dishes_in(book: Cookbook) -> List<Dish> {
  claim if succeeds {
    every dish in result { dish.demand.is_true_of(book, dish.recipe) }
  }

  claim if succeeds { lists_every_dish(book, result) }

  var dishes = List<Dish>()
  for index, recipe in book.recipes {
    if recipe.meals.is_empty() { continue }
    dishes.push(Dish { recipe: index, demand: costing.demand_of(book, index) })
  }

  dishes.sort_by(dish => book.recipes[dish.recipe].name[..])
  dishes
}

pub fn Kitchen.is_safe(self, recipe: Size, group: Size) -> Bool {
  claim result == safety.is_safe(@book, recipe, @setup.groups[group].avoids)

  @safe[group][recipe]
}

// How much of the resource it takes to cook this many portions of the dish together.
pub fn Kitchen.need(self, dish: Size, resource: Resource, portions: Portions) -> Int {
  claim result == bulk.need(@book, @dishes[dish].recipe, resource, portions)

  @dishes[dish].demand.need(resource, portions)
}

pub fn Kitchen.is_for_meal(self, dish: Size, meal: Size) -> Bool {
  @book.recipes[@dishes[dish].recipe].meals.has(meal)
}

pub fn Kitchen.dish_name(self, dish: Size) -> Str { @book.recipes[@dishes[dish].recipe].name }

// The dishes that a group could have at a meal, if there were no limits.
pub fn Kitchen.safe_dishes(self, meal: Size, group: Size) -> List<Size> {
  claim every index, dish in @dishes {
    result.has(index) == (@is_for_meal(index, meal) and @is_safe(dish.recipe, group))
  }

  var found = List<Size>()
  for index, dish in @dishes {
    if @is_for_meal(index, meal) and @is_safe(dish.recipe, group) { found.push(index) }
  }

  found
}
