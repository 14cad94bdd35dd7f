// Finds the ways down from a recipe to the ingredients in it.
import ./cookbook { Cookbook }

// Each recipe uses the next, and the last one uses the ingredient.
pub data Trail { recipes: List<Size>, ingredient: Size }

// Returns a trail to every place where an ingredient goes in, shortest first. A recipe that's
// reached in several ways is only followed once, since the ways can double at each level.
pub fn find(book: Cookbook, top: Size) -> List<Trail> {
  var trails = List<Trail>(), reached = Set.of([top]), waiting = Deque<List<Size>>()
  waiting.push_back([top])
  while waiting.pop_front() is some(chain) {
    var listed = Set<Size>()
    for part in book.recipes[chain[chain.size - 1]].parts {
      match part.food {
        :ingredient(index) => if listed.add(index) {
          trails.push(Trail { recipes: chain, ingredient: index })
        }
        :recipe(inner) => if reached.add(inner) { waiting.push_back(chain + [inner]) }
      }
    }
  }

  trails
}

// As in "Pie > Sauce > Butter (Acme)".
pub fn Trail.describe(self, book: Cookbook) -> Text {
  ingredient = book.ingredients[@ingredient]
  recipes = @recipes.map(recipe => book.recipes[recipe].name).join(" > ")
  supplier = if ingredient.supplier.is_empty() { "" } else { " ({ingredient.supplier})" }
  "{recipes} > {ingredient.name}{supplier}"
}
