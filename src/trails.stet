// Finds the ways down from a recipe to the ingredients in it.
part proofs/trails

import ./cookbook { Cookbook, Food, Recipe }
import ./safety { is_inside }

// Each recipe uses the next, and the last one uses the ingredient.
pub data Trail { recipes: List<Size>, ingredient: Size }

spec fn has_line(recipes: [Recipe], recipe: Size, food: Food) -> Bool {
  recipe < recipes.size and any part in recipes[recipe].parts { part.food == food }
}

// Whether the chain starts at the top, and each of its recipes has a line for the next.
spec fn descends(recipes: [Recipe], top: Size, chain: [Size]) -> Bool {
  chain.size > 0
    and chain[0] == top
    and every step in 1..chain.size { has_line(recipes, chain[step - 1], :recipe(chain[step])) }
}

pub spec fn Trail.is_real(self, recipes: [Recipe], top: Size) -> Bool {
  descends(recipes, top, @recipes)
    and has_line(recipes, @recipes[@recipes.size - 1], :ingredient(@ingredient))
}

spec fn ends_at(chain: [Size], recipe: Size) -> Bool {
  chain.size > 0 and chain[chain.size - 1] == recipe
}

// Whether one of the trails ends where this ingredient goes into this recipe.
spec fn shows(trails: [Trail], recipe: Size, ingredient: Size) -> Bool {
  any trail in trails {
    trail.ingredient == ingredient and ends_at(trail.recipes, recipe)
  }
}

// Returns a trail to every place where an ingredient goes in, shortest first. A recipe that's
// reached in several ways is only followed once, since the ways can double at each level.
pub fn find(book: Cookbook, top: Size) -> List<Trail> {
  // **Real trails.** Each step of a trail is a line of a recipe.
  claim every trail in result { trail.is_real(book.recipes, top) }

  // **No trail is missing.** Wherever a way down from the recipe ends, so does a trail.
  claim every way: Trail {
    if way.is_real(book.recipes, top) {
      shows(result, way.recipes[way.recipes.size - 1], way.ingredient)
    }
  }

  // The trails lead to just the ingredients that decide whether the recipe is safe.
  claim every index: Size {
    is_inside(book.recipes, top, index) == any trail in result { trail.ingredient == index }
  }

  var trails = List<Trail>(), reached = Set.of([top]), waiting = Deque<List<Size>>()
  waiting.push_back([top])
  while waiting.pop_front() is some(chain) {
    invariant reached.has(top)
    invariant every trail in trails { trail.is_real(book.recipes, top) }
    invariant every next in waiting.items() { descends(book.recipes, top, next) }
    invariant every recipe in reached {
      is_followed(book.recipes, trails, reached, recipe)
        or any next in waiting.items() { ends_at(next, recipe) }
    }

    last = chain[chain.size - 1]
    var listed = Set<Size>()
    for at, part in book.recipes[last].parts {
      invariant reached.has(top)
      invariant every trail in trails { trail.is_real(book.recipes, top) }
      invariant every next in waiting.items() { descends(book.recipes, top, next) }
      invariant every recipe in reached {
        recipe == last
          or is_followed(book.recipes, trails, reached, recipe)
          or any next in waiting.items() { ends_at(next, recipe) }
      }

      invariant every index in listed { shows(trails, last, index) }
      invariant every done in book.recipes[last].parts[..at] {
        is_noted(trails, reached, last, done.food)
      }

      match part.food {
        :ingredient(index) => if listed.add(index) {
          trails.push(Trail { recipes: chain, ingredient: index })
        }
        :recipe(inner) => if reached.add(inner) { waiting.push_back(chain + [inner]) }
      }
    }
  }

  proof every_way_is_shown(book, trails, reached, top)
  trails
}

// As in "Pie > Sauce > Butter (Acme)".
pub fn Trail.describe(self, book: Cookbook) -> Text {
  ingredient = book.ingredients[@ingredient]
  recipes = @recipes.map(recipe => book.recipes[recipe].name).join(" > ")
  supplier = if ingredient.supplier.is_empty() { "" } else { " ({ingredient.supplier})" }
  "{recipes} > {ingredient.name}{supplier}"
}
