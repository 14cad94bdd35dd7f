// Decides which recipes are safe for diners who avoid some allergens.
import ./allergens { Allergen }
import ./cookbook { Cookbook, Food, Recipe }
import ./pantry { Ingredient }

// Whether the ingredient is somewhere in the recipe, at any depth.
pub spec fn is_inside(recipes: [Recipe], recipe: Int, ingredient: Int) -> Bool {
  decreases max(recipe, 0)

  0 <= recipe < recipes.size and any part in recipes[recipe].parts {
    match part.food {
      :ingredient(index) => index == ingredient
      :recipe(inner) => inner < recipe and is_inside(recipes, inner, ingredient)
    }
  }
}

// Whether the supplier has declared the ingredient, and without this allergen.
pub spec fn is_free_of(ingredient: Ingredient, allergen: Allergen) -> Bool {
  ingredient.label.contains is some(contains)
    and not contains.has(allergen)
    and not ingredient.label.may_contain.has(allergen)
}

pub spec fn is_safe(book: Cookbook, recipe: Int, avoids: [Allergen]) -> Bool {
  every index, ingredient in book.ingredients {
    if is_inside(book.recipes, recipe, index) {
      every allergen in avoids { is_free_of(ingredient, allergen) }
    }
  }
}

pub fn rules_out(ingredient: Ingredient, avoids: [Allergen]) -> Bool {
  claim result == any allergen in avoids { not is_free_of(ingredient, allergen) }

  contains = ingredient.label.contains else return not avoids.is_empty()
  avoids.any(allergen => contains.has(allergen) or ingredient.label.may_contain.has(allergen))
}

// Returns, for each recipe, whether it's safe for someone who avoids these allergens.
pub fn safe_recipes(book: Cookbook, avoids: [Allergen]) -> List<Bool> {
  claim result.size == book.recipes.size
  claim every at in 0..result.size { result[at] == is_safe(book, at, avoids) }

  var safe = List<Bool>()
  for recipe in book.recipes {
    safe.push(recipe.parts.all(part => match part.food {
      :ingredient(index) => not rules_out(book.ingredients[index], avoids)
      :recipe(inner) => safe[inner]
    }))
  }

  safe
}

// Whether each recipe in the chain has a line for the next, and the last has one for the
// ingredient.
pub spec fn leads_to(recipes: [Recipe], chain: [Size], ingredient: Size) -> Bool {
  if chain.is_empty() or chain[0] >= recipes.size { return false }
  if chain.size == 1 {
    return any part in recipes[chain[0]].parts { part.food == :ingredient(ingredient) }
  }

  (any part in recipes[chain[0]].parts { part.food == :recipe(chain[1]) })
    and leads_to(recipes, chain[1..], ingredient)
}

// The harm, stated without `is_safe`: follow any chain of recipes down from one that was passed as
// safe, and the ingredient at its end is declared, and has nothing that the diner avoids.
pub proof fn nothing_hides(book: Cookbook, avoids: [Allergen], chain: [Size], ingredient: Size) {
  require leads_to(book.recipes, chain, ingredient), ingredient < book.ingredients.size
  claim if safe_recipes(book, avoids)[chain[0]] and not avoids.is_empty() {
    label = book.ingredients[ingredient].label
    label.contains is some(contains)
      and every allergen in contains + label.may_contain { not avoids.has(allergen) }
  }
}
