// For proofs only: once every recipe that was reached has been followed, no trail is missing.
part of trails

spec fn is_noted(trails: [Trail], reached: Set<Size>, recipe: Size, food: Food) -> Bool {
  match food {
    :ingredient(index) => shows(trails, recipe, index)
    :recipe(inner) => reached.has(inner)
  }
}

spec fn is_followed(recipes: [Recipe], trails: [Trail], reached: Set<Size>, recipe: Size) -> Bool {
  recipe < recipes.size
    and every part in recipes[recipe].parts { is_noted(trails, reached, recipe, part.food) }
}

proof fn every_way_is_shown(book: Cookbook, trails: [Trail], reached: Set<Size>, top: Size) {
  require reached.has(top),
    every each in reached { is_followed(book.recipes, trails, reached, each) }
  require every trail in trails { trail.is_real(book.recipes, top) }
  claim every way: Trail {
    if way.is_real(book.recipes, top) {
      shows(trails, way.recipes[way.recipes.size - 1], way.ingredient)
    }
  } by {
    chain_is_reached(book.recipes, trails, reached, top, way.recipes, way.recipes.size - 1)
  }

  claim every index: Size {
    if is_inside(book.recipes, top, index) {
      any trail in trails { trail.ingredient == index }
    }
  } by {
    inside_is_shown(book.recipes, trails, reached, top, index)
  }

  claim every trail in trails { is_inside(book.recipes, top, trail.ingredient) } by {
    real_is_inside(book, top, trail, 0)
  }
}

proof fn chain_is_reached(
  recipes: [Recipe],
  trails: [Trail],
  reached: Set<Size>,
  top: Size,
  chain: [Size],
  step: Int,
) {
  require every each in reached { is_followed(recipes, trails, reached, each) }
  require reached.has(top), descends(recipes, top, chain), 0 <= step < chain.size
  decreases step
  claim reached.has(chain[step])

  if step > 0 {
    chain_is_reached(recipes, trails, reached, top, chain, step - 1)
  }
}

proof fn inside_is_shown(
  recipes: [Recipe],
  trails: [Trail],
  reached: Set<Size>,
  recipe: Size,
  index: Size,
) {
  require every each in reached { is_followed(recipes, trails, reached, each) }
  decreases recipe
  claim if reached.has(recipe) and is_inside(recipes, recipe, index) {
    any trail in trails { trail.ingredient == index }
  }

  if recipe < recipes.size {
    prove every inner in 0..recipe {
      if reached.has(inner) and is_inside(recipes, inner, index) {
        any trail in trails { trail.ingredient == index }
      }
    } by {
      inside_is_shown(recipes, trails, reached, inner, index)
    }
  }
}

proof fn real_is_inside(book: Cookbook, top: Size, trail: Trail, step: Int) {
  require trail.is_real(book.recipes, top), 0 <= step < trail.recipes.size
  decreases trail.recipes.size - step
  claim is_inside(book.recipes, trail.recipes[step], trail.ingredient)

  if step + 1 < trail.recipes.size { real_is_inside(book, top, trail, step + 1) }
}
