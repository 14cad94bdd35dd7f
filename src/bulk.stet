// For proofs only: what a dish needs, stated from the recipes and prices in whole numbers.
//
// Picture a bulk order of the dish, for so many portions that it takes whole batches of each recipe
// and whole cents of each ingredient. A meal needs its share of that order, rounded up.
part proofs/bulk

import ./cookbook { Cookbook, Part }
import ./costing { Resource }

// 100 times the product of the first `count` packs' sizes, as prices are in hundredths of a cent.
spec fn pack_product(book: Cookbook, count: Int) -> Int {
  decreases max(count, 0)
  claim result > 0

  if not 0 < count <= book.ingredients.size { return 100 }
  pack_product(book, count - 1) * book.ingredients[count - 1].pack.thousandths
}

// The same for all the packs, times the yields of the first `count` recipes.
spec fn yield_product(book: Cookbook, count: Int) -> Int {
  decreases max(count, 0)
  claim result > 0

  if not 0 < count <= book.recipes.size { return pack_product(book, book.ingredients.size) }
  yield_product(book, count - 1) * book.recipes[count - 1].makes.thousandths
}

// The portions in the bulk order.
pub spec fn order_size(book: Cookbook, dish: Int) -> Int { yield_product(book, dish + 1) }

// The thousandths of the inner recipe that these lines call for.
pub spec fn called_for(parts: [Part], inner: Int) -> Int {
  claim result >= 0

  parts.sum(part => if part.food is :recipe(index) and index == inner {
    part.thousandths
  } else {
    0
  })
}

// The thousandths of a recipe that the order itself and the recipes from `outer` on call for.
pub spec fn wanted(book: Cookbook, dish: Int, recipe: Int, outer: Int) -> Int {
  decreases max(dish + 1 - outer, 0)
  claim result >= 0

  if not 0 <= outer <= dish < book.recipes.size {
    return if recipe == dish { 1000 * order_size(book, dish) } else { 0 }
  }

  outer_batches = wanted(book, dish, outer, outer + 1) / book.recipes[outer].makes.thousandths
  wanted(book, dish, recipe, outer + 1)
    + outer_batches * called_for(book.recipes[outer].parts, recipe)
}

// A recipe is only used by those that come after it.
pub spec fn batches(book: Cookbook, dish: Int, recipe: Int) -> Int {
  claim result >= 0

  if not 0 <= recipe < book.recipes.size { return 0 }
  wanted(book, dish, recipe, recipe + 1) / book.recipes[recipe].makes.thousandths
}

// What a line costs for this many batches. An inner recipe is paid for by its own lines.
pub spec fn line_cents(book: Cookbook, part: Part, count: Int) -> Int {
  claim if count >= 0 { result >= 0 }

  :ingredient(index) = part.food else return 0
  bought = book.ingredients.get(index) else return 0
  count * part.thousandths * bought.price.units / (100 * bought.pack.thousandths)
}

pub spec fn recipe_cents(book: Cookbook, dish: Int, recipe: Int) -> Int {
  claim result >= 0

  if not 0 <= recipe < book.recipes.size { return 0 }
  book.recipes[recipe].parts.sum(part => line_cents(book, part, batches(book, dish, recipe)))
}

// Each batch of the recipe that's begun for these portions takes its full time.
pub spec fn recipe_minutes(
  book: Cookbook,
  dish: Int,
  recipe: Int,
  resource: Resource,
  portions: Int,
) -> Int {
  if not 0 <= recipe < book.recipes.size { return 0 }
  begun = (batches(book, dish, recipe) * portions).ceil_div(order_size(book, dish))
  match resource {
    :money => 0
    :oven => begun * book.recipes[recipe].oven
    :stove => begun * book.recipes[recipe].stove
  }
}

// The cents or minutes that it takes to cook this many portions of the dish together.
pub spec fn need(book: Cookbook, dish: Int, resource: Resource, portions: Int) -> Int {
  opaque

  recipes = range_list(0, dish + 1)
  match resource {
    :money => (recipes.sum(recipe => recipe_cents(book, dish, recipe)) * portions).ceil_div(
      order_size(book, dish)
    )
    :oven | :stove => recipes.sum(recipe => recipe_minutes(book, dish, recipe, resource, portions))
  }
}

pub proof fn none_needs_nothing(book: Cookbook, dish: Int, resource: Resource) {
  claim need(book, dish, resource, 0) == 0
}

pub proof fn more_never_needs_less(
  book: Cookbook,
  dish: Int,
  resource: Resource,
  fewer: Int,
  more: Int,
) {
  require 0 <= fewer <= more
  claim need(book, dish, resource, fewer) <= need(book, dish, resource, more)

  prove every recipe in 0..dish + 1 {
    recipe_minutes(book, dish, recipe, resource, fewer)
      <= recipe_minutes(book, dish, recipe, resource, more)
  }
}

// No division in the bulk order is rounded. Its batches make just what's wanted of each recipe.
pub proof fn batches_are_whole(book: Cookbook, dish: Int, recipe: Int) {
  require 0 <= recipe <= dish < book.recipes.size
  claim batches(book, dish, recipe) * book.recipes[recipe].makes.thousandths
    == wanted(book, dish, recipe, recipe + 1)

  wanted_is_multiple(book, dish, recipe, recipe + 1)
}

// And its cents pay for just what's used of each ingredient.
pub proof fn cents_are_whole(book: Cookbook, dish: Int, recipe: Int, part: Part, index: Size) {
  require 0 <= recipe <= dish < book.recipes.size
  require part.food == :ingredient(index), index < book.ingredients.size
  claim line_cents(book, part, batches(book, dish, recipe))
      * (100 * book.ingredients[index].pack.thousandths)
    == batches(book, dish, recipe) * part.thousandths * book.ingredients[index].price.units

  bought = book.ingredients[index]
  count = batches(book, dish, recipe)
  wanted_is_multiple(book, dish, recipe, recipe + 1)
  divides_out(
    wanted(book, dish, recipe, recipe + 1),
    yield_product(book, recipe),
    book.recipes[recipe].makes.thousandths,
  )
  pack_divides_yields(book, index, recipe)
  multiple_of_multiple(count, yield_product(book, recipe), 100 * bought.pack.thousandths)
  multiples_add_up(0, count, part.thousandths * bought.price.units, 100 * bought.pack.thousandths)
}
