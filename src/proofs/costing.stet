// For proofs only: `demand_of` keeps its totals at one portion's share of the bulk order.
part of costing

// Whether the amount is one portion's share of what the bulk order takes. None stands for zero.
spec fn is_share(book: Cookbook, dish: Int, amount: Fraction?, in_bulk: Int) -> Bool {
  if amount is some(share) {
    share.equals(in_bulk, bulk.order_size(book, dish))
  } else {
    in_bulk == 0
  }
}

// These three describe the totals once the recipes from `first` on have been added.
spec fn are_wanted(book: Cookbook, dish: Int, first: Int, wanted: Map<Size, Fraction>) -> Bool {
  every inner in 0..first {
    is_share(book, dish, wanted.get(inner), bulk.wanted(book, dish, inner, first))
  }
}

spec fn cents_from(book: Cookbook, dish: Int, first: Int) -> Int {
  range_list(first, dish + 1).sum(recipe => bulk.recipe_cents(book, dish, recipe))
}

spec fn are_timed(
  book: Cookbook,
  dish: Int,
  first: Int,
  resource: Resource,
  charges: [Charge],
) -> Bool {
  every portions in 0..=max_diners {
    charges.sum(charge => charged(charge, portions)) == range_list(first, dish + 1)
      .sum(recipe => bulk.recipe_minutes(book, dish, recipe, resource, portions))
  }
}

// These two describe them partway through a recipe, before its line `at`.
spec fn wanted_so_far(book: Cookbook, dish: Int, index: Int, at: Int, inner: Int) -> Int {
  require 0 <= index < book.recipes.size, 0 <= at <= book.recipes[index].parts.size

  bulk.wanted(book, dish, inner, index + 1)
    + bulk.batches(book, dish, index) * bulk.called_for(book.recipes[index].parts[..at], inner)
}

spec fn cents_so_far(book: Cookbook, dish: Int, index: Int, at: Int) -> Int {
  require 0 <= index < book.recipes.size, 0 <= at <= book.recipes[index].parts.size

  cents_from(book, dish, index + 1) + book.recipes[index].parts[..at].sum(
    part => bulk.line_cents(book, part, bulk.batches(book, dish, index))
  )
}

proof fn unwanted_adds_nothing(book: Cookbook, dish: Int, index: Int) {
  require 0 <= index <= dish < book.recipes.size

  spec is_unwanted = bulk.wanted(book, dish, index, index + 1) == 0
  claim if is_unwanted {
    cents_from(book, dish, index) == cents_from(book, dish, index + 1)
  }

  claim if is_unwanted {
    every inner in 0..index {
      bulk.wanted(book, dish, inner, index) == bulk.wanted(book, dish, inner, index + 1)
    }
  }

  claim if is_unwanted {
    every resource: Resource {
      every portions in 0..=max_diners {
        bulk.recipe_minutes(book, dish, index, resource, portions) == 0
      }
    }
  }
}

proof fn batches_are_true(book: Cookbook, dish: Int, index: Int, amount: Fraction) {
  require 0 <= index <= dish < book.recipes.size
  require is_share(book, dish, amount, bulk.wanted(book, dish, index, index + 1))

  spec makes = book.recipes[index].makes.thousandths
  claim if Fraction(1, makes) returns factor and amount.times(factor) returns batches {
    is_share(book, dish, batches, bulk.batches(book, dish, index))
  }

  bulk.batches_are_whole(book, dish, index)
  (wanted, count) = (bulk.wanted(book, dish, index, index + 1), bulk.batches(book, dish, index))
  fraction.product_equals(amount, wanted, 1, makes, count, bulk.order_size(book, dish))
}

spec fn with_charge(charges: [Charge], units_per_portion: Rate, each: Minutes) -> [Charge] {
  if each > 0 { charges + [Charge { units_per_portion, each }] } else { charges }
}

proof fn time_is_added(
  book: Cookbook,
  dish: Int,
  index: Int,
  demand: Demand,
  batches: Fraction,
  rate: Rate,
) {
  require 0 <= index <= dish < book.recipes.size
  require are_timed(book, dish, index + 1, :oven, demand.oven)
  require are_timed(book, dish, index + 1, :stove, demand.stove)
  require is_share(book, dish, batches, bulk.batches(book, dish, index))
  require rate.rounds_like(batches.top(), batches.bottom())

  spec recipe = book.recipes[index]
  claim are_timed(book, dish, index, :oven, with_charge(demand.oven, rate, recipe.oven))
  claim are_timed(book, dish, index, :stove, with_charge(demand.stove, rate, recipe.stove))

  count = bulk.batches(book, dish, index)
  fraction.equals_round_alike(batches, rate, count, bulk.order_size(book, dish))
}

proof fn line_is_added(book: Cookbook, dish: Int, index: Int, at: Int, batches: Fraction) {
  require 0 <= index <= dish < book.recipes.size, 0 <= at < book.recipes[index].parts.size
  require is_share(book, dish, batches, bulk.batches(book, dish, index))

  spec part = book.recipes[index].parts[at]
  spec used = bulk.batches(book, dish, index) * part.thousandths
  claim if part.food is :recipe(inner) { inner < index }
  claim if Fraction(part.thousandths) returns factor and batches.times(factor) returns share {
    is_share(book, dish, share, used)
  }

  claim every inner in 0..index {
    wanted_so_far(book, dish, index, at + 1, inner)
      == wanted_so_far(book, dish, index, at, inner)
        + if part.food is :recipe(named) and named == inner { used } else { 0 }
  }

  count = bulk.batches(book, dish, index)
  fraction.product_equals(batches, count, part.thousandths, 1, used, bulk.order_size(book, dish))
}

proof fn cost_is_added(
  book: Cookbook,
  dish: Int,
  index: Int,
  at: Int,
  bought: Size,
  used: Fraction,
  cents: Fraction,
) {
  require 0 <= index <= dish < book.recipes.size, 0 <= at < book.recipes[index].parts.size

  spec part = book.recipes[index].parts[at]
  spec count = bulk.batches(book, dish, index)

  require part.food == :ingredient(bought), bought < book.ingredients.size
  require is_share(book, dish, used, count * part.thousandths)
  require is_share(book, dish, cents, cents_so_far(book, dish, index, at))

  claim if cents_per_thousandth(book.ingredients[bought]) returns price
      and used.times(price) returns share
      and cents.plus(share) returns total {
    is_share(book, dish, total, cents_so_far(book, dish, index, at + 1))
  }

  (ingredient, whole) = (book.ingredients[bought], bulk.order_size(book, dish))
  cost = bulk.line_cents(book, part, count)
  bulk.cents_are_whole(book, dish, index, part, bought)
  fraction.product_equals(
    used,
    count * part.thousandths,
    ingredient.price.units,
    100 * ingredient.pack.thousandths,
    cost,
    whole,
  )
  if cents_per_thousandth(ingredient) returns price and used.times(price) returns share {
    fraction.sum_equals(cents, share, cents_so_far(book, dish, index, at), cost, whole)
  }
}
