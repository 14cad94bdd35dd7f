// Works out the money and the equipment time that a dish takes, along with the recipes inside it.
//
// Ingredients are scaled to the number of portions. Time isn't, since half a batch bakes as long as
// a whole one, so each batch that's begun takes its full time.
part proofs/costing

import ./bulk
import ./cookbook { Cookbook, Part }
import ./fraction { Fraction, Rate }
import ./pantry
import ./setup { Minutes, max_diners }

// Money is counted in cents, and the others in minutes.
pub type Resource = money | oven | stove

pub type Portions = Int where 0 <= it <= max_diners

// Something that's used in whole units, which are cents or batches, and what each unit takes.
pub data Charge { units_per_portion: Rate, each: Minutes }

pub data Demand { money: List<Charge>, oven: List<Charge>, stove: List<Charge> }

pub fn Demand.charges(self, resource: Resource) -> [Charge] {
  match resource {
    :money => @money
    :oven => @oven
    :stove => @stove
  }
}

spec fn charged(charge: Charge, portions: Int) -> Int {
  rate = charge.units_per_portion
  (rate.numerator * portions).ceil_div(rate.denominator) * charge.each
}

spec fn exact_need(demand: Demand, resource: Resource, portions: Int) -> Int {
  demand.charges(resource).sum(charge => charged(charge, portions))
}

fn Charge.for_portions(self, portions: Portions) -> i128 {
  claim result == charged(self, portions)

  rate = @units_per_portion
  (i128(rate.numerator) * portions + rate.denominator - 1) / rate.denominator * @each
}

fn Demand.total(self, resource: Resource, portions: Portions) -> i128 {
  @charges(resource).sum(charge => charge.for_portions(portions))
}

// How much of the resource it takes to cook this many portions together.
pub fn Demand.need(self, resource: Resource, portions: Portions) -> Int {
  claim result == exact_need(self, resource, portions)

  Int(@total(resource, portions))  // `demand_of` has checked that this fits.
}

// Whether the demand gives just what the recipes and prices call for, for any number of portions.
pub spec fn Demand.is_true_of(self, book: Cookbook, dish: Int) -> Bool {
  opaque

  every resource: Resource {
    every portions in 0..=max_diners {
      exact_need(self, resource, portions) == bulk.need(book, dish, resource, portions)
    }
  }
}

pub fn demand_of(book: Cookbook, dish: Size) -> Demand {
  // **True costs.** Nothing is over or under by a cent or a minute.
  claim if succeeds { result.is_true_of(book, dish) }

  top = book.recipes[dish]
  too_large = top.place.mistake("the quantities in [{top.name}] are too large to work with")
  var demand = Demand { money: [], oven: [], stove: [] }, cents = Fraction(0)

  // The thousandths of each recipe that go into one portion of the dish. Going backward means that
  // all the uses of a recipe have been added up by the time that it's reached.
  var wanted = Map.of_pairs([(dish, Fraction(1000))])
  spec order_size = bulk.order_size(book, dish)
  for index in reverse 0..dish + 1 {
    // Each total is a portion's share of the bulk order, for the recipes that are done.
    invariant are_wanted(book, dish, index, wanted)
    invariant cents.equals(cents_from(book, dish, index), order_size)
    invariant are_timed(book, dish, index, :oven, demand.oven)
    invariant are_timed(book, dish, index, :stove, demand.stove)

    proof unwanted_adds_nothing(book, dish, index)
    amount = wanted.swap_remove(index) else continue
    recipe = book.recipes[index]
    batches = amount.times(Fraction(1, recipe.makes.thousandths))
    proof batches_are_true(book, dish, index, amount)
    units_per_portion = batches.to_rate() else fail too_large
    proof time_is_added(book, dish, index, demand, batches, units_per_portion)
    if recipe.oven > 0 {
      demand.oven.push(Charge { units_per_portion, each: recipe.oven })
    }

    if recipe.stove > 0 {
      demand.stove.push(Charge { units_per_portion, each: recipe.stove })
    }

    spec count = bulk.batches(book, dish, index)
    for at, part in recipe.parts {
      invariant every inner in 0..index {
        is_share(book, dish, wanted.get(inner), wanted_so_far(book, dish, index, at, inner))
      }

      invariant cents.equals(cents_so_far(book, dish, index, at), order_size)

      used = batches.times(Fraction(part.thousandths))
      proof line_is_added(book, dish, index, at, batches)
      match part.food {
        :ingredient(bought) => {
          proof cost_is_added(book, dish, index, at, bought, used, cents)
          cents = cents.plus(used.times(cents_per_thousandth(book.ingredients[bought])))
        }
        :recipe(inner) => {
          edit total = wanted.get_or_insert(inner, Fraction(0))
          spec before = wanted_so_far(book, dish, index, at, inner)
          proof fraction.sum_equals(total, used, before, count * part.thousandths, order_size)
          total = total.plus(used)
        }
      }
    }
  }

  cents_per_portion = cents.to_rate() else fail too_large
  proof fraction.equals_round_alike(cents, cents_per_portion, cents_from(book, dish, 0), order_size)
  demand.money.push(Charge { units_per_portion: cents_per_portion, each: 1 })
  if Resource.all.any(resource => demand.total(resource, max_diners) > Int.max_value() / 2) {
    fail too_large
  }

  demand
}

// A price's units are hundredths of a cent.
fn cents_per_thousandth(ingredient: pantry.Ingredient) -> Fraction {
  Fraction(ingredient.price.units, 100 * ingredient.pack.thousandths)
}
