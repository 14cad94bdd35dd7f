// Works out the money and the equipment time that a dish takes, along with the recipes inside it.
//
// Ingredients are scaled to the number of portions. Time isn't, since half a batch bakes as long as
// a whole one, so each batch that's begun takes its full time.
import ./cookbook { Cookbook }
import ./fraction { Fraction, Rate }
import ./pantry
import ./setup { Minutes, max_diners }

// Money is counted in cents, and the others in minutes.
pub type Resource = money | oven | stove

pub type Portions = Int where 0 <= it <= max_diners

// Something that's used in whole units, which are cents or batches, and what each unit takes.
pub data Charge { units_per_portion: Rate, each: Minutes }

pub data Demand { money: List<Charge>, oven: List<Charge>, stove: List<Charge> }

pub fn Demand.charges(self, resource: Resource) -> [Charge] {
  match resource {
    :money => @money
    :oven => @oven
    :stove => @stove
  }
}

spec fn charged(charge: Charge, portions: Int) -> Int {
  rate = charge.units_per_portion
  (rate.numerator * portions).ceil_div(rate.denominator) * charge.each
}

pub spec fn exact_need(demand: Demand, resource: Resource, portions: Int) -> Int {
  demand.charges(resource).sum(charge => charged(charge, portions))
}

pub proof fn more_never_needs_less(demand: Demand, resource: Resource, fewer: Int, more: Int) {
  require 0 <= fewer <= more
  claim exact_need(demand, resource, fewer) <= exact_need(demand, resource, more)
}

fn Charge.for_portions(self, portions: Portions) -> i128 {
  claim result == charged(self, portions)

  rate = @units_per_portion
  (i128(rate.numerator) * portions + rate.denominator - 1) / rate.denominator * @each
}

fn Demand.total(self, resource: Resource, portions: Portions) -> i128 {
  @charges(resource).sum(charge => charge.for_portions(portions))
}

// How much of the resource it takes to cook this many portions together.
pub fn Demand.need(self, resource: Resource, portions: Portions) -> Int {
  claim result == exact_need(self, resource, portions)

  Int(@total(resource, portions))  // `demand_of` has checked that this fits.
}

pub fn demand_of(book: Cookbook, dish: Size) -> Demand {
  top = book.recipes[dish]
  too_large = top.place.mistake("the quantities in [{top.name}] are too large to work with")
  var demand = Demand { money: [], oven: [], stove: [] }, cents = Fraction(0)

  // The thousandths of each recipe that go into one portion of the dish. Going backward means that
  // all the uses of a recipe have been added up by the time that it's reached.
  var wanted = Map.of_pairs([(dish, Fraction(1000))])
  for index in reverse 0..=dish {
    amount = wanted.swap_remove(index) else continue
    recipe = book.recipes[index]
    batches = amount.times(Fraction(1, recipe.makes.thousandths))
    units_per_portion = batches.to_rate() else fail too_large
    if recipe.oven > 0 {
      demand.oven.push(Charge { units_per_portion, each: recipe.oven })
    }

    if recipe.stove > 0 {
      demand.stove.push(Charge { units_per_portion, each: recipe.stove })
    }

    for part in recipe.parts {
      used = batches.times(Fraction(part.thousandths))
      match part.food {
        :ingredient(bought) =>
          cents = cents.plus(used.times(cents_per_thousandth(book.ingredients[bought])))
        :recipe(inner) => {
          edit total = wanted.get_or_insert(inner, Fraction(0))
          total = total.plus(used)
        }
      }
    }
  }

  demand.money.push(Charge { units_per_portion: cents.to_rate() else fail too_large, each: 1 })
  if Resource.all.any(resource => demand.total(resource, max_diners) > Int.max_value() / 2) {
    fail too_large
  }

  demand
}

// A price's units are hundredths of a cent.
fn cents_per_thousandth(ingredient: pantry.Ingredient) -> Fraction {
  Fraction(ingredient.price.units, 100 * ingredient.pack.thousandths)
}
