import ./samples { cookbook_of, index_of, recipes_text }
import ./source

// Returns the cents, the oven minutes and the stove minutes.
fn needs(recipes: Str, name: Str, portions: Portions) -> List<Int> {
  book = cookbook_of(recipes)
  demand = demand_of(book, index_of(book, name))
  Resource.all.map(resource => demand.need(resource, portions))
}

// A batch of pie has 3.00 of butter, 0.10 of flour and 0.50 of celery. It takes one batch of sauce
// and a quarter of a batch of stock.
test "a dish's cost and time include the recipes inside it" {
  expect needs(recipes_text, "Pie", 0) == [0, 0, 0]
  expect needs(recipes_text, "Pie", 1) == [36, 40, 70]
  expect needs(recipes_text, "Pie", 10) == [360, 40, 70]
  expect needs(recipes_text, "Pie", 11) == [396, 80, 80]
  expect needs(recipes_text, "Pie", 40) == [1440, 160, 100]
  expect needs(recipes_text, "Pie", 41) == [1476, 200, 170]
}

test "a dish can be part of another" { expect needs(recipes_text, "Pilaf", 20) == [800, 0, 40] }

test "a recipe that's used twice is cooked once, and thirds add up exactly" {
  recipes = """
    [Top]
    makes: 3 portions
    - 1 l Base
    - 1 l Middle
    [Middle]
    makes: 1 l
    - 2 l Base
    [Base]
    makes: 1 l
    oven: 7
    - 1 each Celery
    """
  expect needs(recipes, "Top", 1) == [100, 7, 0]
  expect needs(recipes, "Top", 2) == [200, 14, 0]
}

test "part of a cent is rounded up, once for the whole dish" {
  recipes = "[Crumb]\nmakes: 1 portion\n- 1 g Flour\n- 1 g Rice"
  expect needs(recipes, "Crumb", 1)[0] == 1
  expect needs(recipes, "Crumb", 5)[0] == 2
  expect needs(recipes, "Crumb", 6)[0] == 3
}

// Three portions take 99.999% of 100.001% of a batch of the base.
test "a hair under one batch isn't rounded up to two" {
  recipes = """
    [Top]
    makes: 3 portions
    - 99.999 l Middle
    [Middle]
    makes: 100 l
    - 100.001 l Base
    [Base]
    makes: 100 l
    oven: 100
    - 1 each Celery
    """
  expect needs(recipes, "Top", 3) == [100, 100, 0]
  expect needs(recipes, "Top", 4) == [134, 200, 0]
  expect needs(recipes, "Top", 999_999) == [33_333_300, 33_333_300, 0]
}

test "quantities that would overflow are a mistake in the recipe" {
  top = "[Top]\nmakes: 1 portion\n- 1000000 l Base\n"
  base = each(
    "[Base]\nmakes: 0.001 ml\n- 1 g Rice",
    "[Base]\nmakes: 1 l\n- 1000000 kg Rice",
    "[Base]\nmakes: 1 ml\noven: 1000000\n- 0.001 g Flour",
  )
  expect needs(top + base, "Top", 1) fails source.Mistake {
    message: "the quantities in [Top] are too large to work with",
    ..,
  }
}

type Small = Int where 1 <= it <= 12

test "matches whole-number arithmetic" (
  serves: Small,
  liters: Small,
  makes: Small,
  heads: Small,
  portions: Small,
) {
  recipes = "[Top]\nmakes: {serves} portions\noven: 5\n- {liters} l Base\n"
    + "[Base]\nmakes: {makes} l\noven: 3\n- {heads} each Celery"
  cents = (100 * portions * liters * heads).ceil_div(serves * makes)
  minutes = 5 * portions.ceil_div(serves) + 3 * (portions * liters).ceil_div(serves * makes)
  expect needs(recipes, "Top", portions) == [cents, minutes, 0]
}
