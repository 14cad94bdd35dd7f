// Tries the planner on small random kitchens, from the files' text to the rotation, and judges it
// by a slow model that's written from the spec and shares no code with it.
import random { Rng }
import ./gap_report
import ./kitchen
import ./search

const allergen_names = ["milk", "egg"]
const food_count = 4
const recipe_count = 5
const first_dish = 2  // The recipes before this one only go into others.
const group_count = 3
const meal_count = 2

type Label = undeclared | clean | contains(Size) | may_contain(Size)
data Food { cents: Int, label: Label }

// A batch makes two portions, from one of each of its foods and one portion of each inner recipe.
data Recipe { foods: List<Size>, inner: List<Size>, meals: List<Size>, minutes: [Int; 2] }
data Group { diners: Int, avoids: List<Size> }

// There are two days, each with its oven and stove minutes.
data World {
  foods: List<Food>,
  recipes: List<Recipe>,
  groups: List<Group>,
  days: List<[Int; 2]>,
  budget: Int,
}

// A day's dishes, by meal and then by group.
type DayPlan = List<Size?>

fn some_of(count: Int, chance: F64, edit rng: Rng) -> List<Size> {
  var chosen = List<Size>()
  for number in 0..count {
    if rng.chance(chance) { chosen.push(number) }
  }

  chosen
}

fn random_world(seed: Int) -> World {
  var rng = random.new(seed)
  foods = List.filled_by(food_count, _ => {
    label: Label = match rng.below(8) {
      0 => :undeclared
      1 => :contains(rng.below(2))
      2 => :may_contain(rng.below(2))
      else => :clean
    }

    Food { cents: rng.below(40), label }
  })

  recipes = List.filled_by(recipe_count, index => Recipe {
    foods: [rng.below(food_count)],
    inner: some_of(index, 0.3, edit rng),
    meals: if index < first_dish {
      []
    } else {
      [rng.below(meal_count)] + some_of(meal_count, 0.6, edit rng)
    },
    minutes: [5 * rng.below(3), 5 * rng.below(3)],
  })

  groups = List.filled_by(group_count, _ => Group {
    diners: 1 + rng.below(4),
    avoids: some_of(2, 0.35, edit rng),
  })

  days = List.filled_by(2, _ => [5 * rng.below(20), 5 * rng.below(20)])
  World { foods, recipes, groups, days, budget: rng.below(700) }
}

fn cents_text(cents: Int) -> Text { "{cents / 100}.{(cents % 100).zero_pad(2)}" }

fn World.files(self) -> kitchen.Files {
  var settings = "[rotation]\nweeks: 1\nmeals: m0, m1\nbudget: {cents_text(@budget)}\n[allergens]\n- milk\n- egg\n"
  for index, day in ["Monday", "Thursday"] {
    settings.add("[{day}]\noven: {@days[index][0]}\nstove: {@days[index][1]}\n")
  }

  for index, group in @groups {
    avoided = if group.avoids.is_empty() {
      "nothing"
    } else {
      group.avoids.map(a => allergen_names[a]).join(",")
    }

    settings.add("[group G{index}]\ndiners: {group.diners}\navoids: {avoided}\n")
  }

  var prices = "ingredient,supplier,pack,price\n"
  var declarations = "ingredient,supplier,contains,may contain\n"
  for index, food in @foods {
    prices.add("F{index},S,1 each,{cents_text(food.cents)}\n")
    declarations.add(match food.label {
      :undeclared => ""
      :clean => "F{index},S,none,\n"
      :contains(allergen) => "F{index},S,{allergen_names[allergen]},\n"
      :may_contain(allergen) => "F{index},S,none,{allergen_names[allergen]}\n"
    })
  }

  var recipes = ""
  for index, recipe in reverse @recipes {
    recipes.add(
      "[{index}]\nmakes: 2 portions\noven: {recipe.minutes[0]}\nstove: {recipe.minutes[1]}\n"
    )
    if not recipe.meals.is_empty() {
      recipes.add("meals: {recipe.meals.map(meal => "m{meal}").join(",")}\n")
    }

    for food in recipe.foods { recipes.add("- 1 each F{food}\n") }
    for inner in recipe.inner { recipes.add("- 1 portion {inner}\n") }
  }

  kitchen.Files { kitchen: settings, recipes, prices, declarations }
}

fn World.harms(self, recipe: Size, group: Group) -> Bool {
  @recipes[recipe].inner.any(inner => @harms(inner, group))
    or @recipes[recipe].foods.any(food => match @foods[food].label {
      :undeclared => not group.avoids.is_empty()
      :clean => false
      :contains(allergen) | :may_contain(allergen) => group.avoids.has(allergen)
    })
}

// Amounts are in 32nds, which five levels of halving leave whole.
fn World.add_batches(self, recipe: Size, portions: Int, edit batches: List<Int>) {
  batches[recipe] += portions / 2
  for inner in @recipes[recipe].inner { @add_batches(inner, portions / 2, edit batches) }
}

// Returns the day's cost, or none if it breaks a rule about safety, meals or equipment.
fn World.judge(self, day: Size, plan: DayPlan) -> Int? {
  var cents = 0, minutes = [0, 0]
  for meal in 0..meal_count {
    for dish in first_dish..recipe_count {
      var batches = List.filled(recipe_count, 0)
      for index, group in @groups {
        if plan[meal * group_count + index] != dish { continue }
        if @harms(dish, group) or not @recipes[dish].meals.has(meal) { return none }
        @add_batches(dish, 32 * group.diners, edit batches)
      }

      var cost = 0
      for index, recipe in @recipes {
        cost += batches[index] * recipe.foods.sum(food => @foods[food].cents)
        for kind in 0..2 {
          minutes[kind] += batches[index].ceil_div(32) * recipe.minutes[kind]
        }
      }

      cents += cost.ceil_div(32)
    }
  }

  if minutes[0] <= @days[day][0] and minutes[1] <= @days[day][1] { cents } else { none }
}

fn World.cost_if_allowed(self, plans: [DayPlan]) -> Int? {
  cents = (try @judge(0, plans[0])) + (try @judge(1, plans[1]))
  if cents <= @budget { cents } else { none }
}

fn World.missed(self, plan: DayPlan) -> Int {
  var portions = 0
  for at, dish in plan {
    if dish is none { portions += @groups[at % group_count].diners }
  }

  portions
}

// Tries every plan for the day, and returns the lowest cost for each number of missed portions.
fn World.cheapest(self, day: Size) -> Map<Int, Int> {
  var lowest = Map<Int, Int>()
  choices = recipe_count - first_dish + 1
  for code in 0..choices.pow(meal_count * group_count) {
    plan: DayPlan = List.filled_by(meal_count * group_count, at => {
      digit = code / choices.pow(at) % choices
      if digit == 0 { none } else { Size.of(first_dish + digit - 1) }
    })

    cents = @judge(day, plan) else continue
    edit least = lowest.get_or_insert(@missed(plan), cents)
    least = min(least, cents)
  }

  lowest
}

data Outcome { plans: List<DayPlan>, spent: Int, explanation: List<Text> }

fn run_planner(world: World, rounds_per_meal: Int) -> Outcome {
  known = kitchen.load(world.files())
  menu = search.plan(known, 1, rounds_per_meal)
  plans = menu.days.map(day => day.meals.flatten()
    .map(dish => { Size.of(try known.dish_name(try dish).to_int()) }))

  Outcome { plans, spent: menu.spent, explanation: gap_report.lines(menu) }
}

type Rounds = Int where 0 <= it <= 30

test "however long it searches, the plan keeps every rule and has no needless gap" (
  seed: u32,
  rounds: Rounds,
) {
  world = random_world(seed)
  outcome = run_planner(world, rounds)
  expect world.cost_if_allowed(outcome.plans) == outcome.spent

  for day, plan in outcome.plans {
    for at, served in plan {
      if served is not none { continue }
      heading = "No m{at / group_count} for G{at % group_count} on"
      expect outcome.explanation.any(line => line.starts_with(heading))
      for dish in first_dish..recipe_count {
        var fuller = copy outcome.plans
        fuller[day][at] = dish
        expect world.cost_if_allowed(fuller) is none
      }
    }
  }

  // Each line that introduces reasons is followed by at least one.
  for at, line in outcome.explanation {
    if line.ends_with(":") or line.ends_with("the menu.") {
      expect outcome.explanation[at + 1].starts_with("    ")
    }
  }
}

// The search doesn't promise the best plan, so this is a fixed set of kitchens on which it finds
// it.
test "serves as many portions as trying every plan does" {
  world = random_world(each(0..150))
  var fewest = Int.max_value()
  second_day = world.cheapest(1)
  for missed, cents in world.cheapest(0) {
    for also_missed, more_cents in second_day {
      if cents + more_cents <= world.budget { fewest = min(fewest, missed + also_missed) }
    }
  }

  expect run_planner(world, search.usual_rounds_per_meal).plans.sum(plan => world.missed(plan))
    == fewest
}
