// Tries the planner on small random kitchens, from the files' text to the rotation, and judges it
// by a slow model that's written from the spec and shares no code with it.
import big { Integer }
import ./costing { Resource }
import ./gap_report
import ./kitchen
import ./rotation { Rotation }
import ./search
import ./world_files { files_of }
import ./worlds { Food, Group, Word, World, small_world, varied_world }

// The allergens that some words stand for, in the order that they're first mentioned.
pub fn meanings(words: [Word]) -> List<Text> {
  Set.of(words.flat_map(word => word.means.split(',').map(name => "{name}"))).keys()
}

// What the food contains and what it may contain, or none if it's undeclared.
pub fn declared(food: Food) -> (List<Text>, List<Text>)? {
  label = try food.label
  var words = copy try label.contains
  if food.named_as is some(word) { words.push(word) }
  (meanings(words), meanings(label.may_contain))
}

fn food_harms(food: Food, group: Group) -> Bool {
  (contains, may_contain) = declared(food) else return not group.avoids.is_empty()
  meanings(group.avoids).any(allergen => (contains + may_contain).has(allergen))
}

pub fn harms(world: World, recipe: Size, group: Group) -> Bool {
  world.recipes[recipe].inner.any(line => harms(world, line.of, group))
    or world.recipes[recipe].foods.any(line => food_harms(world.foods[line.of], group))
}

// An exact number, which is never reduced.
data Ratio { top: Integer, bottom: Integer }

fn whole(number: Int) -> Ratio {
  Ratio { top: Integer.from_int(number), bottom: Integer.from_int(1) }
}

fn Ratio.scaled(self, times: Int, over: Int) -> Ratio {
  Ratio { top: @top.mul_int(times), bottom: @bottom.mul_int(over) }
}

fn Ratio.plus(self, other: Ratio) -> Ratio {
  Ratio {
    top: @top.mul(other.bottom).add(other.top.mul(@bottom)),
    bottom: @bottom.mul(other.bottom),
  }
}

fn Ratio.rounded_up(self) -> Int {
  @top.div_rounded(@bottom, :ceiling)?.to_int() else panic("the random kitchens are small")
}

// Goes down every line to make this much of the recipe. Counts the batches, and returns the cents.
fn cook(world: World, index: Size, thousandths: Ratio, edit batches: List<Ratio>) -> Ratio {
  recipe = world.recipes[index]
  share = thousandths.scaled(1, recipe.makes.thousandths)
  batches[index] = batches[index].plus(share)

  var cents = whole(0)
  for line in recipe.foods {
    food = world.foods[line.of]
    packs = share.scaled(line.amount.thousandths, food.pack.thousandths)
    cents = cents.plus(packs.scaled(food.price, 100))
  }

  for line in recipe.inner {
    cents = cents.plus(cook(world, line.of, share.scaled(line.amount.thousandths, 1), edit batches))
  }

  cents
}

// Cents, oven minutes and stove minutes.
pub type Needs = [Int; 3]

fn needs_of(world: World, dish: Size, portions: Int) -> Needs {
  var batches = List.filled(world.recipes.size, whole(0))
  var needs = [cook(world, dish, whole(1000 * portions), edit batches).rounded_up(), 0, 0]
  for index, recipe in world.recipes {
    for kind in 0..2 {
      needs[1 + kind] += batches[index].rounded_up() * recipe.minutes[kind]
    }
  }

  needs
}

// A world, with what each recipe needs for each number of portions, and which groups it would harm.
pub data Model { world: World, needs: List<List<Needs>>, harmed: List<List<Bool>> }

pub fn Model.new(world: World) -> Model {
  diners = world.groups.sum(group => group.diners)
  needs = List.filled_by(world.recipes.size, dish => {
    List.filled_by(diners + 1, portions => needs_of(world, dish, portions))
  })

  harmed =
    List.filled_by(world.recipes.size, dish => world.groups.map(group => harms(world, dish, group)))
  Model { world, needs, harmed }
}

// A day's recipes, by meal and then by group.
pub type DayPlan = List<Size?>

// Returns what the day uses, or none if it has a dish that's unsafe or at the wrong meal.
pub fn Model.day_needs(self, plan: DayPlan) -> Needs? {
  var total = [0, 0, 0]
  for meal in 0..@world.meal_count {
    for dish, recipe in @world.recipes {
      var portions = 0
      for index, group in @world.groups {
        if plan[meal * @world.groups.size + index] != dish { continue }
        if @harmed[dish][index] or not recipe.meals.has(meal) { return none }
        portions += group.diners
      }

      for kind in 0..3 { total[kind] += @needs[dish][portions][kind] }
    }
  }

  total
}

// Returns the day's cost, or none if it breaks a rule about safety, meals or equipment.
fn Model.judge(self, day: Size, plan: DayPlan) -> Int? {
  [cents, oven, stove] = try @day_needs(plan)
  minutes = @world.workday(day).minutes
  if oven <= minutes[0] and stove <= minutes[1] { cents } else { none }
}

pub fn Model.cost_if_allowed(self, plans: [DayPlan]) -> Int? {
  var cents = 0
  for day, plan in plans { cents += try @judge(day, plan) }
  if cents <= @world.budget { cents } else { none }
}

fn Model.group_at(self, at: Size) -> Group { @world.groups[at % @world.groups.size] }
pub fn Model.is_allergic(self, at: Size) -> Bool { not @group_at(at).avoids.is_empty() }

// The plans with a gap in place of each dish that doesn't stay, by its day and its position.
pub fn only(plans: [DayPlan], stays: fn(Size, Size) -> Bool) -> List<DayPlan> {
  List.filled_by(plans.size, day => {
    List.filled_by(plans[day].size, at => if stays(day, at) { plans[day][at] } else { none })
  })
}

pub fn Model.allergic_only(self, plans: [DayPlan]) -> List<DayPlan> {
  only(plans, (_, at) => @is_allergic(at))
}

// Every plan that has one more recipe than this one, in a gap at a position that counts.
pub fn Model.with_a_gap_filled(self, plan: DayPlan, counts: fn(Size) -> Bool) -> List<DayPlan> {
  var plans = List<DayPlan>()
  for at, served in plan {
    if served is not none or not counts(at) { continue }
    for dish in 0..@world.recipes.size {
      var fuller = copy plan
      fuller[at] = dish
      plans.push(fuller)
    }
  }

  plans
}

fn with_day(plans: [DayPlan], day: Size, plan: DayPlan) -> List<DayPlan> {
  var changed = copy plans
  changed[day] = plan
  changed
}

fn Model.can_fill(self, plans: [DayPlan], counts: fn(Size) -> Bool) -> Bool {
  for day, plan in plans {
    for fuller in @with_a_gap_filled(plan, counts) {
      if @cost_if_allowed(with_day(plans, day, fuller)) is not none { return true }
    }
  }

  false
}

pub fn Model.can_fill_a_gap(self, plans: [DayPlan]) -> Bool { @can_fill(plans, _ => true) }

// Whether an allergic group's gap could be filled if the other groups gave up every meal.
pub fn Model.can_feed_more_allergic(self, plans: [DayPlan]) -> Bool {
  @can_fill(@allergic_only(plans), at => @is_allergic(at))
}

// The portions that allergic groups miss, and then those that the others miss. Less is better.
pub type Missed = (Int, Int)

pub fn Model.missed(self, plans: [DayPlan]) -> Missed {
  var allergic = 0, others = 0
  for plan in plans {
    for at, dish in plan {
      if dish is not none { continue }
      diners = @group_at(at).diners
      if @is_allergic(at) { allergic += diners } else { others += diners }
    }
  }

  (allergic, others)
}

// Every allowed menu in which one day misses less by having another day's plan.
pub fn Model.fuller_by_a_copy(self, plans: [DayPlan]) -> List<List<DayPlan>> {
  var menus = List<List<DayPlan>>()
  for day, plan in plans {
    for other in plans.filter(each => @missed([each]) < @missed([plan])) {
      menus.push(with_day(plans, day, other))
    }
  }

  menus.filter(menu => @cost_if_allowed(menu) is not none)
}

// Every plan for the day that keeps the rules about safety, meals and equipment, with its cost.
pub fn Model.allowed_plans(self, day: Size) -> List<(DayPlan, Int)> {
  var allowed = List<(DayPlan, Int)>(), choices: List<Size?> = [none]
  for index, recipe in @world.recipes {
    if not recipe.meals.is_empty() { choices.push(index) }
  }

  cells = @world.meal_count * @world.groups.size
  for code in 0..choices.size.pow(cells) {
    plan: DayPlan = List.filled_by(cells, at => choices[code / choices.size.pow(at) % choices.size])
    if @judge(day, plan) is some(cents) { allowed.push((plan, cents)) }
  }

  allowed
}

// The number in a name such as R2 or G0.
pub fn number_in(name: Str) -> Size { name[1..].to_int() else panic("the names are numbered") }

pub fn plans_of(menu: Rotation) -> List<DayPlan> {
  menu.days.map(day => day.meals.flatten()
    .map(served => { served.map(dish => number_in(menu.kitchen.dish_name(dish))) }))
}

pub data Outcome { plans: List<DayPlan>, spent: Int, explanation: List<Text> }

pub fn run_planner(world: World, seed: Int, rounds_per_meal: Int) -> Outcome {
  known = kitchen.load(files_of(world, seed))
  menu = search.plan(known, 1, rounds_per_meal)
  Outcome { plans: plans_of(menu), spent: menu.spent, explanation: gap_report.lines(menu) }
}

test "a dish's cost and time are exact, in any units and for any number of portions" (seed: u32) {
  world = varied_world(seed)
  known = kitchen.load(files_of(world, seed))
  expect known.dishes.size == world.recipes.count(recipe => not recipe.meals.is_empty())
  for index, dish in known.dishes {
    for portions in [0, 1, 2, 7, 60, 999_983, 1_000_000] {
      expect Resource.all.map(resource => dish.demand.need(resource, portions))
        == needs_of(world, number_in(known.dish_name(index)), portions)
    }
  }
}

test "a recipe is safe for just the groups that its declarations allow" (seed: u32) {
  world = varied_world(seed)
  known = kitchen.load(files_of(world, seed))
  for at, recipe in known.book.recipes {
    for index, group in world.groups {
      expect known.is_safe(at, index) == not harms(world, number_in(recipe.name), group)
    }
  }
}

pub type Rounds = Int where 0 <= it <= 30

test "however long it searches, the plan keeps every rule and has no needless gap" (
  seed: u32,
  rounds: Rounds,
) {
  for world in [small_world(seed), varied_world(seed)] {
    model = Model(world)
    outcome = run_planner(world, seed, rounds)
    expect model.cost_if_allowed(outcome.plans) == outcome.spent
    expect not model.can_fill_a_gap(outcome.plans)

    for plan in outcome.plans {
      for at, served in plan {
        if served is not none { continue }
        heading = "No m{at / world.groups.size} for G{at % world.groups.size} on"
        expect outcome.explanation.any(line => line.starts_with(heading))
      }
    }

    // Each line that introduces reasons is followed by at least one.
    for at, line in outcome.explanation {
      if line.ends_with(":") or line.ends_with("the menu.") {
        expect outcome.explanation[at + 1].starts_with("    ")
      }
    }
  }
}

test "however long it searches, no allergic diner could be fed by the others going without" (
  seed: u32,
  rounds: Rounds,
) {
  for world in [small_world(seed), varied_world(seed)] {
    expect not Model(world).can_feed_more_allergic(run_planner(world, seed, rounds).plans)
  }
}

test "however long it searches, no day could feed more, allergic first, with another day's menu" (
  seed: u32,
  rounds: Rounds,
) {
  for world in [small_world(seed), varied_world(seed)] {
    expect Model(world).fuller_by_a_copy(run_planner(world, seed, rounds).plans) == []
  }
}

// If the kitchens all had plenty, or nothing, the tests that use them would pass and show little.
test "the varied kitchens have full plans, and gaps for every kind of reason" {
  explanations =
    List.filled_by(100, seed => run_planner(varied_world(seed), seed, 5).explanation.join("\n"))
  expect explanations.count(text => text.is_empty()) >= 5
  reasons = ["No recipe", "No dish", "The other", "Budget:", "Oven:", "Stove:", "others need"]
  for reason in reasons[..] + ["undeclared:", "contains", "may contain", "peanut, tree nuts"] {
    expect explanations.count(text => text.contains(reason)) >= 5
  }
}
