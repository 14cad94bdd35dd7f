// Saved menus for the random kitchens, and what the slow model says should be printed about them.
// In a saved menu, a number past the last recipe stands for a name that's no recipe.
import random
import ./kitchen
import ./menu_file
import ./model { DayPlan, Model, Needs, Rounds, plans_of }
import ./model_printout { day_name, money, trail_lines }
import ./search
import ./world_files { csv_text, files_of, retyped, weekday_names }
import ./worlds { World, small_world, varied_world }

// A menu that was planned under other limits, and perhaps edited since.
pub fn earlier_menu(world: World, seed: Int) -> List<DayPlan> {
  var rng = random.new(seed), earlier = copy world
  if rng.chance(0.5) { earlier.budget *= 3 }
  if rng.chance(0.3) {
    for edit day in earlier.workdays { day.minutes = [500, 500] }
  }

  known = kitchen.load(files_of(earlier, seed))
  edits = [0.0, 0.0, 0.1, 0.5][rng.below(4)]
  plans_of(search.plan(known, seed, 5)).map(plan => plan.map(served => {
    if not rng.chance(edits) { return served }
    if rng.chance(0.3) { none } else { rng.below(world.recipes.size + 1) }
  }))
}

// Each locked row's day, and its position in that day's plan.
pub type Locks = List<(Size, Size)>

// A gap is written as a blank, or left out. With none for the locks, there's no column for them.
pub fn menu_text(world: World, saved: [DayPlan], seed: Int, locks: Locks? = none) -> Text {
  var rng = random.new(seed), rows = List<List<Text>>()
  for day, plan in saved {
    for at, served in plan {
      if served is none and rng.chance(0.5) { continue }
      var row: List<Text> = [
        "{world.week_of(day) + 1}",
        retyped(weekday_names[world.workday(day).weekday], edit rng),
        retyped("m{at / world.groups.size}", edit rng),
        retyped("g{at % world.groups.size}", edit rng),
        served.map(dish => if dish < world.recipes.size { "r{dish}" } else { "R{dish}" }) else "",
      ]

      if locks is some(locked) {
        row.push(if locked.has((day, at)) { ["yes", "YES"][at % 2] } else { ["", "No"][at % 2] })
      }

      rows.push(row)
    }
  }

  var header: List<Text> = ["week", "day", "meal", "group", "dish"]
  if locks is not none { header.push("locked") }
  csv_text(header, rows, edit rng)
}

fn row_name(world: World, day: Size, at: Size) -> Text {
  "{day_name(world, day)}, m{at / world.groups.size}, G{at % world.groups.size}"
}

pub fn is_for_meal(world: World, dish: Size, at: Size) -> Bool {
  dish < world.recipes.size and world.recipes[dish].meals.has(at / world.groups.size)
}

// Unsafe dishes count, and those that aren't for their meal don't.
fn saved_needs(model: Model, plan: DayPlan) -> Needs {
  groups = model.world.groups
  var portions = Map<(Size, Size), Int>(), total = [0, 0, 0]
  for at, served in plan {
    if served is some(dish) and is_for_meal(model.world, dish, at) {
      portions.get_or_insert((at / groups.size, dish), 0) += groups[at % groups.size].diners
    }
  }

  for (_, dish), count in portions {
    for kind in 0..3 { total[kind] += model.needs[dish][count][kind] }
  }

  total
}

fn row_problem(model: Model, day: Size, at: Size, served: Size?) -> List<Text> {
  world = model.world
  (name, group) = (row_name(world, day, at), at % world.groups.size)
  dish = served else return ["{name}: no dish"]
  if not is_for_meal(world, dish, at) { return ["{name}: R{dish} is not a dish for this meal"] }
  if not model.harmed[dish][group] { return [] }
  ["{name}: R{dish} is not safe"] + trail_lines(world, dish, world.groups[group].avoids)
}

// All that `check` prints before "Not used".
pub fn check_lines(model: Model, saved: [DayPlan]) -> List<Text> {
  world = model.world
  var problems = List<List<Text>>(), cents = 0
  for day, plan in saved {
    for at, served in plan { problems.push(row_problem(model, day, at, served)) }
    needs = saved_needs(model, plan)
    cents += needs[0]
    for kind, label in ["oven", "stove"] {
      (used, limit) = (needs[1 + kind], world.workday(day).minutes[kind])
      if used > limit {
        problems.push(["{day_name(world, day)}: {label} {used} of {limit} min"])
      }
    }
  }

  if cents > world.budget {
    problems.push(["Over budget by {money(cents - world.budget)}"])
  }

  count = problems.count(lines => not lines.is_empty())
  problems.flatten() + ["Problems: {count}. Cost {money(cents)} of {money(world.budget)}."]
}

// What `plan --keep` prints after the reasons for gaps.
pub fn change_lines(model: Model, kept: [DayPlan], plans: [DayPlan], locks: Locks) -> List<Text> {
  world = model.world
  var lines = List<Text>()
  for day, plan in plans {
    for at, served in plan {
      dish = kept[day][at] else continue
      if served == dish { continue }
      reason = if not is_for_meal(world, dish, at) {
        "not a dish for this meal"
      } else if model.harmed[dish][at % world.groups.size] {
        "not safe"
      } else {
        "no room"
      }

      after = served.map(other => "R{other}") else "** GAP **"
      mark = if locks.has((day, at)) { " ** LOCK BROKEN **" } else { "" }
      lines.push("{row_name(world, day, at)}: R{dish} -> {after} ({reason}){mark}")
    }
  }

  changes = lines.size
  broken = locks.count(((day, at)) => plans[day][at] != kept[day][at])
  if broken > 0 { lines.push("Locks broken: {broken}") }
  ["", "Changes: {changes}"] + lines
}

// What `--save` writes.
pub fn saved_text(world: World, plans: [DayPlan], locks: Locks? = none) -> Text {
  var text = "week,day,meal,group,dish{if locks is none { "" } else { ",locked" }}\n"
  for day, plan in plans {
    for at, served in plan {
      place = row_name(world, day, at).trim_prefix("Week ").replace(", ", ",")
      mark = locks.map(locked => if locked.has((day, at)) { ",yes" } else { "," }) else ""
      text.add("{place},{served.map(dish => "R{dish}") else ""}{mark}\n")
    }
  }

  text
}

// Whether everyone is fed, by the same rules that judge a plan.
pub fn is_sound(model: Model, saved: [DayPlan]) -> Bool {
  saved.flatten().all(served => served is some(dish) and dish < model.world.recipes.size)
    and model.cost_if_allowed(saved) is not none
}

// If the menus all passed, or all failed alike, the tests that use them would show little.
test "the earlier menus include sound ones, and every kind of problem" {
  reports = List.filled_by(150, seed => {
    world = varied_world(seed)
    check_lines(Model(world), earlier_menu(world, seed)).join("\n")
  })

  for words in ["Problems: 0", "no dish", "not safe", "not a dish", ": oven", ": stove", "Over"] {
    expect reports.count(text => text.contains(words)) >= 5
  }
}

pub fn run_mender(
  world: World,
  kept: [DayPlan],
  seed: Int,
  rounds_per_meal: Int,
  locks: Locks? = none,
) -> List<DayPlan> {
  known = kitchen.load(files_of(world, seed))
  saved = menu_file.parse("menu.csv", menu_text(world, kept, seed, locks), known)
  plans_of(search.mend(saved, seed, rounds_per_meal))
}

test "however long it mends, a sound menu is kept whole, and no changed row could be put back" (
  seed: u32,
  rounds: Rounds,
) {
  for world in [small_world(seed), varied_world(seed)] {
    model = Model(world)
    kept = earlier_menu(world, seed)
    plans = run_mender(world, kept, seed, rounds)
    expect model.cost_if_allowed(plans) is not none
    if is_sound(model, kept) { expect plans == kept }

    for day, plan in plans {
      for at, served in plan {
        dish = kept[day][at] else continue
        if served == dish or not is_for_meal(world, dish, at) { continue }
        var restored = copy plans
        restored[day][at] = dish
        expect model.cost_if_allowed(restored) is none
      }
    }
  }
}

test "however long it mends, no gap is needless, and allergic diners come first" (
  seed: u32,
  rounds: Rounds,
) {
  for world in [small_world(seed), varied_world(seed)] {
    model = Model(world)
    plans = run_mender(world, earlier_menu(world, seed), seed, rounds)
    expect not model.can_fill_a_gap(plans)
    expect not model.can_feed_more_allergic(plans)
  }
}

test "however long it mends, no day could feed more, allergic first, with another day's menu" (
  seed: u32,
  rounds: Rounds,
) {
  model = Model(varied_world(seed))
  plans = run_mender(model.world, earlier_menu(model.world, seed), seed, rounds)
  expect model.fuller_by_a_copy(plans) == []
}
