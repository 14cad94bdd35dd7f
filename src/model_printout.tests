// What the slow model says should be printed. It reads who has which dish from the printed plan, as
// a cook would, and works out all the rest for itself. Its lines have no indents or padding.
import csv
import ./kitchen
import ./model { DayPlan, Model, Needs, declared, harms, meanings, number_in }
import ./world_files { decimal_text, weekday_names }
import ./worlds { Word, World, food_name, supplier_name }

// Reads rows such as "m0 R2 9 portions 2.70 for G0, G1", under each day's heading.
pub fn read_plans(world: World, printed: [Text]) -> List<DayPlan> {
  var plans = List<DayPlan>()
  for line in printed {
    if line.contains(": cost ") {
      plans.push(List.filled(world.meal_count * world.groups.size, none))
    }

    if not line.contains(" portion") or line.contains("** GAP **") { continue }
    (row, some(names)) = line.cut_text(" for ") else panic("a row says who it's for")
    [meal, dish, ..] = row.words().list() else panic("a row starts with its meal and its dish")
    for name in names.split_text(", ") {
      plans[plans.size - 1][number_in(meal) * world.groups.size + number_in(name)] = number_in(dish)
    }
  }

  plans
}

// All that `plan` prints before the reasons for gaps.
pub fn plan_lines(model: Model, plans: [DayPlan]) -> List<Text> {
  world = model.world
  List.filled_by(world.day_count(), day => day_lines(model, day, plans[day])).flatten()
    + total_lines(model, plans)
    + ["", "Group Meals Gaps Dishes Closest repeat"]
    + List.filled_by(world.groups.size, group => variety_line(world, plans, group))
    + undeclared_lines(world)
}

pub fn money(cents: Int) -> Text { decimal_text(cents, 2) }

fn counted(count: Int, noun: Str) -> Text {
  if count == 1 { "1 {noun}" } else { "{count} {noun}s" }
}

pub fn day_name(world: World, day: Size) -> Text {
  "Week {world.week_of(day) + 1}, {weekday_names[world.workday(day).weekday]}"
}

fn used(model: Model, plan: DayPlan) -> Needs {
  model.day_needs(plan) else panic("a dish is unsafe, or at the wrong meal")
}

fn day_lines(model: Model, day: Size, plan: DayPlan) -> List<Text> {
  world = model.world
  [cents, oven, stove] = used(model, plan)
  minutes = world.workday(day).minutes
  equipment = "oven {oven} of {minutes[0]} min, stove {stove} of {minutes[1]} min"
  var lines: List<Text> = ["{day_name(world, day)}: cost {money(cents)}, {equipment}"]
  for meal, served in plan.chunks(world.groups.size).list() {
    for dish in Set.of(served.filter_map(choice => choice)) {
      (portions, names) = diners_with(world, served, dish)
      cost = money(model.needs[dish][portions][0])
      lines.push("m{meal} R{dish} {counted(portions, "portion")} {cost} for {names}")
    }

    (unfed, names) = diners_with(world, served, none)
    if unfed > 0 {
      lines.push("m{meal} ** GAP ** {counted(unfed, "portion")} for {names}")
    }
  }

  lines + [""]
}

// How many diners have this at a meal, and the names of their groups.
fn diners_with(world: World, served: [Size?], choice: Size?) -> (Int, Text) {
  groups = List.filled_by(served.size, group => group).filter(group => served[group] == choice)
  (groups.sum(group => world.groups[group].diners), groups.map(group => "G{group}").join(", "))
}

fn total_lines(model: Model, plans: [DayPlan]) -> List<Text> {
  var weekly = List.filled(model.world.weeks, 0)
  for day, plan in plans { weekly[model.world.week_of(day)] += used(model, plan)[0] }

  (total, budget) = (weekly.sum(), model.world.budget)
  List.filled_by(weekly.size, week => "Week {week + 1} {money(weekly[week])}")
    + ["Total {money(total)}", "Budget {money(budget)}", "Left {money(budget - total)}"]
}

fn variety_line(world: World, plans: [DayPlan], group: Size) -> Text {
  var servings = List<(Size, Int)>(), distances = List<Int>()
  for day, plan in plans {
    date = 7 * world.week_of(day) + world.workday(day).weekday
    for meal in 0..world.meal_count {
      dish = plan[meal * world.groups.size + group] else continue
      for (earlier_dish, earlier) in servings {
        if earlier_dish == dish {
          distances.extend([date - earlier, earlier + 7 * world.weeks - date])
        }
      }

      servings.push((dish, date))
    }
  }

  closest = match distances.min() {
    none => "none"
    some(0) => "same day"
    some(days) => counted(days, "day")
  }

  gaps = plans.size * world.meal_count - servings.size
  "G{group} {servings.size} {gaps} {Set.of(servings.map(serving => serving.0)).size} {closest}"
}

// A way down from a recipe to a food.
data Way { recipes: List<Size>, food: Size }

fn every_way(world: World, recipe: Size) -> List<Way> {
  var ways = world.recipes[recipe].foods.map(line => Way { recipes: [recipe], food: line.of })
  for line in world.recipes[recipe].inner {
    for way in every_way(world, line.of) {
      ways.push(Way { ..way, recipes: [recipe] + way.recipes })
    }
  }

  ways
}

fn undeclared_lines(world: World) -> List<Text> {
  var names = List<Text>()
  for dish, recipe in world.recipes {
    if recipe.meals.is_empty() { continue }
    for way in every_way(world, dish) {
      if declared(world.foods[way.food]) is none { names.push_unique(food_name(world, way.food)) }
    }
  }

  if names.is_empty() { return [] }
  ["", "Undeclared, so kept from every allergic diner: {names.sorted().join(", ")}"]
}

// A line for each place where an undeclared food goes in, or one with any of these allergens.
pub fn trail_lines(world: World, recipe: Size, words: [Word]) -> List<Text> {
  var lines = List<Text>(), places = Set<(Size?, Size)>()
  for way in every_way(world, recipe).sorted_by(way => way.recipes.size) {
    if not places.add((way.recipes.last(), way.food)) { continue }

    food = world.foods[way.food]
    var warnings = List<Text>()
    if declared(food) is none { warnings.push("undeclared") }
    contains = declared(food)?.0 else []
    may_contain = food.label.map(label => meanings(label.may_contain)) else []
    for (verb, all) in [("contains", contains), ("may contain", may_contain)] {
      named = all.filter(allergen => meanings(words).has(allergen))
      if not named.is_empty() { warnings.push("{verb} {named.join(", ")}") }
    }

    if warnings.is_empty() { continue }
    steps = way.recipes.map(step => "R{step}") + [food_name(world, way.food)]
    lines.push("{warnings.join("; ")}: {steps.join(" > ")} ({supplier_name(way.food)})")
  }

  lines
}

// Each food in the recipe, at any depth, with every allergen that its own row mentions.
pub fn allergens_in_rows(world: World, recipe: Size) -> List<(Text, Text)> {
  var found = List<(Text, Text)>()
  for way in every_way(world, recipe) {
    row = world.foods[way.food].label else continue
    for allergen in meanings((row.contains else []) + row.may_contain) {
      found.push_unique((food_name(world, way.food), allergen))
    }
  }

  found
}

pub fn trace_lines(world: World, recipe: Size) -> List<Text> {
  var lines = ["R{recipe}"] + trail_lines(world, recipe, Word.all)
  if lines.size == 1 {
    lines.push("every ingredient is declared, with no allergens")
  }

  for (verdict, is_harmed) in [("Safe", false), ("NOT safe", true)] {
    groups = List
      .filled_by(world.groups.size, group => group)
      .filter(group => harms(world, recipe, world.groups[group]) == is_harmed)
    if groups.is_empty() { continue }
    lines.push("{verdict} for: {groups.map(group => "G{group}").join(", ")}")
  }

  lines
}

// The reasons for the gaps, which follow the plan.
pub fn gap_lines(model: Model, plans: [DayPlan]) -> List<Text> {
  world = model.world
  var lines = List<Text>()
  for index, group in world.groups {
    for meal in 0..world.meal_count {
      cell = meal * world.groups.size + index
      days = List.filled_by(plans.size, day => day).filter(day => plans[day][cell] is none)
      if days.is_empty() { continue }
      lines.extend(["", "No m{meal} for G{index} on {counted(days.size, "day")}"])

      var safe = List<Size>(), unsafe = List<Size>()
      for dish, recipe in world.recipes {
        if not recipe.meals.has(meal) { continue }
        if harms(world, dish, group) { unsafe.push(dish) } else { safe.push(dish) }
      }

      if not safe.is_empty() {
        for day in days { lines.append(shortage_lines(model, plans, day, cell, safe)) }
        if not unsafe.is_empty() { lines.push("The other dishes aren't safe for this group:") }
      } else if unsafe.is_empty() {
        lines.push("No recipe lists this meal.")
      } else {
        lines.push("No dish is safe for this group:")
      }

      for dish in unsafe { lines.append(trail_lines(world, dish, group.avoids)) }
    }
  }

  lines
}

// Puts each safe dish in the gap, and adds up the whole day again to see what that takes.
fn shortage_lines(
  model: Model,
  plans: [DayPlan],
  day: Size,
  cell: Size,
  safe: [Size],
) -> List<Text> {
  world = model.world
  today = used(model, plans[day])
  minutes = world.workday(day).minutes
  spent = plans.sum(plan => used(model, plan)[0])
  left = [world.budget - spent, minutes[0] - today[1], minutes[1] - today[2]]

  var lines: List<Text> = ["{day_name(world, day)}: no safe dish fits beside the rest of the menu."]
  var explained = Set<Size>()
  for kind, label in ["Budget", "Oven", "Stove"] {
    var too_much = List<(Int, Size)>()
    for dish in safe {
      var fuller = copy plans[day]
      fuller[cell] = dish
      need = used(model, fuller)[kind] - today[kind]
      if need <= left[kind] { continue }
      too_much.push((need, dish))
      _ = explained.add(dish)
    }

    (least, closest) = too_much.min() else continue
    amounts = [left[kind], least].map(count => if kind == 0 { money(count) } else { "{count} min" })
    others = match too_much.size - 1 {
      0 => ""
      1 => ", and 1 other needs at least that"
      count => ", and {count} others need at least that"
    }

    lines.push("{label}: {amounts[0]} left. R{closest} needs {amounts[1]}{others}.")
  }

  if explained.size < safe.size { panic("a safe dish would have fitted in the gap") }
  lines
}

pub fn unpadded(line: Str) -> Text { line.words().list().join(" ") }

// Every command ends by naming each row and each recipe that has no bearing on anything else.
pub fn unused_lines(world: World, files: kitchen.Files) -> List<Text> {
  lines = unused_rows(world, files.declarations) + unused_recipes(world, files.recipes)
  if lines.is_empty() { return [] }
  ["", "Not used, so check these for mistakes:"] + lines
}

fn unused_rows(world: World, text: Str) -> List<Text> {
  bought = List.filled_by(world.foods.size, food => {
    "{food_name(world, food)}/{supplier_name(food)}".lower_ascii()
  })

  var lines = List<Text>(), reader = csv.named_reader(text, csv.guess_separator(text))
  while reader.next() {
    name = unpadded(reader.get("ingredient") else panic("the column was written"))
    supplier = unpadded(reader.get("supplier") else panic("the column was written"))
    if bought.has("{name}/{supplier}".lower_ascii()) { continue }
    lines.push(
      "declarations.csv, line {reader.line}: prices.csv has no \"{name}\" from \"{supplier}\""
    )
  }

  lines
}

fn unused_recipes(world: World, text: Str) -> List<Text> {
  var lines = List<Text>()
  for at, line in text.lines() {
    if not line.starts_with("[") { continue }
    recipe = number_in(line.trim_chars(ascii_set("[]")))
    is_inner = world.recipes.any(outer => outer.inner.any(part => part.of == recipe))
    if is_inner or not world.recipes[recipe].meals.is_empty() { continue }
    lines.push("recipes.txt, line {at + 1}: {line} has no meals, and isn't in another recipe")
  }

  lines
}
