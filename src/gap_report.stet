// Explains the gaps in a rotation. Every dish for the meal is either unsafe for the group, which is
// the same each day and so is said once, or needs more than is left beside the rest of the menu.
import ./costing { Resource }
import ./kitchen { Kitchen }
import ./plan_report { day_name, money }
import ./rotation { Cell, Rotation }
import ./safety
import ./trace_report
import ./trails

pub fn lines(menu: Rotation) -> List<Text> {
  var by_kind = Map<(Size, Size), List<Cell>>(), report = List<Text>()
  for gap in menu.gaps() { by_kind.get_or_insert((gap.group, gap.meal), []).push(gap) }

  for (group, meal) in by_kind.keys().sorted() {
    gaps = by_kind.get((group, meal)) else panic("the key came from this map")
    settings = menu.kitchen.setup
    days = gaps.size.with_noun("day", "days")
    report.push("")
    report.push("No {settings.meals[meal]} for {settings.groups[group].name} on {days}")
    report.append(explain(menu, meal, group, gaps))
  }

  report
}

fn explain(menu: Rotation, meal: Size, group: Size, gaps: [Cell]) -> List<Text> {
  safe = menu.kitchen.safe_dishes(meal, group)
  unsafe = unsafe_trails(menu.kitchen, meal, group)
  if safe.is_empty() and unsafe.is_empty() { return ["  No recipe lists this meal."] }
  if safe.is_empty() { return ["  No dish is safe for this group:"] + unsafe }

  var report = List<Text>()
  for gap in gaps {
    day = day_name(menu.kitchen.setup, gap.day)
    report.push("  {day}: no safe dish fits beside the rest of the menu.")
    for resource in Resource.all {
      if shortage(menu, gap, safe, resource) is some(words) { report.push("    {words}") }
    }
  }

  if unsafe.is_empty() {
    report
  } else {
    report + ["  The other dishes aren't safe for this group:"] + unsafe
  }
}

// Says how many of the dishes need more of the resource than is left, and which comes closest.
fn shortage(menu: Rotation, gap: Cell, dishes: [Size], resource: Resource) -> Text? {
  claim (result is not none) == any dish in dishes {
    menu.extra(gap, dish).of(resource) > menu.left(gap.day, resource)
  }

  left = menu.left(gap.day, resource)
  too_much = dishes
    .map(dish => (menu.extra(gap, dish).of(resource), dish))
    .filter(((need, _)) => need > left)
  (least, closest) = try too_much.min()

  name = menu.kitchen.dish_name(closest)
  others = too_much.size - 1
  rest = if others == 0 {
    ""
  } else {
    ", and {others.with_noun("other needs", "others need")} at least that"
  }

  "{label(resource)}: {amount(resource, left)} left. {name} needs {amount(resource, least)}{rest}."
}

table label(resource: Resource) -> Str {
  :money => "Budget"
  :oven  => "Oven"
  :stove => "Stove"
}

fn amount(resource: Resource, count: Int) -> Text {
  match resource {
    :money => money(count)
    :oven | :stove => "{count} min"
  }
}

// The trails that keep each of the meal's unsafe dishes from the group.
fn unsafe_trails(kitchen: Kitchen, meal: Size, group: Size) -> List<Text> {
  var report = List<Text>()
  for index, dish in kitchen.dishes {
    if not kitchen.is_for_meal(index, meal) or kitchen.is_safe(dish.recipe, group) { continue }
    for trail in why_unsafe(kitchen, index, group) { report.push("    {trail}") }
  }

  report
}

// A line for each ingredient that keeps the dish from the group.
pub fn why_unsafe(kitchen: Kitchen, dish: Size, group: Size) -> List<Text> {
  avoids = kitchen.setup.groups[group].avoids
  var report = List<Text>()
  for trail in trails.find(kitchen.book, kitchen.dishes[dish].recipe) {
    ingredient = kitchen.book.ingredients[trail.ingredient]
    if not safety.rules_out(ingredient, avoids) { continue }
    words = trace_report.warning(ingredient, allergen => avoids.has(allergen))
      else panic("an ingredient is ruled out for being undeclared, or for an avoided allergen")
    report.push("{words}: {trail.describe(kitchen.book)}")
  }

  report
}
