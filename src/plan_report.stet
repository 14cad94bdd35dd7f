// Words the rotation for `menu plan`: each day's meals, and then the totals.
import unicode
import ./costing { Portions }
import ./kitchen { Kitchen }
import ./rotation { Cell, Meal, Rotation }
import ./setup { Setup }
import ./trails
import ./variety

pub const gap_mark = "** GAP **"

pub fn lines(menu: Rotation) -> List<Text> {
  schedule(menu) + totals(menu) + [""] + variety_table(menu) + undeclared_note(menu.kitchen)
}

pub fn day_name(settings: Setup, day: Size) -> Text {
  "Week {day / settings.workdays.size + 1}, {settings.workday(day).weekday.title}"
}

pub fn cell_name(settings: Setup, cell: Cell) -> Text {
  "{day_name(settings, cell.day)}, {settings.meals[cell.meal]}, {settings.groups[cell.group].name}"
}

pub fn money(cents: i128) -> Text {
  require cents >= 0

  "{cents / 100}.{Int(cents % 100).zero_pad(2)}"
}

fn table_lines(rows: [List<Text>], alignments: [unicode.Align]) -> List<Text> {
  unicode.format_table(rows, alignments).lines().map(line => copy line)
}

fn schedule(menu: Rotation) -> List<Text> {
  var report = List<Text>()
  for at, day in menu.days {
    name = day_name(menu.kitchen.setup, at)
    oven = "oven {day.used.oven} of {day.workday.oven} min"
    stove = "stove {day.used.stove} of {day.workday.stove} min"
    report.push("{name}: cost {money(day.used.money)}, {oven}, {stove}")

    var rows = List<List<Text>>()
    for index, meal in day.meals { rows.append(meal_rows(menu.kitchen, index, meal)) }
    for line in table_lines(rows, [:left, :left, :right, :right, :left]) { report.push("  {line}") }
    report.push("")
  }

  report
}

// A row for each dish that's cooked, and one for the groups that have none.
fn meal_rows(kitchen: Kitchen, index: Size, meal: Meal) -> List<List<Text>> {
  var choices = List<Size?>(), rows = List<List<Text>>()
  for choice in meal { choices.push_unique(choice) }
  for choice in choices.sorted_by(choice => choice is none) {
    var names = List<Text>(), portions: Portions = 0
    for position, group in kitchen.setup.groups {
      if meal[position] != choice { continue }
      names.push(group.name)
      portions += group.diners
    }

    (title, cost) = match choice {
      some(dish) => ("{kitchen.dish_name(dish)}", money(kitchen.need(dish, :money, portions)))
      none => (copy gap_mark, "")
    }

    count = portions.with_noun("portion ", "portions")
    rows.push([kitchen.setup.meals[index], title, count, cost, "for {names.join(", ")}"])
  }

  rows
}

fn totals(menu: Rotation) -> List<Text> {
  settings = menu.kitchen.setup
  var rows = List.filled_by(settings.weeks, week => {
    cents = menu.days.filter(day => day.week == week).sum(day => day.used.money)
    row: List<Text> = ["Week {week + 1}", money(cents)]
    row
  })

  rows.push(["Total", money(menu.spent)])
  rows.push(["Budget", settings.budget.text()])
  rows.push(["Left", money(menu.left(0, :money))])
  table_lines(rows, [:left, :right])
}

fn variety_table(menu: Rotation) -> List<Text> {
  var rows: List<List<Text>> = [["Group", "Meals", "Gaps", "Dishes", "Closest repeat"]]
  for index, group in menu.kitchen.setup.groups {
    var dates = Map<Size, List<Int>>(), served = 0, gaps = 0
    for day in menu.days {
      for meal in day.meals {
        if meal[index] is some(dish) {
          dates.get_or_insert(dish, []).push(variety.date_of(day))
          served += 1
        } else {
          gaps += 1
        }
      }
    }

    closest = closest_repeat(dates.values(), menu.kitchen.setup.weeks)
    rows.push([group.name, "{served}", "{gaps}", "{dates.size}", closest])
  }

  table_lines(rows, [:left, :right, :right, :right, :left])
}

// Each list has one dish's dates in order. Its last is followed by its first in the next turn.
fn closest_repeat(dates_by_dish: [List<Int>], weeks: Int) -> Text {
  var distances = List<Int>()
  for dates in dates_by_dish {
    if dates.size == 1 { continue }
    for position, date in dates {
      distances.push(variety.days_apart(date, dates[(position + 1) % dates.size], weeks))
    }
  }

  days = distances.min() else return "none"
  if days == 0 { "same day" } else { days.with_noun("day", "days") }
}

// Asking a supplier for one declaration may open up several dishes, so the cook should hear of it.
fn undeclared_note(kitchen: Kitchen) -> List<Text> {
  var names = Set<Text>()
  for dish in kitchen.dishes {
    for trail in trails.find(kitchen.book, dish.recipe) {
      ingredient = kitchen.book.ingredients[trail.ingredient]
      if not ingredient.label.is_declared() { _ = names.add(ingredient.name) }
    }
  }

  if names.is_empty() { return [] }
  ["", "Undeclared, so kept from every allergic diner: {names.keys().sorted().join(", ")}"]
}
