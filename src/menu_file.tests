import ./samples { kitchen_of, kitchen_text, recipes_text }
import ./search
import ./source { Mistake }

const header = "week,day,meal,group,dish\n"

// Two weeks of lunch and tea, on Mondays and Tuesdays. Every dish is for lunch.
fn sample() -> Kitchen {
  kitchen_of(kitchen_text.replace("weeks: 1", "weeks: 2").replace("lunch", "lunch, tea"))
}

fn mistake_in(text: Str) -> Text {
  known = sample()
  _ = parse("m.csv", text, known) catch Mistake(mistake) { return mistake.describe() }
  "no mistake"
}

test "rows and columns come in any order, with any capitals and spacing" {
  known = sample()
  text = "\u{feff}Dish;GROUP;meal;day;week\r\n plain  RICE ;no celery;Lunch;tuesday; 2\r\n;;;;\r\n"
    + "Pie;Hall;lunch;Monday;1\r\n;No celery;lunch;Monday;1\r\n"
  saved = parse("m.csv", text, known)
  names = saved.days.map(
    day => day[0]
      .map(served => {
        if served is some(dish) { "{known.dish_name(dish)}" } else { "-" }
      })
      .join("/")
  )
  expect names == ["Pie/-", "-/-", "-/-", "-/Plain rice"]
}

test "a name that isn't a dish for its meal is spelled as in recipes.txt, if it's there" {
  known = sample()
  (written, name) = each(("PIE", "Pie"), ("stock", "Stock"), ("beef  STEW", "beef  STEW"))
  saved = parse("m.csv", "{header}1,Monday,tea,Hall,{written}", known)
  cell = Cell { day: 0, meal: 1, group: 0 }
  expect saved.dish_at(cell) is none and saved.misfit_at(cell) == "{name}"
}

test "a week, day, meal or group that the kitchen doesn't have is a mistake" {
  (row, message) = each(
    ("0,Monday,lunch,Hall", `"0" isn't a week from 1 to 2`),
    ("3,Monday,lunch,Hall", `"3" isn't a week from 1 to 2`),
    ("one,Monday,lunch,Hall", `"one" isn't a week from 1 to 2`),
    (",Monday,lunch,Hall", `"" isn't a week from 1 to 2`),
    ("1,Friday,lunch,Hall", `"Friday" isn't one of the days in kitchen.txt`),
    ("1,Monday,supper,Hall", `"supper" isn't one of the meals in kitchen.txt`),
    ("1,Monday,lunch,Nocelery", `"Nocelery" isn't one of the groups in kitchen.txt`),
  )
  expect mistake_in("{header}1,Monday,tea,Hall,\n\n{row},{each("Pie", "")}")
    == "m.csv, line 4: {message}"
}

test "a second row for a group's meal is a mistake, even if one is blank or they agree" {
  (first, second) = (each("Pie", "Stew", ""), each("Pie", ""))
  expect mistake_in("{header}1,Monday,lunch,Hall,{first}\n01,monday,LUNCH,hall,{second}")
    == "m.csv, line 3: this group's meal already has a row, on line 2"
}

test "a file that isn't laid out as a menu is a mistake" {
  expect mistake_in(each("", "week,day,meal,group", "week,day,meal,group,dish,notes"))
    == "m.csv: the first row should name the columns: week, day, meal, group, dish"
  expect mistake_in("{header}1,Monday,lunch,Hall").starts_with("m.csv, line 2: ")
}

test "a saved menu reads back the same, whatever is in its names" {
  marks = ["", ";", "|", "\t", "\"", "'", "=", "-", "1", "é", "\u{a0}", "\u{200b}", "\u{1b}"]
  (in_group, in_dish) = (each(marks), each(marks[..] + [","]))
  known = kitchen_of(
    kitchen_text.replace("[group ", "[group {in_group}1{in_group}"),
    recipes_text.replace("Plain rice", "{in_dish}1{in_dish}2{in_dish}"),
  )
  menu = search.plan(known, 1, 2)
  text = text_of(menu)
  expect is_menu(text) and parse("m.csv", text, known).days == menu.days.map(day => day.meals)
}

const lock_header = "week,day,meal,group,dish,locked\n"

test "only a yes locks a row, in any capitals and in any column" {
  known = sample()
  (word, is_locked) = each(("yes", true), (" YES ", true), ("No", false), ("", false))
  var names: List<Str> = ["week", "day", "meal", "group", "dish"]
  var row: List<Str> = ["2", "Monday", "lunch", "Hall", "Pie"]
  at = each(0..=5)
  names.insert(at, "Locked")
  row.insert(at, word)

  text = "{names.join(";")}\n{row.join(";")}"
  saved = parse("m.csv", text, known)
  cell = Cell { day: 2, meal: 0, group: 0 }
  expect is_menu(text) and saved.has_lock_column and saved.dish_at(cell) is not none
  expect saved.locks.keys() == [cell].filter(_ => is_locked)
}

test "any other word for a lock is a mistake, and so is a lock on a blank dish" {
  word = each("maybe", "y", "true", "1", "yes please")
  expect mistake_in("{lock_header}1,Monday,lunch,Hall,{each("Pie", "")},{word}")
    == "m.csv, line 2: locked should be yes, no or blank, and not \"{word}\""
  expect mistake_in("{lock_header}1,Monday,tea,Hall,,no\n1,Monday,lunch,Hall, ,Yes")
    == "m.csv, line 3: a locked row needs a dish"
}

test "the lock column doesn't stand in for another, or let another in" {
  text = each("week,day,meal,group,locked", "locked,{lock_header}", "notes,{lock_header}")
  expect not is_menu(text) and mistake_in(text).starts_with("m.csv")
}
