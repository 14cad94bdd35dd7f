// The CSV file that a menu is saved in, with a row for each group's meal.
import csv
import ./csv_rows { Row }
import ./kitchen { Kitchen }
import ./rotation { Cell, Rotation }
import ./saved_menu { SavedMenu }
import ./source { name_key }

const all_columns = ["week", "day", "meal", "group", "dish", "locked"]

fn columns(has_lock_column: Bool) -> [Str] {
  if has_lock_column { all_columns[..] } else { all_columns[..5] }
}

// If the menu was mended from one with a lock column, the locks that held are written too.
pub fn text_of(menu: Rotation, kept: SavedMenu? = none) -> Text {
  settings = menu.kitchen.setup
  var writer = csv.Writer.for_programs(',', line_ending: :lf)
  writer.write_row(columns(kept?.has_lock_column == true).map(column => copy column))
  for cell in menu.cells() {
    day = menu.days[cell.day]
    var row: List<Text> = [
      "{day.week + 1}",
      day.workday.weekday.title,
      settings.meals[cell.meal],
      settings.groups[cell.group].name,
      if menu.dish_at(cell) is some(dish) { menu.kitchen.dish_name(dish) } else { "" },
    ]

    if kept is some(saved) and saved.has_lock_column {
      row.push(if saved.is_held(menu, cell) { "yes" } else { "" })
    }

    writer.write_row(row)
  }

  writer.take_text()
}

// Whether a save may write over this. Only the first line counts, since an old menu's rows may be
// damaged, or no longer suit the kitchen.
pub fn is_menu(contents: [u8]) -> Bool {
  text = contents.utf8_lossy()
  [false, true].any(
    has_lock_column => csv_rows.first_line_is_header(text, columns(has_lock_column))
  )
}

// A row that's left out is the same as one with a blank dish.
pub fn parse(file_name: Str, text: Str, kitchen: Kitchen) -> SavedMenu {
  settings = kitchen.setup
  days = names_of("days", settings.workdays.map(day => copy day.weekday.title))
  meals = names_of("meals", settings.meals)
  groups = names_of("groups", settings.groups.map(group => group.name))
  recipes = names_of("recipes", kitchen.book.recipes.map(recipe => recipe.name))

  // The rows are about to be parsed, so the header has to be read just as it will be then.
  has_lock_column = csv_rows.parse_accepts_header(text, all_columns)
  var saved = SavedMenu.blank(kitchen, has_lock_column), lines = Map<Cell, Int>()
  for row in csv_rows.parse(:menu(file_name), text, columns(has_lock_column)) {
    [week, day, meal, group, dish, ..] = row.cells else panic("a row has a cell for each column")
    cell = Cell {
      day: read_week(row, week, settings.weeks) * settings.workdays.size + days.position(row, day),
      meal: meals.position(row, meal),
      group: groups.position(row, group),
    }

    if lines.get(cell) is some(first) {
      fail row.place.mistake("this group's meal already has a row, on line {first}")
    }

    lines[cell] = row.place.line else panic("a row starts on a line")
    if row.cells is [_, _, _, _, _, locked] and read_lock(row, locked) {
      if dish.is_empty() { fail row.place.mistake("a locked row needs a dish") }
      saved.lock(cell)
    }

    if dish.is_empty() { continue }
    match recipes.find(dish) {
      some(recipe) => saved.add_recipe(cell, recipe)
      none => saved.add_unknown(cell, dish)
    }
  }

  saved
}

// Returns the week counting from 0.
fn read_week(row: Row, text: Str, weeks: Int) -> Size {
  if text.to_int() is some(number) and 1 <= number <= weeks { return number - 1 }
  fail row.place.mistake("\"{text}\" isn't a week from 1 to {weeks}")
}

fn read_lock(row: Row, text: Str) -> Bool {
  match text.lower_ascii() {
    "yes" => true
    "no" | "" => false
    else => fail row.place.mistake("locked should be yes, no or blank, and not \"{text}\"")
  }
}

// The positions of the kitchen's names of one kind, by their keys.
data Names { kind: Text, positions: Map<Text, Size> }

fn names_of(kind: Str, names: [Text]) -> Names {
  var positions = Map<Text, Size>()
  for position, name in names { positions[name_key(name)] = position }
  Names { kind, positions }
}

fn Names.find(self, name: Str) -> Size? { @positions.get(name_key(name)) }

fn Names.position(self, row: Row, name: Str) -> Size {
  @find(name) else fail row.place.mistake("\"{name}\" isn't one of the {@kind} in kitchen.txt")
}
