// The CSV file that a menu is saved in, with a row for each group's meal.
import csv
import ./csv_rows
import ./rotation { Rotation }

const columns = ["week", "day", "meal", "group", "dish"]

pub fn text_of(menu: Rotation) -> Text {
  settings = menu.kitchen.setup
  var writer = csv.Writer.for_programs(',', line_ending: :lf)
  writer.write_row(columns.map(column => copy column))
  for cell in menu.cells() {
    day = menu.days[cell.day]
    writer.write_row([
      "{day.week + 1}",
      day.workday.weekday.title,
      settings.meals[cell.meal],
      settings.groups[cell.group].name,
      if menu.dish_at(cell) is some(dish) { menu.kitchen.dish_name(dish) } else { "" },
    ])
  }

  writer.take_text()
}

// Only the header counts, since an old menu's rows may no longer suit the kitchen.
pub fn is_menu(contents: [u8]) -> Bool { csv_rows.has_header(contents.utf8_lossy(), columns) }
