// Reads the layout that the CSV files share: a row that names the columns, and then the others.
import csv
import unicode
import ./source { File, Place, name_key }

pub data Row { place: Place, cells: List<Text> }

// Returns each row's cells in the order of `columns`. The file can have no other column, because
// one such as "traces" could hold an allergen that would go unread.
pub fn parse(file: File, text: Str, columns: [Str]) -> List<Row> {
  var rows = List<Row>()
  {
    var reader = reader_for(text, columns) else fail Place { file }.mistake(
      "the first row should name the columns: {columns.join(", ")}"
    )
    while reader.next() {
      cells = columns.map(column => {
        copy unicode.trim(reader.get(column) else panic("the columns were checked"))
      })

      // Spreadsheets write an empty row as a line of commas.
      if cells.all(cell => cell.is_empty()) { continue }
      rows.push(Row { place: Place { file, line: reader.line }, cells })
    }
  } catch csv.ParseError(error) {
    fail Place { file, line: error.line }.mistake("{error.kind.message()}")
  }

  rows
}

// Whether `parse` would accept the text's first row. Like `parse`, this guesses the separator from
// the rows below it too, so damaged rows can make it false.
pub fn parse_accepts_header(text: Str, columns: [Str]) -> Bool {
  reader = reader_for(text, columns) catch csv.ParseError(_) { return false }
  reader is not none
}

// Whether the first line, read on its own, names just these columns. No row below it can change
// that.
pub fn first_line_is_header(text: Str, columns: [Str]) -> Bool {
  lines = text.trim_prefix("\u{feff}").lines()
  header = lines.first_where(line => not line.is_empty()) else return false
  parse_accepts_header(header, columns)
}

// Returns none if the first row doesn't name just these columns.
fn reader_for(text: Str, columns: [Str]) -> csv.Reader? {
  var reader = csv.named_reader(text, csv.guess_separator(text))
  reader.rename_columns(name => name_key(name))
  is_match = reader.names.size == columns.size and columns.all(column => reader.names.has(column))
  if is_match { reader } else { none }
}
