// Reads the layout that kitchen.txt and recipes.txt share:
//
//     # a comment
//     [heading]
//     name: value
//     - item
//
// A line that was silently skipped could be an allergy or an ingredient, so every line has to fit.
import unicode
import ./source { File, Place, name_key }

pub data Field { place: Place, name: Text, value: Text }
pub data Item { place: Place, text: Text }
pub data Section { place: Place, heading: Text, fields: List<Field> = [], items: List<Item> = [] }

pub fn parse(file: File, text: Str) -> List<Section> {
  var sections = List<Section>()
  plain = text.trim_prefix("\u{feff}").replace("\r\n", "\n")
  for index, untrimmed in unicode.split_where(plain, char => is_line_break(char)) {
    line = unicode.trim(untrimmed)
    place = Place { file, line: index + 1 }
    if line.is_empty() or line.starts_with("#") { continue }

    if line.strip_prefix("[") is some(rest) {
      heading = unicode.trim(rest.strip_suffix("]") else "")
      if heading.is_empty() { fail place.mistake("expected a heading such as [name]") }
      sections.push(Section { place, heading })
    } else {
      edit section = sections.last() else fail place.mistake("expected a [heading] before this")
      section.add_line(place, line)
    }
  }

  sections
}

// All of Unicode's line breaks count, or a comment could swallow what an editor shows below it.
fn is_line_break(char: Char) -> Bool {
  char is '\n' | '\u{b}' | '\u{c}' | '\r' | '\u{85}' | '\u{2028}' | '\u{2029}'
}

fn Section.add_line(edit self, place: Place, line: Str) {
  if line.strip_prefix("-") is some(item) {
    @items.push(Item { place, text: unicode.trim(item) })
    return
  }

  (name, some(value)) =
    line.cut(':') else fail place.mistake("expected \"name: value\", \"- item\" or a [heading]")
  if @find(name) is not none { fail place.mistake("\"{name}\" is given twice") }
  @fields.push(Field { place, name: unicode.trim(name), value: unicode.trim(value) })
}

pub fn Section.find(self, name: Str) -> Field? {
  key = name_key(name)
  @fields.first_where(field => name_key(field.name) == key)
}

pub fn Section.field(self, name: Str) -> Field {
  @find(name) else fail @place.mistake("[{@heading}] needs a line for \"{name}:\"")
}

pub fn Section.allow_only(self, names: [Str]) {
  for field in @fields {
    if not names.has(name_key(field.name)) {
      fail field.place.mistake("\"{field.name}\" isn't one of: {names.join(", ")}")
    }
  }
}

pub fn Section.refuse_items(self) {
  if @items.first() is some(item) { fail item.place.mistake("expected \"name: value\"") }
}

pub fn Field.expected(self, what: Str) -> source.Mistake {
  @place.mistake("\"{@name}\" should be {what}, not \"{@value}\"")
}
