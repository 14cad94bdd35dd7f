// What the readers of the kitchen's files share: places, mistakes and names.
import unicode

// A menu's file has whatever name the cook gave it.
pub type File = kitchen | recipes | prices | declarations | menu(Text)

pub fn File.file_name(self) -> Str {
  match self {
    :kitchen => "kitchen.txt"
    :recipes => "recipes.txt"
    :prices => "prices.csv"
    :declarations => "declarations.csv"
    :menu(name) => name
  }
}

// A mistake that has no line is about the whole file.
pub data Place { file: File, line: Int? = none }

pub data Mistake { place: Place, message: Text }

pub fn Place.mistake(self, message: Str) -> Mistake { Mistake { place: self, message } }

pub fn Mistake.describe(self) -> Text {
  line = @place.line else return "{@place.file.file_name()}: {@message}"
  "{@place.file.file_name()}, line {line}: {@message}"
}

// Two names mean the same thing if their keys are equal, which ignores capitals and spacing.
pub fn name_key(name: Str) -> Text { unicode.name_key(unicode.words(name).join(" ")) }

// The keys that differ from this one only by a final "s" or "es".
pub fn singulars_and_plurals(key: Str) -> List<Text> {
  var twins = List<Text>()
  for ending in ["s", "es"] {
    twins.push("{key}{ending}")
    if key.strip_suffix(ending) is some(singular) { twins.push(singular) }
  }

  twins
}

const list_separators = ascii_set(",;")

// Splits a list such as "milk, egg; soy" into its names.
pub fn split_names(text: Str) -> List<Text> {
  var names = List<Text>()
  for piece in text.split_in(list_separators) {
    name = unicode.trim(piece)
    if not name.is_empty() { names.push(name) }
  }

  names
}

expect name_key(" Tree   NUTS ") == name_key("tree nuts")
expect name_key("CRÈME") == name_key("crème")
expect split_names(" milk, tree nuts;soy,") == ["milk", "tree nuts", "soy"]
expect split_names(" , ").is_empty()
