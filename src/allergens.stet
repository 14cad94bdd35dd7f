// The kitchen's list of allergens. Every allergen in the other files has to be on it, since a group
// that avoids "peanut" would otherwise get no protection from a declaration of "peanuts".
import ./sections { Section }
import ./source { Place, name_key, singulars_and_plurals, split_names }

// An allergen's main name. Only the list can make one, so two are equal if they mean the same.
pub type Allergen { pub readonly name: Text }
pub Allergen is Equal

// A vague name, such as "nuts", can be listed under several allergens, and then means all of them.
pub type AllergenList { by_key: Map<Text, List<Allergen>> }

// Each item is a name, such as "celery", or one with other names, such as "milk: dairy, lactose".
pub fn read(section: Section) -> AllergenList {
  if section.fields.first() is some(field) {
    fail field.place.mistake("expected an allergen such as \"- milk: dairy, lactose\"")
  }

  var by_key = Map<Text, List<Allergen>>(), main_keys = Set<Text>()
  var lines_above = Map<Text, Mention>()
  for item in section.items {
    (before, other_names) = item.text.cut(':')
    [main_name] = split_names(before) else fail item.place.mistake("expected one allergen's name")
    _ = main_keys.add(name_key(main_name))
    names = [main_name] + split_names(other_names else "")
    for name in names {
      if means_none(name) {
        fail item.place.mistake("\"{name}\" can't be an allergen's name")
      }

      // With "gluten: wheat" and "wheat: spelt", spelt would look as if it counted as gluten.
      key = name_key(name)
      if by_key.has(key) and main_keys.has(key) {
        fail item.place.mistake("\"{name}\" is listed twice")
      }

      // With "peanut" and "peanuts" apart, a group that avoids one would be served the other.
      for twin in singulars_and_plurals(key) {
        if lines_above.get(twin) is some(other) and (main_keys.has(key) or main_keys.has(twin)) {
          fail item.place.mistake(too_alike(name, other))
        }
      }

      by_key.get_or_insert(key, []).push_unique(Allergen { name: main_name })
    }

    line = item.place.line else panic("an item is on a line")
    for name in names { lines_above[name_key(name)] = Mention { name, line } }
  }

  AllergenList { by_key }
}

data Mention { name: Text, line: Int }

fn too_alike(name: Str, other: Mention) -> Text {
  "\"{name}\" differs from \"{other.name}\" on line {other.line} only by a final \"s\" or \"es\", "
    + "so they can't be on different lines"
}

fn not_listed(name: Str) -> Text {
  "\"{name}\" isn't under [allergens] in kitchen.txt. "
    + "Another word for a listed allergen goes after that allergen's colon"
}

fn means_none(text: Str) -> Bool { name_key(text) is "none" | "nothing" }

pub fn AllergenList.find(self, name: Str) -> List<Allergen>? { @by_key.get(name_key(name)) }

// Reads a list of allergens, or the word "none". A blank isn't the same as "none", since it may
// only mean that nobody has filled it in, so it gives no list at all.
pub fn AllergenList.parse(self, place: Place, text: Str) -> List<Allergen>? {
  claim if succeeds { (result is none) == split_names(text).is_empty() }

  // **No allergen is skipped.** Each name is on the list, and all that it means is in the result.
  claim if succeeds and result is some(found) and not means_none(text) {
    every name in split_names(text) {
      @find(name) is some(meanings) and every allergen in meanings { found.has(allergen) }
    }
  }

  names = split_names(text)
  if names.is_empty() { return none }

  var found = List<Allergen>()
  if means_none(text) { return found }
  for name in names {
    meanings = @find(name) else fail place.mistake(not_listed(name))
    for allergen in meanings { found.push_unique(allergen) }
  }

  found
}

pub fn join_names(allergens: [Allergen]) -> Text { allergens.map(each => each.name).join(", ") }
