// The kitchen's list of allergens. Every allergen in the other files has to be on it, since a group
// that avoids "peanut" would otherwise get no protection from a declaration of "peanuts".
import ./sections { Section }
import ./source { Place, name_key, split_names }

// An allergen's main name. Only the list can make one, so two are equal if they mean the same.
pub type Allergen { pub readonly name: Text }
pub Allergen is Equal

// A vague name, such as "nuts", can be listed under several allergens, and then means all of them.
pub type AllergenList { by_key: Map<Text, List<Allergen>> }

// Each item is a name, such as "celery", or one with other names, such as "milk: dairy, lactose".
pub fn read(section: Section) -> AllergenList {
  if section.fields.first() is some(field) {
    fail field.place.mistake("expected an allergen such as \"- milk: dairy, lactose\"")
  }

  var by_key = Map<Text, List<Allergen>>(), main_keys = Set<Text>()
  for item in section.items {
    (before, other_names) = item.text.cut(':')
    [main_name] = split_names(before) else fail item.place.mistake("expected one allergen's name")
    _ = main_keys.add(name_key(main_name))
    for name in [main_name] + split_names(other_names else "") {
      if means_none(name) {
        fail item.place.mistake("\"{name}\" can't be an allergen's name")
      }

      // With "gluten: wheat" and "wheat: spelt", spelt would look as if it counted as gluten.
      key = name_key(name)
      if by_key.has(key) and main_keys.has(key) {
        fail item.place.mistake("\"{name}\" is listed twice")
      }

      by_key.get_or_insert(key, []).push_unique(Allergen { name: main_name })
    }
  }

  AllergenList { by_key }
}

fn means_none(text: Str) -> Bool { name_key(text) is "none" | "nothing" }

pub fn AllergenList.find(self, name: Str) -> List<Allergen>? { @by_key.get(name_key(name)) }

// Reads a list of allergens, or the word "none". A blank isn't the same as "none", since it may
// only mean that nobody has filled it in, so it gives no list at all.
pub fn AllergenList.parse(self, place: Place, text: Str) -> List<Allergen>? {
  claim if succeeds { (result is none) == split_names(text).is_empty() }

  // **No allergen is skipped.** Each name is on the list, and all that it means is in the result.
  claim if succeeds and result is some(found) and not means_none(text) {
    every name in split_names(text) {
      @find(name) is some(meanings) and every allergen in meanings { found.has(allergen) }
    }
  }

  names = split_names(text)
  if names.is_empty() { return none }

  var found = List<Allergen>()
  if means_none(text) { return found }
  for name in names {
    meanings =
      @find(name) else fail place.mistake("\"{name}\" isn't under [allergens] in kitchen.txt")
    for allergen in meanings { found.push_unique(allergen) }
  }

  found
}

pub fn join_names(allergens: [Allergen]) -> Text { allergens.map(each => each.name).join(", ") }
