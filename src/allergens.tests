import ./sections

// There are few names, so that they often meet. A name is a stem with one of the endings.
table Stem | spelling: Str {
  peanut   | "peanut"
  tomato   | "tomato"
  tree_nut | "tree nut"
}

table Ending | spelling: Str {
  bare       | ""
  s          | "s"
  es         | "es"
  e          | "e"
  ss         | "ss"
}

data Name { stem: Stem, ending: Ending, is_retyped: Bool }
data Line { main: Name, others: Others }
type Others = List<Name> where it.size <= 2
type Lines = List<Line> where it.size <= 4

fn Name.plain(self) -> Text { "{@stem.spelling}{@ending.spelling}" }

fn Name.typed(self) -> Text {
  if @is_retyped { @plain().upper_ascii().replace(" ", "  ") } else { @plain() }
}

fn Line.typed(self) -> Text {
  "- {@main.typed()}: {@others.map(name => name.typed()).join(", ")}"
}

fn list_of(lines: Str) -> AllergenList { read(sections.parse(:kitchen, "[allergens]\n{lines}")[0]) }

fn is_one_word(first: Name, second: Name) -> Bool {
  ["", "s", "es"].any(ending => {
    first.plain() + ending == second.plain() or second.plain() + ending == first.plain()
  })
}

fn has_clash(lines: [Line]) -> Bool {
  for at, line in lines {
    if line.others.any(name => name.plain() == line.main.plain()) { return true }
    for other_at, other in lines {
      names = [other.main] + other.others
      if other_at != at and names.any(name => is_one_word(name, line.main)) { return true }
    }
  }

  false
}

test "a list is refused just if an allergen's name is repeated, or is on two lines by its plural" (
  lines: Lines,
) {
  text = lines.map(line => line.typed()).join("\n")
  if has_clash(lines) { expect list_of(text) fails _ } else { _ = list_of(text) }
}

test "in a list that's accepted, an allergen's singular and plural mean the same" (lines: Lines) {
  listed = list_of(lines.map(line => line.typed()).join("\n")) catch _ { return }
  for line in lines {
    for name in lines.flat_map(other => [other.main] + other.others) {
      if not is_one_word(name, line.main) { continue }
      expect listed.find(name.typed()) == listed.find(line.main.typed())
    }
  }
}

test "a plural may follow its own allergen's colon, and a vague word may follow several" {
  listed = list_of("- peanut: peanuts, nuts\n- tree nut: tree nuts, nuts, nut")
  expect listed.find("peanuts") == listed.find("peanut")
  expect listed.find("nuts").map(found => join_names(found)) == "peanut, tree nut"
}

test "an allergen's plural can't follow another allergen's colon, even if it follows its own too" {
  first = each("- peanut", "- peanut: peanuts")
  _ = list_of("{first}\n- legume: Peanuts") catch mistake {
    expect mistake.describe()
      .starts_with(`kitchen.txt, line 3: "Peanuts" differs from "peanut" on line 2 only by`)
    return
  }

  panic("the list was accepted")
}
