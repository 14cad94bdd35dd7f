fn mistake_in(text: Str) -> Text {
  _ = parse(:recipes, text) catch mistake { return mistake.describe() }
  "no mistake"
}

test "sections hold their fields and items, with any line ending" {
  lines = ["\u{feff}# Soups", "[ Leek soup ]", "", "Makes : 2 l", "  - 1 kg Leek #2", "[Toast]"]
  [soup, toast] = parse(:recipes, lines.join(each("\n", "\r\n", "\r"))) else panic("two sections")
  expect soup.heading == "Leek soup" and toast.heading == "Toast"
  expect soup.field("makes").value == "2 l"
  expect soup.items == [Item { place: Place { file: :recipes, line: 5 }, text: "1 kg Leek #2" }]
}

test "a comment can't swallow the line after a line separator" {
  [soup] = parse(:recipes, "[Soup]\n# To finish\u{2028}- 200 g Pesto") else panic("one section")
  expect soup.items == [Item { place: Place { file: :recipes, line: 3 }, text: "200 g Pesto" }]
}

test "a comment ends at just the characters that break a line" {
  for code in 0..0x10000 {
    char = Char.of(u32(code)) else continue

    // Apart from the tab, all of the whitespace that moves the cursor starts a new line.
    is_break = char.is_space() and char.is_unsafe_to_print() and char != '\t'
    items = parse(:recipes, "[Soup]\n# a{char}- salt\n- oil")[0].items
    expect items.map(item => item.place.line) == if is_break { [3, 4] } else { [3] }
  }
}

test "no line is skipped" {
  expect mistake_in("- 1 g salt") == "recipes.txt, line 1: expected a [heading] before this"
  expect mistake_in(each("[Soup", "[ ]", "[Soup] 2 l"))
    == "recipes.txt, line 1: expected a heading such as [name]"
  expect mistake_in("[Soup]\n1 g salt")
    == `recipes.txt, line 2: expected "name: value", "- item" or a [heading]`
  expect mistake_in("[Soup]\noven: 1\nOven: 2") == `recipes.txt, line 3: "Oven" is given twice`
}

test "a missing field, an unknown one and a stray item are mistakes" {
  section = parse(:kitchen, "[Soup]\novne: 1\n- salt")[0]
  expect section.field("oven") fails source.Mistake {
    message: `[Soup] needs a line for "oven:"`,
    ..,
  }

  expect section.allow_only(["oven", "stove"]) fails source.Mistake {
    message: `"ovne" isn't one of: oven, stove`,
    ..,
  }

  expect section.refuse_items() fails source.Mistake { place: Place { line: 3, .. }, .. }
}
