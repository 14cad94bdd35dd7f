const sample = """
  [rotation]
  weeks: 3
  meals: lunch, supper
  budget: 1500.50
  [Friday]
  oven: 0
  stove: 90 min
  [monday]
  oven: 120 min
  stove: 60min
  [group Main hall]
  diners: 40
  avoids: nothing
  [group Table 2]
  diners: 3
  avoids: DAIRY, milk; tree  nuts
  [allergens]
  - milk: dairy, lactose
  - tree nuts
  """

// Returns the mistake that's found once the sample's `from` is changed to `to`.
fn mistake_with(from: Str, to: Str) -> Text {
  _ = parse(sample.replace(from, to)) catch mistake { return mistake.describe() }
  "no mistake"
}

test "reads every part of the file" {
  kitchen = parse(sample)
  expect kitchen.weeks == 3 and kitchen.meals == ["lunch", "supper"] and kitchen.budget == 1500.50
  expect kitchen.workdays == [
    Workday { weekday: :monday, oven: 120, stove: 60 },
    Workday { weekday: :friday, oven: 0, stove: 90 },
  ]
  expect kitchen.groups[0] == Group { name: "Main hall", diners: 40, avoids: [] }
  expect allergens.join_names(kitchen.groups[1].avoids) == "milk, tree nuts"
}

test "an allergy can't be lost to a typing mistake" {
  expect mistake_with("DAIRY", "diary")
    == `kitchen.txt, line 16: "diary" isn't under [allergens] in kitchen.txt. `
      + "Another word for a listed allergen goes after that allergen's colon"
  expect mistake_with("DAIRY", "nothing")
    == `kitchen.txt, line 16: "nothing" isn't under [allergens] in kitchen.txt. `
      + "Another word for a listed allergen goes after that allergen's colon"
  expect mistake_with("avoids: nothing", "avoids:")
    == `kitchen.txt, line 13: "avoids" should be a list of allergens, or the word nothing, not ""`
  expect mistake_with("avoids: nothing", "")
    == `kitchen.txt, line 11: [group Main hall] needs a line for "avoids:"`
  expect mistake_with("; tree  nuts", "\n- tree nuts")
    == `kitchen.txt, line 17: expected "name: value"`
  expect mistake_with("; tree  nuts", "\navoid: tree nuts")
    == `kitchen.txt, line 17: "avoid" isn't one of: diners, avoids`
  expect mistake_with("group Table 2", "gruop Table 2")
    == "kitchen.txt, line 14: expected [rotation], [allergens], [group NAME] or a weekday"
  expect mistake_with("Table 2", "main hall")
    == "kitchen.txt, line 14: [group main hall] is given twice"
}

test "a vague name means every allergen that it's listed under" {
  text = sample
    .replace("- tree nuts", "- tree nuts: nuts\n- peanut: nuts")
    .replace("avoids: nothing", "avoids: nuts")
  expect allergens.join_names(parse(text).groups[0].avoids) == "tree nuts, peanut"
}

test "an allergen's main name has one meaning" {
  expect mistake_with("- tree nuts", each("- Milk", "- whey: Milk"))
    == `kitchen.txt, line 19: "Milk" is listed twice`
  expect mistake_with("- tree nuts", "- Lactose")
    == `kitchen.txt, line 19: "Lactose" is listed twice`
  expect mistake_with("- tree nuts", "- none")
    == `kitchen.txt, line 19: "none" can't be an allergen's name`
  expect mistake_with("- tree nuts", each("- egg, soy", "-"))
    == "kitchen.txt, line 19: expected one allergen's name"
  expect mistake_with("- milk", "milk").starts_with("kitchen.txt, line 18: expected an allergen")
}

test "numbers and lists are checked where they come in" {
  expect mistake_with("weeks: 3", each("weeks: 0", "weeks: 53")).contains("from 1 to 52")
  expect mistake_with("1500.50", each("-1", "1.005", "1,500", "1000000001")).contains("an amount")
  expect mistake_with("90 min", each("-1", "2 h", "1.5", "1000001")).contains("whole minutes")
  expect mistake_with("diners: 3", "diners: 0").contains("from 1 to 1,000,000")
  expect mistake_with("lunch, supper", each("", "lunch, Lunch")).contains("different meals")
  expect mistake_with("40", "999998") == "kitchen.txt: there are more than 1,000,000 diners"
  expect parse("[allergens]") fails source.Mistake {
    message: "there's no day, such as [Monday]",
    ..,
  }
}
