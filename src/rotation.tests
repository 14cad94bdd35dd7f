import ./samples { kitchen_of, kitchen_text }

// The sample's dishes, in order of their names.
const pie = 0
const pilaf = 1
const rice = 2

const monday_hall = Cell { day: 0, meal: 0, group: 0 }
const monday_allergic = Cell { day: 0, meal: 0, group: 1 }
const tuesday_hall = Cell { day: 1, meal: 0, group: 0 }
const tuesday_allergic = Cell { day: 1, meal: 0, group: 1 }

test "an unsafe or undeclared dish is refused, however much is left" {
  sample = kitchen_of()
  var menu = Rotation.empty(sample)
  expect not menu.serve(monday_allergic, each(pie, pilaf))
  expect menu.dish_at(monday_allergic) is none and menu.spent == 0
}

test "a dish is only served at its own meals" {
  sample = kitchen_of(kitchen_text.replace("meals: lunch", "meals: lunch, tea"))
  var menu = Rotation.empty(sample)
  expect not menu.serve(Cell { ..monday_hall, meal: 1 }, rice)
}

test "groups that share a dish share its batches" {
  sample = kitchen_of()
  var menu = Rotation.empty(sample)

  // Tuesday has no oven, and the stove time for one batch of rice.
  expect not menu.serve(tuesday_hall, pie)
  expect menu.serve(tuesday_hall, pilaf) and not menu.serve(tuesday_allergic, rice)
  menu.clear(tuesday_hall)
  expect menu.serve(tuesday_hall, rice) and menu.serve(tuesday_allergic, rice)
  expect menu.days[1].used == Usage { money: 300, stove: 20 }

  menu.clear(tuesday_hall)
  expect menu.days[1].used == Usage { money: 60, stove: 20 } and menu.spent == 60
}

test "a swap is quoted for what it adds, less what the cell's own dish frees" {
  sample = kitchen_of()
  var menu = Rotation.empty(sample)
  expect menu.serve(tuesday_hall, pilaf)
  expect menu.quote_swap(tuesday_hall, rice) == Usage { money: -80 }
  expect menu.quote_swap(tuesday_hall, pie) is none and menu.quote(tuesday_hall, rice) is none
}

test "the budget can be spent to the last cent, and no further" {
  budget = each("3.00", "2.99")
  sample = kitchen_of(kitchen_text.replace("budget: 100", "budget: {budget}"))
  var menu = Rotation.empty(sample)
  expect menu.serve(monday_hall, rice)
  expect menu.serve(tuesday_allergic, rice) == (budget == "3.00")
}

test "a day's meals share its equipment, to the last minute" {
  minutes = each(40, 39)
  settings = kitchen_text
    .replace("meals: lunch", "meals: lunch, tea")
    .replace("stove: 30", "stove: {minutes}")
  sample = kitchen_of(settings, samples.recipes_text.replace("meals: lunch", "meals: lunch, tea"))
  var menu = Rotation.empty(sample)
  expect menu.serve(tuesday_hall, rice)
  expect menu.serve(Cell { ..tuesday_hall, meal: 1 }, rice) == (minutes == 40)
}

test "each week has the same workdays" {
  sample = kitchen_of(kitchen_text.replace("weeks: 1", "weeks: 2"))
  expect Rotation.empty(sample).days.map(day => (day.week, day.workday.oven))
    == [(0, 60), (0, 0), (1, 60), (1, 0)]
}
