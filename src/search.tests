import ./allergens
import ./kitchen
import ./menu_file
import ./samples { kitchen_of, kitchen_text }
import ./sketches

// A kitchen that's open every day, with plenty of everything.
fn roomy(weeks: Int, budget: Str = "1000") -> Text {
  var text = kitchen_text
    .replace("weeks: 1", "weeks: {weeks}")
    .replace("budget: 100", "budget: {budget}")
    .replace("oven: 0\nstove: 30", "oven: 60\nstove: 120")
  for day in ["Wednesday", "Thursday", "Friday", "Saturday", "Sunday"] {
    text.add("\n[{day}]\noven: 60\nstove: 120")
  }

  text
}

fn dish(name: Str, lines: Str) -> Text { "[{name}]\nmakes: 10 portions\nmeals: lunch\n{lines}\n" }

// What a group has for its first meal each day, with "-" for a gap.
fn meals_of(menu: Rotation, group: Size) -> List<Text> {
  menu.days.map(day => if day.meals[0][group] is some(served) {
    "{menu.kitchen.dish_name(served)}"
  } else {
    "-"
  })
}

test "seven dishes each come round once a week, and everyone eats together" {
  recipes = List.filled_by(7, number => dish("D{number}", "- {number + 1} kg Rice")).join("")
  sample = kitchen_of(roomy(2), recipes)
  menu = plan(sample, each(1, 2, 3))
  hall = meals_of(menu, 0)
  expect Set.of(hall[..7]).size == 7 and hall[..7] == hall[7..]
  expect meals_of(menu, 1) == hall
}

test "a group with few safe dishes doesn't hold the others to them" {
  recipes = dish("Risotto", "- 1 kg Rice")
    + dish("Soup", "- 1 each Celery")
    + dish("Stew", "- 2 each Celery")
  sample = kitchen_of(roomy(1), recipes)
  menu = plan(sample, 1)
  expect Set.of(meals_of(menu, 1)) == Set.of(["Risotto"])
  hall = meals_of(menu, 0)
  for day in 0..7 { expect hall[day] != hall[(day + 1) % 7] }
}

test "variety never costs anyone a meal" {
  sample = kitchen_of(roomy(1, "7.00"), dish("Cheap", "- 1 kg Flour") + dish("Dear", "- 1 kg Rice"))
  menu = plan(sample, 1)
  expect Set.of(meals_of(menu, 0) + meals_of(menu, 1)) == Set.of(["Cheap"])
}

test "the oven goes to the dish that everyone can eat, even if it costs more" {
  recipes = dish("Cheap", "oven: 60\n- 1 each Celery") + dish("Dear", "oven: 60\n- 1 kg Rice")
  sample = kitchen_of(kitchen_text, recipes)
  menu = plan(sample, each(1, 2, 3))
  expect meals_of(menu, 0) == ["Dear", "-"] and meals_of(menu, 1) == ["Dear", "-"]
}

test "nobody goes without on one day when another day with the same equipment feeds them" {
  settings = roomy(2)
    .replace("meals: lunch", "meals: breakfast, lunch, supper")
    .replace("stove: 120", "stove: 90")
  recipes = [
    ("Porridge", "breakfast", 0, 30, "1930 g Flour"),
    ("Pancakes", "breakfast", 30, 30, "1740 g Flour"),
    ("Pie", "lunch", 60, 15, "1120 g Flour"),
    ("Flan", "lunch", 30, 20, "850 g Flour"),
    ("Dumplings", "supper", 0, 45, "1460 g Flour"),
    ("Soup", "supper", 0, 20, "1 each Celery"),
  ].map(((name, meal, oven, stove, line)) => {
    dish(name, "oven: {oven}\nstove: {stove}\n- {line}").replace("lunch", meal)
  })

  // Only porridge, pie and dumplings feed everyone within a day's oven and stove time.
  sample = kitchen_of(settings, recipes.join(""))
  expect plan(sample, each(1, 2, 3)).gaps() == []
}

test "a group with no safe dish is left with gaps" {
  sample =
    kitchen_of(kitchen_text, dish("Soup", "- 1 each Celery") + dish("Curry", "- 1 g Spice mix"))
  menu = plan(sample, 1)
  expect not meals_of(menu, 0).has("-") and meals_of(menu, 1) == ["-", "-"]
}

test "with no recipes, every meal is a gap" {
  sample = kitchen_of(kitchen_text, "")
  expect meals_of(plan(sample, 1), 0) == ["-", "-"]
}

test "the same seed gives the same rotation" {
  sample = kitchen_of(roomy(2))
  expect plan(sample, 5).days == plan(sample, 5).days
}

const example_settings: Str = embed "../example/kitchen.txt"
const example_recipes: Str = embed "../example/recipes.txt"
const example_prices: Str = embed "../example/prices.csv"
const example_declarations: Str = embed "../example/declarations.csv"

// The files in example/, with any that are given in their place.
fn example_files(
  settings: Str = example_settings,
  prices: Str = example_prices,
  declarations: Str = example_declarations,
) -> kitchen.Files {
  kitchen.Files { kitchen: settings, recipes: example_recipes, prices, declarations }
}

fn settings_with_budget(budget: Str) -> Text { example_settings.replace("600.00", budget) }

// How many meals each group misses. The first group is the main hall, and the rest are allergic.
fn example_gaps(settings: Str, seed: Int) -> List<Int> {
  known = kitchen.load(example_files(settings))
  gaps = plan(known, seed).gaps()
  List.filled_by(known.setup.groups.size, group => gaps.count(gap => gap.group == group))
}

test "the example has no gaps" {
  expect example_gaps(example_settings, each(1, 2, 3)) == [0, 0, 0, 0]
}

// To feed everyone costs at least 148.71, and the hall's cheapest meal is 7.49.
test "a short budget in the example falls on the main hall" {
  expect example_gaps(settings_with_budget("140.00"), each(1, 2, 3)) == [2, 0, 0, 0]
}

test "an hour of stove a day in the example goes to the allergic groups" {
  settings = example_settings.lines().map(line => match line.cut(':').0 {
    "oven" => "oven: 0 min"
    "stove" => "stove: 60 min"
    else => "{line}"
  })

  expect example_gaps(settings.join("\n"), each(1, 2, 3)) == [15, 0, 0, 0]
}

// What `menu plan example --save` writes.
fn example_menu() -> Text {
  known = kitchen.load(example_files())
  menu_file.text_of(plan(known, 1))
}

fn with_lock_column(menu: Str, word_for_row: fn(Str) -> Text) -> Text {
  lines = menu.lines()
  rows = lines[1..].map(row => "{row},{word_for_row(row)}")
  "{lines[0]},locked\n{rows.join("\n")}"
}

// Mends the example's menu for these files. Returns its gaps and its changed rows.
fn mend_example(files: kitchen.Files, seed: Int) -> (Int, Int) {
  known = kitchen.load(files)
  kept = menu_file.parse("menu.csv", example_menu(), known)
  menu = mend(kept, seed)
  (menu.gaps().size, menu.cells().count(cell => menu.dish_at(cell) != kept.dish_at(cell)))
}

test "a kept menu gives way, however many rows it takes to feed everyone" {
  expect mend_example(example_files(settings_with_budget("148.71")), each(1, 2, 3)).0 == 0
}

// These counts are the fewest possible, by an exact solver.
test "dearer cod or a new warning on cheddar changes the fewest rows of the example" {
  dearer_cod = example_prices.replace("11.00", "11.50")
  warning =
    example_declarations.replace("Cheddar,Vale Dairy,milk,", "Cheddar,Vale Dairy,milk,peanut")
  (files, fewest) =
    each((example_files(prices: dearer_cod), 1), (example_files(declarations: warning), 2))
  expect mend_example(files, each(1, 2)) == (0, fewest)
}

test "less money or oven time changes the fewest rows of the example" {
  (before, after, fewest) =
    each(("600.00", "400.00", 6), ("600.00", "200.00", 19), ("oven: 180", "oven: 100", 8))
  files = example_files(example_settings.replace(before, after))
  expect mend_example(files, each(1, 2)) == (0, fewest)
}

test "the example's Friday cod survives a cut in the budget, if it's locked" {
  cod = "2,Friday,lunch,Main hall,Baked cod"
  (word, budget, stays) =
    each(("no", "500.00", false), ("yes", "500.00", true), ("yes", "300.00", true))
  known = kitchen.load(example_files(settings_with_budget(budget)))
  text = with_lock_column(example_menu(), row => if row == cod { word } else { "" })
  kept = menu_file.parse("menu.csv", text, known)
  menu = mend(kept, 1)
  expect menu.is_full() and menu_file.text_of(menu).contains(cod) == stays
}

test "the example's unlocked rows cost no lock when the locks don't all fit" {
  settings = settings_with_budget("300.00")
    .replace("[Monday]\noven: 180 min\nstove: 300", "[Monday]\noven: 180 min\nstove: 170")
    .replace("[Tuesday]\noven: 180 min\nstove: 300", "[Tuesday]\noven: 70 min\nstove: 200")
    .replace("[Thursday]\noven: 180 min\nstove: 300", "[Thursday]\noven: 180 min\nstove: 270")
  known = kitchen.load(example_files(settings))
  text = with_lock_column(example_menu(), row => if row.contains("Main hall") { "yes" } else { "" })
  kept = menu_file.parse("menu.csv", text, known)
  menu = mend(kept, each(1, 2, 3))
  expect menu.cells().count(cell => kept.is_held(menu, cell)) == 10
  expect menu.gaps().all(gap => gap.group == 0)
}

// The same kitchen, with a group for each diner.
fn split_up(files: kitchen.Files) -> Kitchen {
  var settings = copy files.kitchen.cut_text("[group").0
  for group in kitchen.load(files).setup.groups {
    avoids = if group.is_allergic() { allergens.join_names(group.avoids) } else { "nothing" }
    for number in 0..group.diners {
      settings.add("[group {group.name} {number}]\ndiners: 1\navoids: {avoids}\n")
    }
  }

  kitchen.load(kitchen.Files { ..files, kitchen: settings })
}

test "with a group for each diner, the example still feeds everyone on the least it can" {
  known = split_up(example_files(settings_with_budget("148.71")))
  expect plan(known, each(1, 2, 3)).is_full()
}

test "with a group for each diner, dearer dishes still make room for every lock" {
  known = split_up(sketches.roast_kitchen().files())
  rows = List.filled_by(54, number => {
    "1,Monday,lunch,Hall {number},Roast,yes\n1,Monday,supper,Hall {number},Pie,yes\n"
  })

  kept = menu_file.parse("menu.csv", "week,day,meal,group,dish,locked\n{rows.join("")}", known)
  menu = mend(kept, each(1..=10))
  expect menu.is_full() and kept.broken_locks(menu).is_empty()
}

type Few = Int where 0 <= it <= 2

fn missed_of(counts: [Few; 4]) -> Missed {
  [allergic_locks, allergic, other_locks, others] = counts
  Missed {
    locks: Shortfall { allergic: allergic_locks, others: other_locks },
    portions: Shortfall { allergic, others },
  }
}

// The counts are in the order that they get their room in.
test "a round may neither give up a lock for portions, nor an allergic portion for another's lock" (
  after: [Few; 4],
  before: [Few; 4],
) {
  (new, earlier) = (missed_of(after), missed_of(before))
  expect (new <= earlier and not new.is_worse_for_allergic(earlier))
    == (after[..] <= before[..] and (after[0], after[2]) <= (before[0], before[2]))
}
