// Random kitchens for the slow model, as plain numbers. world_files.tests writes them as files.
import random { Rng }

pub type Measure = weight | volume | count | portions

// Every amount is in thousandths of a gram, a milliliter, a piece or a portion.
pub data Amount { measure: Measure, thousandths: Int }

// What a file may call an allergen, and the main names of those that it means.
pub table Word | spelling: Str | means: Str {
  milk         | "milk"        | "milk"
  egg          | "egg"         | "egg"
  peanut       | "peanut"      | "peanut"
  tree_nuts    | "tree nuts"   | "tree nuts"
  dairy        | "dairy"       | "milk"
  whey         | "whey powder" | "milk"
  walnut       | "walnut"      | "tree nuts"
  nuts         | "nuts"        | "peanut,tree nuts"
}

// A row of declarations.csv. An empty `contains` is the word "none", and a missing one is a blank.
pub data Label { contains: List<Word>?, may_contain: List<Word> = [] }

pub data Food {
  pack: Amount,
  price: Int,  // in hundredths of a cent
  label: Label?,
  stray_label: Label? = none,  // from another supplier, or under a mistyped name
  named_as: Word? = none,
}

// A position among the foods or the recipes, and how much of it goes into one batch.
pub data Line { of: Size, amount: Amount }

// The minutes are for the oven and the stove.
pub data Recipe {
  makes: Amount,
  foods: List<Line>,
  inner: List<Line>,
  meals: List<Size>,
  minutes: [Int; 2],
}

pub data Group { diners: Int, avoids: List<Word> }

// Monday is weekday 0.
pub data Workday { weekday: Size, minutes: [Int; 2] }

pub data World {
  foods: List<Food>,
  recipes: List<Recipe>,
  groups: List<Group>,
  meal_count: Size,
  weeks: Size,
  workdays: List<Workday>,
  budget: Int,
}

// Days count on from week to week, and leave out those when the kitchen is closed.
pub fn World.day_count(self) -> Size { @weeks * @workdays.size }
pub fn World.week_of(self, day: Size) -> Size { day / @workdays.size }
pub fn World.workday(self, day: Size) -> Workday { @workdays[day % @workdays.size] }

pub fn food_name(world: World, food: Size) -> Text {
  if world.foods[food].named_as is some(word) { "{word.spelling}" } else { "F{food}" }
}

// There are two suppliers, and each is the rival for the other's foods.
pub fn supplier_name(food: Size) -> Text { "Farm {food % 2}" }

fn some_of(count: Int, chance: F64, edit rng: Rng) -> List<Size> {
  var chosen = List<Size>()
  for number in 0..count {
    if rng.chance(chance) { chosen.push(number) }
  }

  chosen
}

fn simple_label(edit rng: Rng) -> Label? {
  match rng.below(8) {
    0 => none
    1 => Label { contains: [Word.all[rng.below(2)]] }
    2 => Label { contains: [], may_contain: [Word.all[rng.below(2)]] }
    else => Label { contains: [] }
  }
}

// A kitchen that's small enough to try every plan for: three dishes, three groups and two meals.
// A batch makes two portions, from one of a food and one portion of each inner recipe.
pub fn small_world(seed: Int) -> World {
  var rng = random.new(seed)
  piece = Amount { measure: :count, thousandths: 1000 }
  portion = Amount { measure: :portions, thousandths: 1000 }
  foods = List.filled_by(4, _ => {
    label = simple_label(edit rng)
    Food { pack: piece, price: 100 * rng.below(40), label }
  })

  recipes = List.filled_by(5, index => Recipe {
    makes: Amount { measure: :portions, thousandths: 2000 },
    foods: [Line { of: rng.below(4), amount: piece }],
    inner: some_of(index, 0.3, edit rng).map(of => Line { of, amount: portion }),
    meals: if index < 2 { [] } else { [rng.below(2)] + some_of(2, 0.6, edit rng) },
    minutes: [5 * rng.below(3), 5 * rng.below(3)],
  })

  groups = List.filled_by(3, _ => Group {
    diners: 1 + rng.below(4),
    avoids: some_of(2, 0.35, edit rng).map(word => Word.all[word]),
  })

  workdays = List.filled_by(2, day => Workday {
    weekday: 3 * day,
    minutes: [5 * rng.below(20), 5 * rng.below(20)],
  })

  World { foods, recipes, groups, meal_count: 2, weeks: 1, workdays, budget: rng.below(700) }
}

// The size of a pack or a batch, such as 454 g, 2.273 l or 7.5 portions.
fn uneven_amount(measure: Measure, edit rng: Rng) -> Amount {
  thousandths = match measure {
    :weight | :volume => 1000 * rng.between(1, 5000)
    :count | :portions => 500 * rng.between(2, 24)
  }

  Amount { measure, thousandths }
}

// Lines that each take up to one and a half of a pack or a batch. Two may name the same thing.
fn uneven_lines(sizes: [Amount], count: Size, edit rng: Rng) -> List<Line> {
  List.filled_by(count, _ => {
    of = rng.below(sizes.size)
    step = if rng.chance(0.7) { 1000 } else { 1 }
    thousandths = step * rng.between(1, 3 * sizes[of].thousandths / 2 / step)
    Line { of, amount: Amount { measure: sizes[of].measure, thousandths } }
  })
}

// With this chance there are one to three words, which may mean the same.
fn some_words(chance: F64, edit rng: Rng) -> List<Word> {
  if not rng.chance(chance) { return [] }
  List.filled_by(rng.between(1, 3), _ => Word.all[rng.below(Word.all.size)])
}

fn varied_label(chance: F64, edit rng: Rng) -> Label? {
  if not rng.chance(chance) { return none }
  contains: List<Word>? = if rng.chance(0.07) { none } else { some_words(0.2, edit rng) }
  Label { contains, may_contain: some_words(if contains is none { 0.6 } else { 0.15 }, edit rng) }
}

fn varied_food(edit rng: Rng) -> Food {
  Food {
    pack: uneven_amount(Measure.all[rng.below(4)], edit rng),
    price: rng.below(50_000),
    label: varied_label(0.93, edit rng),
    stray_label: varied_label(0.5, edit rng),
  }
}

fn varied_recipe(foods: [Food], earlier: [Recipe], meal_count: Size, edit rng: Rng) -> Recipe {
  meals = some_of(meal_count, if earlier.size < 2 { 0.1 } else { 0.6 }, edit rng)
  measure = if meals.is_empty() { Measure.all[rng.below(4)] } else { Measure.portions }
  inner_count = if earlier.is_empty() { 0 } else { rng.below(3) }
  food_count = rng.between(if inner_count == 0 { 1 } else { 0 }, 2)
  Recipe {
    makes: uneven_amount(measure, edit rng),
    foods: uneven_lines(foods.map(food => food.pack), food_count, edit rng),
    inner: uneven_lines(earlier.map(recipe => recipe.makes), inner_count, edit rng),
    meals,
    minutes: [5 * rng.below(3), 7 * rng.below(3)],
  }
}

// A kitchen with every measure and kind of declaration, and with uneven packs and yields.
pub fn varied_world(seed: Int) -> World {
  var rng = random.new(seed), recipes = List<Recipe>()
  meal_count = rng.between(1, 3)
  var foods = List.filled_by(6, _ => varied_food(edit rng))
  if rng.chance(0.5) { foods[0].named_as = rng.choice(Word.all) }
  for _ in 0..rng.between(3, 7) {
    recipes.push(varied_recipe(foods, recipes, meal_count, edit rng))
  }

  groups = List.filled_by(rng.between(1, 4), _ => Group {
    diners: rng.between(1, 9),
    avoids: some_words(0.75, edit rng),
  })

  // The limits are near what the diners need, so that each is sometimes the one that runs out.
  daily_portions = meal_count * groups.sum(group => group.diners)
  weeks = rng.between(1, 3)
  weekdays = rng.sample([0, 1, 2, 3, 4, 5, 6], rng.between(1, 3)).sorted()
  workdays = weekdays.map(weekday => Workday {
    weekday,
    minutes: [rng.below(8 * daily_portions), rng.below(8 * daily_portions)],
  })

  budget = rng.below(150 * daily_portions * weeks * workdays.size)
  World { foods, recipes, groups, meal_count, weeks, workdays, budget }
}

// A varied kitchen for one week, with 21 to 30 small groups.
pub fn crowded_world(seed: Int) -> World {
  var rng = random.new(seed + 3), world = varied_world(seed)
  world.weeks = 1
  world.groups = List.filled_by(rng.between(21, 30), _ => Group {
    diners: rng.between(1, 2),
    avoids: some_words(if seed % 4 == 0 { 1.0 } else { 0.3 }, edit rng),
  })

  world.budget *= 3
  for edit day in world.workdays { day.minutes = [3 * day.minutes[0], 3 * day.minutes[1]] }
  world
}

// A kitchen whose dishes differ widely in price, batch size and time, so that the cheapest is
// seldom the quickest. The first group avoids nothing. It has no money or time until they're set.
pub fn trade_off_world(seed: Int) -> World {
  var rng = random.new(seed)
  piece = Amount { measure: :count, thousandths: 1000 }
  meal_count = rng.between(2, 3)
  foods = List.filled_by(rng.between(3, 6), at => Food {
    pack: piece,
    price: 10_000 * rng.between(1, 60),
    label: if at == 0 { Label { contains: [] } } else { simple_label(edit rng) },
  })

  recipes = List.filled_by(foods.size, of => Recipe {
    makes: Amount { measure: :portions, thousandths: 1000 * rng.between(2, 20) },
    foods: [Line { of, amount: piece }],
    inner: [],
    meals: List.filled_by(meal_count, meal => meal),
    minutes: [15 * rng.below(5), 10 * rng.below(3)],
  })

  groups = List.filled_by(rng.between(2, 5), at => if at == 0 or at == 4 {
    Group { diners: rng.between(5, 30), avoids: [] }
  } else {
    Group { diners: rng.between(1, 8), avoids: [Word.all[rng.below(2)]] }
  })

  workdays = List.filled_by(rng.between(1, 3), weekday => Workday { weekday, minutes: [0, 0] })
  World { foods, recipes, groups, meal_count, weeks: 1, workdays, budget: 0 }
}
