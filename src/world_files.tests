// Writes a random kitchen as its four files. Where the formats leave a choice, the seed makes it.
import random { Rng }
import ./kitchen
import ./worlds { Amount, Label, Word, World, food_name, supplier_name }

const allergens_text = """
  [allergens]
  - milk: dairy, whey powder
  - egg
  - peanut: nuts
  - tree nuts: walnut; nuts

  """

pub const weekday_names = [
  "Monday", "Tuesday", "Wednesday", "Thursday", "Friday", "Saturday", "Sunday",
]

pub fn files_of(world: World, seed: Int) -> kitchen.Files {
  var rng = random.new(seed)
  kitchen.Files {
    kitchen: settings_text(world, edit rng),
    recipes: recipes_text(world, edit rng),
    prices: prices_text(world, edit rng),
    declarations: declarations_text(world, edit rng),
  }
}

pub fn decimal_text(units: Int, places: Size) -> Text {
  one = 10.pow(places)
  "{units / one}.{(units % one).zero_pad(places)}"
}

fn amount_text(amount: Amount, edit rng: Rng) -> Text {
  small = decimal_text(amount.thousandths, 3)
  large = decimal_text(amount.thousandths / 1000, 3)
  is_large = amount.thousandths % 1000 == 0 and rng.chance(0.5)
  match amount.measure {
    :weight => if is_large { "{large} kg" } else { "{small} g" }
    :volume => if is_large { "{large} l" } else { "{small} ml" }
    :count => "{small} each"
    :portions => if amount.thousandths == 1000 { "1 portion" } else { "{small} portions" }
  }
}

// Capitals and spacing make no difference to a name.
pub fn retyped(name: Str, edit rng: Rng) -> Text {
  match rng.below(4) {
    0 => name.upper_ascii()
    1 => " {name.replace(" ", "  ")} "
    else => "{name}"
  }
}

fn words_text(words: [Word], edit rng: Rng) -> Text {
  if words.is_empty() {
    return retyped(if rng.chance(0.5) { "none" } else { "nothing" }, edit rng)
  }

  separator = if rng.chance(0.5) { ";" } else { ", " }
  words.map(word => retyped(word.spelling, edit rng)).join(separator)
}

// The columns come in any order, and so do the rows.
pub fn csv_text(header: List<Text>, take rows: List<List<Text>>, edit rng: Rng) -> Text {
  separator = [",", ";", "\t"][rng.below(3)]
  var columns = List.filled_by(header.size, at => at), text = ""
  rng.shuffle(edit columns)
  rng.shuffle(edit rows)
  for row in [header] + rows {
    cells = columns.map(at => if row[at].contains(separator) { "\"{row[at]}\"" } else { row[at] })
    text.add("{cells.join(separator)}\n")
  }

  text
}

fn settings_text(world: World, edit rng: Rng) -> Text {
  meals = List.filled_by(world.meal_count, meal => "m{meal}").join(", ")
  budget = decimal_text(world.budget, 2)
  var text = "[rotation]\nweeks: {world.weeks}\nmeals: {meals}\nbudget: {budget}\n"
  text.add(allergens_text)
  for day in rng.sample(world.workdays, world.workdays.size) {
    text.add("[{weekday_names[day.weekday]}]\noven: {day.minutes[0]}\nstove: {day.minutes[1]}\n")
  }

  for index, group in world.groups {
    avoided = words_text(group.avoids, edit rng)
    text.add("[group G{index}]\ndiners: {group.diners}\navoids: {avoided}\n")
  }

  text
}

fn recipes_text(world: World, edit rng: Rng) -> Text {
  var sections = List<Text>()
  for index, recipe in world.recipes {
    var text = "[R{index}]\nmakes: {amount_text(recipe.makes, edit rng)}\n"
    text.add("oven: {recipe.minutes[0]}\nstove: {recipe.minutes[1]} min\n")
    if not recipe.meals.is_empty() {
      text.add("meals: {recipe.meals.map(meal => "m{meal}").join(",")}\n")
    }

    for line in recipe.foods {
      name = retyped(food_name(world, line.of), edit rng)
      text.add("- {amount_text(line.amount, edit rng)} {name}\n")
    }

    for line in recipe.inner {
      text.add("- {amount_text(line.amount, edit rng)} R{line.of}\n")
    }

    sections.push(text)
  }

  rng.shuffle(edit sections)
  sections.join("")
}

fn prices_text(world: World, edit rng: Rng) -> Text {
  var rows = List<List<Text>>()
  for index, food in world.foods {
    pack = amount_text(food.pack, edit rng)
    rows.push([food_name(world, index), supplier_name(index), pack, decimal_text(food.price, 4)])
  }

  csv_text(["ingredient", "supplier", "pack", "price"], rows, edit rng)
}

fn label_row(name: Str, supplier: Str, label: Label, edit rng: Rng) -> List<Text> {
  contains = label.contains.map(words => words_text(words, edit rng)) else retyped("", edit rng)
  is_blank = label.may_contain.is_empty() and rng.chance(0.7)
  may_contain = if is_blank { "" } else { words_text(label.may_contain, edit rng) }
  [retyped(name, edit rng), retyped(supplier, edit rng), contains, may_contain]
}

// A name and a supplier that don't quite match the food's own. A plural would be refused.
fn stray_product(name: Str, food: Size, edit rng: Rng) -> (Text, Text) {
  match rng.below(6) {
    0 => ("{name}z", supplier_name(food))
    1 => ("{name}", "{supplier_name(food)} Ltd")
    2 => ("ditto {food}", "ditto")
    else => ("{name}", supplier_name(food + 1))
  }
}

fn declarations_text(world: World, edit rng: Rng) -> Text {
  var rows = List<List<Text>>()
  for index, food in world.foods {
    name = food_name(world, index)
    if food.label is some(own) {
      rows.push(label_row(name, supplier_name(index), own, edit rng))
    }

    if food.stray_label is some(other) {
      (stray_name, stray_supplier) = stray_product(name, index, edit rng)
      rows.push(label_row(stray_name, stray_supplier, other, edit rng))
    }
  }

  csv_text(["ingredient", "supplier", "contains", "may contain"], rows, edit rng)
}
