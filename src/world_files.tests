// Writes a random kitchen as its four files. Where the formats leave a choice, the seed makes it.
import random { Rng }
import ./kitchen
import ./worlds { Amount, World }

const allergen_names = ["milk", "egg"]

pub fn files_of(world: World, seed: Int) -> kitchen.Files {
  var rng = random.new(seed)
  kitchen.Files {
    kitchen: settings_text(world),
    recipes: recipes_text(world, edit rng),
    prices: prices_text(world, edit rng),
    declarations: declarations_text(world),
  }
}

pub fn decimal_text(units: Int, places: Size) -> Text {
  one = 10.pow(places)
  "{units / one}.{(units % one).zero_pad(places)}"
}

fn amount_text(amount: Amount, edit rng: Rng) -> Text {
  small = decimal_text(amount.thousandths, 3)
  large = decimal_text(amount.thousandths / 1000, 3)
  is_large = amount.thousandths % 1000 == 0 and rng.chance(0.5)
  match amount.measure {
    :weight => if is_large { "{large} kg" } else { "{small} g" }
    :volume => if is_large { "{large} l" } else { "{small} ml" }
    :count => "{small} each"
    :portions => if amount.thousandths == 1000 { "1 portion" } else { "{small} portions" }
  }
}

fn settings_text(world: World) -> Text {
  meals = List.filled_by(world.meal_count, meal => "m{meal}").join(", ")
  var text = "[rotation]\nweeks: 1\nmeals: {meals}\nbudget: {decimal_text(world.budget, 2)}\n"
  text.add("[allergens]\n- milk\n- egg\n")
  for index, day in ["Monday", "Thursday"] {
    text.add("[{day}]\noven: {world.days[index][0]}\nstove: {world.days[index][1]}\n")
  }

  for index, group in world.groups {
    avoided = if group.avoids.is_empty() {
      "nothing"
    } else {
      group.avoids.map(a => allergen_names[a]).join(",")
    }

    text.add("[group G{index}]\ndiners: {group.diners}\navoids: {avoided}\n")
  }

  text
}

fn recipes_text(world: World, edit rng: Rng) -> Text {
  var sections = List<Text>()
  for index, recipe in world.recipes {
    var text = "[R{index}]\nmakes: {amount_text(recipe.makes, edit rng)}\n"
    text.add("oven: {recipe.minutes[0]}\nstove: {recipe.minutes[1]} min\n")
    if not recipe.meals.is_empty() {
      text.add("meals: {recipe.meals.map(meal => "m{meal}").join(",")}\n")
    }

    for line in recipe.foods {
      text.add("- {amount_text(line.amount, edit rng)} F{line.of}\n")
    }

    for line in recipe.inner {
      text.add("- {amount_text(line.amount, edit rng)} R{line.of}\n")
    }

    sections.push(text)
  }

  rng.shuffle(edit sections)
  sections.join("")
}

fn prices_text(world: World, edit rng: Rng) -> Text {
  var text = "ingredient,supplier,pack,price\n"
  for index, food in world.foods {
    text.add("F{index},S,{amount_text(food.pack, edit rng)},{decimal_text(food.price, 4)}\n")
  }

  text
}

fn declarations_text(world: World) -> Text {
  var text = "ingredient,supplier,contains,may contain\n"
  for index, food in world.foods {
    text.add(match food.label {
      :undeclared => ""
      :clean => "F{index},S,none,\n"
      :contains(allergen) => "F{index},S,{allergen_names[allergen]},\n"
      :may_contain(allergen) => "F{index},S,none,{allergen_names[allergen]}\n"
    })
  }

  text
}
