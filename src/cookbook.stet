// Reads recipes.txt, and links each line of a recipe to an ingredient or to another recipe.
import graph
import ./pantry { Ingredient }
import ./quantity { Quantity, Thousandths }
import ./sections { Item, Section }
import ./setup { Minutes }
import ./source { Mistake, Place, name_key, split_names }

// A position in one of the Cookbook's two lists.
pub type Food = ingredient(Size) | recipe(Size)

// The amount is in the measure that the food is bought or made in.
pub data Part { food: Food, thousandths: Thousandths }

// The times and the parts are for one batch. A recipe that has meals is a dish.
pub data Recipe {
  name: Text,
  place: Place,
  makes: Quantity,
  meals: List<Size>,
  oven: Minutes,
  stove: Minutes,
  parts: List<Part>,
}

// Each recipe comes after all those that it uses, so none can contain itself.
pub data Cookbook { ingredients: List<Ingredient>, recipes: List<Recipe> }
  where every at, recipe in recipes {
    every part in recipe.parts {
      match part.food {
        :ingredient(index) => index < ingredients.size
        :recipe(index) => index < at
      }
    }
  }

pub fn Cookbook.find_recipe(self, name: Str) -> Size? {
  key = name_key(name)
  @recipes.find_where(recipe => name_key(recipe.name) == key)
}

// Recipes that are neither served nor used, in the file's order. Each is shelved, or is a slip.
pub fn Cookbook.unused_recipes(self) -> List<Mistake> {
  used = Set.of(@recipes.flat_map(recipe => recipe.parts.map(part => part.food)))
  var unused = List<Mistake>()
  for index, recipe in @recipes {
    if not recipe.meals.is_empty() or used.has(:recipe(index)) { continue }
    unused.push(recipe.place.mistake("[{recipe.name}] has no meals, and isn't in another recipe"))
  }

  unused.sorted_by(mistake => mistake.place.line else panic("a recipe starts on a line"))
}

// What a name on a recipe's line stands for, and how that food is measured.
data Known { food: Food, measure: quantity.Measure }

pub fn parse(text: Str, take ingredients: List<Ingredient>, meals: [Text]) -> Cookbook {
  var known = Map<Text, Known>()
  for index, ingredient in ingredients {
    known[name_key(ingredient.name)] = Known {
      food: :ingredient(index),
      measure: ingredient.pack.measure,
    }
  }

  written = sections.parse(:recipes, text)
  refuse_repeated_names(written, known)

  var recipes = List<Recipe>()
  for position in cooking_order(written) {
    recipe = read_recipe(written[position], known, meals)
    known[name_key(recipe.name)] = Known {
      food: :recipe(recipes.size),
      measure: recipe.makes.measure,
    }

    recipes.push(recipe)
  }

  Cookbook { ingredients, recipes }
}

fn refuse_repeated_names(written: [Section], ingredients: Map<Text, Known>) {
  var seen = Set<Text>()
  for section in written {
    key = name_key(section.heading)
    if not seen.add(key) {
      fail section.place.mistake("[{section.heading}] is given twice")
    }

    if ingredients.has(key) {
      fail section.place.mistake("\"{section.heading}\" is also an ingredient in prices.csv")
    }
  }
}

// Returns the sections' positions, with each one after those of the recipes that it uses.
fn cooking_order(written: [Section]) -> List<Int> {
  var positions = Map<Text, Int>(), uses = List<(Int, Int)>()
  for position, section in written { positions[name_key(section.heading)] = position }
  for position, section in written {
    for item in section.items {
      (_, name) = quantity.parse_leading(item.place, item.text)
      if positions.get(name_key(name)) is some(used) { uses.push((position, used)) }
    }
  }

  match graph.dependency_order(positions.values(), uses) {
    :sorted(order) => order
    :cycle(members) => {
      first = written[members[0]]
      names = members.map(position => written[position].heading).join(" > ")
      fail first.place.mistake("a recipe contains itself: {names} > {first.heading}")
    }
  }
}

fn read_recipe(section: Section, known: Map<Text, Known>, meals: [Text]) -> Recipe {
  section.allow_only(["makes", "meals", "oven", "stove"])

  // An unfinished recipe would otherwise pass as safe for everyone.
  if section.items.is_empty() {
    fail section.place.mistake("[{section.heading}] has no ingredients")
  }

  yield = section.field("makes")
  makes = quantity.parse(yield.place, yield.value)
  served_at = read_meals(section, meals)
  if not served_at.is_empty() and makes.measure is not :portions {
    fail yield.expected("in portions for a recipe that has meals")
  }

  Recipe {
    name: section.heading,
    place: section.place,
    makes,
    meals: served_at,
    oven: read_time(section, "oven"),
    stove: read_time(section, "stove"),
    parts: section.items.map(item => read_part(item, known)),
  }
}

fn read_meals(section: Section, meals: [Text]) -> List<Size> {
  field = section.find("meals") else return []
  names = split_names(field.value)

  // A blank would otherwise take a dish off the menu without a word.
  if names.is_empty() {
    fail field.expected("one or more of the meals in kitchen.txt")
  }

  names.map(name => {
    meals.find_where(meal => name_key(meal) == name_key(name))
      else fail field.place.mistake("\"{name}\" isn't one of the meals in kitchen.txt")
  })
}

fn read_time(section: Section, equipment: Str) -> Minutes {
  if section.find(equipment) is some(field) { setup.read_minutes(field) } else { 0 }
}

fn read_part(item: Item, known: Map<Text, Known>) -> Part {
  (amount, name) = quantity.parse_leading(item.place, item.text)
  found = known.get(name_key(name))
    else fail item.place.mistake("\"{name}\" is neither a recipe nor in prices.csv")
  if amount.measure != found.measure {
    fail item.place.mistake("\"{name}\" has to be measured in {found.measure.units}")
  }

  Part { food: found.food, thousandths: amount.thousandths }
}
