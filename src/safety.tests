import ./samples { cookbook_of, kitchen_text, recipes_text }
import ./setup

fn safe_names(recipes: Str, avoided: Str) -> List<Text> {
  avoids = setup.parse(kitchen_text.replace("avoids: celery", "avoids: {avoided}")).groups[1].avoids
  book = cookbook_of(recipes)
  var names = List<Text>()
  for at, passes in safe_recipes(book, avoids) {
    if passes { names.push(book.recipes[at].name) }
  }

  names.sorted()
}

test "an allergen in the stock rules out the sauce and the pie" {
  expect safe_names(recipes_text, "celery") == ["Plain rice"]
}

test "\"may contain\" counts, and only for the recipes above it" {
  expect safe_names(recipes_text, "soy") == ["Plain rice", "Stock"]
}

test "an undeclared ingredient is only safe for those who avoid nothing" {
  expect not safe_names(recipes_text, each("celery", "gluten", "milk", "soy")).has("Pilaf")
  expect safe_names(recipes_text, "nothing").size == 5
}

test "an allergen is found under 500 recipes that each use the next twice" {
  var recipes = "[R500]\nmakes: 1 l\n- 1 g Butter\n"
  for depth in 0..500 {
    recipes.add("[R{depth}]\nmakes: 2 l\n- 1 l R{depth + 1}\n- 1 l R{depth + 1}\n")
  }

  expect safe_names(recipes, "milk").is_empty()
  expect safe_names(recipes, "soy").size == 501
}
