import ./samples { cookbook_of, index_of, recipes_text }

fn mistake_with(from: Str, to: Str) -> Text {
  _ = cookbook_of(recipes_text.replace(from, to)) catch mistake { return mistake.describe() }
  "no mistake"
}

test "a recipe can use one that's written after it" {
  book = cookbook_of(recipes_text)
  pie = book.recipes[index_of(book, "PIE")]
  expect pie.meals == [0] and pie.oven == 40 and pie.stove == 0
  expect pie.parts == [
    Part { food: :recipe(index_of(book, "Sauce")), thousandths: 1_000_000 },
    Part { food: :ingredient(0), thousandths: 250_000 },
  ]
}

test "a recipe that contains itself is shown with the way back to it" {
  expect mistake_with("2 each Celery", "1 l Stock")
    == "recipes.txt, line 13: a recipe contains itself: Stock > Stock"
  expect mistake_with("2 each Celery", "1 portion Pie")
    == "recipes.txt, line 1: a recipe contains itself: Pie > Sauce > Stock > Pie"
}

test "every line has to name one known food, in that food's measure" {
  expect mistake_with("g Flour", "g Flower")
    == `recipes.txt, line 12: "Flower" is neither a recipe nor in prices.csv`
  expect mistake_with("500 ml Stock", "500 g Stock")
    == `recipes.txt, line 10: "Stock" has to be measured in ml or l`
  expect mistake_with("[Pilaf]", "[butter]")
    == `recipes.txt, line 22: "butter" is also an ingredient in prices.csv`
  expect mistake_with("[Pilaf]", "[stock]") == "recipes.txt, line 22: [stock] is given twice"
}

test "an unfinished or mistyped recipe is refused" {
  expect mistake_with("- 2 each Celery", "") == "recipes.txt, line 13: [Stock] has no ingredients"
  expect mistake_with("oven:", "owen:").starts_with(`recipes.txt, line 4: "owen" isn't one of`)
  expect mistake_with("lunch", "tea")
    == `recipes.txt, line 3: "tea" isn't one of the meals in kitchen.txt`
  expect mistake_with("makes: 10 portions", "makes: 1 kg").contains("should be in portions")
}

test "a list of meals that's left blank is refused" {
  blank = each("", ",", "; ,")
  expect mistake_with("meals: lunch", "meals: {blank}")
    == `recipes.txt, line 3: "meals" should be one or more of the meals in kitchen.txt, not `
      + "\"{blank}\""
}
