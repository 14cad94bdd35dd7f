import ./samples { cookbook_of, index_of, recipes_text }

test "an ingredient gets a trail for each recipe that it goes into" {
  book = cookbook_of(recipes_text)
  expect find(book, index_of(book, "Pie")).map(trail => trail.describe(book)) == [
    "Pie > Butter (Acme)",
    "Pie > Sauce > Butter (Acme)",
    "Pie > Sauce > Flour (Acme)",
    "Pie > Sauce > Stock > Celery (Acme)",
  ]
}

type Layer = Int where 0 <= it < 6

table Staple | line: Str {
  butter     | "1 g Butter"
  flour      | "1 g Flour"
  celery     | "1 each Celery"
}

// The model goes down every line of every recipe, and notes each (recipe, ingredient) that it
// meets.
fn walk(book: Cookbook, recipe: Size, edit met: Set<(Size, Size)>) {
  for part in book.recipes[recipe].parts {
    match part.food {
      :ingredient(index) => _ = met.add((recipe, index))
      :recipe(inner) => walk(book, inner, edit met)
    }
  }
}

test "every trail is real, and none is missing" (
  links: List<(Layer, Layer)>,
  staples: List<(Layer, Staple)>,
) {
  var text = ""
  for layer in 0..6 {
    text.add("[R{layer}]\nmakes: 1 l\n- 1 g Rice\n")
    for (from, to) in Set.of(links) {
      if from == layer and to > from { text.add("- 1 l R{to}\n") }
    }

    for (owner, staple) in staples {
      if owner == layer { text.add("- {staple.line}\n") }
    }
  }

  book = cookbook_of(text)
  top = index_of(book, "R0")
  var met = Set<(Size, Size)>()
  walk(book, top, edit met)

  found = find(book, top)
  expect found.size == met.size
  expect Set.of(found.map(trail => (trail.recipes[trail.recipes.size - 1], trail.ingredient)))
    == met
  for trail in found {
    expect trail.recipes[0] == top
    for step in 1..trail.recipes.size {
      outer = book.recipes[trail.recipes[step - 1]]
      expect outer.parts.any(part => part.food == :recipe(trail.recipes[step]))
    }
  }
}
