import ./samples { kitchen_of, kitchen_text, recipes_text }
import ./search

fn explained(settings: Str, recipes: Str = recipes_text) -> Text {
  sample = kitchen_of(settings, recipes)
  lines(search.plan(sample, 1)).join("\n").trim()
}

test "a full rotation has nothing to explain" { expect explained(kitchen_text) == "" }

test "a meal that no recipe is for" {
  expect explained(kitchen_text.replace("meals: lunch", "meals: lunch, tea")) == """
    No tea for Hall on 2 days
      No recipe lists this meal.

    No tea for No celery on 2 days
      No recipe lists this meal.
    """
}

test "a group with no safe dish gets the trail that rules out each one" {
  expect explained(
    kitchen_text,
    recipes_text
      .replace("- 1 kg Rice", "- 1 portion Pie")
      .replace("oven: 40", "")
      .replace("stove:", "#"),
  ) == """
    No lunch for No celery on 2 days
      No dish is safe for this group:
        contains celery: Pie > Sauce > Stock > Celery (Acme)
        undeclared: Pilaf > Spice mix (Market)
        contains celery: Pilaf > Plain rice > Pie > Sauce > Stock > Celery (Acme)
        contains celery: Plain rice > Pie > Sauce > Stock > Celery (Acme)
    """
}

test "a day with too little equipment time" {
  expect explained(
    kitchen_text.replace("stove: 30", "stove: 19").replace("avoids: celery", "avoids: soy")
  ) == """
    No lunch for Hall on 1 day
      Week 1, Tuesday: no safe dish fits beside the rest of the menu.
        Oven: 0 min left. Pie needs 40 min.
        Stove: 19 min left. Pilaf needs 20 min, and 2 others need at least that.

    No lunch for No celery on 1 day
      Week 1, Tuesday: no safe dish fits beside the rest of the menu.
        Stove: 19 min left. Plain rice needs 20 min.
      The other dishes aren't safe for this group:
        may contain soy: Pie > Sauce > Flour (Acme)
        undeclared: Pilaf > Spice mix (Market)
    """
}

test "a budget that runs out" {
  expect explained(kitchen_text.replace("budget: 100", "budget: 5.50"))
    .contains("\n    Budget: 1.90 left. Plain rice needs 2.40, and 2 others need at least that.")
}
