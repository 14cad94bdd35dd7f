// Words what `menu check` prints: each problem, and then the count and the cost.
import ./audit { Problem, Verdict }
import ./gap_report
import ./kitchen { Kitchen }
import ./plan_report { cell_name, day_name, money }

pub fn lines(kitchen: Kitchen, verdict: Verdict) -> List<Text> {
  cost = "Cost {money(verdict.cents)} of {kitchen.setup.budget.text()}."
  verdict.problems.flat_map(problem => describe(kitchen, problem))
    + ["Problems: {verdict.problems.size}. {cost}"]
}

fn describe(kitchen: Kitchen, problem: Problem) -> List<Text> {
  settings = kitchen.setup
  match problem {
    :no_dish(cell) => ["{cell_name(settings, cell)}: no dish"]
    :unsafe(cell, dish) => ["{cell_name(settings, cell)}: {kitchen.dish_name(dish)} is not safe"]
      + gap_report.why_unsafe(kitchen, dish, cell.group).map(trail => "  {trail}")
    :not_for_meal(cell, name) => ["{cell_name(settings, cell)}: {name} is not a dish for this meal"]
    :overtime(day, equipment, used, limit) => [
      "{day_name(settings, day)}: {equipment.name} {used} of {limit} min",
    ]
    :over_budget(cents) => ["Over budget by {money(cents)}"]
  }
}
