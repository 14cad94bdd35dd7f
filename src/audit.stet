// Judges a saved menu by today's files.
import ./costing { Portions, Resource }
import ./kitchen { Kitchen }
import ./rotation { Cell, Meal }
import ./saved_menu { SavedMenu }
import ./tally

// Nothing keeps a saved menu within its limits, so its totals can be too large for an Int.
pub type Problem =
  | no_dish(Cell)
  | unsafe(Cell, dish: Size)
  | not_for_meal(Cell, name: Text)
  | overtime(day: Size, equipment: Resource, used: i128, limit: Int)
  | over_budget(cents: i128)

pub data Verdict { problems: List<Problem>, cents: i128 }

// The problems come day by day, and then the budget's.
pub fn judge(saved: SavedMenu) -> Verdict {
  // **A check passes just a sound menu,** and gives its true cost.
  claim result.problems.is_empty() == saved.is_sound()
  claim result.cents == saved.cost()

  var problems = List<Problem>(), cents: i128 = 0
  for day, meals in saved.days {
    invariant problems.is_empty()
      == every done in 0..day { saved.feeds_everyone(done) and saved.fits_equipment(done) }
    invariant cents == saved.days[..day].sum(done => tally.day_uses(saved.kitchen, done, :money))

    problems.append(dish_problems(saved, day))
    problems.append(equipment_problems(saved, day))
    cents += day_uses(saved.kitchen, meals, :money)
  }

  budget = saved.kitchen.setup.budget.units
  if cents > budget { problems.push(:over_budget(cents - budget)) }
  Verdict { problems, cents }
}

fn dish_problems(saved: SavedMenu, day: Size) -> List<Problem> {
  claim result.is_empty() == saved.feeds_everyone(day)

  var problems = List<Problem>()
  for meal, dishes in saved.days[day] {
    for group in 0..dishes.size {
      if dish_problem(saved, Cell { day, meal, group }) is some(problem) { problems.push(problem) }
    }
  }

  problems
}

fn dish_problem(saved: SavedMenu, cell: Cell) -> Problem? {
  if saved.dish_at(cell) is some(dish) {
    is_safe = saved.kitchen.is_safe(saved.kitchen.dishes[dish].recipe, cell.group)
    return if is_safe { none } else { :unsafe(cell, dish) }
  }

  if saved.misfit_at(cell) is some(name) { :not_for_meal(cell, name) } else { :no_dish(cell) }
}

fn equipment_problems(saved: SavedMenu, day: Size) -> List<Problem> {
  claim result.is_empty() == saved.fits_equipment(day)

  workday = saved.kitchen.setup.workday(day)
  oven = day_uses(saved.kitchen, saved.days[day], :oven)
  stove = day_uses(saved.kitchen, saved.days[day], :stove)

  var problems = List<Problem>()
  if oven > workday.oven { problems.push(:overtime(day, :oven, oven, workday.oven)) }
  if stove > workday.stove { problems.push(:overtime(day, :stove, stove, workday.stove)) }
  problems
}

fn day_uses(kitchen: Kitchen, meals: [Meal], resource: Resource) -> i128 {
  proved require every meal in meals { meal.size == kitchen.setup.groups.size }
  claim result == tally.day_uses(kitchen, meals, resource)

  var total: i128 = 0
  for meal in meals { total += meal_uses(kitchen, meal, resource) }
  total
}

// Groups that have the same dish share its batches, whether or not it's safe for them.
fn meal_uses(kitchen: Kitchen, meal: Meal, resource: Resource) -> i128 {
  proved require meal.size == kitchen.setup.groups.size
  claim result == tally.meal_uses(kitchen, meal, resource)

  var total: i128 = 0
  for dish in 0..kitchen.dishes.size {
    var portions: Portions = 0
    for group, served in meal {
      invariant portions == tally.portions(kitchen.setup.groups, meal, dish, group)

      if served == dish { portions += kitchen.setup.groups[group].diners }
    }

    total += kitchen.need(dish, resource, portions)
  }

  total
}
