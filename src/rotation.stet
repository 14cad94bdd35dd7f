// A menu that's safe and within its limits at all times. `serve` and `clear` are the only ways to
// change one, so a search can try whatever it likes.
part proofs/rotation

import ./costing { Portions, Resource }
import ./kitchen { Kitchen }
import ./safety
import ./setup { Who, Workday, is_among }
import ./tally
import ./usage { Usage }

// One group's meal on one day. Days count from 0, and leave out those when the kitchen is closed.
pub data Cell { day: Size, meal: Size, group: Size }

// Each group's dish, as a position in the kitchen's dishes.
pub type Meal = List<Size?>

pub data Day {
  week: Size,
  workday: Workday,
  meals: List<Meal>,
  portions: List<List<Int>>,  // by meal and then by dish, so that a quote needn't visit every group
  used: Usage,
}

pub type Rotation {
  pub readonly kitchen: read Kitchen,
  pub readonly days: List<Day>,
  pub readonly spent: Int,
}
  // **Safe.** No group has a dish with an avoided allergen in it, or an undeclared ingredient.
  claim every day in @days {
    day.meals.size == @kitchen.setup.meals.size
      and every meal in day.meals { is_safe_for_all(@kitchen, meal) }
  }

  // A dish is only served at the meals that its recipe lists.
  claim every day in @days {
    every index, meal in day.meals {
      every served in meal {
        if served is some(dish) { is_for_meal(@kitchen, dish, index) }
      }
    }
  }

  // **Within the equipment.** A day's totals count all of its meals, and fit in its time.
  claim every day in @days { has_true_totals(@kitchen, day) }
  claim every day in @days { has_true_portions(@kitchen, day) }
  claim every day in @days {
    day.used.oven <= day.workday.oven and day.used.stove <= day.workday.stove
  }

  // **Within budget.** What's reported as spent is the cost of every meal, and the budget covers
  // it.
  claim @spent == @days.sum(day => day.used.money)
  claim @spent <= @kitchen.setup.budget.units

  // Each day is in its own week, with the equipment that kitchen.txt gives for its weekday.
  claim @days.size == @kitchen.setup.weeks * @kitchen.setup.workdays.size
  claim every at, day in @days {
    day.workday == @kitchen.setup.workdays[at % @kitchen.setup.workdays.size]
      and day.week == at / @kitchen.setup.workdays.size
  }

spec fn has_true_totals(kitchen: Kitchen, day: Day) -> Bool {
  day.used.money == tally.day_uses(kitchen, day.meals, :money)
    and day.used.oven == tally.day_uses(kitchen, day.meals, :oven)
    and day.used.stove == tally.day_uses(kitchen, day.meals, :stove)
}

spec fn has_true_portions(kitchen: Kitchen, day: Day) -> Bool {
  day.portions.size == day.meals.size
    and every at, meal in day.meals { tally.are_portions_of(kitchen, day.portions[at], meal) }
}

pub spec fn is_for_meal(kitchen: Kitchen, dish: Size, meal: Int) -> Bool {
  dish < kitchen.dishes.size
    and kitchen.book.recipes.get(kitchen.dishes[dish].recipe) is some(recipe)
    and any listed in recipe.meals { listed == meal }
}

pub spec fn is_safe_for(kitchen: Kitchen, dish: Int, group: Int) -> Bool {
  0 <= dish < kitchen.dishes.size
    and 0 <= group < kitchen.setup.groups.size
    and safety.is_safe(
      kitchen.book,
      kitchen.dishes[dish].recipe,
      kitchen.setup.groups[group].avoids,
    )
}

spec fn is_safe_for_all(kitchen: Kitchen, meal: [Size?]) -> Bool {
  meal.size == kitchen.setup.groups.size and every group, served in meal {
    if served is some(dish) { is_safe_for(kitchen, dish, group) }
  }
}

pub fn Rotation.empty(kitchen: Kitchen) -> Rotation {
  settings = kitchen.setup
  meal: Meal = List.filled(settings.groups.size, none)
  per_week = settings.workdays.size
  days = List.filled_by(settings.weeks * per_week, day => Day {
    week: day / per_week,
    workday: settings.workdays[day % per_week],
    meals: List.filled(settings.meals.size, meal),
    portions: List.filled(settings.meals.size, List.filled(kitchen.dishes.size, 0)),
    used: Usage {},
  })

  proof empty_meal_is_free(kitchen, meal)
  Rotation { kitchen, days, spent: 0 }
}

pub fn Rotation.dish_at(self, cell: Cell) -> Size? { @days[cell.day].meals[cell.meal][cell.group] }

pub spec fn Rotation.has_cell(self, cell: Cell) -> Bool {
  cell.day < @days.size
    and cell.meal < @kitchen.setup.meals.size
    and cell.group < @kitchen.setup.groups.size
}

spec fn Rotation.is_before(self, cell: Cell, day: Int, meal: Int, group: Int) -> Bool {
  @has_cell(cell) and (cell.day, cell.meal, cell.group) < (day, meal, group)
}

// Every cell, in order of day, meal and group.
pub fn Rotation.cells(self) -> List<Cell> {
  claim every cell: Cell { result.has(cell) == @has_cell(cell) }

  var cells = List<Cell>()
  for day, planned in @days {
    for meal, dishes in planned.meals {
      invariant every cell: Cell { cells.has(cell) == @is_before(cell, day, meal, 0) }

      for group in 0..dishes.size {
        invariant every cell: Cell { cells.has(cell) == @is_before(cell, day, meal, group) }

        cells.push(Cell { day, meal, group })
      }
    }
  }

  cells
}

pub fn Rotation.gaps(self) -> List<Cell> {
  // **No gap goes unlisted.** The reasons and the exit code both come from this list.
  claim every cell: Cell {
    result.has(cell) == (@has_cell(cell) and @dish_at(cell) is none)
  }

  @cells().filter(cell => @dish_at(cell) is none)
}

pub fn Rotation.is_full(self) -> Bool {
  claim result == every cell: Cell {
    if @has_cell(cell) { @dish_at(cell) is not none }
  }

  @gaps().is_empty()
}

// What remains of the day's oven or stove time, or of the whole rotation's budget.
pub fn Rotation.left(self, day: Size, resource: Resource) -> Int {
  match resource {
    :money => @kitchen.setup.budget.units - @spent
    :oven => @days[day].workday.oven - @days[day].used.oven
    :stove => @days[day].workday.stove - @days[day].used.stove
  }
}

// What it takes to give this dish to the cell's group too. Groups that have the same dish at a meal
// are cooked for together, so they share its batches.
pub fn Rotation.extra(self, cell: Cell, dish: Size) -> Usage {
  claim every resource: Resource {
    result.of(resource)
      == tally.serving_uses(@kitchen, @days[cell.day].meals[cell.meal], cell.group, dish, resource)
  }

  diners = @kitchen.setup.groups[cell.group].diners
  cooked = @days[cell.day].portions[cell.meal][dish]
  others: Portions = if @dish_at(cell) == dish { cooked - diners } else { cooked }
  usage.of_serving(@kitchen, dish, others, diners)
}

// Whether the menu would still keep every rule with this dish in place of whatever is in the cell.
pub spec fn Rotation.can_have(self, day: Int, meal: Int, group: Int, dish: Int) -> Bool {
  if not 0 <= day < @days.size or not 0 <= meal < @days[day].meals.size { return false }
  today = @days[day]
  if not 0 <= group < today.meals[meal].size or not is_safe_for(@kitchen, dish, group) {
    return false
  }

  recipes = @kitchen.book.recipes
  recipe = @kitchen.dishes[dish].recipe
  fuller = with_serving(today.meals, Cell { day, meal, group }, dish)
  recipe < recipes.size
    and recipes[recipe].meals.has(meal)
    and tally.day_uses(@kitchen, fuller, :oven) <= today.workday.oven
    and tally.day_uses(@kitchen, fuller, :stove) <= today.workday.stove
    and @spent - today.used.money + tally.day_uses(@kitchen, fuller, :money)
      <= @kitchen.setup.budget.units
}

// The same, for a cell that's a gap.
pub spec fn Rotation.can_add(self, day: Int, meal: Int, group: Int, dish: Int) -> Bool {
  @can_have(day, meal, group, dish) and @days[day].meals[meal][group] is none
}

spec fn Rotation.can_fill(self, day: Int, meal: Int, group: Int) -> Bool {
  opaque
  any dish in 0..@kitchen.dishes.size { @can_add(day, meal, group, dish) }
}

// Whether no dish could be added to any of these groups' gaps.
pub spec fn Rotation.has_no_needless_gap(self, who: Who) -> Bool {
  every day in 0..@days.size {
    every meal in 0..@kitchen.setup.meals.size {
      every group in 0..@kitchen.setup.groups.size {
        if is_among(@kitchen.setup.groups[group], who) { not @can_fill(day, meal, group) }
      }
    }
  }
}

// Whether this much more would fit in the day's equipment and in the budget.
pub fn Rotation.has_room(self, day: Size, more: Usage) -> Bool {
  more.money <= @left(day, :money)
    and more.oven <= @left(day, :oven)
    and more.stove <= @left(day, :stove)
}

// Returns how much more it would take to serve the dish in place of whatever is in the cell, or
// none if that would break a rule. It's inline so that `quote` pays nothing for the swap.
pub inline fn Rotation.quote_swap(self, cell: Cell, dish: Size) -> Usage? {
  claim (result is not none) == @can_have(cell.day, cell.meal, cell.group, dish)

  if not @kitchen.is_for_meal(dish, cell.meal) { return none }
  if not @kitchen.is_safe(@kitchen.dishes[dish].recipe, cell.group) { return none }

  var more = @extra(cell, dish)
  proof changes_by_serving(@kitchen, @days[cell.day].meals, cell, dish)
  if @dish_at(cell) is some(served) {
    more = more.minus(@extra(cell, served))
    proof changes_by_serving(@kitchen, @days[cell.day].meals, cell, served)
  }

  if @has_room(cell.day, more) { more } else { none }
}

// The same, for a cell that has to be a gap.
pub fn Rotation.quote(self, cell: Cell, dish: Size) -> Usage? {
  claim (result is not none) == @can_add(cell.day, cell.meal, cell.group, dish)

  if @dish_at(cell) is none { @quote_swap(cell, dish) } else { none }
}

fn Rotation.is_fillable(self, cell: Cell) -> Bool {
  claim result == @can_fill(cell.day, cell.meal, cell.group)

  for dish in 0..@kitchen.dishes.size {
    if @quote(cell, dish) is not none { return true }
  }

  false
}

pub fn Rotation.has_fillable_gap(self, who: Who) -> Bool {
  claim result == not @has_no_needless_gap(who)

  for day in 0..@days.size {
    for meal in 0..@kitchen.setup.meals.size {
      for group in 0..@kitchen.setup.groups.size {
        if not who.includes(@kitchen.setup.groups[group]) { continue }
        if @is_fillable(Cell { day, meal, group }) { return true }
      }
    }
  }

  false
}

// Puts the dish in an empty cell. If it can't go there, this returns false and changes nothing.
pub fn Rotation.serve(edit self, cell: Cell, dish: Size) -> Bool {
  claim result == (old self).can_add(cell.day, cell.meal, cell.group, dish)
  claim identical(@kitchen, old @kitchen)
  claim every other: Cell {
    if @has_cell(other) {
      @dish_at(other) == if result and other == cell { dish } else { (old self).dish_at(other) }
    }
  }

  extra = @quote(cell, dish) else return false

  // The day's totals and portions grow by just this serving.
  proof changes_by_serving(@kitchen, @days[cell.day].meals, cell, dish)
  proof tally.serving_adds_portions(@kitchen, @days[cell.day].meals[cell.meal], cell.group, dish)
  edit day = @days[cell.day]
  day.meals[cell.meal][cell.group] = dish
  day.portions[cell.meal][dish] += @kitchen.setup.groups[cell.group].diners
  day.used = day.used.plus(extra)
  @spent += extra.money
  true
}

pub fn Rotation.clear(edit self, cell: Cell) {
  claim identical(@kitchen, old @kitchen)
  claim every other: Cell {
    if @has_cell(other) {
      @dish_at(other) == if other == cell { none } else { (old self).dish_at(other) }
    }
  }

  dish = @dish_at(cell) else return
  freed = @extra(cell, dish)
  proof changes_by_serving(@kitchen, @days[cell.day].meals, cell, dish)
  proof tally.serving_adds_portions(@kitchen, @days[cell.day].meals[cell.meal], cell.group, dish)
  edit day = @days[cell.day]
  day.meals[cell.meal][cell.group] = none
  day.portions[cell.meal][dish] -= @kitchen.setup.groups[cell.group].diners
  day.used = day.used.minus(freed)
  @spent -= freed.money
}

// The same menu, with every meal of the groups that avoid nothing taken off.
pub fn Rotation.allergic_only(self) -> Rotation {
  claim identical(result.kitchen, @kitchen)
  claim every cell: Cell {
    if @has_cell(cell) {
      result.dish_at(cell)
        == if @kitchen.setup.groups[cell.group].avoids.is_empty() { none } else { @dish_at(cell) }
    }
  }

  @without(@cells().filter(cell => not @kitchen.setup.groups[cell.group].is_allergic()))
}

pub fn Rotation.without(self, cells: [Cell]) -> Rotation {
  claim identical(result.kitchen, @kitchen)
  claim every cell: Cell {
    if @has_cell(cell) {
      result.dish_at(cell) == if cells.has(cell) { none } else { @dish_at(cell) }
    }
  }

  from self

  var menu = copy self
  for cell in cells { menu.clear(cell) }

  menu
}

pub spec fn with_serving(meals: [Meal], cell: Cell, served: Size?) -> [Meal] {
  require cell.meal < meals.size, cell.group < meals[cell.meal].size

  meals.with_item_at(cell.meal, meals[cell.meal].with_item_at(cell.group, served))
}
