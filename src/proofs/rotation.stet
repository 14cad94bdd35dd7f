// Why a rotation's running totals stay true, a full one has no gap to fill, and every gap has a
// reason.
part of rotation

proof fn empty_meal_is_free(kitchen: Kitchen, meal: [Size?]) {
  require every served in meal { served is none }
  claim every resource: Resource { tally.meal_uses(kitchen, meal, resource) == 0 } by {
    tally.empty_meal_uses_nothing(kitchen, meal, resource)
  }
}

proof fn changes_by_serving(kitchen: Kitchen, meals: [Meal], cell: Cell, dish: Size) {
  require cell.meal < meals.size, cell.group < meals[cell.meal].size
  require meals[cell.meal].size == kitchen.setup.groups.size, dish < kitchen.dishes.size
  claim every resource: Resource {
    added = tally.serving_uses(kitchen, meals[cell.meal], cell.group, dish, resource)
    added >= 0
      and tally.day_uses(kitchen, with_serving(meals, cell, dish), resource)
        == tally.day_uses(kitchen, with_serving(meals, cell, none), resource) + added
  } by {
    tally.serving_adds_up(kitchen, meals[cell.meal], cell.group, dish, resource)
  }
}

// A full menu has no gap to fill, and nor have its allergic groups on their own.
pub proof fn full_needs_nothing(menu: Rotation) {
  require every cell: Cell {
    if menu.has_cell(cell) { menu.dish_at(cell) is not none }
  }

  claim menu.has_no_needless_gap(:everyone)
  claim if menu.allergic_only() returns allergic { allergic.has_no_needless_gap(:allergic) }

  served_are_no_gaps(menu, :everyone)

  // Taking the others' meals off leaves the allergic groups' cells full.
  if menu.allergic_only() returns allergic { served_are_no_gaps(allergic, :allergic) }
}

proof fn served_are_no_gaps(menu: Rotation, who: Who) {
  require every cell: Cell {
    if menu.has_cell(cell) and is_among(menu.kitchen.setup.groups[cell.group], who) {
      menu.dish_at(cell) is not none
    }
  }

  claim menu.has_no_needless_gap(who)

  prove every day in 0..menu.days.size {
    every meal in 0..menu.kitchen.setup.meals.size {
      every group in 0..menu.kitchen.setup.groups.size {
        if is_among(menu.kitchen.setup.groups[group], who) { not menu.can_fill(day, meal, group) }
      }
    }
  } by {
    served_is_no_gap(menu, Cell { day, meal, group })
  }
}

proof fn served_is_no_gap(menu: Rotation, cell: Cell) {
  require menu.has_cell(cell)
  claim if menu.dish_at(cell) is not none { not menu.can_fill(cell.day, cell.meal, cell.group) }
}

// **Every gap has a reason.** A safe dish that can't be added needs more of something than is left.
pub proof fn something_is_short(menu: Rotation, gap: Cell, dish: Size) {
  require menu.has_no_needless_gap(:everyone), menu.has_cell(gap), menu.dish_at(gap) is none
  require is_for_meal(menu.kitchen, dish, gap.meal), is_safe_for(menu.kitchen, dish, gap.group)
  claim if menu.extra(gap, dish) returns extra {
    extra.money > menu.left(gap.day, :money)
      or extra.oven > menu.left(gap.day, :oven)
      or extra.stove > menu.left(gap.day, :stove)
  }

  changes_by_serving(menu.kitchen, menu.days[gap.day].meals, gap, dish)
  prove not menu.can_fill(gap.day, gap.meal, gap.group)
  prove not menu.can_add(gap.day, gap.meal, gap.group, dish)
}
