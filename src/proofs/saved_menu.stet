// Why the rows of a sound menu can be served one at a time, in any order, and a menu that has all
// of them breaks no lock.
part of saved_menu

proof fn covered_day_is_part(saved: SavedMenu, menu: Rotation, day: Size) {
  require identical(menu.kitchen, saved.kitchen), saved.covers(menu), day < menu.days.size
  claim every meal in 0..saved.days[day].size {
    tally.is_part_of(menu.days[day].meals[meal], saved.days[day][meal])
  }

  prove every meal in 0..saved.days[day].size {
    every group in 0..saved.kitchen.setup.groups.size {
      served = menu.dish_at(Cell { day, meal, group })
      served is none or served == saved.row(Cell { day, meal, group })
    }
  }
}

// The first `count` days cost no more than they do in the saved menu, by at least what one of them
// saves.
proof fn covered_days_cost_less(saved: SavedMenu, menu: Rotation, day: Size, count: Size) {
  require identical(menu.kitchen, saved.kitchen), saved.covers(menu), count <= menu.days.size
  decreases count
  claim menu.days[..count].sum(each => each.used.money)
      + (if day < count {
        tally.day_uses(saved.kitchen, saved.days[day], :money) - menu.days[day].used.money
      } else {
        0
      })
    <= saved.days[..count].sum(meals => tally.day_uses(saved.kitchen, meals, :money))

  if count > 0 {
    last = count - 1
    covered_days_cost_less(saved, menu, day, last)
    covered_day_is_part(saved, menu, last)
    tally.part_of_day_uses_less(saved.kitchen, menu.days[last].meals, saved.days[last], :money)
  }
}

proof fn sound_row_fits(saved: SavedMenu, menu: Rotation, cell: Cell, dish: Size) {
  require identical(menu.kitchen, saved.kitchen), saved.covers(menu)
  require menu.has_cell(cell), saved.row(cell) == dish
  claim if saved.is_sound() { menu.can_have(cell.day, cell.meal, cell.group, dish) }

  fuller = with_serving(menu.days[cell.day].meals, cell, dish)
  covered_day_is_part(saved, menu, cell.day)
  covered_days_cost_less(saved, menu, cell.day, menu.days.size)
  prove every resource: Resource {
    tally.day_uses(saved.kitchen, fuller, resource)
      <= tally.day_uses(saved.kitchen, saved.days[cell.day], resource)
  } by {
    tally.part_of_day_uses_less(saved.kitchen, fuller, saved.days[cell.day], resource)
  }
}

pub proof fn whole_holds_locks(saved: SavedMenu, menu: Rotation) {
  require identical(menu.kitchen, saved.kitchen)
  require every cell: Cell {
    if menu.has_cell(cell) { menu.dish_at(cell) == saved.row(cell) }
  }

  claim if saved.only_allergic_locks(menu) returns rest {
    saved.is_locked_where_possible(rest, :allergic)
  }

  claim if saved.only_locks_and_allergic_meals(menu) returns rest {
    saved.is_locked_where_possible(rest, :others)
  }
}
