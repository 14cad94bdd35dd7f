// A menu as the cook has written it down. Unlike a Rotation, it may be unsafe or over its limits.
part proofs/saved_menu

import ./costing { Resource }
import ./kitchen { Kitchen }
import ./rotation { Cell, Meal, Rotation, is_for_meal, is_safe_for, with_serving }
import ./setup { Who, is_among }
import ./tally

pub type SavedMenu {
  pub readonly kitchen: read Kitchen,
  pub readonly days: List<List<Meal>>,
  misfits: Map<Cell, Text>,  // names that aren't dishes for their meal, which `days` leaves out
  pub readonly locks: Set<Cell>,  // the rows that the cook has promised
  pub readonly has_lock_column: Bool,
}
  claim @days.size == @kitchen.setup.weeks * @kitchen.setup.workdays.size
  claim every day in @days {
    day.size == @kitchen.setup.meals.size
      and every meal in day { meal.size == @kitchen.setup.groups.size }
  }

  claim every day in @days {
    every index, meal in day {
      every served in meal {
        if served is some(dish) { is_for_meal(@kitchen, dish, index) }
      }
    }
  }

pub fn SavedMenu.blank(kitchen: Kitchen, has_lock_column: Bool = false) -> SavedMenu {
  settings = kitchen.setup
  meal: Meal = List.filled(settings.groups.size, none)
  day = List.filled(settings.meals.size, meal)
  days = List.filled(settings.weeks * settings.workdays.size, day)
  SavedMenu { kitchen, days, misfits: Map(), locks: Set(), has_lock_column }
}

pub fn SavedMenu.dish_at(self, cell: Cell) -> Size? { @days[cell.day][cell.meal][cell.group] }

// Whether every group has a safe dish for every meal, within the equipment and the budget.
pub spec fn SavedMenu.is_sound(self) -> Bool {
  (every day in 0..@days.size { @feeds_everyone(day) and @fits_equipment(day) })
    and @cost() <= @kitchen.setup.budget.units
}

pub spec fn SavedMenu.feeds_everyone(self, day: Int) -> Bool {
  0 <= day < @days.size and every meal in @days[day] {
    every group, served in meal { served is some(dish) and is_safe_for(@kitchen, dish, group) }
  }
}

pub spec fn SavedMenu.fits_equipment(self, day: Int) -> Bool {
  if not 0 <= day < @days.size { return false }
  workday = @kitchen.setup.workdays[day % @kitchen.setup.workdays.size]
  tally.day_uses(@kitchen, @days[day], :oven) <= workday.oven
    and tally.day_uses(@kitchen, @days[day], :stove) <= workday.stove
}

pub spec fn SavedMenu.cost(self) -> Int {
  @days.sum(meals => tally.day_uses(@kitchen, meals, :money))
}

// The same as `dish_at`, but for any cell at all.
pub spec fn SavedMenu.row(self, cell: Cell) -> Size? {
  try (try (try @days.get(cell.day)).get(cell.meal)).get(cell.group)
}

pub fn SavedMenu.misfit_at(self, cell: Cell) -> Text? { @misfits.get(cell) }

// Fills in a blank cell.
pub fn SavedMenu.add_recipe(edit self, cell: Cell, recipe: Size) {
  found = @kitchen.dishes.find_where(dish => dish.recipe == recipe)
  if found is some(dish) and @kitchen.is_for_meal(dish, cell.meal) {
    @days[cell.day][cell.meal][cell.group] = dish
  } else {
    @misfits[cell] = @kitchen.book.recipes[recipe].name
  }
}

// Fills in a blank cell with a name that's no recipe.
pub fn SavedMenu.add_unknown(edit self, cell: Cell, name: Str) { @misfits[cell] = name }

pub fn SavedMenu.lock(edit self, cell: Cell) { _ = @locks.add(cell) }

// Whether the row is locked, and the menu serves its dish.
pub fn SavedMenu.is_held(self, menu: Rotation, cell: Cell) -> Bool {
  @locks.has(cell) and @dish_at(cell) is some(dish) and menu.dish_at(cell) == dish
}

// The locked rows whose dish isn't served, including those that name no dish for their meal.
pub fn SavedMenu.broken_locks(self, menu: Rotation) -> List<Cell> {
  // **No broken lock goes unlisted,** and no other row is listed. The marks, the count and the exit
  // code all come from this list.
  claim every cell: Cell {
    result.has(cell)
      == (menu.has_cell(cell)
        and @locks.has(cell)
        and (@row(cell) is none or menu.dish_at(cell) != @row(cell)))
  }

  menu.cells().filter(cell => @locks.has(cell) and not @is_held(menu, cell))
}

pub fn SavedMenu.is_allergic(self, cell: Cell) -> Bool {
  @kitchen.setup.groups[cell.group].is_allergic()
}

// Serves each row that's safe and still fits, with the locked ones first and then the allergic
// groups'.
pub fn SavedMenu.what_fits(self) -> Rotation {
  claim identical(result.kitchen, @kitchen)
  claim @covers(result)
  claim if @is_sound() {
    every cell: Cell {
      if result.has_cell(cell) { result.dish_at(cell) is not none }
    }
  }

  var menu = Rotation.empty(@kitchen)
  cells = menu.cells().sorted_by(cell => (not @locks.has(cell), not @is_allergic(cell)))
  for at, cell in cells {
    invariant identical(menu.kitchen, @kitchen) and @covers(menu)
    invariant if @is_sound() {
      every done in cells[..at] { menu.dish_at(done) is not none }
    }

    dish = @dish_at(cell) else continue
    proof sound_row_fits(self, menu, cell, dish)
    _ = menu.serve(cell, dish)
  }

  menu
}

// Whether the menu has nothing but this one's rows.
pub spec fn SavedMenu.covers(self, menu: Rotation) -> Bool {
  every cell: Cell {
    if menu.has_cell(cell) {
      menu.dish_at(cell) is none or menu.dish_at(cell) == @row(cell)
    }
  }
}

// Returns what it would cost to put the row's dish back, or none if it's there or can't be.
pub fn SavedMenu.quote_return(self, menu: Rotation, cell: Cell) -> Int? {
  dish = try @dish_at(cell)
  if menu.dish_at(cell) == dish { none } else { menu.quote_swap(cell, dish)?.money }
}

// Whether every row's dish is either still there, or can't be with the rest of the menu as it is.
pub spec fn SavedMenu.is_kept_where_possible(self, menu: Rotation) -> Bool {
  every cell: Cell {
    if menu.has_cell(cell) and @row(cell) is some(dish) and menu.dish_at(cell) != dish {
      not menu.can_have(cell.day, cell.meal, cell.group, dish)
    }
  }
}

pub fn SavedMenu.has_needless_change(self, menu: Rotation) -> Bool {
  claim result == not @is_kept_where_possible(menu)

  menu.cells().any(cell => @quote_return(menu, cell) is not none)
}

// Whether the row is locked, and the menu has just what the row does.
pub spec fn SavedMenu.lock_stayed(self, menu: Rotation, cell: Cell) -> Bool {
  menu.has_cell(cell) and @locks.has(cell) and menu.dish_at(cell) == @row(cell)
}

// The menu with nothing on it but the allergic groups' locks that stayed. An allergic group's lock
// gives way to no more than this.
pub fn SavedMenu.only_allergic_locks(self, menu: Rotation) -> Rotation {
  claim identical(result.kitchen, menu.kitchen)
  claim every cell: Cell {
    if menu.has_cell(cell) and @kitchen.setup.groups.get(cell.group) is some(group) {
      stays = is_among(group, :allergic) and @lock_stayed(menu, cell)
      result.dish_at(cell) == if stays { menu.dish_at(cell) } else { none }
    }
  }

  menu.without(menu.cells().filter(cell => not (@is_allergic(cell) and @is_held(menu, cell))))
}

// The menu with nothing on it but the locks that stayed and the allergic groups' meals, locked or
// not. Any other group's lock gives way to no more than this.
pub fn SavedMenu.only_locks_and_allergic_meals(self, menu: Rotation) -> Rotation {
  claim identical(result.kitchen, menu.kitchen)
  claim every cell: Cell {
    if menu.has_cell(cell) and @kitchen.setup.groups.get(cell.group) is some(group) {
      stays = is_among(group, :allergic) or @lock_stayed(menu, cell)
      result.dish_at(cell) == if stays { menu.dish_at(cell) } else { none }
    }
  }

  menu.without(menu.cells().filter(cell => not (@is_allergic(cell) or @is_held(menu, cell))))
}

// Whether the dish of each of these groups' locks is either on the menu, or couldn't be served
// there.
pub spec fn SavedMenu.is_locked_where_possible(self, menu: Rotation, who: Who) -> Bool {
  every cell: Cell {
    if menu.has_cell(cell)
        and @locks.has(cell)
        and is_among(menu.kitchen.setup.groups[cell.group], who)
        and @row(cell) is some(dish)
        and menu.dish_at(cell) != dish {
      not menu.can_have(cell.day, cell.meal, cell.group, dish)
    }
  }
}

fn SavedMenu.has_room_for_lock(self, menu: Rotation, who: Who) -> Bool {
  claim result == not @is_locked_where_possible(menu, who)

  menu.cells().any(cell => {
    @locks.has(cell)
      and who.includes(menu.kitchen.setup.groups[cell.group])
      and @quote_return(menu, cell) is not none
  })
}

pub fn SavedMenu.breaks_lock_needlessly(self, menu: Rotation) -> Bool {
  @has_room_for_lock(@only_allergic_locks(menu), :allergic)
    or @has_room_for_lock(@only_locks_and_allergic_meals(menu), :others)
}
