// How the search holds locked rows. The score puts them first, a copied day has to keep them, and:
// - A draft starts with those that fit, by `serve_locks` or by `SavedMenu.what_fits`.
// - A round leaves them alone, unless some are broken and it trades one lock for another.
// - `settle_locks` gives a broken one the room of every row that it outranks.
// - lock_room.stet finds other dishes for the allergic groups, and `rebuild_around` serves them.
part of search

// Serves the locked rows that fit, with the allergic groups' first.
fn Draft.serve_locks(edit self) {
  locked = @menu.cells().filter(cell => @kept.locks.has(cell))
  @put_back(locked.filter(cell => @kept.is_allergic(cell)))
  @put_back(locked)
}

// If the locks don't all fit, another choice of them may be better, so half of the rounds try one.
fn Draft.may_trade_locks(self, edit rng: Rng) -> Bool {
  @missed.locks != Shortfall {} and rng.chance(0.5)
}

fn Draft.spare_held_locks(self, edit cells: List<Cell>) {
  cells.retain(cell => not @kept.is_held(@menu, cell))
}

// Serves the locked rows among these empty cells, for as long as they fit. A round's cells are
// shuffled, so each round makes another choice.
fn Draft.offer_locks(edit self, cells: [Cell]) {
  for cell in cells {
    if @kept.locks.has(cell) and @kept.dish_at(cell) is some(dish) { @serve_if_it_fits(cell, dish) }
  }
}

// Serves the menu again: the allergic groups' locks, their other meals, the other groups' locks,
// and then the rest. So a lock takes its room from whatever comes after it, and gives way only to
// an allergic group's lock, or to a gap of theirs that needs its room.
fn Draft.settle_locks(edit self) {
  if @kept.locks.is_empty() { return }
  before = copy @menu
  allergic = before.cells().filter(cell => @kept.is_allergic(cell))
  others = before.cells().filter(cell => not @kept.is_allergic(cell))
  for cell in before.cells() { @clear(cell) }

  @restore_locks(allergic, before)
  @restore_dishes(allergic, before)
  @restore_locks(others, before)
  @fill_cheaply(allergic)

  // Any allergic gap that's left can't be filled beside the others' locks.
  for cell in others { @clear(cell) }
  @fill_cheaply(allergic)
  @restore_locks(others, before)
  @restore_dishes(others, before)
}

// The locks that held before go first, so that one that didn't can't push out several.
fn Draft.restore_locks(edit self, cells: [Cell], before: Rotation) {
  @put_back(cells.filter(cell => @kept.is_held(before, cell)))
  @put_back(cells.filter(cell => @kept.locks.has(cell)))
}

// Starts again from a menu that holds more locks. A day that gained none gets its meals back if the
// money allows, and the other days get what still fits.
fn Draft.rebuild_around(edit self, roomier: [Day]) {
  before = copy @menu
  cells = before.cells()
  for cell in cells { @clear(cell) }
  for day, source in roomier { @replace_day(day, source) }

  gained = cells.filter(cell => @kept.is_held(@menu, cell) and not @kept.is_held(before, cell))
  for day, earlier in before.days {
    is_affordable = earlier.used.money - @menu.days[day].used.money <= @menu.left(day, :money)
    if is_affordable and not gained.any(cell => cell.day == day) { @replace_day(day, earlier) }
  }

  @restore_dishes(cells, before)
}
