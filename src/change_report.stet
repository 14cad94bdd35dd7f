// Lists the rows of a kept menu that the new one changes, and why.
import ./plan_report { cell_name, gap_mark }
import ./rotation { Cell, Rotation }
import ./saved_menu { SavedMenu }

pub fn lines(kept: SavedMenu, menu: Rotation) -> List<Text> {
  broken = Set.of(kept.broken_locks(menu))
  var changes = List<Text>()
  for cell in menu.cells() {
    change = change_at(kept, menu, cell) else continue
    changes.push(if broken.has(cell) { "{change} ** LOCK BROKEN **" } else { change })
  }

  var report = ["", "Changes: {changes.size}"] + changes
  if not broken.is_empty() { report.push("Locks broken: {broken.size}") }
  report
}

// A blank row is simply planned, so it's never a change.
fn change_at(kept: SavedMenu, menu: Rotation, cell: Cell) -> Text? {
  kitchen = menu.kitchen
  (before, reason) = if kept.misfit_at(cell) is some(name) {
    (name, "not a dish for this meal")
  } else {
    dish = try kept.dish_at(cell)
    if menu.dish_at(cell) == dish { return none }
    is_safe = kitchen.is_safe(kitchen.dishes[dish].recipe, cell.group)
    ("{kitchen.dish_name(dish)}", if is_safe { "no room" } else { "not safe" })
  }

  after = if menu.dish_at(cell) is some(served) { kitchen.dish_name(served) } else { gap_mark }
  "  {cell_name(kitchen.setup, cell)}: {before} -> {after} ({reason})"
}
