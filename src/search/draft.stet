// A draft's bookkeeping. Every change to its menu goes through `serve` and `clear`, which keep its
// score up to date.
part of search

// A rotation in progress, with running totals for its score.
type Draft {
  menu: Rotation,
  kept: SavedMenu,                  // blank, unless a menu is being mended
  options: List<List<List<Size>>>,  // the safe dishes, by meal and then by group
  cooked: List<List<List<Size>>>,   // the dishes that are served, by day and then by meal
  all_groups: List<Size>,
  allergic_groups: List<Size>,
  repeats: Repeats,
  missed: Missed,
  changes: Int,  // kept rows that are safe, and aren't being served
  dishes_cooked: Int = 0,
}

fn Draft.new(take kept: SavedMenu) -> Draft {
  kitchen = kept.kitchen
  menu = Rotation.empty(kitchen)
  groups = kitchen.setup.groups
  options = List.filled_by(kitchen.setup.meals.size, meal => {
    List.filled_by(groups.size, group => kitchen.safe_dishes(meal, group))
  })

  var missed = Missed {}, changes = 0
  for cell in menu.cells() {
    missed.portions.add(groups[cell.group], groups[cell.group].diners)
    if kept.dish_at(cell) is some(dish) and options[cell.meal][cell.group].has(dish) {
      changes += 1
      if kept.locks.has(cell) { missed.locks.add(groups[cell.group], 1) }
    }
  }

  cooked = List.filled(menu.days.size, List.filled(kitchen.setup.meals.size, List<Size>()))
  all_groups: List<Size> = List.filled_by(groups.size, group => group)
  allergic_groups = all_groups.filter(group => groups[group].is_allergic())
  Draft {
    menu,
    kept,
    options,
    cooked,
    all_groups,
    allergic_groups,
    repeats: Repeats(kitchen),
    missed,
    changes,
  }
}

fn Draft.score(self) -> Score {
  monotony = @repeats.penalty + dish_penalty * @dishes_cooked
  Score { missed: @missed, changes: @changes, monotony, cents: @menu.spent }
}

fn Draft.is_fed_and_kept(self) -> Bool { @missed == Missed {} and @changes == 0 }

fn Draft.is_as_kept(self, cell: Cell) -> Bool {
  @kept.dish_at(cell) is some(dish) and @menu.dish_at(cell) == dish
}

fn Draft.is_cooked(self, cell: Cell, dish: Size) -> Bool {
  @menu.days[cell.day].portions[cell.meal][dish] > 0
}

fn Draft.serve(edit self, cell: Cell, dish: Size) {
  if not @is_cooked(cell, dish) {
    @cooked[cell.day][cell.meal].push(dish)
    @dishes_cooked += 1
  }

  if not @menu.serve(cell, dish) {
    panic("the dish was quoted for, or is part of a menu that fits")
  }

  @repeats.add(cell.group, dish, date_of(@menu.days[cell.day]))
  @count_missed(cell, dish, -1)
}

fn Draft.clear(edit self, cell: Cell) {
  dish = @menu.dish_at(cell) else return
  @menu.clear(cell)
  if not @is_cooked(cell, dish) {
    @cooked[cell.day][cell.meal].retain(other => other != dish)
    @dishes_cooked -= 1
  }

  @repeats.remove(cell.group, dish, date_of(@menu.days[cell.day]))
  @count_missed(cell, dish, 1)
}

// Counts the cell as having lost the dish, or with a `sign` of -1 as having gained it.
inline fn Draft.count_missed(edit self, cell: Cell, dish: Size, sign: Int) {
  group = @menu.kitchen.setup.groups[cell.group]
  @missed.portions.add(group, sign * group.diners)
  if @kept.dish_at(cell) != dish { return }
  @changes += sign
  if @kept.locks.has(cell) { @missed.locks.add(group, sign) }
}
