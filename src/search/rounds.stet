// One round of the search. It empties a few meals, fills them again with some luck, and keeps the
// change unless it's worse.
part of search

// Past this many groups, most rounds change only a handful of them.
const few_groups = 20
const largest_handful = 8

// A broad round changes every group with this chance, and otherwise about this share of them.
const chance_of_everyone = 0.6
const share_of_groups = 0.4

// A round changes up to this many meals. Each after the first has this chance of being on a day
// that's drawn again.
const most_meals = 3
const chance_of_new_day = 0.6

// Past this many groups, the rounds grow with them, so that each group gets as many tries.
const many_groups = 150

// A rotation with fewer meals than this can spend longer on filling each.
const many_meals = 6 * 7 * 3

fn Draft.rounds(self, rounds_per_meal: Int) -> Int {
  settings = @menu.kitchen.setup
  rounds = rounds_per_meal * @menu.days.size * settings.meals.size
  max(rounds, rounds * settings.groups.size / many_groups)
}

fn Draft.try_change(edit self, aim: Aim, tolerance: Int, edit rng: Rng) {
  var cells = @pick_cells(aim, edit rng)
  trades_locks = @may_trade_locks(edit rng)
  if not trades_locks { @spare_held_locks(edit cells) }
  minds_kept = aim is :keep | :variety and cells.any(cell => @kept.dish_at(cell) is not none)

  // Nothing could be gained by changing these.
  if minds_kept and cells.all(cell => @is_as_kept(cell)) { return }

  before = @score()
  previous = cells.map(cell => @menu.dish_at(cell))
  for cell in cells { @clear(cell) }

  // Offering the dishes that were just taken off lets two meals trade places.
  var offered = List<Size>()
  if rng.chance(0.5) {
    for dish in previous.filter_map(dish => dish) { offered.push_unique(dish) }
  }

  if trades_locks { @offer_locks(cells) }
  if minds_kept {
    @refill_around_kept(cells, offered, aim, edit rng)
  } else {
    @refill(cells, offered, aim, edit rng)
  }

  if @score().is_no_worse(before, aim, tolerance)
      and not @missed.is_worse_for_allergic(before.missed) {
    return
  }

  for cell in cells { @clear(cell) }
  for position, cell in cells {
    if previous[position] is some(dish) { @serve(cell, dish) }
  }
}

// Picks a few meals, for some or all of the groups, in a random order. They're often on one
// day, since those compete for its equipment.
fn Draft.pick_cells(self, aim: Aim, edit rng: Rng) -> List<Cell> {
  settings = @menu.kitchen.setup
  var meals = List<(Size, Size)>(), day = rng.below(@menu.days.size)
  for _ in 0..=rng.below(most_meals) {
    meals.push_unique((day, rng.below(settings.meals.size)))
    if rng.chance(chance_of_new_day) { day = rng.below(@menu.days.size) }
  }

  var cells = List<Cell>()
  for group in @pick_groups(meals[0], aim, edit rng) {
    for (on, meal) in meals { cells.push(Cell { day: on, meal, group }) }
  }

  rng.shuffle(edit cells)
  cells
}

// Which groups a round changes.
type Reach =
  | broad     // all of them, or a large share
  | one_dish  // those who have one dish, and those who could have one of the kept dishes back
  | handful   // a few, at random

// The more groups there are, the rarer a round for many of them is, so that the average round takes
// no longer. But there are always some, since a batch is only saved if all who share it change.
fn Draft.pick_reach(self, groups: Size, aim: Aim, edit rng: Rng) -> Reach {
  if groups <= few_groups or rng.chance(@chance_of_broad_round(groups, aim)) { return :broad }

  // With just over `few_groups`, half of the remaining rounds are for one dish.
  if rng.below(2 * groups) < few_groups { :one_dish } else { :handful }
}

// Filling gaps needs broad rounds most, until some day finds a menu for the others to copy. So it
// gets more of them, and a short rotation gets as many as a long one.
fn Draft.chance_of_broad_round(self, groups: Size, aim: Aim) -> F64 {
  share = F64(few_groups) / F64(groups)
  meals = @menu.days.size * @menu.kitchen.setup.meals.size
  match aim {
    :allergic | :thrift => share * max(1.0, F64(many_meals) / F64(meals))
    :keep | :variety => share / 4.0
  }
}

fn Draft.pick_groups(self, first_meal: (Size, Size), aim: Aim, edit rng: Rng) -> List<Size> {
  groups = if aim is :allergic { @allergic_groups } else { @all_groups }
  match @pick_reach(groups.size, aim, edit rng) {
    :broad => pick_broadly(groups, edit rng)
    :one_dish => @pick_by_dish(groups, first_meal, edit rng)
    :handful => pick_handful(groups, edit rng)
  }
}

fn pick_broadly(groups: [Size], edit rng: Rng) -> List<Size> {
  if rng.chance(chance_of_everyone) { return copy groups }
  var picked = List<Size>()
  for group in groups {
    if rng.chance(share_of_groups) { picked.push(group) }
  }

  picked
}

fn Draft.pick_by_dish(self, groups: [Size], at: (Size, Size), edit rng: Rng) -> List<Size> {
  (day, meal) = at
  (served, rows) = (@menu.days[day].meals[meal], @kept.days[day][meal])
  (dish, row) = (served[groups[rng.below(groups.size)]], rows[groups[rng.below(groups.size)]])
  groups.filter(group => served[group] == dish or (row is not none and rows[group] == row))
}

fn pick_handful(groups: [Size], edit rng: Rng) -> List<Size> {
  var picked = List<Size>()
  for _ in 0..=rng.below(largest_handful) { picked.push_unique(groups[rng.below(groups.size)]) }
  picked
}

fn Draft.refill(edit self, cells: [Cell], offered: [Size], aim: Aim, edit rng: Rng) {
  // A small sample makes for bold changes, and a large one for careful changes.
  sample_size = 1 << rng.below(5)
  prefers_sharing = rng.chance(0.5)
  for cell in cells {
    var candidates = copy @cooked[cell.day][cell.meal]
    if prefers_sharing and @best_of(candidates, cell, aim) is some(shared) {
      @serve(cell, shared)
      continue
    }

    options = @options[cell.meal][cell.group]
    for _ in 0..min(sample_size, options.size) {
      candidates.push_unique(options[rng.below(options.size)])
    }

    for dish in offered { candidates.push_unique(dish) }
    if @best_of(candidates, cell, aim) is some(dish) { @serve(cell, dish) }
  }
}

// Some of the kept rows go first. The rest wait for what's left, so that they can't starve a cell.
fn Draft.refill_around_kept(edit self, cells: [Cell], offered: [Size], aim: Aim, edit rng: Rng) {
  share_first = [0.0, 0.5, 0.8, 1.0][rng.below(4)]
  for cell in cells {
    if @kept.dish_at(cell) is some(dish) and rng.chance(share_first) {
      @serve_if_it_fits(cell, dish)
    }
  }

  @refill(cells.filter(cell => @menu.dish_at(cell) is none), offered, aim, edit rng)
  @put_back(cells)
}
