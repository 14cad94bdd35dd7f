// Looks for a good rotation. It empties a few meals, fills them again with some luck, and keeps the
// change unless it's worse. None of this can break a rule, because Rotation refuses what would.
import random { Rng }
import ./kitchen { Kitchen }
import ./lock_room
import ./rotation { Cell, Day, Rotation }
import ./saved_menu { SavedMenu }
import ./setup { Group }
import ./variety { Repeats, date_of, dish_penalty }

// Whatever the aim, missing less comes first. Thrift frees money to fill gaps with, and
// :allergic is thrift for the allergic groups alone. The other two put fewer changes next, and
// then :keep frees money to undo changes with.
type Aim = allergic | thrift | keep | variety

// Locked rows and portions that go unserved. They're compared in this order, so that one allergic
// portion outranks any number of others. But only `settle_locks` gives up a lock for a portion.
data Missed { allergic_locks: Int = 0, allergic: Int = 0, other_locks: Int = 0, others: Int = 0 }
Missed is Ordered

fn Missed.add(edit self, group: Group, meals: Int) {
  portions = meals * group.diners
  if group.is_allergic() { @allergic += portions } else { @others += portions }
}

fn Missed.add_locks(edit self, group: Group, rows: Int) {
  if group.is_allergic() { @allergic_locks += rows } else { @other_locks += rows }
}

fn Missed.locks(self) -> (Int, Int) { (@allergic_locks, @other_locks) }

data Score { missed: Missed, changes: Int, monotony: Int, cents: Int }

// A rotation in progress, with running totals for its score.
type Draft {
  menu: Rotation,
  kept: SavedMenu,                  // blank, unless a menu is being mended
  options: List<List<List<Size>>>,  // the safe dishes, by meal and then by group
  cooked: List<List<List<Size>>>,   // the dishes that are served, by day and then by meal
  all_groups: List<Size>,
  allergic_groups: List<Size>,
  repeats: Repeats,
  missed: Missed,
  changes: Int,  // kept rows that are safe, and aren't being served
  dishes_cooked: Int = 0,
}

pub const usual_rounds_per_meal = 400

// Past this many groups, most rounds change only a handful of them.
const few_groups = 20
const handful = 8

// Past this many groups, the rounds grow with them, so that each group gets as many tries.
const many_groups = 150

// A rotation with fewer meals than this can spend longer on filling each.
const many_meals = 6 * 7 * 3

// Early on, a change that's this much more monotonous is kept, to get away from a poor start.
const first_tolerance = dish_penalty

// The same seed always gives the same rotation.
pub fn plan(kitchen: Kitchen, seed: Int, rounds_per_meal: Int = usual_rounds_per_meal) -> Rotation {
  // **No needless gaps.** No dish could be added to any meal that's left empty.
  claim result.has_no_needless_gap(:everyone)

  // **Allergic diners first.** Nor could one be added for them if the others gave up every meal.
  claim result.allergic_only().has_no_needless_gap(:allergic)
  claim identical(result.kitchen, kitchen)

  var draft = Draft(SavedMenu.blank(kitchen)), rng = random.new(seed)
  rounds = draft.rounds(rounds_per_meal)
  draft.feed(rounds, edit rng)
  draft.vary(rounds, edit rng)
  draft.finish()
  take draft.menu
}

// Plans around a saved menu, keeps its locked rows, and changes few of the others.
pub fn mend(kept: SavedMenu, seed: Int, rounds_per_meal: Int = usual_rounds_per_meal) -> Rotation {
  claim result.has_no_needless_gap(:everyone)
  claim if result.allergic_only() returns allergic { allergic.has_no_needless_gap(:allergic) }
  claim identical(result.kitchen, kept.kitchen)

  // **No needless changes.** No row's dish could be put back, with the rest of the menu as it
  // stands.
  claim kept.is_kept_where_possible(result)

  // **An allergic group's lock holds,** unless its dish couldn't be served even with nothing else
  // on the menu but the allergic groups' locks that stayed.
  claim if kept.only_allergic_locks(result) returns rest {
    kept.is_locked_where_possible(rest, :allergic)
  }

  // **Any other lock holds,** unless its dish couldn't be served even with nothing else on the menu
  // but the locks that stayed and the allergic groups' meals.
  claim if kept.only_locks_and_allergic_meals(result) returns rest {
    kept.is_locked_where_possible(rest, :others)
  }

  // **A menu that passes the check is kept whole.**
  claim if kept.is_sound() {
    every cell: Cell {
      if result.has_cell(cell) { result.dish_at(cell) == kept.row(cell) }
    }
  }

  start = kept.what_fits()
  if start.is_full() {
    proof rotation.full_needs_nothing(start)
    proof saved_menu.whole_holds_locks(kept, start)
    return start
  }

  search_from(start, kept, seed, rounds_per_meal)
}

fn search_from(start: Rotation, kept: SavedMenu, seed: Int, rounds_per_meal: Int) -> Rotation {
  claim result.has_no_needless_gap(:everyone)
    and result.allergic_only().has_no_needless_gap(:allergic)
  claim identical(result.kitchen, kept.kitchen) and kept.is_kept_where_possible(result)
  claim kept.is_locked_where_possible(kept.only_allergic_locks(result), :allergic)
  claim kept.is_locked_where_possible(kept.only_locks_and_allergic_meals(result), :others)
  from kept

  var draft = Draft(kept), rng = random.new(seed)
  rounds = draft.rounds(rounds_per_meal)
  for cell in start.cells() {
    if start.dish_at(cell) is some(dish) { draft.serve(cell, dish) }
  }

  draft.keep_more(rounds / 4, edit rng)
  draft.settle_locks()

  // A gap may take more changes to fill than a round can make, and the first changes that made room
  // may not be the fewest. So a second draft feeds as many as a new plan would, and works back.
  if not draft.is_fed_and_kept() {
    var fresh = Draft(kept), fresh_rng = random.new(seed)
    fresh.serve_locks()
    fresh.feed(rounds, edit fresh_rng)
    fresh.settle_locks()
    if fresh.holds_more_locks(draft) or fresh.missed <= draft.missed {
      fresh.put_back(start.cells())
      fresh.keep_more(3 * rounds / 4, edit rng)
      if fresh.holds_more_locks(draft) or fresh.score().is_no_worse(draft.score(), :keep, 0) {
        draft = fresh
      }
    }
  }

  // Every pass leaves less missed, so the loop ends. Among many groups there can be many passes
  // that each gain a few locks, so each gets half the rounds of the one before.
  var pass_rounds = rounds
  loop {
    draft.vary(pass_rounds, edit rng)
    draft.finish()
    roomier = lock_room.hold_more(kept, draft.menu) else return take draft.menu
    draft.rebuild_around(roomier)
    pass_rounds /= 2
    draft.keep_more(pass_rounds, edit rng)
  }
}

fn Draft.new(take kept: SavedMenu) -> Draft {
  kitchen = kept.kitchen
  menu = Rotation.empty(kitchen)
  groups = kitchen.setup.groups
  options = List.filled_by(kitchen.setup.meals.size, meal => {
    List.filled_by(groups.size, group => kitchen.safe_dishes(meal, group))
  })

  var missed = Missed {}, changes = 0
  for cell in menu.cells() {
    missed.add(groups[cell.group], 1)
    if kept.dish_at(cell) is some(dish) and options[cell.meal][cell.group].has(dish) {
      changes += 1
      if kept.locks.has(cell) { missed.add_locks(groups[cell.group], 1) }
    }
  }

  cooked = List.filled(menu.days.size, List.filled(kitchen.setup.meals.size, List<Size>()))
  all_groups: List<Size> = List.filled_by(groups.size, group => group)
  allergic_groups = all_groups.filter(group => groups[group].is_allergic())
  Draft {
    menu,
    kept,
    options,
    cooked,
    all_groups,
    allergic_groups,
    repeats: Repeats(kitchen),
    missed,
    changes,
  }
}

fn Draft.rounds(self, rounds_per_meal: Int) -> Int {
  settings = @menu.kitchen.setup
  rounds = rounds_per_meal * @menu.days.size * settings.meals.size
  max(rounds, rounds * settings.groups.size / many_groups)
}

// Serves as many portions as it can, with no regard for variety or for the kept rows.
fn Draft.feed(edit self, rounds: Int, edit rng: Rng) {
  // The allergic groups have the kitchen to themselves, for up to half of the rounds.
  var allergic_rounds = 0
  while allergic_rounds < rounds / 2 and @missed.allergic > 0 {
    @try_change(:allergic, 0, edit rng)
    allergic_rounds += 1
  }

  // A copy may only be affordable now, before the others have had any of the money.
  _ = @copy_fuller_days()
  @settle_locks()
  for _ in allergic_rounds..rounds {
    if @missed == Missed {} { break }
    @try_change(:thrift, 0, edit rng)
  }

  // Copying now leaves the later rounds to vary the copies.
  _ = @copy_fuller_days()
}

// Fills gaps and brings back kept rows, and saves money to do that with.
fn Draft.keep_more(edit self, rounds: Int, edit rng: Rng) {
  for _ in 0..rounds {
    if @is_fed_and_kept() { break }
    @try_change(:keep, 0, edit rng)
  }
}

fn Draft.vary(edit self, rounds: Int, edit rng: Rng) {
  for round in 0..rounds {
    // The last quarter of the rounds only keep what's no worse.
    tolerance = max(0, first_tolerance - first_tolerance * 4 * round / (3 * rounds))
    @try_change(:variety, tolerance, edit rng)
  }
}

// Takes the gains that luck has missed.
fn Draft.finish(edit self) {
  // Each of these can make room for the others. Every pass leaves less missed, or as much and fewer
  // changes, so the loop ends.
  while @copy_fuller_days()
      or @menu.has_fillable_gap(:everyone)
      or @menu.allergic_only().has_fillable_gap(:allergic)
      or @kept.has_needless_change(@menu)
      or @kept.breaks_lock_needlessly(@menu) {
    @put_back(@menu.cells())
    @settle_locks()
    @fill_gaps()
  }
}

fn Draft.score(self) -> Score {
  monotony = @repeats.penalty + dish_penalty * @dishes_cooked
  Score { missed: @missed, changes: @changes, monotony, cents: @menu.spent }
}

fn Score.is_no_worse(self, other: Score, aim: Aim, tolerance: Int) -> Bool {
  if @missed.locks() > other.missed.locks() { return false }
  match aim {
    :allergic | :thrift => (@missed, @cents) <= (other.missed, other.cents)
    :keep => (@missed, @changes, @cents) <= (other.missed, other.changes, other.cents)
    :variety => (@missed, @changes, @monotony - tolerance, @cents)
      <= (other.missed, other.changes, other.monotony, other.cents)
  }
}

fn Draft.holds_more_locks(self, other: Draft) -> Bool { @missed.locks() < other.missed.locks() }

fn Draft.is_fed_and_kept(self) -> Bool { @missed == Missed {} and @changes == 0 }

fn Draft.is_as_kept(self, cell: Cell) -> Bool {
  @kept.dish_at(cell) is some(dish) and @menu.dish_at(cell) == dish
}

fn Draft.is_cooked(self, cell: Cell, dish: Size) -> Bool {
  @menu.days[cell.day].portions[cell.meal][dish] > 0
}

fn Draft.serve(edit self, cell: Cell, dish: Size) {
  if not @is_cooked(cell, dish) {
    @cooked[cell.day][cell.meal].push(dish)
    @dishes_cooked += 1
  }

  if not @menu.serve(cell, dish) {
    panic("the dish was quoted for, or is part of a menu that fits")
  }

  @repeats.add(cell.group, dish, date_of(@menu.days[cell.day]))
  @missed.add(@menu.kitchen.setup.groups[cell.group], -1)
  if @kept.dish_at(cell) == dish { @count_change(cell, -1) }
}

fn Draft.clear(edit self, cell: Cell) {
  dish = @menu.dish_at(cell) else return
  @menu.clear(cell)
  if not @is_cooked(cell, dish) {
    @cooked[cell.day][cell.meal].retain(other => other != dish)
    @dishes_cooked -= 1
  }

  @repeats.remove(cell.group, dish, date_of(@menu.days[cell.day]))
  @missed.add(@menu.kitchen.setup.groups[cell.group], 1)
  if @kept.dish_at(cell) == dish { @count_change(cell, 1) }
}

fn Draft.count_change(edit self, cell: Cell, rows: Int) {
  @changes += rows
  if @kept.locks.has(cell) {
    @missed.add_locks(@menu.kitchen.setup.groups[cell.group], rows)
  }
}

fn Draft.try_change(edit self, aim: Aim, tolerance: Int, edit rng: Rng) {
  var cells = @pick_cells(aim, edit rng)

  // Locked rows are left alone, unless they don't all fit and another choice of them may be better.
  trades_locks = @missed.locks() != (0, 0) and rng.chance(0.5)
  if not trades_locks { cells.retain(cell => not @kept.is_held(@menu, cell)) }
  minds_kept = aim is :keep | :variety and cells.any(cell => @kept.dish_at(cell) is not none)

  // Nothing could be gained by changing these.
  if minds_kept and cells.all(cell => @is_as_kept(cell)) { return }

  before = @score()
  previous = cells.map(cell => @menu.dish_at(cell))
  for cell in cells { @clear(cell) }

  // Offering the dishes that were just taken off lets two meals trade places.
  var offered = List<Size>()
  if rng.chance(0.5) {
    for dish in previous.filter_map(dish => dish) { offered.push_unique(dish) }
  }

  if trades_locks {
    for cell in cells {
      if @kept.locks.has(cell) and @kept.dish_at(cell) is some(dish) {
        @serve_if_it_fits(cell, dish)
      }
    }
  }

  if minds_kept {
    @refill_around_kept(cells, offered, aim, edit rng)
  } else {
    @refill(cells, offered, aim, edit rng)
  }

  if @score().is_no_worse(before, aim, tolerance) { return }

  for cell in cells { @clear(cell) }
  for position, cell in cells {
    if previous[position] is some(dish) { @serve(cell, dish) }
  }
}

// Picks up to three meals, for some or all of the groups, in a random order. They're often on one
// day, since those compete for its equipment.
fn Draft.pick_cells(self, aim: Aim, edit rng: Rng) -> List<Cell> {
  settings = @menu.kitchen.setup
  var meals = List<(Size, Size)>(), day = rng.below(@menu.days.size)
  for _ in 0..=rng.below(3) {
    meals.push_unique((day, rng.below(settings.meals.size)))
    if rng.chance(0.6) { day = rng.below(@menu.days.size) }
  }

  var cells = List<Cell>()
  for group in @pick_groups(meals[0], aim, edit rng) {
    for (on, meal) in meals { cells.push(Cell { day: on, meal, group }) }
  }

  rng.shuffle(edit cells)
  cells
}

// The more groups there are, the rarer a round for many of them is, so that the average round takes
// no longer. But there are always some, since a batch is only saved if all who share it change.
fn Draft.pick_groups(self, first_meal: (Size, Size), aim: Aim, edit rng: Rng) -> List<Size> {
  groups = if aim is :allergic { @allergic_groups } else { @all_groups }
  var picked = List<Size>()
  if groups.size <= few_groups or rng.chance(@chance_of_broad_round(groups.size, aim)) {
    is_everyone = rng.chance(0.6)
    for group in groups {
      if is_everyone or rng.chance(0.4) { picked.push(group) }
    }
  } else if rng.below(2 * groups.size) < few_groups {
    // Those who have one dish, and those who could have one of the kept dishes back.
    (day, meal) = first_meal
    (served, rows) = (@menu.days[day].meals[meal], @kept.days[day][meal])
    (dish, row) = (served[groups[rng.below(groups.size)]], rows[groups[rng.below(groups.size)]])
    picked =
      groups.filter(group => served[group] == dish or (row is not none and rows[group] == row))
  } else {
    for _ in 0..=rng.below(handful) { picked.push_unique(groups[rng.below(groups.size)]) }
  }

  picked
}

// Filling gaps needs these most, until some day finds a menu for the others to copy. So it gets
// more of them, and a short rotation gets as many as a long one.
fn Draft.chance_of_broad_round(self, groups: Size, aim: Aim) -> F64 {
  share = F64(few_groups) / F64(groups)
  meals = @menu.days.size * @menu.kitchen.setup.meals.size
  match aim {
    :allergic | :thrift => share * max(1.0, F64(many_meals) / F64(meals))
    :keep | :variety => share / 4.0
  }
}

fn Draft.refill(edit self, cells: [Cell], offered: [Size], aim: Aim, edit rng: Rng) {
  // A small sample makes for bold changes, and a large one for careful changes.
  sample_size = 1 << rng.below(5)
  prefers_sharing = rng.chance(0.5)
  for cell in cells {
    var candidates = copy @cooked[cell.day][cell.meal]
    if prefers_sharing and @best_of(candidates, cell, aim) is some(shared) {
      @serve(cell, shared)
      continue
    }

    options = @options[cell.meal][cell.group]
    for _ in 0..min(sample_size, options.size) {
      candidates.push_unique(options[rng.below(options.size)])
    }

    for dish in offered { candidates.push_unique(dish) }
    if @best_of(candidates, cell, aim) is some(dish) { @serve(cell, dish) }
  }
}

// Some of the kept rows go first. The rest wait for what's left, so that they can't starve a cell.
fn Draft.refill_around_kept(edit self, cells: [Cell], offered: [Size], aim: Aim, edit rng: Rng) {
  share_first = [0.0, 0.5, 0.8, 1.0][rng.below(4)]
  for cell in cells {
    if @kept.dish_at(cell) is some(dish) and rng.chance(share_first) {
      @serve_if_it_fits(cell, dish)
    }
  }

  @refill(cells.filter(cell => @menu.dish_at(cell) is none), offered, aim, edit rng)
  @put_back(cells)
}

// Brings back the kept dishes that fit, cheapest first so that the most do.
fn Draft.put_back(edit self, cells: [Cell]) {
  quotes = cells.filter_map(cell => (try @kept.quote_return(@menu, cell), cell))
  for (_, cell) in quotes.sorted_by(quote => quote.0) {
    if @kept.quote_return(@menu, cell) is none { continue }
    @clear(cell)
    @serve(cell, @kept.dish_at(cell) else panic("only a row with a dish is quoted for"))
  }
}

// Serves the locked rows that fit, with the allergic groups' first.
fn Draft.serve_locks(edit self) {
  locked = @menu.cells().filter(cell => @kept.locks.has(cell))
  @put_back(locked.filter(cell => @kept.is_allergic(cell)))
  @put_back(locked)
}

// Serves the menu again in the order of Missed. So a lock takes its room from whatever comes after
// it, and gives way only to an allergic group's lock, or to a gap of theirs that needs its room.
fn Draft.settle_locks(edit self) {
  if @kept.locks.is_empty() { return }
  before = copy @menu
  allergic = before.cells().filter(cell => @kept.is_allergic(cell))
  others = before.cells().filter(cell => not @kept.is_allergic(cell))
  for cell in before.cells() { @clear(cell) }

  @restore_locks(allergic, before)
  @restore_dishes(allergic, before)
  @restore_locks(others, before)
  @fill_cheaply(allergic)

  // Any allergic gap that's left can't be filled beside the others' locks.
  for cell in others { @clear(cell) }
  @fill_cheaply(allergic)
  @restore_locks(others, before)
  @restore_dishes(others, before)
}

// The locks that held before go first, so that one that didn't can't push out several.
fn Draft.restore_locks(edit self, cells: [Cell], before: Rotation) {
  @put_back(cells.filter(cell => @kept.is_held(before, cell)))
  @put_back(cells.filter(cell => @kept.locks.has(cell)))
}

fn Draft.restore_dishes(edit self, cells: [Cell], before: Rotation) {
  for cell in cells {
    if before.dish_at(cell) is some(dish) { @serve_if_it_fits(cell, dish) }
  }
}

// Starts again from a menu that holds more locks. A day that gained none gets its meals back if the
// money allows, and the other days get what still fits.
fn Draft.rebuild_around(edit self, roomier: [Day]) {
  before = copy @menu
  cells = before.cells()
  for cell in cells { @clear(cell) }
  for day, source in roomier { @replace_day(day, source) }

  gained = cells.filter(cell => @kept.is_held(@menu, cell) and not @kept.is_held(before, cell))
  for day, earlier in before.days {
    is_affordable = earlier.used.money - @menu.days[day].used.money <= @menu.left(day, :money)
    if is_affordable and not gained.any(cell => cell.day == day) { @replace_day(day, earlier) }
  }

  @restore_dishes(cells, before)
}

fn Draft.fill_cheaply(edit self, cells: [Cell]) {
  for cell in cells {
    if @best_of(@options[cell.meal][cell.group], cell, :thrift) is some(dish) { @serve(cell, dish) }
  }
}

// Returns the candidate that suits the aim best, among those that can be served.
fn Draft.best_of(self, candidates: [Size], cell: Cell, aim: Aim) -> Size? {
  var best: (Int, Int, Size)? = none
  for dish in candidates {
    monotony = match aim {
      :allergic | :thrift | :keep => 0
      :variety => @repeats.penalty_for(cell.group, dish, date_of(@menu.days[cell.day]))
        + if @is_cooked(cell, dish) { 0 } else { dish_penalty }
    }

    if best is some((least, _, _)) and monotony > least { continue }
    extra = @menu.quote(cell, dish) else continue
    rank = (monotony, extra.money, dish)
    if best is not some(leader) or rank < leader { best = rank }
  }

  best?.2
}

// The search only samples the dishes, so this tries every dish in every gap. The other groups give
// up their meals while the allergic ones are tried, and then get back those that still fit.
fn Draft.fill_gaps(edit self) {
  others = @menu.cells().filter(cell => not @kept.is_allergic(cell))
  previous = others.map(cell => @menu.dish_at(cell))
  for cell in others { @clear(cell) }
  for cell in @menu.gaps() {
    if @kept.is_allergic(cell) { @fill(cell) }
  }

  for position, cell in others {
    if previous[position] is some(dish) { @serve_if_it_fits(cell, dish) }
  }

  for cell in @menu.gaps() { @fill(cell) }
}

fn Draft.fill(edit self, cell: Cell) {
  for dish in 0..@menu.kitchen.dishes.size { @serve_if_it_fits(cell, dish) }
}

fn Draft.serve_if_it_fits(edit self, cell: Cell, dish: Size) {
  if @menu.quote(cell, dish) is not none { @serve(cell, dish) }
}

// To feed everyone, a day may need all of its meals changed at once, which luck seldom manages. So
// where one day has found a way, the others copy it. Returns whether any did.
fn Draft.copy_fuller_days(edit self) -> Bool {
  var has_copied = false
  for day in 0..@menu.days.size {
    source = @best_day_to_copy(day) else continue
    @replace_day(day, @menu.days[source])
    has_copied = true
  }

  has_copied
}

fn Draft.replace_day(edit self, day: Size, source: Day) {
  cells = @menu.cells().filter(cell => cell.day == day)
  for cell in cells { @clear(cell) }
  for cell in cells {
    if source.meals[cell.meal][cell.group] is some(dish) { @serve(cell, dish) }
  }
}

// Among the days that miss less, with a menu that would fit in place of this day's and keep its
// locks, returns the one that misses the least, and then repeats the least.
fn Draft.best_day_to_copy(self, day: Size) -> Size? {
  today = @menu.days[day]
  missed = @missed_on(today)
  held = @kept.locks.keys().filter(cell => cell.day == day and @kept.is_held(@menu, cell))
  var ranks = List<(Missed, Int, Size)>()
  for source, other in @menu.days {
    fits = @menu.has_room(day, other.used.minus(today.used))
    keeps_locks = held.all(cell => other.meals[cell.meal][cell.group] == @menu.dish_at(cell))
    if fits and keeps_locks and @missed_on(other) < missed {
      ranks.push((@missed_on(other), @penalty_for_copy(other, date_of(today)), source))
    }
  }

  ranks.min()?.2
}

fn Draft.missed_on(self, day: Day) -> Missed {
  var missed = Missed {}
  for meal in day.meals {
    for group, served in meal {
      if served is none { missed.add(@menu.kitchen.setup.groups[group], 1) }
    }
  }

  missed
}

fn Draft.penalty_for_copy(self, day: Day, date: Int) -> Int {
  var penalty = 0
  for meal in day.meals {
    for group, served in meal {
      if served is some(dish) { penalty += @repeats.penalty_for(group, dish, date) }
    }
  }

  penalty
}
