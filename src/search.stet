// Looks for a good rotation. It empties a few meals, fills them again with some luck, and keeps the
// change unless it's worse. None of this can break a rule, because Rotation refuses what would.
import random { Rng }
import ./costing { Resource }
import ./kitchen { Kitchen }
import ./rotation { Cell, Day, Rotation }
import ./variety { Repeats, date_of, dish_penalty }

// Either way, serving more portions comes first. Thrift frees money to fill gaps with.
type Aim = thrift | variety

data Score { missed_portions: Int, monotony: Int, cents: Int }

// A rotation in progress, with running totals for its score.
type Draft {
  menu: Rotation,
  options: List<List<List<Size>>>,  // the safe dishes, by meal and then by group
  repeats: Repeats,
  missed_portions: Int,
  dishes_cooked: Int = 0,
}

pub const usual_rounds_per_meal = 400

// Early on, a change that's this much more monotonous is kept, to get away from a poor start.
const first_tolerance = dish_penalty

// The same seed always gives the same rotation.
pub fn plan(kitchen: Kitchen, seed: Int, rounds_per_meal: Int = usual_rounds_per_meal) -> Rotation {
  // **No needless gaps.** No dish could be added to any meal that's left empty.
  claim result.has_no_needless_gap()

  // **Allergic diners first.** Nor could one be added for them if the others gave up every meal.
  claim result.allergic_only().has_no_needless_allergic_gap()
  claim identical(result.kitchen, kitchen)

  var draft = Draft(kitchen), rng = random.new(seed)
  rounds = rounds_per_meal * draft.menu.days.size * kitchen.setup.meals.size
  for _ in 0..rounds {
    if draft.missed_portions == 0 { break }
    draft.try_change(:thrift, 0, edit rng)
  }

  // Copying now leaves the rounds below to vary the copies.
  _ = draft.copy_fuller_days()
  for round in 0..rounds {
    // The last quarter of the rounds only keep what's no worse.
    tolerance = max(0, first_tolerance - first_tolerance * 4 * round / (3 * rounds))
    draft.try_change(:variety, tolerance, edit rng)
  }

  // Each of these can make room for the other.
  while draft.copy_fuller_days() or draft.menu.has_fillable_gap() { draft.fill_gaps() }

  take draft.menu
}

fn Draft.new(kitchen: Kitchen) -> Draft {
  menu = Rotation.empty(kitchen)
  groups = kitchen.setup.groups
  options = List.filled_by(kitchen.setup.meals.size, meal => {
    List.filled_by(groups.size, group => kitchen.safe_dishes(meal, group))
  })

  missed_portions = menu.cells().sum(cell => groups[cell.group].diners)
  Draft { menu, options, repeats: Repeats(kitchen), missed_portions }
}

fn Draft.score(self) -> Score {
  monotony = @repeats.penalty + dish_penalty * @dishes_cooked
  Score { missed_portions: @missed_portions, monotony, cents: @menu.spent }
}

fn Score.is_no_worse(self, other: Score, aim: Aim, tolerance: Int) -> Bool {
  match aim {
    :thrift => (@missed_portions, @cents) <= (other.missed_portions, other.cents)
    :variety => (@missed_portions, @monotony - tolerance, @cents)
      <= (other.missed_portions, other.monotony, other.cents)
  }
}

fn Draft.is_cooked(self, cell: Cell, dish: Size) -> Bool {
  @menu.days[cell.day].meals[cell.meal].has(dish)
}

fn Draft.serve(edit self, cell: Cell, dish: Size) {
  if not @is_cooked(cell, dish) { @dishes_cooked += 1 }
  if not @menu.serve(cell, dish) {
    panic("the dish was quoted for, or is part of a menu that fits")
  }

  @repeats.add(cell.group, dish, date_of(@menu.days[cell.day]))
  @missed_portions -= @menu.kitchen.setup.groups[cell.group].diners
}

fn Draft.clear(edit self, cell: Cell) {
  dish = @menu.dish_at(cell) else return
  @menu.clear(cell)
  if not @is_cooked(cell, dish) { @dishes_cooked -= 1 }
  @repeats.remove(cell.group, dish, date_of(@menu.days[cell.day]))
  @missed_portions += @menu.kitchen.setup.groups[cell.group].diners
}

fn Draft.try_change(edit self, aim: Aim, tolerance: Int, edit rng: Rng) {
  cells = @pick_cells(edit rng)
  before = @score()
  previous = cells.map(cell => @menu.dish_at(cell))
  for cell in cells { @clear(cell) }

  // Offering the dishes that were just taken off lets two meals trade places.
  var offered = List<Size>()
  if rng.chance(0.5) {
    for dish in previous.filter_map(dish => dish) { offered.push_unique(dish) }
  }

  @refill(cells, offered, aim, edit rng)
  if @score().is_no_worse(before, aim, tolerance) { return }

  for cell in cells { @clear(cell) }
  for position, cell in cells {
    if previous[position] is some(dish) { @serve(cell, dish) }
  }
}

// Picks up to three meals, for some or all of the groups, in a random order. They're often on one
// day, since those compete for its equipment.
fn Draft.pick_cells(self, edit rng: Rng) -> List<Cell> {
  settings = @menu.kitchen.setup
  var meals = List<(Size, Size)>(), day = rng.below(@menu.days.size)
  for _ in 0..=rng.below(3) {
    meals.push_unique((day, rng.below(settings.meals.size)))
    if rng.chance(0.6) { day = rng.below(@menu.days.size) }
  }

  var cells = List<Cell>()
  is_everyone = rng.chance(0.6)
  for group in 0..settings.groups.size {
    if is_everyone or rng.chance(0.4) {
      for (on, meal) in meals { cells.push(Cell { day: on, meal, group }) }
    }
  }

  rng.shuffle(edit cells)
  cells
}

fn Draft.refill(edit self, cells: [Cell], offered: [Size], aim: Aim, edit rng: Rng) {
  // A small sample makes for bold changes, and a large one for careful changes.
  sample_size = 1 << rng.below(5)
  prefers_sharing = rng.chance(0.5)
  for cell in cells {
    var candidates = List<Size>()
    for dish in @menu.days[cell.day].meals[cell.meal] {
      if dish is some(cooked) { candidates.push_unique(cooked) }
    }

    if prefers_sharing and @best_of(candidates, cell, aim) is some(shared) {
      @serve(cell, shared)
      continue
    }

    options = @options[cell.meal][cell.group]
    for _ in 0..min(sample_size, options.size) {
      candidates.push_unique(options[rng.below(options.size)])
    }

    for dish in offered { candidates.push_unique(dish) }
    if @best_of(candidates, cell, aim) is some(dish) { @serve(cell, dish) }
  }
}

// Returns the candidate that suits the aim best, among those that can be served.
fn Draft.best_of(self, candidates: [Size], cell: Cell, aim: Aim) -> Size? {
  var best: (Int, Int, Size)? = none
  for dish in candidates {
    monotony = match aim {
      :thrift => 0
      :variety => @repeats.penalty_for(cell.group, dish, date_of(@menu.days[cell.day]))
        + if @is_cooked(cell, dish) { 0 } else { dish_penalty }
    }

    if best is some((least, _, _)) and monotony > least { continue }
    extra = @menu.quote(cell, dish) else continue
    rank = (monotony, extra.money, dish)
    if best is not some(leader) or rank < leader { best = rank }
  }

  best?.2
}

// The search only samples the dishes, so this tries every dish in every gap.
fn Draft.fill_gaps(edit self) {
  for cell in @menu.gaps() {
    for dish in 0..@menu.kitchen.dishes.size {
      if @menu.quote(cell, dish) is not none { @serve(cell, dish) }
    }
  }
}

// To feed everyone, a day may need all of its meals changed at once, which luck seldom manages. So
// where one day has found a way, the others copy it. Returns whether any did.
fn Draft.copy_fuller_days(edit self) -> Bool {
  var has_copied = false
  for day in 0..@menu.days.size {
    source = @best_day_to_copy(day) else continue
    cells = @menu.cells().filter(cell => cell.day == day)
    for cell in cells { @clear(cell) }
    for cell in cells {
      if @menu.dish_at(Cell { ..cell, day: source }) is some(dish) { @serve(cell, dish) }
    }

    has_copied = true
  }

  has_copied
}

// Among the days that feed more people, with a menu that would fit in place of this day's, returns
// the one that feeds the most, and then repeats the least.
fn Draft.best_day_to_copy(self, day: Size) -> Size? {
  today = @menu.days[day]
  missed = @missed_on(today)
  var ranks = List<(Int, Int, Size)>()
  for source, other in @menu.days {
    fits = Resource.all.all(resource => {
      other.used.of(resource) - today.used.of(resource) <= @menu.left(day, resource)
    })

    if fits and @missed_on(other) < missed {
      ranks.push((@missed_on(other), @penalty_for_copy(other, date_of(today)), source))
    }
  }

  ranks.min()?.2
}

fn Draft.missed_on(self, day: Day) -> Int {
  var portions = 0
  for meal in day.meals {
    for group, served in meal {
      if served is none { portions += @menu.kitchen.setup.groups[group].diners }
    }
  }

  portions
}

fn Draft.penalty_for_copy(self, day: Day, date: Int) -> Int {
  var penalty = 0
  for meal in day.meals {
    for group, served in meal {
      if served is some(dish) { penalty += @repeats.penalty_for(group, dish, date) }
    }
  }

  penalty
}
