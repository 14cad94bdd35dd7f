// Looks for a good rotation. None of this can break a rule about safety or limits, because Rotation
// refuses what would. This file has the entry points and their stages, and search/ has the rest.
//
// A new plan has three stages. It feeds as many as it can, varies the dishes, and finishes by
// taking the gains that luck has missed. A mend has five:
// 1. Serve the kept rows that still fit. If that's a full menu, it's the answer.
// 2. Repair that draft: fill its gaps, bring back more rows, and settle the locks.
// 3. If anything is still missed or changed, make a second draft, and keep the better one.
// 4. Vary and finish, as a new plan does.
// 5. If other dishes for the allergic groups would hold more locks, serve those and go back to 4.
part search/score, search/draft, search/filling, search/rounds, search/day_copies, search/locks

import random { Rng }
import ./kitchen { Kitchen }
import ./rotation { Cell, Day, Rotation }
import ./saved_menu { SavedMenu }
import ./search/lock_room
import ./setup { Group }
import ./variety { Repeats, date_of, dish_penalty }

pub const usual_rounds_per_meal = 400

// Early on, a change that's this much more monotonous is kept, to get away from a poor start.
const first_tolerance = dish_penalty

// The same seed always gives the same rotation.
pub fn plan(kitchen: Kitchen, seed: Int, rounds_per_meal: Int = usual_rounds_per_meal) -> Rotation {
  // **No needless gaps.** No dish could be added to any meal that's left empty.
  claim result.has_no_needless_gap(:everyone)

  // **Allergic diners first.** Nor could one be added for them if the others gave up every meal.
  claim result.allergic_only().has_no_needless_gap(:allergic)
  claim identical(result.kitchen, kitchen)

  var draft = Draft(SavedMenu.blank(kitchen)), rng = random.new(seed)
  rounds = draft.rounds(rounds_per_meal)
  draft.feed(rounds, edit rng)
  draft.vary(rounds, edit rng)
  draft.finish()
  take draft.menu
}

// Plans around a saved menu, keeps its locked rows, and changes few of the others.
pub fn mend(kept: SavedMenu, seed: Int, rounds_per_meal: Int = usual_rounds_per_meal) -> Rotation {
  claim result.has_no_needless_gap(:everyone)
  claim if result.allergic_only() returns allergic { allergic.has_no_needless_gap(:allergic) }
  claim identical(result.kitchen, kept.kitchen)

  // **No needless changes.** No row's dish could be put back, with the rest of the menu as it
  // stands.
  claim kept.is_kept_where_possible(result)

  // **An allergic group's lock holds,** unless its dish couldn't be served even with nothing else
  // on the menu but the allergic groups' locks that stayed.
  claim if kept.only_allergic_locks(result) returns rest {
    kept.is_locked_where_possible(rest, :allergic)
  }

  // **Any other lock holds,** unless its dish couldn't be served even with nothing else on the menu
  // but the locks that stayed and the allergic groups' meals.
  claim if kept.only_locks_and_allergic_meals(result) returns rest {
    kept.is_locked_where_possible(rest, :others)
  }

  // **A menu that passes the check is kept whole.**
  claim if kept.is_sound() {
    every cell: Cell {
      if result.has_cell(cell) { result.dish_at(cell) == kept.row(cell) }
    }
  }

  start = kept.what_fits()
  if start.is_full() {
    proof rotation.full_needs_nothing(start)
    proof saved_menu.whole_holds_locks(kept, start)
    return start
  }

  search_from(start, kept, seed, rounds_per_meal)
}

// A mend's stages 2 to 5.
fn search_from(start: Rotation, kept: SavedMenu, seed: Int, rounds_per_meal: Int) -> Rotation {
  claim result.has_no_needless_gap(:everyone)
    and result.allergic_only().has_no_needless_gap(:allergic)
  claim identical(result.kitchen, kept.kitchen) and kept.is_kept_where_possible(result)
  claim kept.is_locked_where_possible(kept.only_allergic_locks(result), :allergic)
  claim kept.is_locked_where_possible(kept.only_locks_and_allergic_meals(result), :others)
  from kept

  var draft = Draft(kept), rng = random.new(seed)
  rounds = draft.rounds(rounds_per_meal)
  draft.repair(start, rounds, edit rng)
  if not draft.is_fed_and_kept()
      and second_draft(kept, draft.score(), seed, rounds, edit rng) is some(better) {
    draft = better
  }

  // Every pass leaves less missed, so the loop ends. Among many groups there can be many passes
  // that each gain a few locks, so each gets half the rounds of the one before.
  var pass_rounds = rounds
  loop {
    draft.vary(pass_rounds, edit rng)
    draft.finish()
    roomier = lock_room.hold_more(kept, draft.menu) else return take draft.menu
    draft.rebuild_around(roomier)
    pass_rounds /= 2
    draft.keep_more(pass_rounds, edit rng)
  }
}

fn Draft.repair(edit self, start: Rotation, rounds: Int, edit rng: Rng) {
  for cell in start.cells() {
    if start.dish_at(cell) is some(dish) { @serve(cell, dish) }
  }

  @keep_more(rounds / 4, edit rng)
  @settle_locks()
}

// A gap may take more changes to fill than a round can make, and the first changes that made room
// may not be the fewest. So this feeds as many as a new plan with the same seed would, and works
// back toward the kept rows. Returns none if that does worse than the first draft.
fn second_draft(kept: SavedMenu, first: Score, seed: Int, rounds: Int, edit rng: Rng) -> Draft? {
  var draft = Draft(kept), plan_rng = random.new(seed)
  draft.serve_locks()
  draft.feed(rounds, edit plan_rng)
  draft.settle_locks()

  is_promising = draft.missed <= first.missed or first.missed.is_worse_for_allergic(draft.missed)
  if not is_promising { return none }
  draft.put_back(draft.menu.cells())
  draft.keep_more(3 * rounds / 4, edit rng)
  if draft.score().is_no_worse(first, :keep) { draft } else { none }
}

// Serves as many portions as it can, with no regard for variety or for the kept rows.
fn Draft.feed(edit self, rounds: Int, edit rng: Rng) {
  // The allergic groups have the kitchen to themselves, for up to half of the rounds.
  var allergic_rounds = 0
  while allergic_rounds < rounds / 2 and @missed.portions.allergic > 0 {
    @try_change(:allergic, 0, edit rng)
    allergic_rounds += 1
  }

  // A copy may only be affordable now, before the others have had any of the money.
  _ = @copy_fuller_days()
  @settle_locks()
  for _ in allergic_rounds..rounds {
    if @missed == Missed {} { break }
    @try_change(:thrift, 0, edit rng)
  }

  // Copying now leaves the later rounds to vary the copies.
  _ = @copy_fuller_days()
}

// Fills gaps and brings back kept rows, and saves money to do that with.
fn Draft.keep_more(edit self, rounds: Int, edit rng: Rng) {
  for _ in 0..rounds {
    if @is_fed_and_kept() { break }
    @try_change(:keep, 0, edit rng)
  }
}

fn Draft.vary(edit self, rounds: Int, edit rng: Rng) {
  for round in 0..rounds {
    // The last quarter of the rounds only keep what's no worse.
    tolerance = max(0, first_tolerance - first_tolerance * 4 * round / (3 * rounds))
    @try_change(:variety, tolerance, edit rng)
  }
}

// Takes the gains that luck has missed.
fn Draft.finish(edit self) {
  // Each of these can make room for the others. Every pass leaves the allergic groups better off.
  // Or it leaves them as they were, with less missed or as much and fewer changes. So the loop
  // ends.
  while @copy_fuller_days()
      or @menu.has_fillable_gap(:everyone)
      or @menu.allergic_only().has_fillable_gap(:allergic)
      or @kept.has_needless_change(@menu)
      or @kept.breaks_lock_needlessly(@menu) {
    @put_back(@menu.cells())
    @settle_locks()
    @fill_gaps()
  }
}
