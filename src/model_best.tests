// Compares the search's answer with the best that there is, by trying every plan for a small
// kitchen's two days. The search doesn't promise the best, so each test has a fixed set of kitchens
// on which it finds it.
import ./model { DayPlan, Model, run_planner }
import ./model_locks { some_locks }
import ./model_menus { Locks, earlier_menu, run_mender }
import ./search { usual_rounds_per_meal }
import ./worlds { small_world }

// What a plan gives up, compared in this order. Less is better.
data Rank {
  allergic_locks: Int,
  other_locks: Int,
  allergic_portions: Int,
  other_portions: Int,
  changes: Int,
}

Rank is Ordered

fn Rank.plus(self, other: Rank) -> Rank {
  Rank {
    allergic_locks: @allergic_locks + other.allergic_locks,
    other_locks: @other_locks + other.other_locks,
    allergic_portions: @allergic_portions + other.allergic_portions,
    other_portions: @other_portions + other.other_portions,
    changes: @changes + other.changes,
  }
}

// A kitchen, and the menu to keep. A new plan has no rows to keep.
data Puzzle { model: Model, kept: List<DayPlan> = [[], []], locks: Locks = [] }

fn Puzzle.day_rank(self, day: Size, plan: DayPlan) -> Rank {
  var changed = List<Size>()
  for at, row in @kept[day] {
    if row is not none and row != plan[at] { changed.push(at) }
  }

  broken = changed.filter(at => @locks.has((day, at)))
  allergic_locks = broken.count(at => @model.is_allergic(at))
  (allergic_portions, other_portions) = @model.missed([plan])
  Rank {
    allergic_locks,
    other_locks: broken.size - allergic_locks,
    allergic_portions,
    other_portions,
    changes: changed.size,
  }
}

fn Puzzle.rank(self, plans: [DayPlan]) -> Rank {
  @day_rank(0, plans[0]).plus(@day_rank(1, plans[1]))
}

// A day's rank, with what its allergic groups' meals cost on their own, and the least that it would
// then cost to fill one of their gaps.
data Kind { rank: Rank, allergic_cents: Int, gap_cents: Int? }

// Tries every plan for the day, and returns the lowest cost for each kind.
fn Puzzle.cheapest_by_kind(self, day: Size) -> Map<Kind, Int> {
  costs = Map.of_pairs(@model.allowed_plans(day))
  var lowest = Map<Kind, Int>()
  for plan, cents in costs {
    alone = @model.allergic_only([plan])[0]
    allergic_cents = costs.get(alone) else panic("part of a plan that fits also fits")
    gap_cents = @model
      .with_a_gap_filled(alone, at => @model.is_allergic(at))
      .filter_map(fuller => (try costs.get(fuller)) - allergic_cents)
      .min()
    kind = Kind { rank: @day_rank(day, plan), allergic_cents, gap_cents }
    edit least = lowest.get_or_insert(kind, cents)
    least = min(least, cents)
  }

  lowest
}

// The best rank among the plans in which no allergic diner could be fed by the others going
// without. Only with locks can that rule out a plan that would rank higher.
fn Puzzle.best_rank(self) -> Rank? {
  budget = @model.world.budget
  var ranks = Set<Rank>()
  second_day = @cheapest_by_kind(1)
  for first, cents in @cheapest_by_kind(0) {
    for second, more_cents in second_day {
      if cents + more_cents > budget { continue }
      spare = budget - first.allergic_cents - second.allergic_cents
      if [first, second].any(kind => kind.gap_cents is some(extra) and extra <= spare) { continue }
      _ = ranks.add(first.rank.plus(second.rank))
    }
  }

  ranks.keys().min()
}

test "serves as many allergic portions as trying every plan does, and then as many others" {
  seed = each(0..150)
  world = small_world(seed)
  puzzle = Puzzle { model: Model(world) }
  expect puzzle.rank(run_planner(world, seed, usual_rounds_per_meal).plans) == puzzle.best_rank()
}

test "mends with as many portions, and then as few changes, as trying every plan does" {
  seed = each(0..150)
  world = small_world(seed)
  kept = earlier_menu(world, seed)
  puzzle = Puzzle { model: Model(world), kept }
  expect puzzle.rank(run_mender(world, kept, seed, usual_rounds_per_meal)) == puzzle.best_rank()
}

// In the last five kitchens, the first choice of locks to keep isn't the best.
test "holds as many locks as trying every plan does, and does as well around them" {
  seed = each(List.filled_by(150, at => at) + [716, 730, 888, 1121, 1383])
  world = small_world(seed)
  kept = earlier_menu(world, seed)
  locks = some_locks(kept, seed)
  puzzle = Puzzle { model: Model(world), kept, locks }
  expect puzzle.rank(run_mender(world, kept, seed, usual_rounds_per_meal, locks))
    == puzzle.best_rank()
}
