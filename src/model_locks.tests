// Mends the random kitchens' menus with some rows locked, and judges them by the slow model.
import random
import ./model { DayPlan, Model, Rounds, only }
import ./model_menus { Locks, earlier_menu, is_for_meal, run_mender }
import ./search
import ./worlds { World, crowded_world, small_world, trade_off_world, varied_world }

// Any row with a dish may be locked, even if it's unsafe or no recipe.
pub fn some_locks(kept: [DayPlan], seed: Int) -> Locks {
  var rng = random.new(seed + 1), locks: Locks = []
  share = [0.1, 0.3, 0.3, 1.0][rng.below(4)]
  for day, plan in kept {
    for at, served in plan {
      if served is not none and rng.chance(share) { locks.push((day, at)) }
    }
  }

  locks
}

pub fn held(locks: Locks, kept: [DayPlan], plans: [DayPlan]) -> Locks {
  locks.filter(((day, at)) => plans[day][at] == kept[day][at])
}

test "however long it mends, locks bend no rule about safety, limits or gaps" (
  seed: u32,
  rounds: Rounds,
) {
  for world in [small_world(seed), varied_world(seed), crowded_world(seed)] {
    model = Model(world)
    kept = earlier_menu(world, seed)
    plans = run_mender(world, kept, seed, rounds, some_locks(kept, seed))
    expect model.cost_if_allowed(plans) is not none
    expect not model.can_fill_a_gap(plans)
    expect not model.can_feed_more_allergic(plans)
  }
}

test "however long it mends, a lock gives way only to other locks and to allergic diners" (
  seed: u32,
  rounds: Rounds,
) {
  for world in [small_world(seed), varied_world(seed), crowded_world(seed)] {
    model = Model(world)
    kept = earlier_menu(world, seed)
    locks = some_locks(kept, seed)
    plans = run_mender(world, kept, seed, rounds, locks)
    stayed = held(locks, kept, plans)
    for (day, at) in locks.filter(lock => not stayed.has(lock)) {
      if kept[day][at] is some(dish) and not is_for_meal(world, dish, at) { continue }
      var restored = only(plans, (on, other) => {
        stayed.has((on, other)) or (model.is_allergic(other) and not model.is_allergic(at))
      })

      restored[day][at] = kept[day][at]
      expect model.cost_if_allowed(restored) is none
    }
  }
}

test "a lock column with no lock in it makes no difference" (seed: u32, rounds: Rounds) {
  world = varied_world(seed)
  kept = earlier_menu(world, seed)
  expect run_mender(world, kept, seed, rounds, some([])) == run_mender(world, kept, seed, rounds)
}

// The locks that are broken for allergic groups and for the others, the portions that each miss,
// and the rows that change.
type Rank = [Int; 5]

fn day_rank(model: Model, kept: [DayPlan], locks: Locks, day: Size, plan: DayPlan) -> Rank {
  broken = locks.filter(((on, at)) => on == day and plan[at] != kept[day][at])
  for_allergic = broken.count(((_, at)) => model.is_allergic(at))
  (allergic, others, changes) = model_menus.rank(model, [kept[day]], [plan])
  [for_allergic, broken.size - for_allergic, allergic, others, changes]
}

fn added(first: Rank, second: Rank) -> List<Int> { List.filled_by(5, at => first[at] + second[at]) }

// A day's rank, with what its allergic groups' meals cost on their own, and the least that it would
// then cost to fill one of their gaps.
data Kind { rank: Rank, allergic_cents: Int, gap_cents: Int? }

// Tries every plan for the day, and returns the lowest cost for each kind.
fn cheapest_by_kind(model: Model, kept: [DayPlan], locks: Locks, day: Size) -> Map<Kind, Int> {
  costs = Map.of_pairs(model.allowed_plans(day))
  var lowest = Map<Kind, Int>()
  for plan, cents in costs {
    alone = model.allergic_only([plan])[0]
    allergic_cents = costs.get(alone) else panic("part of a plan that fits also fits")
    var extras = List<Int>()
    for at, served in alone {
      if served is not none or not model.is_allergic(at) { continue }
      for dish in 0..model.world.recipes.size {
        var fuller = copy alone
        fuller[at] = dish
        if costs.get(fuller) is some(total) { extras.push(total - allergic_cents) }
      }
    }

    rank = day_rank(model, kept, locks, day, plan)
    edit least = lowest.get_or_insert(Kind { rank, allergic_cents, gap_cents: extras.min() }, cents)
    least = min(least, cents)
  }

  lowest
}

// The best rank among the plans in which no allergic diner could be fed by the others going
// without.
fn best_rank(model: Model, kept: [DayPlan], locks: Locks) -> List<Int>? {
  var ranks = Set<List<Int>>()
  second_day = cheapest_by_kind(model, kept, locks, 1)
  for first, cents in cheapest_by_kind(model, kept, locks, 0) {
    for second, more_cents in second_day {
      if cents + more_cents > model.world.budget { continue }
      spare = model.world.budget - first.allergic_cents - second.allergic_cents
      if [first, second].any(kind => kind.gap_cents is some(extra) and extra <= spare) { continue }
      _ = ranks.add(added(first.rank, second.rank))
    }
  }

  ranks.keys().min()
}

// The search doesn't promise the best plan, so this is a fixed set of kitchens on which it finds
// it. In the last five, the first choice of locks to keep isn't the best.
test "holds as many locks as trying every plan does, and does as well around them" {
  seed = each(List.filled_by(150, at => at) + [716, 730, 888, 1121, 1383])
  model = Model(small_world(seed))
  kept = earlier_menu(model.world, seed)
  locks = some_locks(kept, seed)
  plans = run_mender(model.world, kept, seed, search.usual_rounds_per_meal, locks)
  expect added(day_rank(model, kept, locks, 0, plans[0]), day_rank(model, kept, locks, 1, plans[1]))
    == best_rank(model, kept, locks)
}

// The search can be luckier with one file than with another, so this is a fixed set too.
test "as many locks hold as if the file had no other rows" {
  seed = each(0..40)
  world = varied_world(seed)
  kept = earlier_menu(world, seed)
  locks = some_locks(kept, seed)
  counts = [kept, only(kept, (day, at) => locks.has((day, at)))].map(rows => {
    held(locks, kept, run_mender(world, rows, seed, search.usual_rounds_per_meal, locks)).size
  })

  expect counts[0] == counts[1]
}

test "however long it mends, no day could feed more with another day's menu that keeps its locks" (
  seed: u32,
  rounds: Rounds,
) {
  model = Model(varied_world(seed))
  kept = earlier_menu(model.world, seed)
  locks = some_locks(kept, seed)
  plans = run_mender(model.world, kept, seed, rounds, locks)
  stayed = held(locks, kept, plans)
  expect model.fuller_by_a_copy(plans).all(fuller => held(stayed, kept, fuller) != stayed)
}

// The least that the day can cost with these locks held, and with some dish for each allergic
// group's meal that's served.
fn cheapest_around(model: Model, day: Size, plan: DayPlan, locked: DayPlan) -> Int? {
  model.allowed_plans(day)
    .filter(((other, _)) => List.filled_by(plan.size, at => at).all(at => {
      if locked[at] is not none { return other[at] == locked[at] }
      other[at] is not none or plan[at] is none or not model.is_allergic(at)
    }))
    .map(((_, cents)) => cents)
    .min()
}

test "however long it mends, no other dishes for the unlocked rows would have saved a lock" (
  seed: u32,
  rounds: Rounds,
) {
  model = Model(small_world(seed))
  kept = earlier_menu(model.world, seed)
  locks = some_locks(kept, seed)
  plans = run_mender(model.world, kept, seed, rounds, locks)
  stayed = held(locks, kept, plans)
  for lock in locks.filter(each => not stayed.has(each)) {
    locked = only(kept, (day, at) => (day, at) == lock or stayed.has((day, at)))
    costs = [0, 1].filter_map(day => cheapest_around(model, day, plans[day], locked[day]))
    expect costs.size < 2 or costs.sum() > model.world.budget
  }
}

fn any_safe_plan(model: Model, edit rng: random.Rng) -> DayPlan {
  groups = model.world.groups.size
  dishes = List.filled_by(model.world.recipes.size, dish => dish)
  List.filled_by(model.world.meal_count * groups, at => {
    rng.choice(dishes.filter(dish => not model.harmed[dish][at % groups]))
  })
}

// Returns a kitchen that has just the time for a quick menu that feeds everyone, and perhaps just
// the money. The kept menu has some of that one's rows, locked, and any safe dishes in the others.
fn just_fits(seed: Int) -> (World, List<DayPlan>, Locks) {
  var rng = random.new(seed + 2), world = trade_off_world(seed)
  var kept = List<DayPlan>(), locks: Locks = []
  model = Model(world)
  for day, edit workday in world.workdays {
    tries = List.filled_by(20, _ => {
      plan = any_safe_plan(model, edit rng)
      (model.day_needs(plan) else panic("the dishes are safe"), plan)
    })

    (needs, quickest) = tries.min_by(each => each.0[1]) else panic("there are some tries")
    workday.minutes = [needs[1], needs[2]]
    world.budget += needs[0]
    var rows = any_safe_plan(model, edit rng)
    for at, served in quickest {
      if not rng.chance(if model.is_allergic(at) { 0.1 } else { 0.9 }) { continue }
      rows[at] = served
      locks.push((day, at))
    }

    kept.push(rows)
  }

  if rng.chance(0.5) { world.budget *= 2 }
  (world, kept, locks)
}

test "however long it mends, every lock holds if some menu holds them all and feeds everyone" (
  seed: u32,
  rounds: Rounds,
) {
  (world, kept, locks) = just_fits(seed)
  plans = run_mender(world, kept, seed, rounds, locks)
  expect Model(world).cost_if_allowed(plans) is not none
  expect held(locks, kept, plans) == locks
}
