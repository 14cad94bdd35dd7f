// Mends the random kitchens' menus with some rows locked, and judges them by the slow model.
import random
import ./model { DayPlan, Model, Rounds, only }
import ./model_menus { Locks, earlier_menu, is_for_meal, run_mender }
import ./search
import ./worlds { World, crowded_world, small_world, trade_off_world, varied_world }

// Any row with a dish may be locked, even if it's unsafe or no recipe.
pub fn some_locks(kept: [DayPlan], seed: Int) -> Locks {
  var rng = random.new(seed + 1), locks: Locks = []
  share = [0.1, 0.3, 0.3, 1.0][rng.below(4)]
  for day, plan in kept {
    for at, served in plan {
      if served is not none and rng.chance(share) { locks.push((day, at)) }
    }
  }

  locks
}

pub fn held(locks: Locks, kept: [DayPlan], plans: [DayPlan]) -> Locks {
  locks.filter(((day, at)) => plans[day][at] == kept[day][at])
}

test "however long it mends, locks bend no rule about safety, limits or gaps" (
  seed: u32,
  rounds: Rounds,
) {
  for world in [small_world(seed), varied_world(seed), crowded_world(seed)] {
    model = Model(world)
    kept = earlier_menu(world, seed)
    plans = run_mender(world, kept, seed, rounds, some_locks(kept, seed))
    expect model.cost_if_allowed(plans) is not none
    expect not model.can_fill_a_gap(plans)
    expect not model.can_feed_more_allergic(plans)
  }
}

test "however long it mends, a lock gives way only to other locks and to allergic diners" (
  seed: u32,
  rounds: Rounds,
) {
  for world in [small_world(seed), varied_world(seed), crowded_world(seed)] {
    model = Model(world)
    kept = earlier_menu(world, seed)
    locks = some_locks(kept, seed)
    plans = run_mender(world, kept, seed, rounds, locks)
    stayed = held(locks, kept, plans)
    for (day, at) in locks.filter(lock => not stayed.has(lock)) {
      if kept[day][at] is some(dish) and not is_for_meal(world, dish, at) { continue }
      var restored = only(plans, (on, other) => {
        stayed.has((on, other)) or (model.is_allergic(other) and not model.is_allergic(at))
      })

      restored[day][at] = kept[day][at]
      expect model.cost_if_allowed(restored) is none
    }
  }
}

test "a lock column with no lock in it makes no difference" (seed: u32, rounds: Rounds) {
  world = varied_world(seed)
  kept = earlier_menu(world, seed)
  expect run_mender(world, kept, seed, rounds, some([])) == run_mender(world, kept, seed, rounds)
}

// The search can be luckier with one file than with another, so this is a fixed set of kitchens.
test "as many locks hold as if the file had no other rows" {
  seed = each(0..40)
  world = varied_world(seed)
  kept = earlier_menu(world, seed)
  locks = some_locks(kept, seed)
  counts = [kept, only(kept, (day, at) => locks.has((day, at)))].map(rows => {
    held(locks, kept, run_mender(world, rows, seed, search.usual_rounds_per_meal, locks)).size
  })

  expect counts[0] == counts[1]
}

test "however long it mends, no day could feed more with another day's menu that keeps its locks" (
  seed: u32,
  rounds: Rounds,
) {
  model = Model(varied_world(seed))
  kept = earlier_menu(model.world, seed)
  locks = some_locks(kept, seed)
  plans = run_mender(model.world, kept, seed, rounds, locks)
  stayed = held(locks, kept, plans)
  expect model.fuller_by_a_copy(plans).all(fuller => held(stayed, kept, fuller) != stayed)
}

// The least that the day can cost with these locks held, and with some dish for each allergic
// group's meal that's served.
fn cheapest_around(model: Model, day: Size, plan: DayPlan, locked: DayPlan) -> Int? {
  model.allowed_plans(day)
    .filter(((other, _)) => List.filled_by(plan.size, at => at).all(at => {
      if locked[at] is not none { return other[at] == locked[at] }
      other[at] is not none or plan[at] is none or not model.is_allergic(at)
    }))
    .map(((_, cents)) => cents)
    .min()
}

test "however long it mends, no other dishes for the unlocked rows would have saved a lock" (
  seed: u32,
  rounds: Rounds,
) {
  model = Model(small_world(seed))
  kept = earlier_menu(model.world, seed)
  locks = some_locks(kept, seed)
  plans = run_mender(model.world, kept, seed, rounds, locks)
  stayed = held(locks, kept, plans)
  for lock in locks.filter(each => not stayed.has(each)) {
    locked = only(kept, (day, at) => (day, at) == lock or stayed.has((day, at)))
    costs = [0, 1].filter_map(day => cheapest_around(model, day, plans[day], locked[day]))
    expect costs.size < 2 or costs.sum() > model.world.budget
  }
}

fn any_safe_plan(model: Model, edit rng: random.Rng) -> DayPlan {
  groups = model.world.groups.size
  dishes = List.filled_by(model.world.recipes.size, dish => dish)
  List.filled_by(model.world.meal_count * groups, at => {
    rng.choice(dishes.filter(dish => not model.harmed[dish][at % groups]))
  })
}

// Returns a kitchen that has just the time for a quick menu that feeds everyone, and perhaps just
// the money. The kept menu has some of that one's rows, locked, and any safe dishes in the others.
fn just_fits(seed: Int) -> (World, List<DayPlan>, Locks) {
  var rng = random.new(seed + 2), world = trade_off_world(seed)
  var kept = List<DayPlan>(), locks: Locks = []
  model = Model(world)
  for day, edit workday in world.workdays {
    tries = List.filled_by(20, _ => {
      plan = any_safe_plan(model, edit rng)
      (model.day_needs(plan) else panic("the dishes are safe"), plan)
    })

    (needs, quickest) = tries.min_by(each => each.0[1]) else panic("there are some tries")
    workday.minutes = [needs[1], needs[2]]
    world.budget += needs[0]
    var rows = any_safe_plan(model, edit rng)
    for at, served in quickest {
      if not rng.chance(if model.is_allergic(at) { 0.1 } else { 0.9 }) { continue }
      rows[at] = served
      locks.push((day, at))
    }

    kept.push(rows)
  }

  if rng.chance(0.5) { world.budget *= 2 }
  (world, kept, locks)
}

test "however long it mends, every lock holds if some menu holds them all and feeds everyone" (
  seed: u32,
  rounds: Rounds,
) {
  (world, kept, locks) = just_fits(seed)
  plans = run_mender(world, kept, seed, rounds, locks)
  expect Model(world).cost_if_allowed(plans) is not none
  expect held(locks, kept, plans) == locks
}
