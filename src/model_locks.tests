// Mends the random kitchens' menus with some rows locked, and judges them by the slow model.
import random
import ./model { DayPlan, Model, Rounds }
import ./model_menus { Locks, allergic_only, can_fill_a_gap, earlier_menu, is_for_meal, run_mender }
import ./worlds { small_world, varied_world }

// Any row with a dish may be locked, even if it's unsafe or no recipe.
pub fn some_locks(kept: [DayPlan], seed: Int) -> Locks {
  var rng = random.new(seed + 1), locks: Locks = []
  share = [0.1, 0.3, 0.3, 1.0][rng.below(4)]
  for day, plan in kept {
    for at, served in plan {
      if served is not none and rng.chance(share) { locks.push((day, at)) }
    }
  }

  locks
}

pub fn held(locks: Locks, kept: [DayPlan], plans: [DayPlan]) -> Locks {
  locks.filter(((day, at)) => plans[day][at] == kept[day][at])
}

fn is_allergic(model: Model, at: Size) -> Bool { not model.group_at(at).avoids.is_empty() }

fn only(plans: [DayPlan], stays: fn(Size, Size) -> Bool) -> List<DayPlan> {
  List.filled_by(plans.size, day => {
    List.filled_by(plans[day].size, at => if stays(day, at) { plans[day][at] } else { none })
  })
}

test "however long it mends, locks bend no rule about safety, limits or gaps" (
  seed: u32,
  rounds: Rounds,
) {
  for world in [small_world(seed), varied_world(seed)] {
    model = Model(world)
    kept = earlier_menu(world, seed)
    plans = run_mender(world, kept, seed, rounds, some_locks(kept, seed))
    expect model.cost_if_allowed(plans) is not none
    expect not can_fill_a_gap(model, plans, _ => true)
    expect not can_fill_a_gap(
      model,
      allergic_only(model, plans),
      group => not group.avoids.is_empty(),
    )
  }
}

test "however long it mends, a lock gives way only to other locks and to allergic diners" (
  seed: u32,
  rounds: Rounds,
) {
  for world in [small_world(seed), varied_world(seed)] {
    model = Model(world)
    kept = earlier_menu(world, seed)
    locks = some_locks(kept, seed)
    plans = run_mender(world, kept, seed, rounds, locks)
    stayed = held(locks, kept, plans)
    for (day, at) in locks.filter(lock => not stayed.has(lock)) {
      if kept[day][at] is some(dish) and not is_for_meal(world, dish, at) { continue }
      var restored = only(plans, (on, other) => {
        stayed.has((on, other)) or (is_allergic(model, other) and not is_allergic(model, at))
      })

      restored[day][at] = kept[day][at]
      expect model.cost_if_allowed(restored) is none
    }
  }
}

test "a lock column with no lock in it makes no difference" (seed: u32, rounds: Rounds) {
  world = varied_world(seed)
  kept = earlier_menu(world, seed)
  expect run_mender(world, kept, seed, rounds, some([])) == run_mender(world, kept, seed, rounds)
}
