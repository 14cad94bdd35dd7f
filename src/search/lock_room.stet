// Makes room for broken locks by choosing the allergic groups' dishes again. The search goes one
// dish at a time, and misses a choice that's dearer at one meal but saves the time for another.
//
// Meals only compete for the day's equipment, and days for the budget. So this lists the best ways
// to cook each meal, and gives each day the cheapest set of them that fits.
import ../kitchen { Kitchen }
import ../rotation { Cell, Day, Rotation }
import ../saved_menu { SavedMenu }
import ../setup { Workday }
import ../usage { Usage }

// The most that's tried for one meal, since the ways to feed many groups are beyond counting. All
// of them are tried if their number, times the number of groups, is within this.
const tries_per_meal = 60_000

// A dish for each group that's to be fed, in order, and what those and the locked dishes use.
data Way { dishes: List<Size> = [], used: Usage = Usage {} }

// A meal's locked portions of each dish, and the groups to feed beside them.
data Order { workday: Workday, meal: Size, locked: List<Int>, groups: List<Size> }

// Returns the days of a menu that holds all of this one's locks and more, feeds the same allergic
// meals, and has no other rows. Returns none if no such menu is found.
pub fn hold_more(kept: SavedMenu, menu: Rotation) -> List<Day>? {
  if kept.locks.is_empty() { return none }
  ahead = kept.only_locks_and_allergic_meals(menu)
  unlocked =
    menu.cells().filter(cell => ahead.dish_at(cell) is not none and not kept.is_held(menu, cell))
  var locks = ahead.without(unlocked)
  broken = kept.broken_locks(menu)
    .filter(cell => not kept.is_allergic(cell))
    .filter_map(cell => (try kept.quote_return(locks, cell), cell))
  if broken.is_empty() { return none }

  // Every day is made as cheap as it can be, to leave the most for the locks.
  to_feed = List.filled_by(menu.days.size, day => unlocked.filter(cell => cell.day == day))
  var solved = Map<Order, List<Way>>(), ways = List<Way>()
  for day, cells in to_feed {
    current = Way {
      dishes: cells.filter_map(cell => ahead.dish_at(cell)),
      used: ahead.days[day].used,
    }

    found = cheapest_way(menu.kitchen, locks.days[day], cells, edit solved)
    ways.push(
      if found is some(way) and way.used.money < current.used.money { way } else { current }
    )
  }

  var has_gained = false
  for (_, cell) in broken.sorted_by(quote => quote.0) {
    dish = kept.dish_at(cell) else panic("only a row with a dish is quoted for")
    if not locks.serve(cell, dish) { continue }
    elsewhere = ways.sum(way => way.used.money) - ways[cell.day].used.money
    found = cheapest_way(menu.kitchen, locks.days[cell.day], to_feed[cell.day], edit solved)
    if found is some(way) and elsewhere + way.used.money <= menu.kitchen.setup.budget.units {
      ways[cell.day] = way
      has_gained = true
    } else {
      locks.clear(cell)
    }
  }

  if not has_gained { return none }
  for day, way in ways {
    for at, cell in to_feed[day] {
      if not locks.serve(cell, way.dishes[at]) { panic("the ways are safe, and fit together") }
    }
  }

  locks.days
}

// Feeds the cells beside the day's locked dishes. Many meals are alike, so each is solved once.
fn cheapest_way(
  kitchen: Kitchen,
  locked: Day,
  cells: [Cell],
  edit solved: Map<Order, List<Way>>,
) -> Way? {
  var ways: List<Way> = [Way {}]
  for meal, portions in locked.portions {
    groups = cells.filter(cell => cell.meal == meal).map(cell => cell.group)
    order = Order { workday: locked.workday, meal, locked: portions, groups }
    choices = solved.get_or_insert_by(order, () => ways_for_meal(kitchen, order))
    var steps = List<Step>()
    for from, way in ways {
      for choice, next in choices {
        used = way.used.plus(next.used)
        if fits(used, locked.workday) { steps.push(Step { from, choice, used }) }
      }
    }

    ways = best_steps(steps, 1).map(step => Way {
      dishes: ways[step.from].dishes + choices[step.choice].dishes,
      used: step.used,
    })
  }

  ways.min_by(way => way.used.money)
}

// Returns the ways that no other beats in all of money, oven and stove.
fn ways_for_meal(kitchen: Kitchen, order: Order) -> List<Way> {
  var start = Usage {}
  for dish, portions in order.locked {
    if portions > 0 {
      start = start.plus(usage.of_serving(kitchen, dish, 0, portions))
    }
  }

  var ways: List<Way> = [Way { used: start }]
  for at, group in order.groups {
    options = kitchen.safe_dishes(order.meal, group)
    diners = kitchen.setup.groups[group].diners
    var steps = List<Step>()
    for from, way in ways {
      var portions = copy order.locked
      for earlier, dish in way.dishes {
        portions[dish] += kitchen.setup.groups[order.groups[earlier]].diners
      }

      for dish in options {
        used = way.used.plus(usage.of_serving(kitchen, dish, portions[dish], diners))
        if fits(used, order.workday) { steps.push(Step { from, choice: dish, used }) }
      }
    }

    // A way that's beaten so far can still turn out best, if a later group shares its batches.
    wanted = if order.groups.get(at + 1) is some(next) {
      tries_per_meal / order.groups.size / kitchen.safe_dishes(order.meal, next).size
    } else {
      1
    }

    ways = best_steps(steps, wanted)
      .map(step => Way { dishes: ways[step.from].dishes + [step.choice], used: step.used })
  }

  ways
}

// One of the ways so far, with a choice added to it.
data Step { from: Size, choice: Size, used: Usage }

// Returns the steps that no other beats. While that's fewer than are wanted, it adds those that
// none of the rest beats.
fn best_steps(take steps: List<Step>, wanted: Int) -> List<Step> {
  steps.sort_by(step => (step.used.money, step.used.oven, step.used.stove))
  var tiers: List<List<Step>> = [[]], count = 0
  for step in steps {
    // The earlier steps cost no more, so only their times need comparing.
    rank = tiers.partition_point(tier => tier.any(earlier => {
      earlier.used.oven <= step.used.oven and earlier.used.stove <= step.used.stove
    }))

    if rank == tiers.size {
      if count >= wanted { continue }
      tiers.push([])
    }

    tiers[rank].push(step)
    count += 1
    if tiers is [_, .., last] and count - last.size >= wanted {
      count -= last.size
      _ = tiers.pop()
    }
  }

  tiers.flatten()
}

fn fits(used: Usage, workday: Workday) -> Bool {
  used.oven <= workday.oven and used.stove <= workday.stove
}
