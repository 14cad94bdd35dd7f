// To feed everyone, a day may need all of its meals changed at once, which luck seldom manages. So
// where one day has found a way, the others copy it.
part of search

// Returns whether any day took another's menu.
fn Draft.copy_fuller_days(edit self) -> Bool {
  var has_copied = false
  for day in 0..@menu.days.size {
    source = @best_day_to_copy(day) else continue
    @replace_day(day, @menu.days[source])
    has_copied = true
  }

  has_copied
}

fn Draft.replace_day(edit self, day: Size, source: Day) {
  cells = @menu.cells().filter(cell => cell.day == day)
  for cell in cells { @clear(cell) }
  for cell in cells {
    if source.meals[cell.meal][cell.group] is some(dish) { @serve(cell, dish) }
  }
}

// Among the days that miss less, with a menu that would fit in place of this day's and keep its
// locks, returns the one that misses the least, and then repeats the least.
fn Draft.best_day_to_copy(self, day: Size) -> Size? {
  today = @menu.days[day]
  missed = @missed_on(today)
  held = @kept.locks.keys().filter(cell => cell.day == day and @kept.is_held(@menu, cell))
  var ranks = List<(Shortfall, Int, Size)>()
  for source, other in @menu.days {
    fits = @menu.has_room(day, other.used.minus(today.used))
    keeps_locks = held.all(cell => other.meals[cell.meal][cell.group] == @menu.dish_at(cell))
    if fits and keeps_locks and @missed_on(other) < missed {
      ranks.push((@missed_on(other), @penalty_for_copy(other, date_of(today)), source))
    }
  }

  ranks.min()?.2
}

// The portions that the day leaves unserved.
fn Draft.missed_on(self, day: Day) -> Shortfall {
  groups = @menu.kitchen.setup.groups
  var portions = Shortfall {}
  for meal in day.meals {
    for group, served in meal {
      if served is none { portions.add(groups[group], groups[group].diners) }
    }
  }

  portions
}

fn Draft.penalty_for_copy(self, day: Day, date: Int) -> Int {
  var penalty = 0
  for meal in day.meals {
    for group, served in meal {
      if served is some(dish) { penalty += @repeats.penalty_for(group, dish, date) }
    }
  }

  penalty
}
