// Scores how monotonous a menu is. Lower is better.
import ./kitchen { Kitchen }
import ./rotation { Day }

// Two servings of a dish to one group cost this, divided by the square of the days between them.
const repeat_penalty = 100_000

// Each dish that's cooked for a meal costs as much as a repeat after five days. Without this, every
// group would get a dish of its own whenever the equipment allowed.
pub const dish_penalty = repeat_penalty / 25

// The date of a day, counting from the rotation's first Monday.
pub fn date_of(day: Day) -> Int { 7 * day.week + Int(day.workday.weekday) }

// The rotation starts again, so its last day is close to its first.
pub fn days_apart(first: Int, second: Int, weeks: Int) -> Int {
  forward = (first - second).abs()
  min(forward, 7 * weeks - forward)
}

// The dates on which each group has each dish, and what those repeats add up to.
pub type Repeats {
  penalties: List<Int>,          // for two servings, by the difference between their dates
  dates: List<List<List<Int>>>,  // by group, and then by dish
  pub readonly penalty: Int = 0,
}

pub fn Repeats.new(kitchen: Kitchen) -> Repeats {
  by_dish = List.filled(kitchen.dishes.size, List<Int>())

  // Twice in a day counts as half a day apart.
  penalties = List.filled_by(7 * kitchen.setup.weeks, difference => {
    distance = days_apart(0, difference, kitchen.setup.weeks)
    if distance == 0 { 4 * repeat_penalty } else { repeat_penalty / (distance * distance) }
  })

  Repeats { penalties, dates: List.filled(kitchen.setup.groups.size, by_dish) }
}

// How much one more serving would add to the penalty.
pub fn Repeats.penalty_for(self, group: Size, dish: Size, date: Int) -> Int {
  @dates[group][dish].sum(other => @penalties[(date - other).abs()])
}

pub fn Repeats.add(edit self, group: Size, dish: Size, date: Int) {
  @penalty += @penalty_for(group, dish, date)
  @dates[group][dish].push(date)
}

pub fn Repeats.remove(edit self, group: Size, dish: Size, date: Int) {
  position = @dates[group][dish].find(date) else panic("only a serving that was added is removed")
  _ = @dates[group][dish].swap_remove(position)
  @penalty -= @penalty_for(group, dish, date)
}
