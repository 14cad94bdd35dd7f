import ./samples { kitchen_of, kitchen_text }

// The penalty for serving one dish to one group on these dates, in a rotation of two weeks.
fn penalty_of(dates: [Int]) -> Int {
  var repeats = Repeats(kitchen_of(kitchen_text.replace("weeks: 1", "weeks: 2")))
  for date in dates { repeats.add(0, 0, date) }
  repeats.penalty
}

test "the closer a repeat is, the worse it scores" {
  expect penalty_of([3]) == 0
  for distance in 0..7 {
    expect penalty_of([0, distance]) > penalty_of([0, distance + 1])
  }
}

test "the end of the rotation is next to its start" {
  expect penalty_of([0, 13]) == penalty_of([0, 1])
}

type Date = Int where 0 <= it < 7

test "other groups and dishes aren't repeats, and removing undoes adding" (dates: List<Date>) {
  var repeats = Repeats(kitchen_of())
  repeats.add(1, 0, 0)
  repeats.add(0, 1, 0)
  expect repeats.penalty == 0

  for date in dates { repeats.add(0, 0, date) }
  for date in dates { repeats.remove(0, 0, date) }
  expect repeats.penalty == 0
}
