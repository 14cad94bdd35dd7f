import ./rotation { Cell }
import ./samples { kitchen_of, kitchen_text }

test "shows who has what, with costs that add up" {
  sample =
    kitchen_of(kitchen_text.replace("weeks: 1", "weeks: 2").replace("diners: 2", "diners: 1"))
  (pie, pilaf, rice) = (0, 1, 2)
  var menu = Rotation.empty(sample)
  for (day, group, dish) in [(0, 0, pie), (0, 1, rice), (1, 0, rice), (1, 1, rice), (3, 0, pilaf)] {
    expect menu.serve(Cell { day, meal: 0, group }, dish)
  }

  expect lines(menu).join("\n") == """
    Week 1, Monday: cost 3.18, oven 40 of 60 min, stove 90 of 120 min
      lunch  Pie         8 portions  2.88  for Hall
      lunch  Plain rice  1 portion   0.30  for No celery

    Week 1, Tuesday: cost 2.70, oven 0 of 0 min, stove 20 of 30 min
      lunch  Plain rice  9 portions  2.70  for Hall, No celery

    Week 2, Monday: cost 0.00, oven 0 of 60 min, stove 0 of 120 min
      lunch  ** GAP **  9 portions    for Hall, No celery

    Week 2, Tuesday: cost 3.20, oven 0 of 0 min, stove 20 of 30 min
      lunch  Pilaf      8 portions  3.20  for Hall
      lunch  ** GAP **  1 portion         for No celery

    Week 1    5.88
    Week 2    3.20
    Total     9.08
    Budget  100.00
    Left     90.92

    Group      Meals  Gaps  Dishes  Closest repeat
    Hall           3     1       3  none
    No celery      2     2       1  1 day

    Undeclared, so kept from every allergic diner: Spice mix
    """
}

expect closest_repeat([[0, 6, 11], [3]], 2) == "3 days"
expect closest_repeat([[0, 7], [3, 3]], 2) == "same day"
