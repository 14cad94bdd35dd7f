// For proofs only: what a menu uses, added up from scratch. Rotation keeps running totals instead.
import ./bulk
import ./costing { Resource }
import ./kitchen { Kitchen }
import ./rotation { Meal }
import ./setup { Group }

spec fn diners_having(groups: [Group], meal: [Size?], dish: Int, group: Int) -> Int {
  has_it =
    0 <= group < min(groups.size, meal.size) and meal[group] is some(served) and served == dish
  if has_it { groups[group].diners } else { 0 }
}

// The portions of a dish that go to the first `count` groups.
pub spec fn portions(groups: [Group], meal: [Size?], dish: Int, count: Int) -> Int {
  decreases max(count, 0)
  claim result >= 0

  if count <= 0 { return 0 }
  portions(groups, meal, dish, count - 1) + diners_having(groups, meal, dish, count - 1)
}

// Whether these are the meal's portions of each dish.
pub spec fn are_portions_of(kitchen: Kitchen, counts: [Int], meal: [Size?]) -> Bool {
  groups = kitchen.setup.groups
  counts.size == kitchen.dishes.size
    and every dish, count in counts { count == portions(groups, meal, dish, groups.size) }
}

spec fn dish_uses(kitchen: Kitchen, meal: [Size?], resource: Resource, dish: Int) -> Int {
  if not 0 <= dish < kitchen.dishes.size { return 0 }
  groups = kitchen.setup.groups
  bulk.need(
    kitchen.book,
    kitchen.dishes[dish].recipe,
    resource,
    portions(groups, meal, dish, groups.size),
  )
}

pub spec fn meal_uses(kitchen: Kitchen, meal: [Size?], resource: Resource) -> Int {
  range_list(0, kitchen.dishes.size).sum(dish => dish_uses(kitchen, meal, resource, dish))
}

pub spec fn day_uses(kitchen: Kitchen, meals: [Meal], resource: Resource) -> Int {
  meals.sum(meal => meal_uses(kitchen, meal, resource))
}

// What one group's serving adds to a meal, beside those of the other groups.
pub spec fn serving_uses(
  kitchen: Kitchen,
  meal: [Size?],
  group: Int,
  dish: Int,
  resource: Resource,
) -> Int {
  require 0 <= group < meal.size,
    meal.size == kitchen.setup.groups.size,
    0 <= dish < kitchen.dishes.size

  groups = kitchen.setup.groups
  others = portions(groups, meal.with_item_at(group, none), dish, groups.size)
  recipe = kitchen.dishes[dish].recipe
  bulk.need(kitchen.book, recipe, resource, others + groups[group].diners)
    - bulk.need(kitchen.book, recipe, resource, others)
}

proof fn one_group_differs(
  groups: [Group],
  without: [Size?],
  served: [Size?],
  group: Int,
  dish: Int,
  count: Int,
) {
  require served.size == without.size, 0 <= group < without.size, without[group] is none
  require every other in 0..served.size { other == group or served[other] == without[other] }
  decreases max(count, 0)
  claim portions(groups, served, dish, count)
    == portions(groups, without, dish, count)
      + if group < count { diners_having(groups, served, dish, group) } else { 0 }

  if count > 0 {
    one_group_differs(groups, without, served, group, dish, count - 1)
  }
}

// A meal uses what it would without one of its servings, plus what that serving adds.
pub proof fn serving_adds_up(
  kitchen: Kitchen,
  meal: [Size?],
  group: Int,
  dish: Size,
  resource: Resource,
) {
  require 0 <= group < meal.size, meal.size == kitchen.setup.groups.size, dish < kitchen.dishes.size
  claim serving_uses(kitchen, meal, group, dish, resource) >= 0
  claim meal_uses(kitchen, meal.with_item_at(group, dish), resource)
    == meal_uses(kitchen, meal.with_item_at(group, none), resource)
      + serving_uses(kitchen, meal, group, dish, resource)

  groups = kitchen.setup.groups
  served = meal.with_item_at(group, dish)
  without = meal.with_item_at(group, none)
  others = portions(groups, without, dish, groups.size)
  bulk.more_never_needs_less(
    kitchen.book,
    kitchen.dishes[dish].recipe,
    resource,
    others,
    others + groups[group].diners,
  )
  one_group_differs(groups, without, served, group, dish, groups.size)

  sum_differs_at(
    range_list(0, kitchen.dishes.size),
    dish,
    each => dish_uses(kitchen, served, resource, each),
    each => dish_uses(kitchen, without, resource, each),
  )
}

// A serving adds its group's diners to the portions of its own dish, and to no other's.
pub proof fn serving_adds_portions(kitchen: Kitchen, meal: [Size?], group: Int, dish: Size) {
  require 0 <= group < meal.size, meal.size == kitchen.setup.groups.size
  claim every each in 0..kitchen.dishes.size {
    groups = kitchen.setup.groups
    portions(groups, meal.with_item_at(group, dish), each, groups.size)
      == portions(groups, meal.with_item_at(group, none), each, groups.size)
        + if each == dish { groups[group].diners } else { 0 }
  }
}

pub proof fn empty_meal_uses_nothing(kitchen: Kitchen, meal: [Size?], resource: Resource) {
  require every served in meal { served is none }
  claim meal_uses(kitchen, meal, resource) == 0

  prove every dish in 0..kitchen.dishes.size { dish_uses(kitchen, meal, resource, dish) == 0 } by {
    bulk.none_needs_nothing(kitchen.book, kitchen.dishes[dish].recipe, resource)
  }
}

// Whether the part is the whole meal, with some groups' dishes taken off.
pub spec fn is_part_of(part: [Size?], whole: [Size?]) -> Bool {
  part.size == whole.size
    and every group, served in part { served is none or served == whole[group] }
}

proof fn part_of_meal_uses_less(
  kitchen: Kitchen,
  part: [Size?],
  whole: [Size?],
  resource: Resource,
) {
  require is_part_of(part, whole)
  claim meal_uses(kitchen, part, resource) <= meal_uses(kitchen, whole, resource)

  groups = kitchen.setup.groups
  prove every dish in 0..kitchen.dishes.size {
    dish_uses(kitchen, part, resource, dish) <= dish_uses(kitchen, whole, resource, dish)
  } by {
    bulk.more_never_needs_less(
      kitchen.book,
      kitchen.dishes[dish].recipe,
      resource,
      portions(groups, part, dish, groups.size),
      portions(groups, whole, dish, groups.size),
    )
  }
}

// Taking dishes off a day never makes it use more.
pub proof fn part_of_day_uses_less(
  kitchen: Kitchen,
  part: [Meal],
  whole: [Meal],
  resource: Resource,
) {
  require part.size == whole.size, every at in 0..part.size { is_part_of(part[at], whole[at]) }
  decreases part.size
  claim day_uses(kitchen, part, resource) <= day_uses(kitchen, whole, resource)

  if part.size > 0 {
    last = part.size - 1
    part_of_day_uses_less(kitchen, part[..last], whole[..last], resource)
    part_of_meal_uses_less(kitchen, part[last], whole[last], resource)
  }
}
