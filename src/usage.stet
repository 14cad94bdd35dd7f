// The money, oven time and stove time that some cooking takes.
import ./costing { Portions, Resource }
import ./kitchen { Kitchen }

pub data Usage { money: Int = 0, oven: Int = 0, stove: Int = 0 }

// What it takes to cook `more` portions of the dish along with `cooked` others, whose batches they
// share. It's inline because the search spends most of its time here.
pub inline fn of_serving(kitchen: Kitchen, dish: Size, cooked: Portions, more: Portions) -> Usage {
  all: Portions = cooked + more
  Usage {
    money: kitchen.need(dish, :money, all) - kitchen.need(dish, :money, cooked),
    oven: kitchen.need(dish, :oven, all) - kitchen.need(dish, :oven, cooked),
    stove: kitchen.need(dish, :stove, all) - kitchen.need(dish, :stove, cooked),
  }
}

pub fn Usage.of(self, resource: Resource) -> Int {
  match resource {
    :money => @money
    :oven => @oven
    :stove => @stove
  }
}

pub fn Usage.plus(self, other: Usage) -> Usage {
  Usage { money: @money + other.money, oven: @oven + other.oven, stove: @stove + other.stove }
}

pub fn Usage.minus(self, other: Usage) -> Usage {
  Usage { money: @money - other.money, oven: @oven - other.oven, stove: @stove - other.stove }
}
