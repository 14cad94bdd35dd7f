// What makes one draft better than another.
part of search

// Whatever the aim, missing less comes first. Thrift frees money to fill gaps with, and
// :allergic is thrift for the allergic groups alone. The other two put fewer changes next, and
// then :keep frees money to undo changes with.
type Aim = allergic | thrift | keep | variety

// A count for each kind of group. One for an allergic group outranks any number for the others.
data Shortfall { allergic: Int = 0, others: Int = 0 }
Shortfall is Ordered

fn Shortfall.add(edit self, group: Group, count: Int) {
  if group.is_allergic() { @allergic += count } else { @others += count }
}

// The locked rows and the portions that go unserved. Less is better, and locks count first.
data Missed { locks: Shortfall = Shortfall {}, portions: Shortfall = Shortfall {} }
Missed is Ordered

// Allergic diners' meals outrank the other groups' locks, which the order of Missed leaves out. So
// a round can't take a meal from them to gain such a lock, and `settle_locks` gives one up to feed
// them.
fn Missed.is_worse_for_allergic(self, other: Missed) -> Bool {
  (@locks.allergic, @portions.allergic) > (other.locks.allergic, other.portions.allergic)
}

data Score { missed: Missed, changes: Int, monotony: Int, cents: Int }

// With a tolerance, this much more monotony counts as none.
fn Score.is_no_worse(self, other: Score, aim: Aim, tolerance: Int = 0) -> Bool {
  match aim {
    :allergic | :thrift => (@missed, @cents) <= (other.missed, other.cents)
    :keep => (@missed, @changes, @cents) <= (other.missed, other.changes, other.cents)
    :variety => (@missed, @changes, @monotony - tolerance, @cents)
      <= (other.missed, other.changes, other.monotony, other.cents)
  }
}
