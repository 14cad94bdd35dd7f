// What makes one draft better than another.
part of search

// Whatever the aim, missing less comes first. Thrift frees money to fill gaps with, and
// :allergic is thrift for the allergic groups alone. The other two put fewer changes next, and
// then :keep frees money to undo changes with.
type Aim = allergic | thrift | keep | variety

// Locked rows and portions that go unserved. They're compared in this order, so that one allergic
// portion outranks any number of others. But only `settle_locks` gives up a lock for a portion.
data Missed { allergic_locks: Int = 0, allergic: Int = 0, other_locks: Int = 0, others: Int = 0 }
Missed is Ordered

fn Missed.add(edit self, group: Group, meals: Int) {
  portions = meals * group.diners
  if group.is_allergic() { @allergic += portions } else { @others += portions }
}

fn Missed.add_locks(edit self, group: Group, rows: Int) {
  if group.is_allergic() { @allergic_locks += rows } else { @other_locks += rows }
}

fn Missed.locks(self) -> (Int, Int) { (@allergic_locks, @other_locks) }

data Score { missed: Missed, changes: Int, monotony: Int, cents: Int }

fn Score.is_no_worse(self, other: Score, aim: Aim, tolerance: Int) -> Bool {
  if @missed.locks() > other.missed.locks() { return false }
  match aim {
    :allergic | :thrift => (@missed, @cents) <= (other.missed, other.cents)
    :keep => (@missed, @changes, @cents) <= (other.missed, other.changes, other.cents)
    :variety => (@missed, @changes, @monotony - tolerance, @cents)
      <= (other.missed, other.changes, other.monotony, other.cents)
  }
}
