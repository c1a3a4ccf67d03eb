// Remembers the services that expired while they had tasks, since those may have hung.
import ./sighting { Arrival }

// These services are outside the quota, so they need a bound of their own.
const max_remembered = 1_000

const remembered_for = 1h

pub data Expired {
  latest: Frozen<Arrival>,
  task_count: Size,
  heard_at: MonotonicTime,
  expired_at: MonotonicTime,
}

// This isn't a Table, since a change that adds rows panics when memory is short, and services have
// to expire then too. It's frozen so that other changes don't copy it.
pub type Expiries { pub readonly all: Frozen<List<Expired>> = Frozen.of([]) }
  claim @all.size <= 1_000
  // They're in the order that their snapshots were accepted.
  claim every j in 0..@all.size {
    every i in 0..j { @all[i].latest.receipt <= @all[j].latest.receipt }
  }

pub fn Expiries.new() -> Expiries { Expiries {} }

// Whether it's remembered, or else 1,000 are whose snapshots were accepted no earlier.
pub spec fn Expiries.accounts_for(self, one: Expired) -> Bool {
  @all.has(one)
    or (@all.size == 1_000 and every each in @all { one.latest.receipt <= each.latest.receipt })
}

pub fn Expiries.add(edit self, more: [Expired]) {
  claim every each in old @all { @accounts_for(each) }
  claim every each in more { @accounts_for(each) }
  claim every each in @all { (old @all).has(each) or more.has(each) }

  in_order = (copy @all.value + more).sorted_by(each => each.latest.receipt)
  @all = Frozen.of(copy in_order.last_items(max_remembered))
}

pub fn Expiries.forget(edit self, service: Str) {
  claim every each: Expired {
    @all.has(each) == ((old @all).has(each) and each.latest.service != service)
  }

  if @all.any(each => each.latest.service == service) {
    @all = Frozen.of(@all.filter(each => each.latest.service != service))
  }
}

// Leaves out those that expired an hour ago or more.
pub fn Expiries.recent(self, now: MonotonicTime) -> List<Expired> {
  claim every each: Expired {
    result.has(each) == (@all.has(each) and now - each.expired_at < 1h)
  }

  @all.filter(each => now - each.expired_at < remembered_for)
}
