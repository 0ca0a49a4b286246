// Keeps the least of some costs, while a window slides over them from the last step to the first.
// Each call takes constant time on average, however wide the window is.

// The cost of what can't be done. Adding to it leaves it as it is.
pub const impossible = 1 << 61

pub type Cost = Int where 0 <= it <= impossible

pub fn add_costs(a: Cost, b: Cost) -> Cost { min(a + b, impossible) }

// An entry's cost is its `base` plus the window's `charged`, so that a charge needn't visit it.
data Entry { step: Size, base: Int }

// An entry that's no cheaper than one for an earlier step can never be the least, and is dropped.
// So the steps rise from front to back, and the costs fall.
pub type SlidingMin { entries: Deque<Entry>, charged: Cost }
  claim every entry in @entries { -@charged <= entry.base <= impossible }
  claim every later in 0..@entries.size {
    every earlier in 0..later {
      @entries[earlier].step < @entries[later].step
        and @entries[earlier].base > @entries[later].base
    }
  }

pub fn SlidingMin.new() -> SlidingMin {
  claim every step: Int {
    result.is_after(step) and result.least_through(step) == impossible
  }

  SlidingMin { entries: Deque(), charged: 0 }
}

pub fn SlidingMin.least(self) -> Cost {
  claim every step: Int {
    if @is_through(step) { result == @least_through(step) }
  }

  cheapest = @entries.last() else return impossible
  min(cheapest.base + @charged, impossible)
}

// Adds the cost for a step that's before all the others.
pub fn SlidingMin.push(edit self, step: Size, cost: Cost) {
  proved require @is_after(step)
  claim @is_after(step - 1)
  claim every last: Int {
    if last >= step {
      @least_through(last) == min(cost, (old self).least_through(last))
    }
  }

  base = cost - @charged
  spec before = @entries
  while @entries.first() is some(next) and next.base >= base { @entries.pop_front() }

  spec dropped = before.size - @entries.size
  @entries.push_front(Entry { step, base })
  prove @entries[0] == Entry { step, base }
  prove every at in 1..@entries.size { @entries[at] == before[at + dropped - 1] }
}

pub fn SlidingMin.drop_after(edit self, step: Int) {
  claim @is_through(step)
  claim every first: Int {
    if (old self).is_after(first) { @is_after(first) }
  }

  claim every last: Int {
    if last <= step { @least_through(last) == (old self).least_through(last) }
  }

  while @entries.last() is some(latest) and latest.step > step { @entries.pop_back() }
}

// Adds to every cost that's in the window now.
pub fn SlidingMin.charge(edit self, cost: Cost) {
  claim every step: Int {
    if (old self).is_after(step) { @is_after(step) }
  }

  claim every step: Int {
    if (old self).is_through(step) { @is_through(step) }
  }

  claim every last: Int {
    @least_through(last) == min((old self).least_through(last) + cost, impossible)
  }

  if cost == impossible {
    @entries.clear()
  } else {
    @charged = Cost.of(@charged + cost) else panic("what's possible costs far less than this")
  }
}

pub spec fn SlidingMin.is_after(self, step: Int) -> Bool {
  every entry in @entries { entry.step > step }
}

pub spec fn SlidingMin.is_through(self, step: Int) -> Bool {
  every entry in @entries { entry.step <= step }
}

// The least of the costs for the steps up to and including `last`.
pub spec fn SlidingMin.least_through(self, last: Int) -> Int {
  least_of(@entries, @charged, last, @entries.size)
}

spec fn least_of(entries: Deque<Entry>, charged: Int, last: Int, count: Int) -> Int {
  require 0 <= count <= entries.size
  claim result <= impossible
  claim every at in 0..count {
    if entries[at].step <= last { result <= entries[at].base + charged }
  }

  claim result == impossible or any at in 0..count {
    entries[at].step <= last and result == entries[at].base + charged
  }

  if count == 0 { return impossible }
  others = least_of(entries, charged, last, count - 1)
  entry = entries[count - 1]
  if entry.step <= last { min(others, entry.base + charged) } else { others }
}
