// Keeps the least of some costs, while a window slides over them from the last step to the first.
// Each call takes constant time on average, however wide the window is.

// The cost of what can't be done. Adding to it leaves it as it is.
pub const impossible = 1 << 61

pub type Cost = Int where 0 <= it <= impossible

pub fn add_costs(a: Cost, b: Cost) -> Cost { min(a + b, impossible) }

// An entry's cost is its `base` plus the window's `charged`, so that a charge needn't visit it.
data Entry { step: Size, base: Int }

// An entry that's no cheaper than one for an earlier step can never be the least, and is dropped.
// So the steps rise from front to back, and the costs fall.
pub type SlidingMin { entries: Deque<Entry>, charged: Cost }

pub fn SlidingMin.new() -> SlidingMin { SlidingMin { entries: Deque(), charged: 0 } }

pub fn SlidingMin.least(self) -> Cost {
  cheapest = @entries.last() else return impossible
  min(cheapest.base + @charged, impossible)
}

// Adds the cost for a step that's before all the others.
pub fn SlidingMin.push(edit self, step: Size, cost: Cost) {
  base = cost - @charged
  while @entries.first() is some(next) and next.base >= base { @entries.pop_front() }
  @entries.push_front(Entry { step, base })
}

pub fn SlidingMin.drop_after(edit self, step: Int) {
  while @entries.last() is some(latest) and latest.step > step { @entries.pop_back() }
}

// Adds to every cost that's in the window now.
pub fn SlidingMin.charge(edit self, cost: Cost) {
  if cost == impossible {
    @entries.clear()
  } else {
    @charged = Cost.of(@charged + cost) else panic("what's possible costs far less than this")
  }
}
