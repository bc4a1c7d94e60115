// How much more work a search may do. It's counted and not timed, so that every run stops at the
// same point. A unit is about a nanosecond.

pub type Effort { pub readonly left: Size }

pub data TooLarge {}

pub fn Effort.new(left: Size) -> Effort { Effort { left } }

// For work that has no limit. It's still counted, but this would last for years.
pub fn Effort.unlimited() -> Effort { Effort(1 << 56) }

pub fn Effort.spent_since(self, earlier: Effort) -> Int { earlier.left - @left }

// Counts work that can't be stopped partway.
pub fn Effort.count(edit self, units: Size) { @left -= min(units, @left) }

pub fn Effort.spend(edit self, units: Size) {
  @count(units)
  if @left == 0 { fail TooLarge {} }
}

// Takes all but `kept` of what's left, until it's given back.
pub fn Effort.set_aside(edit self, kept: Size) -> Size {
  aside = max(@left - kept, 0)
  @left -= aside
  aside
}

pub fn Effort.give_back(edit self, aside: Size) { @left += aside }
