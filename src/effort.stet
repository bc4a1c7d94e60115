// How much more work a search may do. It's counted and not timed, so that every run stops at the
// same point. A unit is about a nanosecond.

pub type Effort { pub readonly left: Size }

pub data TooLarge {}

pub fn Effort.new(left: Size) -> Effort { Effort { left } }

// Counts work that can't be stopped partway.
pub fn Effort.count(edit self, units: Size) { @left -= min(units, @left) }

pub fn Effort.spend(edit self, units: Size) {
  @count(units)
  if @left == 0 { fail TooLarge {} }
}
