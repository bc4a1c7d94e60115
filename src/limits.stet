// The limits on a search for a plan. `planner.plan` gives each to the one thing that keeps to it,
// and none is changed after that.
import ./effort { Effort }
import ./search

// Only tests change these.
pub data Limits {
  // These are for the Catalog, and last for the whole search.
  products: Size = search.max_products,  // A length with more half trains isn't searched.
  first_room: Size = 4096,               // How many trains are listed from the whole drawer.

  // These go into a Budget.
  effort: Size = 30_000_000_000,   // This lasts for about half a minute.
  head_start: Size = 500_000_000,  // What backtracking gets before a few odd wheels are dealt.
  most_room: Size = 1 << 19,       // No list is longer, which bounds the memory.
  patience: Size = 4_000_000,      // The effort that branches may take before lists are filled out.
}

// A list of trains that was cut short is made again, with this many times the room.
pub const room_growth = 8

// What one attempt at backtracking may use. If `most_room` is none, a list may have any length.
pub data Budget {
  effort: Effort,
  most_room: Size?,
  patience: Size,
  pays_for_halves: Bool = true,  // Whether listing the whole drawer's half trains takes its effort.
}

pub fn Limits.budget(self) -> Budget {
  Budget { effort: Effort(@effort), most_room: @most_room, patience: @patience }
}
