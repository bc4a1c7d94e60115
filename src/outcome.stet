// What a search for a plan comes to, whether it's for one goal, by dealing or as a whole.
import ./train { Train }

// Why a search stopped early: a length had too many half trains, or it grew too large in some other
// way, or both.
pub type Stop = too_many_halves | too_large | both

// `trains` is the best plan that was found, in the planets' order. `hopeless` names the planets
// that were found to have no qualifying train, even with the drawer to themselves. With no trains
// and no stop, there's no plan.
pub data Outcome { trains: List<Train>? = none, hopeless: List<Text> = [], stop: Stop? = none }

pub fn Outcome.stopped_early(self) -> Bool { @stop is not none }
