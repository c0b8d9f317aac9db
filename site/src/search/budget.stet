// What a search may spend. Effort is counted in rough steps and not in time, so a list gets the
// same answer anywhere.

// Forty items from six shops seldom need a third of this.
pub const full_effort = 20_000_000

// A search has two stages. On a small list it tries everything, for as long as `to_exhaust` lasts.
// If that runs out, or the list is long, it tries just the likeliest, for as long as `to_explore`
// does.
pub data Budget { to_exhaust: Int, to_explore: Int }

// A search for the plan that she'll be shown shares nothing, and gets this much for each stage.
pub fn Budget.of(effort: Int) -> Budget { Budget { to_exhaust: effort, to_explore: effort } }

// The searches that price her preferences share their effort, so that many pins don't mean a long
// wait. Between them, they have one search's worth for trying everything.
pub type SharedBudget { pub readonly to_exhaust: Int }

pub fn SharedBudget.new() -> SharedBudget { SharedBudget { to_exhaust: full_effort } }

// Returns the budget for one of a round of this many searches.
//
// Most need very little for trying everything. So each may use half of what's left, and a hard one
// still leaves some for the rest. A round has up to three searches' worth for exploring, in equal
// parts, and no search gets more than one.
pub fn SharedBudget.lend(edit self, searches: Int) -> Budget {
  half = @to_exhaust / 2
  @to_exhaust -= half
  Budget { to_exhaust: half, to_explore: full_effort / searches.ceil_div(3) }
}

// Only what's left for trying everything passes on to later searches.
pub fn SharedBudget.take_back(edit self, unspent: Budget) { @to_exhaust += unspent.to_exhaust }
