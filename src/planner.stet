// Chooses the helpers for a repair.
//
// An equation is a set of fragments whose exclusive-or is zero, such as a parity and its parts. The
// exclusive-or of two equations is another one. So any combination that has the lost fragment in it
// gives a way to rebuild that fragment from the rest. Finding the cheapest is NP-hard in general,
// and the search simply tries every combination.
import ./parity { FragmentSet, Position, has, max_fragments, only }

// What a library asks for uploading one stripe.
pub type Cost = Int where 0 <= it <= 1_000_000_000_000

// What there is to work with, for one stripe.
pub data Sources {
  offered: FragmentSet = 0,                           // Their libraries are ready to upload them.
  arrived: FragmentSet = 0,                           // These have been uploaded already.
  costs: [Cost; max_fragments] = [0; max_fragments],  // by position
}

pub fn Sources.available(self) -> FragmentSet { @offered | @arrived }

// What it would cost to upload the helpers' pieces that haven't arrived.
pub fn Sources.cost(self, helpers: FragmentSet) -> Int {
  var total = 0
  for position in 0..max_fragments {
    total += if has(helpers & ~@arrived, position) { @costs[position] } else { 0 }
  }

  total
}

// A choice of helpers. Of two, the lesser is preferred, so a tie in cost goes to the one that needs
// fewer uploads. The last field settles other ties, and puts a set before any that contains it.
data Choice { cost: Int, uploads: Int, helpers: FragmentSet }

fn Choice.new(sources: Sources, helpers: FragmentSet) -> Choice {
  Choice {
    cost: sources.cost(helpers),
    uploads: (helpers & ~sources.arrived).count_ones(),
    helpers,
  }
}

fn Choice.is_before(self, other: Choice) -> Bool {
  (@cost, @uploads, @helpers) < (other.cost, other.uploads, other.helpers)
}

// Returns the cheapest helpers whose exclusive-or is the lost fragment, or none if the available
// fragments don't determine it.
pub fn choose(equations: [FragmentSet], lost: Position, sources: Sources) -> FragmentSet? {
  search(equations, 0, lost, sources)?.helpers
}

// Returns the best choice that comes of adding some of `equations` to `sum`.
fn search(equations: [FragmentSet], sum: FragmentSet, lost: Position, sources: Sources) -> Choice? {
  last = equations.last() else {
    helpers = sum ^ only(lost)
    is_usable = has(sum, lost) and helpers & ~sources.available() == 0
    return if is_usable { Choice(sources, helpers) } else { none }
  }

  others = equations[..equations.size - 1]
  without_last = search(others, sum, lost, sources)
  with_last = search(others, sum ^ last, lost, sources) else return without_last
  if without_last is some(choice) and choice.is_before(with_last) { choice } else { with_last }
}
