// Groups the changed contacts into the patches that they form on the map.
import graph
import ./contacts { Change, Contact, Pair }

// A helix touches its neighbor once a turn, so a patch's pairs can be this far apart on each axis.
const reach = 3

// The pairs are all gained or all lost.
pub data Patch { change: Change, pairs: List<Pair> } where not pairs.is_empty()

// The largest patch comes first. Ties stay in the chain's order.
pub fn group(all_contacts: [Contact]) -> List<Patch> {
  changed = all_contacts.filter(contact => contact.change is :gained | :lost)
  var sets = graph.UnionFind.new(), earlier = Map<(Int, Int, Change), Size>()
  for index, Contact { pair, change } in changed {
    for row in pair.row - reach..=pair.row + reach {
      for column in pair.column - reach..=pair.column + reach {
        if earlier.get((row, column, change)) is some(neighbor) { _ = sets.union(neighbor, index) }
      }
    }

    earlier[(pair.row, pair.column, change)] = index
  }

  var by_root = Map<Size, List<Pair>>()
  for index, contact in changed {
    by_root.get_or_insert(sets.find(index), []).push(contact.pair)
  }

  found = by_root.map((root, pairs) => Patch { change: changed[root].change, pairs })
  found.sorted_by(patch => -patch.pairs.size)
}

// Returns the top left and bottom right corners of the box around the patch.
pub fn Patch.corners(self) -> (Pair, Pair) {
  var low = @pairs[0], high = @pairs[0]
  for pair in @pairs {
    low = Pair { row: min(low.row, pair.row), column: min(low.column, pair.column) }
    high = Pair { row: max(high.row, pair.row), column: max(high.column, pair.column) }
  }

  (low, high)
}

// How far it is on the map from `from` to the patch's nearest pair.
pub fn Patch.steps_from(self, from: Pair) -> Int {
  steps = @pairs.map(pair => (pair.row - from.row).abs() + (pair.column - from.column).abs())
  steps.min() else panic("a patch has a pair")
}

// How many of the patch's pairs each site is in.
fn Patch.counts(self) -> Map<Size, Int> {
  var counts = Map<Size, Int>()
  for pair in @pairs {
    counts.increment(pair.column)
    counts.increment(pair.row)
  }

  counts
}

// The sites with their counts, beginning with those that are most worth a label.
pub fn Patch.busiest_sites(self) -> List<(Size, Int)> {
  @counts().map((site, count) => (site, count)).sorted_by(((site, count)) => (-count, site))
}

// The pair whose sites are busiest, which is where a jump to the patch lands.
pub fn Patch.heart(self) -> Pair {
  counts = @counts()
  @pairs.min_by(pair => -(counts[pair.row] + counts[pair.column])) else panic("a patch has a pair")
}
