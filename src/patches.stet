// Groups the changed contacts into the patches that they form on the map.
import graph
import ./contacts { Change, Contact, Pair }

// A helix touches its neighbor once a turn, so a patch's pairs can be this far apart on each axis.
const reach = 3

// The pairs are all gained or all lost.
pub data Patch { change: Change, pairs: List<Pair> } where not pairs.is_empty()

// The largest patch comes first. Ties are in the axes' order, by each patch's first pair.
pub fn group(all_contacts: [Contact]) -> List<Patch> {
  claim has_every_change(result, all_contacts)
  claim has_only_changes(result, all_contacts)

  changed = all_contacts.filter(contact => contact.change is :gained | :lost)
  var sets = graph.UnionFind.new(), earlier = Map<(Int, Int, Change), Size>()
  for index, Contact { pair, change } in changed {
    for row in pair.row - reach..=pair.row + reach {
      for column in pair.column - reach..=pair.column + reach {
        if earlier.get((row, column, change)) is some(neighbor) { _ = sets.union(neighbor, index) }
      }
    }

    earlier[(pair.row, pair.column, change)] = index
  }

  var by_root = Map<Size, List<Pair>>()
  for index, contact in changed {
    invariant every done in changed[..index] {
      any _, pairs in by_root { pairs.has(done.pair) }
    }

    invariant every _, pairs in by_root {
      every pair in pairs {
        any done in changed { done.pair == pair }
      }
    }

    by_root.get_or_insert(sets.find(index), []).push(contact.pair)
  }

  found = by_root.map((root, pairs) => Patch { change: changed[root].change, pairs })
  found.sorted_by(patch => -patch.pairs.size)
}

pub spec fn has_every_change(found: [Patch], all_contacts: [Contact]) -> Bool {
  every contact in all_contacts {
    if contact.change is :gained | :lost {
      any patch in found { patch.pairs.has(contact.pair) }
    }
  }
}

pub spec fn has_only_changes(found: [Patch], all_contacts: [Contact]) -> Bool {
  every patch in found {
    every pair in patch.pairs {
      any contact in all_contacts { contact.pair == pair and contact.change is :gained | :lost }
    }
  }
}

// Returns the top left and bottom right corners of the box around the patch.
pub fn Patch.corners(self) -> (Pair, Pair) {
  var low = @pairs[0], high = @pairs[0]
  for pair in @pairs {
    low = Pair { row: min(low.row, pair.row), column: min(low.column, pair.column) }
    high = Pair { row: max(high.row, pair.row), column: max(high.column, pair.column) }
  }

  (low, high)
}

// How far it is on the map from `from` to the patch's nearest pair.
pub fn Patch.steps_from(self, from: Pair) -> Int {
  steps = @pairs.map(pair => (pair.row - from.row).abs() + (pair.column - from.column).abs())
  steps.min() else panic("a patch has a pair")
}

// How many of the patch's pairs each site is in.
fn Patch.counts(self) -> Map<Size, Int> {
  var counts = Map<Size, Int>()
  for pair in @pairs {
    counts.increment(pair.column)
    counts.increment(pair.row)
  }

  counts
}

// The sites with their counts, beginning with those that are most worth a label.
pub fn Patch.busiest_sites(self) -> List<(Size, Int)> {
  @counts().map((site, count) => (site, count)).sorted_by(((site, count)) => (-count, site))
}

// The pair whose sites are busiest, which is where a jump to the patch lands.
pub fn Patch.heart(self) -> Pair {
  claim @pairs.has(result)

  counts = @counts()
  @pairs.min_by(pair => -(counts[pair.row] + counts[pair.column])) else panic("a patch has a pair")
}
