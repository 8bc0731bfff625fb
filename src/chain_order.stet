// Works out which way the chain goes, from the order in which two files list it. That differs from
// the labels' order where, say, a protein that's numbered from 1001 is fused in between 20 and 21.
import ./chain { Label }

// A number that has a residue in an ATOM record in both files, whatever its name, and its rank
// along the chain, counting from 1.
data Anchor { number: i32, rank: Size }

// The anchors are in rising order of number.
pub type ChainOrder { anchors: List<Anchor> }

// Takes each file's numbers in the order that it lists them, once each.
pub fn ChainOrder.new(first: [i32], second: [i32]) -> ChainOrder {
  // Some programs sort by number when they save, and then only the other file knows the order.
  by_first = also_in(first, second)
  numbers = if by_first.is_sorted() { also_in(second, first) } else { by_first }
  anchors = List.filled_by(numbers.size, at => Anchor { number: numbers[at], rank: at + 1 })
  ChainOrder { anchors: anchors.sorted_by(anchor => anchor.number) }
}

fn also_in(numbers: [i32], others: [i32]) -> List<i32> {
  known = Set.of(others)
  numbers.filter(number => known.has(number))
}

// A number that isn't an anchor shares the rank of the next lower one, or has 0 if none is lower.
pub fn ChainOrder.rank_of(self, number: i32) -> Size {
  reached = @anchors.partition_point(anchor => anchor.number <= number)
  if reached == 0 { 0 } else { @anchors[reached - 1].rank }
}

// Keys compare in the chain's order, which goes by rank, and within one rank by label.
pub data ChainKey { rank: Size, label: Label }

pub ChainKey is Ordered

pub fn ChainOrder.key_of(self, label: Label) -> ChainKey {
  ChainKey { rank: @rank_of(label.number), label }
}
