// One row and column of the map.
import ./chain { Label, Residue }
import ./chain_order { ChainKey }

// A label, and the residue that each shape has for it. The chain goes through the sites in order of
// `rank`, and through those of one rank in label order.
pub data Site {
  label: Label,
  rank: Size,
  first: Residue?,
  second: Residue?,
  is_after_break: Bool,  // No run may have both this site and the one before it.
}

pub fn Site.is_matched(self) -> Bool { @first is not none and @second is not none }

// Either a mutation, or a sign that the files are numbered differently.
pub fn Site.names_differ(self) -> Bool { @is_matched() and @first?.name != @second?.name }

pub fn Site.chain_key(self) -> ChainKey { ChainKey { rank: @rank, label: @label } }

pub spec fn are_in_label_order(sites: [Site]) -> Bool {
  every later in 0..sites.size {
    every earlier in 0..later { chain.precedes(sites[earlier].label, sites[later].label) }
  }
}

// Whether the chain reaches the site at `a` before the one at `b`.
pub spec fn comes_before(sites: [Site], a: Int, b: Int) -> Bool {
  0 <= a < sites.size
    and 0 <= b < sites.size
    and (sites[a].rank < sites[b].rank or (sites[a].rank == sites[b].rank and a < b))
}

pub spec fn is_between(sites: [Site], a: Int, middle: Int, b: Int) -> Bool {
  comes_before(sites, a, middle) and comes_before(sites, middle, b)
}

// Among the residues that both shapes have, `b` is the next after `a` along the chain.
pub spec fn is_next(sites: [Site], a: Int, b: Int) -> Bool {
  comes_before(sites, a, b)
    and sites[a].is_matched()
    and sites[b].is_matched()
    and every other in 0..sites.size {
      not (sites[other].is_matched() and is_between(sites, a, other, b))
    }
}

// Wherever there's no break, the chain goes the same way as the axes.
pub spec fn follow_the_chain(sites: [Site]) -> Bool {
  every at in 1..sites.size { sites[at].is_after_break or is_next(sites, at - 1, at) }
}
