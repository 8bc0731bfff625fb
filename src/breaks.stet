// Finds the breaks, which no rigid run may cross. There's one between two neighbors on the axes,
// unless the chain goes straight from one to the other, in both shapes.
import ./chain { Chain, Label, precedes }
import ./chain_order { ChainKey, ChainOrder }
import ./site { Site, are_in_label_order, is_next }

// Says for each of the axes' labels whether there's a break before it. The numbers alone wouldn't
// show a skipped residue 0, or a protein that's fused in between them.
pub fn find(
  labels: [Label],
  left_out: [Label],
  first: Chain,
  second: Chain,
  order: ChainOrder,
) -> List<Bool> {
  claim result.size == labels.size
  claim every at in 1..labels.size {
    (before, after) = (labels[at - 1], labels[at])
    is_separated = any gone in left_out { separates(gone, before, after, first, second, order) }
    result[at]
      == (jumps(before, after)
        or is_separated
        or not are_linked(before, after, first, second, order))
  }

  is_linked = find_links(labels, first, second, order)
  List.filled_by(labels.size, at => {
    if at == 0 { return true }
    (before, after) = (labels[at - 1], labels[at])
    (after.number > Int(before.number) + 1 and (before.number, after.number) != (-1, 1))
      or not is_linked[at]
      or left_out.any(gone => before < gone < after)
  })
}

// Says for each label whether the chain comes to it from the one before it.
fn find_links(labels: [Label], first: Chain, second: Chain, order: ChainOrder) -> List<Bool> {
  claim result.size == labels.size
  claim every at in 1..labels.size {
    result[at] == are_linked(labels[at - 1], labels[at], first, second, order)
  }

  along = shared_along_chain(first, second, order)
  List.filled_by(labels.size, at => {
    at > 0 and are_consecutive(along, order.key_of(labels[at - 1]), order.key_of(labels[at]))
  })
}

// The residues that both shapes have, skipped or not.
fn shared_along_chain(first: Chain, second: Chain, order: ChainOrder) -> List<ChainKey> {
  claim result.is_sorted()
  claim every key in result {
    is_shared(key.label, first, second) and key == order.key_of(key.label)
  }

  claim every label: Label {
    if is_shared(label, first, second) { result.has(order.key_of(label)) }
  }

  shared = first.residues.keys().filter(label => second.residues.has(label))
  shared.map(label => order.key_of(label)).sorted()
}

fn are_consecutive(along: [ChainKey], from: ChainKey, to: ChainKey) -> Bool {
  proved require along.is_sorted()
  claim result
    == (along.has(from) and along.has(to) and from < to and not along.any(key => from < key < to))

  reached = along.partition_point(key => key <= from)
  along.get(reached - 1) == from and along.get(reached) == to
}

// Among the residues that both shapes have, `after` is the next after `before` along the chain.
spec fn are_linked(
  before: Label,
  after: Label,
  first: Chain,
  second: Chain,
  order: ChainOrder,
) -> Bool {
  opaque

  is_shared(before, first, second)
    and is_shared(after, first, second)
    and leads_to(before, after, order)
    and every other: Label {
      not (is_shared(other, first, second)
        and leads_to(before, other, order)
        and leads_to(other, after, order))
    }
}

spec fn is_shared(label: Label, first: Chain, second: Chain) -> Bool {
  first.residues.has(label) and second.residues.has(label)
}

pub spec fn jumps(before: Label, after: Label) -> Bool {
  after.number > Int(before.number) + 1 and not (before.number == -1 and after.number == 1)
}

// It's between them on the axes, or both shapes have it, and it's between them along the chain.
pub spec fn separates(
  gone: Label,
  before: Label,
  after: Label,
  first: Chain,
  second: Chain,
  order: ChainOrder,
) -> Bool {
  opaque

  (precedes(before, gone) and precedes(gone, after))
    or (first.residues.has(gone)
      and second.residues.has(gone)
      and leads_to(before, gone, order)
      and leads_to(gone, after, order))
}

spec fn leads_to(a: Label, b: Label, order: ChainOrder) -> Bool {
  (from, to) = (order.rank_of(a.number), order.rank_of(b.number))
  from < to or (from == to and precedes(a, b))
}

// The chain's links are those between the sites, except where it goes through a skipped residue.
pub proof fn links_agree_with_sites(
  sites: [Site],
  left_out: [Label],
  first: Chain,
  second: Chain,
  order: ChainOrder,
) {
  require are_in_label_order(sites)
  require every site in sites { site.rank == order.rank_of(site.label.number) }
  require every site in sites { site.is_matched() == is_shared(site.label, first, second) }
  require every label, _ in first.residues {
    left_out.has(label) or any site in sites { site.label == label }
  }

  claim every at in 1..sites.size {
    (before, after) = (sites[at - 1].label, sites[at].label)
    if are_linked(before, after, first, second, order) {
      is_next(sites, at - 1, at)
    } else {
      not is_next(sites, at - 1, at)
        or any gone in left_out { separates(gone, before, after, first, second, order) }
    }
  }
}
