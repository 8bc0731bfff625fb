// Matches the residues of two shapes by label. The list of sites is both axes of the map.
import ./chain { Chain, Label, precedes }
import ./chain_order { ChainOrder }
import ./gaps
import ./ranges { Ranges }
import ./site { Site, are_in_label_order, comes_before, is_between, is_next }

// Skipped numbers get no site, but still have their say in the chain's order.
pub fn match_by_label(first: Chain, second: Chain, skipped: Ranges) -> List<Site> {
  claim every site in result {
    site.first == first.residues.get(site.label) and site.second == second.residues.get(site.label)
  }

  // A label that was dropped would hide its contacts.
  claim every label, _ in first.residues {
    skipped.has(label.number) or any site in result { site.label == label }
  }

  claim every label, _ in second.residues {
    skipped.has(label.number) or any site in result { site.label == label }
  }

  claim are_in_label_order(result)

  // A skipped number takes no room, and nor does a gap that only led to one.
  claim every site in result { not skipped.has(site.label.number) }
  claim every at, site in result {
    if at == 0 or at == result.size - 1 { site.first is not none or site.second is not none }
  }

  // Otherwise a rigid run could cross a stretch that both shapes lack.
  claim every at in 1..result.size {
    if result[at - 1].first is not none or result[at - 1].second is not none {
      gaps.hides_no_number(result[at - 1].label.number, result[at].label.number, skipped)
    }
  }

  claim every at in 1..result.size {
    if result[at].first is not none or result[at].second is not none {
      gaps.hides_no_code(result[at - 1].label, result[at].label)
    }
  }

  // Or it could cross a skipped stretch. No other run is cut short.
  spec whole_order = ChainOrder(first.listed, second.listed)
  claim every at in 1..result.size {
    (before, after) = (result[at - 1].label, result[at].label)
    is_separated = any gone in split_labels(first, second, skipped).1 {
      separates(gone, before, after, first, second, whole_order)
    }

    result[at].is_after_cut == (jumps(before, after) or is_separated)
  }

  order = ChainOrder(first.listed, second.listed)
  (remaining, left_out) = split_labels(first, second, skipped)
  labels = gaps.axis(remaining, skipped)
  cuts = find_cuts(labels, left_out, first, second, order)
  sites = List.filled_by(labels.size, at => Site {
    label: labels[at],
    rank: order.rank_of(labels[at].number),
    first: first.residues.get(labels[at]),
    second: second.residues.get(labels[at]),
    is_after_cut: cuts[at],
  })

  prove sites.map(site => site.label) == labels
  sites
}

// Returns the labels of either shape that remain, and those that are skipped, once each.
pub fn split_labels(first: Chain, second: Chain, skipped: Ranges) -> (List<Label>, List<Label>) {
  claim every label: Label {
    is_given = first.residues.has(label) or second.residues.has(label)
    result.0.has(label) == (is_given and not skipped.has(label.number))
      and result.1.has(label) == (is_given and skipped.has(label.number))
  }

  given =
    first.residues.keys() + second.residues.keys().filter(label => not first.residues.has(label))
  (
    given.filter(label => not skipped.has(label.number)),
    given.filter(label => skipped.has(label.number)),
  )
}

// Says for each label whether something is cut out between it and the one before it. The numbers
// alone wouldn't show a skipped residue 0, or a skipped protein that's fused in between them.
fn find_cuts(
  labels: [Label],
  left_out: [Label],
  first: Chain,
  second: Chain,
  order: ChainOrder,
) -> List<Bool> {
  claim result.size == labels.size
  claim every at in 1..labels.size {
    result[at]
      == (jumps(labels[at - 1], labels[at]) or any gone in left_out {
        separates(gone, labels[at - 1], labels[at], first, second, order)
      })
  }

  along_chain = left_out
    .filter(gone => first.residues.has(gone) and second.residues.has(gone))
    .map(gone => order.key_of(gone))
  List.filled_by(labels.size, at => {
    if at == 0 { return false }
    (before, after) = (labels[at - 1], labels[at])
    (from, to) = (order.key_of(before), order.key_of(after))
    (after.number > Int(before.number) + 1 and (before.number, after.number) != (-1, 1))
      or left_out.any(gone => before < gone < after)
      or along_chain.any(gone => from < gone < to)
  })
}

spec fn jumps(before: Label, after: Label) -> Bool {
  after.number > Int(before.number) + 1 and not (before.number == -1 and after.number == 1)
}

// It's between them on the axes, or both shapes have it, and it's between them along the chain.
spec fn separates(
  gone: Label,
  before: Label,
  after: Label,
  first: Chain,
  second: Chain,
  order: ChainOrder,
) -> Bool {
  opaque

  (precedes(before, gone) and precedes(gone, after))
    or (first.residues.has(gone)
      and second.residues.has(gone)
      and leads_to(before, gone, order)
      and leads_to(gone, after, order))
}

spec fn leads_to(a: Label, b: Label, order: ChainOrder) -> Bool {
  (from, to) = (order.rank_of(a.number), order.rank_of(b.number))
  from < to or (from == to and precedes(a, b))
}

// Says for each site whether the chain comes to it from the one before it on the axes.
pub fn follows_previous(sites: [Site]) -> List<Bool> {
  proved require are_in_label_order(sites)
  claim result.size == sites.size
  claim every at in 0..sites.size { result[at] == is_next(sites, at - 1, at) }

  along = matched_along_chain(sites)
  var follows = List.filled(sites.size, false)
  for step in 1..along.size {
    invariant every at in 0..sites.size {
      if follows[at] { is_next(sites, at - 1, at) }
    }

    invariant every done in 1..min(step, along.size) {
      if along[done - 1] + 1 == along[done] { follows[along[done]] }
    }

    if along[step - 1] + 1 == along[step] { follows[along[step]] = true }
  }

  prove every at in 0..sites.size {
    if is_next(sites, at - 1, at) { follows[at] }
  } by {
    if is_next(sites, at - 1, at) {
      (from, to) = (along.find(at - 1) else 0, along.find(at) else 0)
      prove along[from] == at - 1 and along[to] == at and from < to
      prove from + 1 == to or is_between(sites, at - 1, along[from + 1], at)
    }
  }

  follows
}

fn matched_along_chain(sites: [Site]) -> List<Int> {
  proved require are_in_label_order(sites)
  claim every at in result { 0 <= at < sites.size and sites[at].is_matched() }
  claim every at in 0..sites.size {
    if sites[at].is_matched() { result.has(at) }
  }

  claim every later in 0..result.size {
    every earlier in 0..later { comes_before(sites, result[earlier], result[later]) }
  }

  List
    .filled_by(sites.size, at => at)
    .filter(at => sites[at].is_matched())
    .sorted_by(at => sites[at].chain_key())
}
