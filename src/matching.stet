// Matches the residues of two shapes by label. The list of sites is both axes of the map.
import ./breaks
import ./chain { Chain, Label }
import ./chain_order { ChainOrder }
import ./gaps
import ./ranges { Ranges }
import ./site { Site, are_in_label_order, follow_the_chain, is_next }

// Skipped numbers get no site, but still have their say in the chain's order.
pub fn match_by_label(first: Chain, second: Chain, skipped: Ranges) -> List<Site> {
  claim every site in result {
    site.first == first.residues.get(site.label) and site.second == second.residues.get(site.label)
  }

  // A label that was dropped would hide its contacts.
  claim every label, _ in first.residues {
    skipped.has(label.number) or any site in result { site.label == label }
  }

  claim every label, _ in second.residues {
    skipped.has(label.number) or any site in result { site.label == label }
  }

  claim are_in_label_order(result)
  claim follow_the_chain(result)

  // A skipped number takes no room, and nor does a gap that only led to one.
  claim every site in result { not skipped.has(site.label.number) }
  claim every at, site in result {
    if at == 0 or at == result.size - 1 { site.first is not none or site.second is not none }
  }

  // Otherwise a rigid run could cross a stretch that both shapes lack.
  claim every at in 1..result.size {
    if result[at - 1].first is not none or result[at - 1].second is not none {
      gaps.hides_no_number(result[at - 1].label.number, result[at].label.number, skipped)
    }
  }

  claim every at in 1..result.size {
    if result[at].first is not none or result[at].second is not none {
      gaps.hides_no_code(result[at - 1].label, result[at].label)
    }
  }

  // Or it could cross a skipped stretch, or go on where the chain turns elsewhere. No other run is
  // cut short.
  spec whole_order = ChainOrder(first.listed, second.listed)
  claim every at in 1..result.size {
    (before, after) = (result[at - 1].label, result[at].label)
    is_separated = any gone in split_labels(first, second, skipped).1 {
      breaks.separates(gone, before, after, first, second, whole_order)
    }

    result[at].is_after_break
      == (breaks.jumps(before, after) or is_separated or not is_next(result, at - 1, at))
  }

  order = ChainOrder(first.listed, second.listed)
  (remaining, left_out) = split_labels(first, second, skipped)
  labels = gaps.axis(remaining, skipped)
  is_after_break = breaks.find(labels, left_out, first, second, order)
  sites = List.filled_by(labels.size, at => Site {
    label: labels[at],
    rank: order.rank_of(labels[at].number),
    first: first.residues.get(labels[at]),
    second: second.residues.get(labels[at]),
    is_after_break: is_after_break[at],
  })

  prove sites.map(site => site.label) == labels
  proof breaks.links_agree_with_sites(sites, left_out, first, second, order)
  sites
}

// Returns the labels of either shape that remain, and those that are skipped, once each.
pub fn split_labels(first: Chain, second: Chain, skipped: Ranges) -> (List<Label>, List<Label>) {
  claim every label: Label {
    is_given = first.residues.has(label) or second.residues.has(label)
    result.0.has(label) == (is_given and not skipped.has(label.number))
      and result.1.has(label) == (is_given and skipped.has(label.number))
  }

  given =
    first.residues.keys() + second.residues.keys().filter(label => not first.residues.has(label))
  (
    given.filter(label => not skipped.has(label.number)),
    given.filter(label => skipped.has(label.number)),
  )
}
