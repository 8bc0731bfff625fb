// Which pairs touch, and which contacts are gained or lost from the first shape to the second.
import ./geometry { Angstroms }
import ./matching { Distances, Site }

// Rounding two files' coordinates can change a distance by this much, so a pair that crosses the
// cutoff by moving no more hasn't changed. Otherwise a rotated copy would seem to lose contacts.
pub const rounding_error: Angstroms = 0.004

pub type Change = unknown | apart | kept | gained | lost

// Two positions in the list of sites. The map shows the pairs whose column is at most their row.
pub data Pair { row: Size, column: Size }

pub data Contact { pair: Pair, change: Change }

pub fn change_between(a: Site, b: Site, cutoff: Angstroms) -> Change {
  claim (result is :unknown) == [a.first, a.second, b.first, b.second].any(found => found is none)

  classify(matching.distances(a, b), cutoff)
}

fn classify(distances: Distances, cutoff: Angstroms) -> Change {
  claim if distances is Distances { first: some(before), second: some(after) } {
    (result is :lost) == (before <= cutoff < after and after - before > 0.004)
      and (result is :gained) == (after <= cutoff < before and before - after > 0.004)
      and (result is :apart) == (before > cutoff and after > cutoff)
  }

  Distances { first: some(first), second: some(second) } = distances else return :unknown
  if min(first, second) > cutoff { return :apart }
  if max(first, second) <= cutoff or (second - first).abs() <= rounding_error { return :kept }
  if first < second { :lost } else { :gained }
}

// Lists the pairs that both shapes have, and that touch in at least one, row by row.
pub fn find(sites: [Site], cutoff: Angstroms) -> List<Contact> {
  claim every contact in result { is_real(contact, sites, cutoff) }
  claim every row in 0..sites.size { has_row(result, sites, cutoff, row, row) }

  var found = List<Contact>()
  for row in 0..sites.size {
    for column in 0..row {
      change = change_between(sites[row], sites[column], cutoff)
      if change is :kept | :gained | :lost {
        found.push(Contact { pair: Pair { row, column }, change })
      }
    }
  }

  found
}

spec fn is_real(contact: Contact, sites: [Site], cutoff: Angstroms) -> Bool {
  Pair { row, column } = contact.pair
  column < row < sites.size and contact.change == change_between(sites[row], sites[column], cutoff)
}

spec fn has_row(found: [Contact], sites: [Site], cutoff: Angstroms, row: Int, end: Int) -> Bool {
  every column in 0..end {
    change_between(sites[row], sites[column], cutoff) is :unknown | :apart
      or any contact in found { contact.pair.row == row and contact.pair.column == column }
  }
}
