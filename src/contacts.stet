// Which pairs touch, and which contacts are gained or lost from the first shape to the second.
import ./distances { Distances }
import ./geometry { Angstroms }
import ./site { Site }

// Rounding two files' coordinates can change a distance by this much, so a pair that crosses the
// cutoff by moving no more hasn't changed. Otherwise a rotated copy would seem to lose contacts.
pub const rounding_error: Angstroms = 0.004

pub type Change = unknown | apart | kept | gained | lost

// Two positions in the list of sites. The map shows the pairs whose column is at most their row.
pub data Pair { row: Size, column: Size }

pub data Contact { pair: Pair, change: Change }

pub fn change_between(a: Site, b: Site, cutoff: Angstroms) -> Change {
  claim (result is :unknown) == [a.first, a.second, b.first, b.second].any(found => found is none)
  claim follows_from(result, Distances(a, b), cutoff)

  classify(Distances(a, b), cutoff)
}

spec fn follows_from(change: Change, distances: Distances, cutoff: Angstroms) -> Bool {
  Distances { first: some(before), second: some(after) } = distances else return change is :unknown
  (change is :lost) == (before <= cutoff < after and after.units - before.units > 4)
    and (change is :gained) == (after <= cutoff < before and before.units - after.units > 4)
    and (change is :apart) == (before > cutoff and after > cutoff)
}

fn classify(distances: Distances, cutoff: Angstroms) -> Change {
  claim follows_from(result, distances, cutoff)

  Distances { first: some(first), second: some(second) } = distances else return :unknown
  if min(first, second) > cutoff { return :apart }
  if max(first, second) <= cutoff or (second - first).abs() <= rounding_error { return :kept }
  if first < second { :lost } else { :gained }
}

// Lists the pairs that both shapes have, and that touch in at least one, row by row.
pub fn find(sites: [Site], cutoff: Angstroms) -> List<Contact> {
  claim every contact in result { is_real(contact, sites, cutoff) }
  claim has_all(result, sites, cutoff)
  claim is_in_order(result)

  var found = List<Contact>()
  for row in 0..sites.size {
    for column in 0..row {
      invariant every contact in found { is_before(contact.pair, row, column) }
      invariant every done in 0..row { has_row(found, sites, cutoff, done, done) }
      invariant has_row(found, sites, cutoff, row, column)

      change = change_between(sites[row], sites[column], cutoff)
      if change is :kept | :gained | :lost {
        found.push(Contact { pair: Pair { row, column }, change })
      }
    }
  }

  found
}

pub spec fn is_real(contact: Contact, sites: [Site], cutoff: Angstroms) -> Bool {
  Pair { row, column } = contact.pair
  column < row < sites.size
    and contact.change == change_between(sites[row], sites[column], cutoff)
    and contact.change is :kept | :gained | :lost
}

pub spec fn has_all(found: [Contact], sites: [Site], cutoff: Angstroms) -> Bool {
  every row in 0..sites.size { has_row(found, sites, cutoff, row, row) }
}

spec fn has_row(found: [Contact], sites: [Site], cutoff: Angstroms, row: Int, end: Int) -> Bool {
  every column in 0..end {
    change_between(sites[row], sites[column], cutoff) is :unknown | :apart
      or any contact in found { contact.pair.row == row and contact.pair.column == column }
  }
}

// The order is strict, so no pair is listed twice.
pub spec fn is_in_order(found: [Contact]) -> Bool {
  every later in 0..found.size {
    Pair { row, column } = found[later].pair
    every earlier in 0..later { is_before(found[earlier].pair, row, column) }
  }
}

spec fn is_before(pair: Pair, row: Int, column: Int) -> Bool {
  pair.row < row or (pair.row == row and pair.column < column)
}
