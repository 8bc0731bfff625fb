import ./shapes { chain_of, hairpin, rotated, sites_of, straight }

test "a hinge is between two pieces, and a gap isn't one" {
  sites = matching.match_by_label(chain_of(hairpin(40, 25), [12]), chain_of(straight(40)))
  compared = Comparison(sites, defaults)
  expect compared.runs.size == 3 and compared.piece_at(11) is none
  expect compared.hinge_before(0) is none and compared.hinge_before(1) is none
  expect compared.hinge_before(2) is some(hinge)
    and compared.range_text(hinge.first, hinge.last) == "25–26"
}

test "rotating either shape changes no contact, patch or run" (yaw: u16, roll: u16) {
  (closed, open) = (hairpin(30, 12), straight(30))
  before = Comparison(sites_of(closed, open), defaults)
  for sites in [
    sites_of(rotated(closed, F64(yaw), F64(roll)), open),
    sites_of(closed, rotated(open, F64(yaw), F64(roll))),
  ] {
    after = Comparison(sites, defaults)
    expect after.contacts == before.contacts and after.patches == before.patches
    expect after.runs == before.runs
  }
}
