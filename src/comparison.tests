import ./shapes { chain_of, hairpin, matched, rotated, sites_of, sliding_runs, straight }

test "a hinge is between two pieces, and a gap isn't one" {
  sites = matched(chain_of(hairpin(40, 25), [12]), chain_of(straight(40)))
  compared = Comparison(sites, defaults)
  expect compared.runs.size == 3 and compared.piece_at(11) is none
  [hinge] = compared.hinges else panic("expected one hinge")
  expect compared.range_text(hinge.first, hinge.last) == "25–26"
  expect hinge.swing == 93.503  // Residues 13 and 40 go from 9.097 Å to 102.6 Å.
}

test "runs that barely move against each other have no hinge" {
  stretched = straight(20).map(((x, y, z)) => (x / 3.8 * 3.9, y, z))
  compared = Comparison(sites_of(straight(20), stretched), defaults)
  expect compared.runs.map(run => run.piece) == [0, 1] and compared.hinges.is_empty()
}

fn letters(slides: [F64]) -> Text {
  Comparison(sliding_runs(slides), defaults).runs.map(run => rigid.piece_name(run.piece)).join(" ")
}

test "runs share a letter up to exactly the tolerance" {
  expect letters([0.0, each(1.0, -1.0)]) == "a a"
  expect letters([0.0, each(1.001, -1.001)]) == "a b"
}

test "a run has to move with every run of its piece, and not just one" {
  expect letters([0.0, 0.8, each(1.6, -0.8)]) == "a a b"
}

fn hinges_listed(slides: [F64], tolerance: Tolerance) -> Text {
  compared = Comparison(sliding_runs(slides), Thresholds { ..defaults, tolerance })
  compared.hinges
    .map(hinge => "{compared.range_text(hinge.first, hinge.last)} by {hinge.swing}")
    .join(", ")
}

// A swing of exactly twice the tolerance isn't a hinge, and only consecutive runs count.
test hinges_listed {
  [0.0, 2.0], 1.0           => ""
  [0.0, -2.0], 1.0          => ""
  [0.0, 2.001], 1.0         => "8–10 by 2.001"
  [0.0, -2.001], 1.0        => "8–10 by 2.001"
  [0.0, 0.5], 0.25          => ""
  [0.0, 0.501], 0.25        => "8–10 by 0.501"
  [0.0, 0.0], 0.0           => ""
  [0.0, 0.001], 0.0         => "8–10 by 0.001"
  [0.0, 1.5, 3.0], 1.0      => ""
  [0.0, 3.0, 3.0, 8.0], 1.0 => "26–28 by 5.000, 8–10 by 3.000"
}

test "rotating either shape changes no contact, patch or run" (yaw: u16, roll: u16) {
  (closed, open) = (hairpin(30, 12), straight(30))
  before = Comparison(sites_of(closed, open), defaults)
  for sites in [
    sites_of(rotated(closed, F64(yaw), F64(roll)), open),
    sites_of(closed, rotated(open, F64(yaw), F64(roll))),
  ] {
    after = Comparison(sites, defaults)
    expect after.contacts == before.contacts and after.patches == before.patches
    expect after.runs == before.runs
  }
}

test "a lost contact that's right at the cutoff survives a rotation that's given in full" {
  (closed, open) = (hairpin(30, 15), straight(30))
  thresholds = Thresholds { ..defaults, cutoff: 5.0 }
  compared = Comparison(sites_of(rotated(closed, 1.0, 2.0), open), thresholds)
  expect compared.contacts.count(contact => contact.change is :lost) == 14
}
