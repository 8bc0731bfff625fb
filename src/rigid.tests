import ./chain { Label }
import ./shapes { chain_of, hairpin, matched, sites_of, straight }

fn listed(sites: [Site], tolerance: Angstroms) -> Text {
  runs = find_runs(sites, tolerance, 3)
  runs.map(run => "{sites[run.start].label}-{sites[run.end - 1].label}").join(" ")
}

test "a hinge splits the chain into two runs" {
  expect listed(sites_of(straight(20), hairpin(20, 8)), 1.0) == "9-20 1-8"
}

test "small stretches add up, though no neighbor moves much" {
  stretched = straight(8).map(((x, y, z)) => (x / 3.8 * 4.0, y, z))
  expect listed(sites_of(straight(8), stretched), 1.0) == "1-6"
  expect listed(sites_of(straight(8), stretched), 0.999) == "1-5 6-8"
}

test "a run doesn't cross a residue that one shape lacks, or both do" {
  first = if each(false, true) { chain_of(straight(9), [5]) } else { chain_of(straight(9)) }
  expect listed(matched(first, chain_of(straight(9), [5])), 1.0) == "1-4 6-9"
}

test "a run doesn't cross an inserted residue that both shapes lack" {
  var both = chain_of(straight(9))
  for insertion in ['A', 'C'] {
    both.residues[Label { number: 5, insertion }] = both.residues[Label { number: 5 }]
  }

  expect listed(matched(both, both), 1.0) == "1-5A 5C-9"
}

// Tries every span, from the longest down.
fn plain_runs(sites: [Site], tolerance: Angstroms, min_length: Size) -> List<Span> {
  var runs = List<Span>()
  for length in reverse min_length..sites.size + 1 {
    for start in 0..=sites.size - length {
      end = start + length
      if runs.any(run => run.start < end and start < run.end) { continue }
      inside = sites[start..end]
      if inside.all(a => inside.all(b => plain_shift(a, b) is some(shift) and shift <= tolerance)) {
        runs.push(Span { start, end })
      }
    }
  }

  runs
}

fn plain_shift(a: Site, b: Site) -> Angstroms? {
  before = geometry.distance((try a.first).position, (try b.first).position)
  after = geometry.distance((try a.second).position, (try b.second).position)
  max(before, after) - min(before, after)
}

test "the runs are those that a full search finds" (seed: u64, hundredths: u8) {
  (sites, tolerance) = (shapes.random_sites(seed), Angstroms.units(10 * Int(hundredths)))
  expect find_runs(sites, tolerance, 3) == plain_runs(sites, tolerance, 3)
}

test "the runs on each side of a moving lid are one piece" {
  var lifted = straight(15)
  for edit position in lifted[6..10] { position.1 = 30.0 }
  sites = sites_of(straight(15), lifted)
  runs = group_into_pieces(sites, find_runs(sites, 1.0, 3), 1.0)
  expect runs.map(run => "{piece_name(run.piece)}{run.span.length()}").join(" ") == "a6 b4 a5"
}

expect [0, 25, 26, 52].map(piece => piece_name(piece)).join(" ") == "a z aa ba"

test "no two pieces have the same name" {
  expect Set.of(List.filled_by(1000, piece => piece_name(piece))).size == 1000
}
