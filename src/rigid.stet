// Finds the runs of the chain that move as rigid pieces.
import ./distances { Distances }
import ./geometry { Angstroms }
import ./site { Site, are_in_label_order, comes_before, follow_the_chain, is_between, is_next }

// The sites from `start` up to `end`, without `end`.
pub data Span { start: Size, end: Size }

pub fn Span.length(self) -> Int { @end - @start }

pub fn Span.has(self, site: Int) -> Bool { @start <= site < @end }

// The spec's rule, for every pair of the span, and not just for its neighbors or its ends.
pub spec fn is_rigid(sites: [Site], span: Span, tolerance: Angstroms) -> Bool {
  span.end <= sites.size and every later in span.start..span.end {
    every earlier in span.start..later + 1 {
      stays_within(sites[later], sites[earlier], tolerance.units)
    }
  }
}

// The chain goes straight through the span, as the axes do, and it has no break.
pub spec fn is_unbroken(sites: [Site], span: Span) -> Bool {
  every at in span.start + 1..span.end {
    is_next(sites, at - 1, at) and not sites[at].is_after_break
  }
}

pub spec fn could_be_run(sites: [Site], span: Span, tolerance: Angstroms) -> Bool {
  is_rigid(sites, span, tolerance) and is_unbroken(sites, span)
}

// Along the chain, an unbroken span goes from its start to its end with nothing else in between.
pub proof fn nothing_interrupts(sites: [Site], span: Span, other: Int) {
  require span.start < span.end <= sites.size, is_unbroken(sites, span)
  require 0 <= other < sites.size, sites[other].is_matched()
  claim span.has(other)
    != (comes_before(sites, other, span.start) or comes_before(sites, span.end - 1, other))
  claim not comes_before(sites, span.end - 1, span.start)
  decreases span.end

  if span.length() > 1 {
    nothing_interrupts(sites, Span { start: span.start, end: span.end - 1 }, other)
  }
}

// `limit` is in thousandths of an ångström.
spec fn stays_within(a: Site, b: Site, limit: Int) -> Bool {
  (some(a1), some(b1), some(a2), some(b2)) =
    (a.first, b.first, a.second, b.second) else return false
  before = geometry.distance(a1.position, b1.position).units
  after = geometry.distance(a2.position, b2.position).units
  before - limit <= after <= before + limit
}

fn keeps_distance(a: Site, b: Site, tolerance: Angstroms) -> Bool {
  claim result == stays_within(a, b, tolerance.units)

  Distances(a, b).shift() is some(shift) and shift.abs() <= tolerance
}

// Rigid spans overlap around a hinge, so this takes the longest, then the longest of what's left,
// and so on. They're returned in that order.
pub fn find_runs(sites: [Site], tolerance: Angstroms, min_length: Int) -> List<Span> {
  require min_length > 0
  proved require follow_the_chain(sites)
  claim every run in result { could_be_run(sites, run, tolerance) }
  claim every run in result { run.length() >= min_length }
  claim are_apart(result)
  claim every span: Span {
    if span.length() >= min_length and could_be_run(sites, span, tolerance) {
      any run in result { overlap(run, span) }
    }
  }

  var runs = List<Span>(), candidates = longest_spans(sites, tolerance)
  while candidates.min_by(span => -span.length()) is some(longest)
      and longest.length() >= min_length {
    invariant every span in candidates { could_be_run(sites, span, tolerance) }
    invariant every run in runs {
      every span in candidates { not overlap(run, span) }
    }

    invariant candidates.size == sites.size
    invariant every span: Span {
      if span.length() > 0 and could_be_run(sites, span, tolerance) {
        covers(candidates[span.end - 1], span) or any run in runs { overlap(run, span) }
      }
    }

    runs.push(longest)
    candidates = candidates.map(span => span.outside(longest))
  }

  runs
}

spec fn are_apart(spans: [Span]) -> Bool {
  every later in 0..spans.size {
    every earlier in 0..later { not overlap(spans[earlier], spans[later]) }
  }
}

spec fn covers(outer: Span, inner: Span) -> Bool {
  outer.start <= inner.start and outer.end == inner.end
}

pub spec fn overlap(one: Span, other: Span) -> Bool {
  max(one.start, other.start) < min(one.end, other.end)
}

// Returns the longest rigid, unbroken span that ends at each site. At a missing site, that's empty.
fn longest_spans(sites: [Site], tolerance: Angstroms) -> List<Span> {
  proved require follow_the_chain(sites)
  claim every span in result { could_be_run(sites, span, tolerance) }
  claim result.size == sites.size
  claim every span: Span {
    if span.length() > 0 and could_be_run(sites, span, tolerance) {
      covers(result[span.end - 1], span)
    }
  }

  var spans = List<Span>(), start: Size = 0
  for last, site in sites {
    invariant could_be_run(sites, Span { start, end: last }, tolerance)
    invariant every span: Span {
      if span.length() > 0 and could_be_run(sites, span, tolerance) {
        if span.end <= last { covers(spans[span.end - 1], span) } else { start <= span.start }
      }
    }

    if site.is_after_break { start = last }
    if sites[start..last + 1].find_last_where(other => not keeps_distance(site, other, tolerance))
        is some(offset) {
      start += offset + 1
    }

    spans.push(Span { start, end: last + 1 })
  }

  spans
}

// `taken` is at least as long as this span, so it can't leave a part on both sides.
fn Span.outside(self, taken: Span) -> Span {
  if @start < taken.start { return Span { start: @start, end: min(@end, taken.start) } }
  Span { start: min(max(@start, taken.end), @end), end: @end }
}

// Runs with the same `piece` move together, as the parts of a domain do on each side of a gap or of
// another domain.
pub data Run { span: Span, piece: Size }

// On the axes, each run ends before the next begins.
pub spec fn is_in_order(runs: [Run]) -> Bool {
  every at in 1..runs.size { runs[at - 1].span.end <= runs[at].span.start }
}

// Any two sites with the same piece keep their distance, in one run or in two.
pub spec fn pieces_are_rigid(sites: [Site], runs: [Run], tolerance: Angstroms) -> Bool {
  every one in runs {
    every other in runs {
      if one.piece == other.piece { move_together(sites, one.span, other.span, tolerance.units) }
    }
  }
}

// Each piece before a run's own has a run that it moves against. Without this, a letter for every
// run would do.
pub spec fn pieces_are_needed(sites: [Site], runs: [Run], tolerance: Angstroms) -> Bool {
  opaque

  every run in runs {
    every piece in 0..run.piece { moves_against(sites, runs, piece, run.span, tolerance) }
  }
}

spec fn moves_against(
  sites: [Site],
  runs: [Run],
  piece: Int,
  span: Span,
  tolerance: Angstroms,
) -> Bool {
  any run in runs {
    run.piece == piece and not move_together(sites, run.span, span, tolerance.units)
  }
}

spec fn move_together(sites: [Site], one: Span, other: Span, limit: Int) -> Bool {
  opaque

  every a in one.start..one.end {
    every b in other.start..other.end {
      a < sites.size and b < sites.size and stays_within(sites[a], sites[b], limit)
    }
  }
}

// Each run joins the first piece to which all its distances stay within tolerance. Returns the runs
// in label order.
pub fn group_into_pieces(sites: [Site], spans: [Span], tolerance: Angstroms) -> List<Run> {
  require tolerance >= 0
  proved require every span in spans { span.length() > 0 and is_rigid(sites, span, tolerance) }
  proved require are_apart(spans)
  claim every run in result { spans.has(run.span) }
  claim is_permutation(result.map(run => run.span), spans)
  claim is_in_order(result)
  claim pieces_are_rigid(sites, result, tolerance)
  claim pieces_are_needed(sites, result, tolerance)

  var runs = List<Run>()
  for at, span in spans {
    invariant runs.map(run => run.span) == spans[..at]

    // A run never changes its piece, so both rules hold of the runs that are placed so far.
    invariant pieces_are_rigid(sites, runs, tolerance) and pieces_are_needed(sites, runs, tolerance)

    var piece: Size = 0
    while runs.any(run => run.piece == piece and largest_shift(sites, run.span, span) > tolerance) {
      invariant every earlier in 0..piece { moves_against(sites, runs, earlier, span, tolerance) }

      piece += 1
    }

    // The loop didn't compare the new run with itself, or with the others the other way around.
    proof moves_with_itself(sites, span, tolerance)
    prove every run in runs {
      if run.piece == piece { move_together(sites, span, run.span, tolerance.units) }
    } by {
      moving_together_is_mutual(sites, run.span, span, tolerance.units)
    }

    runs.push(Run { span, piece })
  }

  // This is much quicker to prove apart from the loop.
  proof any_order_needs_the_pieces(sites, runs, in_label_order(runs), tolerance)
  in_label_order(runs)
}

fn in_label_order(runs: [Run]) -> List<Run> {
  proved require are_apart(runs.map(run => run.span)), every run in runs { run.span.length() > 0 }
  claim is_permutation(result, runs) and is_in_order(result)
  claim is_permutation(result.map(run => run.span), runs.map(run => run.span))

  runs.sorted_by(run => run.span.start)
}

proof fn any_order_needs_the_pieces(sites: [Site], from: [Run], to: [Run], tolerance: Angstroms) {
  require is_permutation(from, to), pieces_are_needed(sites, from, tolerance)
  claim pieces_are_needed(sites, to, tolerance)
}

proof fn moves_with_itself(sites: [Site], span: Span, tolerance: Angstroms) {
  require is_rigid(sites, span, tolerance)
  claim move_together(sites, span, span, tolerance.units)
}

proof fn moving_together_is_mutual(sites: [Site], one: Span, other: Span, limit: Int) {
  claim move_together(sites, one, other, limit) == move_together(sites, other, one, limit)
}

spec fn is_largest_shift(shift: Angstroms, sites: [Site], one: Span, other: Span) -> Bool {
  shift >= 0
    and move_together(sites, one, other, shift.units)
    and (shift == 0 or not move_together(sites, one, other, shift.units - 1))
}

fn largest_shift(sites: [Site], one: Span, other: Span) -> Angstroms {
  claim is_largest_shift(result, sites, one, other)

  var largest: Angstroms = 0.0
  for a in sites[one.start..one.end] {
    for b in sites[other.start..other.end] {
      shift = Distances(a, b).shift() else panic("a run has no missing residue")
      largest = max(largest, shift.abs())
    }
  }

  largest
}

// Pieces are named a to z, and then aa, ab and so on, since a number would look like a residue's.
pub fn piece_name(piece: Size) -> Text {
  letter = Char('a' + u8(piece % 26))
  if piece < 26 { "{letter}" } else { "{piece_name(piece / 26 - 1)}{letter}" }
}

// For a cell with room for one character. A part of a longer name would be another piece's name.
pub fn piece_mark(piece: Size) -> Char {
  if piece < 26 { Char('a' + u8(piece)) } else { '=' }
}

pub proof fn pieces_share_no_letter(one: Size, other: Size) {
  require one != other
  claim piece_mark(one) != piece_mark(other) or piece_mark(one) is not 'a'..='z'
}

// The chain bends between `first`, which ends one run, and `last`, which begins the next along the
// chain. Either may come first on the axes. `swing` is the most that a distance between the two
// runs changes.
pub data Hinge { first: Size, last: Size, swing: Angstroms }

// Each run grows until it has used up the tolerance, so two runs of one domain can be a little over
// it together. A hinge has to swing by more than both runs' tolerance. The widest comes first, and
// equal ones are in the chain's order.
pub fn find_hinges(sites: [Site], runs: [Run], tolerance: Angstroms) -> List<Hinge> {
  require tolerance >= 0
  proved require are_in_label_order(sites)
  proved require is_in_order(runs),
    every run in runs { run.span.start < run.span.end <= sites.size }
  claim has_all_hinges(result, sites, runs, tolerance)
  claim every hinge in result { is_hinge(hinge, sites, runs, tolerance) }
  claim every at in 1..result.size { result[at - 1].swing >= result[at].swing }

  along = in_chain_order(sites, runs)
  var hinges = List<Hinge>()
  for at in 1..along.size {
    invariant every hinge in hinges { is_hinge(hinge, sites, runs, tolerance) }
    invariant every done in 1..min(at, along.size) {
      has_hinge_if_needed(hinges, sites, along[done - 1].span, along[done].span, tolerance)
    }

    (before, after) = (along[at - 1].span, along[at].span)
    swing = largest_shift(sites, before, after)
    if swing - tolerance > tolerance {
      hinges.push(Hinge { first: before.end - 1, last: after.start, swing })
    }
  }

  prove has_all_hinges(hinges, sites, runs, tolerance)
  hinges.sorted_by(hinge => -hinge.swing.units)
}

fn in_chain_order(sites: [Site], runs: [Run]) -> List<Run> {
  proved require are_in_label_order(sites)
  proved require is_in_order(runs),
    every run in runs { run.span.start < run.span.end <= sites.size }
  claim is_permutation(result, runs)
  claim every at in 1..result.size {
    are_consecutive(sites, runs, result[at - 1].span, result[at].span)
  }

  claim every before in runs {
    every after in runs {
      if are_consecutive(sites, runs, before.span, after.span) {
        any at in 1..result.size { result[at - 1] == before and result[at] == after }
      }
    }
  }

  along = runs.sorted_by(run => sites[run.span.start].chain_key())
  prove every later in 0..runs.size {
    every earlier in 0..later { runs[earlier].span.start < runs[later].span.start }
  }

  prove every later in 0..along.size {
    every earlier in 0..later {
      comes_before(sites, along[earlier].span.start, along[later].span.start)
    }
  }

  prove every before in runs {
    every after in runs {
      if are_consecutive(sites, runs, before.span, after.span) {
        any at in 1..along.size { along[at - 1] == before and along[at] == after }
      }
    }
  } by {
    if are_consecutive(sites, runs, before.span, after.span) {
      (from, to) = (along.find(before) else 0, along.find(after) else 0)
      prove from + 1 == to
    }
  }

  along
}

// Along the chain, no other run begins between these two.
spec fn are_consecutive(sites: [Site], runs: [Run], before: Span, after: Span) -> Bool {
  comes_before(sites, before.start, after.start) and every run in runs {
    not is_between(sites, before.start, run.span.start, after.start)
  }
}

pub spec fn has_all_hinges(
  hinges: [Hinge],
  sites: [Site],
  runs: [Run],
  tolerance: Angstroms,
) -> Bool {
  every before in runs {
    every after in runs {
      if are_consecutive(sites, runs, before.span, after.span) {
        has_hinge_if_needed(hinges, sites, before.span, after.span, tolerance)
      }
    }
  }
}

spec fn has_hinge_if_needed(
  hinges: [Hinge],
  sites: [Site],
  before: Span,
  after: Span,
  tolerance: Angstroms,
) -> Bool {
  move_together(sites, before, after, 2 * tolerance.units)
    or any hinge in hinges { lies_between(hinge, before, after) }
}

pub spec fn is_hinge(hinge: Hinge, sites: [Site], runs: [Run], tolerance: Angstroms) -> Bool {
  any before in runs {
    any after in runs {
      are_consecutive(sites, runs, before.span, after.span)
        and lies_between(hinge, before.span, after.span)
        and not move_together(sites, before.span, after.span, 2 * tolerance.units)
        and is_largest_shift(hinge.swing, sites, before.span, after.span)
    }
  }
}

spec fn lies_between(hinge: Hinge, before: Span, after: Span) -> Bool {
  hinge.first + 1 == before.end and hinge.last == after.start
}
