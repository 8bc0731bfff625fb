// All that the viewer knows about two shapes, for one choice of thresholds.
import ./chain { Chain }
import ./contacts { Contact }
import ./distances { Distances }
import ./geometry { Angstroms, Motion }
import ./matching
import ./patches { Patch }
import ./ranges { Ranges }
import ./rigid { Hinge, Run }
import ./site { Site, are_in_label_order, comes_before, follow_the_chain, is_between }

pub type Cutoff = Angstroms where it > 0, "has to be more than 0"
pub type Tolerance = Angstroms where it >= 0, "can't be negative"
pub type RunLength = Int where it >= 2

pub data Thresholds { cutoff: Cutoff, tolerance: Tolerance, min_run: RunLength }

pub const defaults = Thresholds { cutoff: 8.0, tolerance: 1.0, min_run: 8 }

pub type Comparison {
  pub readonly sites: List<Site>,
  pub readonly thresholds: Thresholds,
  pub readonly contacts: List<Contact>,
  pub readonly patches: List<Patch>,
  pub readonly runs: List<Run>,
  pub readonly hinges: List<Hinge>,
}
  claim are_in_label_order(@sites) and follow_the_chain(@sites)

  // The contacts are all of those at this cutoff, each once, and no others.
  claim contacts.has_all(@contacts, @sites, @thresholds.cutoff)
  claim every contact in @contacts { contacts.is_real(contact, @sites, @thresholds.cutoff) }
  claim contacts.is_in_order(@contacts)
  claim every contact in @contacts {
    @sites[contact.pair.row].is_matched() and @sites[contact.pair.column].is_matched()
  }

  claim patches.has_every_change(@patches, @contacts)
  claim patches.has_only_changes(@patches, @contacts)

  claim every run in @runs { rigid.is_rigid(@sites, run.span, @thresholds.tolerance) }
  claim every run in @runs { rigid.is_unbroken(@sites, run.span) }
  claim every run in @runs { run.span.length() >= @thresholds.min_run }
  claim rigid.is_in_order(@runs)

  // No stretch outside the runs could have been one.
  claim every span: rigid.Span {
    if span.length() >= @thresholds.min_run
        and rigid.could_be_run(@sites, span, @thresholds.tolerance) {
      any run in @runs { rigid.overlap(run.span, span) }
    }
  }

  claim rigid.pieces_are_rigid(@sites, @runs, @thresholds.tolerance)
  claim rigid.pieces_are_needed(@sites, @runs, @thresholds.tolerance)

  claim rigid.has_all_hinges(@hinges, @sites, @runs, @thresholds.tolerance)
  claim every hinge in @hinges { rigid.is_hinge(hinge, @sites, @runs, @thresholds.tolerance) }

pub fn Comparison.new(take sites: List<Site>, thresholds: Thresholds) -> Comparison {
  proved require are_in_label_order(sites), follow_the_chain(sites)
  claim result.sites == sites and result.thresholds == thresholds

  touching = contacts.find(sites, thresholds.cutoff)
  spans = rigid.find_runs(sites, thresholds.tolerance, thresholds.min_run)
  runs = rigid.group_into_pieces(sites, spans, thresholds.tolerance)
  hinges = rigid.find_hinges(sites, runs, thresholds.tolerance)
  Comparison {
    sites,
    thresholds,
    patches: patches.group(touching),
    contacts: touching,
    runs,
    hinges,
  }
}

pub fn Comparison.piece_at(self, site: Int) -> Size? {
  @runs.first_where(run => run.span.has(site))?.piece
}

// The position in `hinges` of the one that covers the site. A hinge covers its two ends and the
// residues between them along the chain, if both shapes have them.
pub fn Comparison.hinge_at(self, site: Size) -> Size? {
  require site < @sites.size
  claim if result is some(at) { at < @hinges.size and covers(@hinges[at], @sites, site) }
  claim if result is none {
    every hinge in @hinges { not covers(hinge, @sites, site) }
  }

  prove every hinge in @hinges { comes_before(@sites, hinge.first, hinge.last) } by {
    a_hinge_skips_no_run(self, hinge, @runs[0], @runs[0].span.start)
  }

  if not @sites[site].is_matched() { return none }
  here = @sites[site].chain_key()
  @hinges.find_where(hinge => {
    @sites[hinge.first].chain_key() <= here <= @sites[hinge.last].chain_key()
  })
}

spec fn covers(hinge: Hinge, sites: [Site], site: Int) -> Bool {
  site == hinge.first
    or site == hinge.last
    or (is_between(sites, hinge.first, site, hinge.last) and sites[site].is_matched())
}

// Names the sites from `first` to `last` by their labels.
pub fn Comparison.range_text(self, first: Size, last: Size) -> Text {
  if first == last { "{@sites[first].label}" } else { "{@sites[first].label}–{@sites[last].label}" }
}

// A figure mustn't show a movement that isn't there, whatever either file lacks.
pub proof fn no_movement_shows_no_change(compared: Comparison) {
  require every site in compared.sites {
    if site.is_matched() { site.first?.position == site.second?.position }
  }

  claim every contact in compared.contacts { contact.change is :kept }
  claim every run in compared.runs { run.piece == 0 }
  claim compared.hinges.is_empty()
}

// A figure mustn't color a stretch as one rigid run if the chain goes elsewhere in the middle of
// it.
pub proof fn a_run_is_one_stretch(compared: Comparison, run: Run, site: Size) {
  require compared.runs.has(run), site < compared.sites.size, compared.sites[site].is_matched()
  claim if is_between(compared.sites, run.span.start, site, run.span.end - 1) { run.span.has(site) }

  rigid.nothing_interrupts(compared.sites, run.span, site)
}

// Nor may it label a hinge whose ends are the wrong way around, or have a part of a run between
// them.
pub proof fn a_hinge_skips_no_run(compared: Comparison, hinge: Hinge, run: Run, site: Size) {
  require compared.hinges.has(hinge), compared.runs.has(run), run.span.has(site)
  claim comes_before(compared.sites, hinge.first, hinge.last)
  claim not is_between(compared.sites, hinge.first, site, hinge.last)

  (sites, runs) = (compared.sites, compared.runs)
  prove every later in 0..runs.size {
    every earlier in 0..later { runs[earlier].span.end <= runs[later].span.start }
  }

  prove every one in runs {
    every other in runs {
      if comes_before(sites, one.span.start, other.span.start) {
        comes_before(sites, one.span.end - 1, other.span.start)
      }
    }
  } by {
    rigid.nothing_interrupts(sites, one.span, other.span.start)
  }

  rigid.nothing_interrupts(sites, run.span, site)
}

// A pair that remains reads just as the pair with its labels does on the whole map.
pub proof fn skipping_changes_no_pair(
  first: Chain,
  second: Chain,
  skipped: Ranges,
  a: Site,
  b: Site,
  cutoff: Cutoff,
) {
  require matching.match_by_label(first, second, skipped).has(a)
  require matching.match_by_label(first, second, skipped).has(b)
  claim every whole_a in matching.match_by_label(first, second, Ranges {}) {
    every whole_b in matching.match_by_label(first, second, Ranges {}) {
      if whole_a.label == a.label and whole_b.label == b.label {
        Distances(a, b) == Distances(whole_a, whole_b)
          and contacts.change_between(a, b, cutoff)
            == contacts.change_between(whole_a, whole_b, cutoff)
      }
    }
  }
}

pub proof fn rotation_keeps_contacts_and_rigidity(
  first: Motion,
  second: Motion,
  before: Comparison,
  after: Comparison,
) {
  require geometry.is_rotation(first), geometry.is_rotation(second)
  require after.thresholds == before.thresholds, after.sites.size == before.sites.size
  require every at, site in before.sites { distances.moves(first, second, site, after.sites[at]) }
  claim every contact in before.contacts { after.contacts.has(contact) }
  claim every contact in after.contacts { before.contacts.has(contact) }
  claim every span: rigid.Span {
    rigid.is_rigid(before.sites, span, before.thresholds.tolerance)
      == rigid.is_rigid(after.sites, span, after.thresholds.tolerance)
  }

  (from, to) = (before.sites, after.sites)
  prove every a in 0..from.size {
    every b in 0..from.size { Distances(from[a], from[b]) == Distances(to[a], to[b]) }
  } by {
    distances.rotation_keeps_distances(first, second, from[a], from[b], to[a], to[b])
  }

  contacts_follow_distances(before, after)
  contacts_follow_distances(after, before)
}

spec fn have_same_distances(one: [Site], other: [Site]) -> Bool {
  one.size == other.size and every a in 0..one.size {
    every b in 0..one.size { Distances(one[a], one[b]) == Distances(other[a], other[b]) }
  }
}

proof fn contacts_follow_distances(one: Comparison, other: Comparison) {
  require one.thresholds == other.thresholds, have_same_distances(one.sites, other.sites)
  claim every contact in one.contacts { other.contacts.has(contact) } by {
    (row, column) = (contact.pair.row, contact.pair.column)
    prove contact.change
      == contacts.change_between(other.sites[row], other.sites[column], other.thresholds.cutoff)
    prove any found in other.contacts { found.pair == contact.pair }
  }
}
