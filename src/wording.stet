// The words for residues, lengths, hinges and pairs, which the screen and the saved files share.
import ./comparison { Comparison }
import ./contacts { Change, Pair }
import ./distances { Distances }
import ./geometry { Angstroms }
import ./rigid { Hinge }
import ./site { Site }

// As in "GLY", or "GLY/ALA" if the shapes disagree. Returns none if neither has the residue.
pub fn residue_name(site: Site) -> Text? {
  match (site.first, site.second) {
    (some(first), some(second)) if site.names_differ() => "{first.name}/{second.name}"
    (some(residue), _) | (none, some(residue)) => residue.name
    (none, none) => none
  }
}

// As in "GLY 52A".
pub fn site_name(site: Site) -> Text {
  if residue_name(site) is some(name) { "{name} {site.label}" } else { "{site.label}" }
}

pub fn tenths(length: Angstroms) -> Text {
  require length >= 0

  rounded = (length.units + 50) / 100
  "{rounded / 10}.{rounded % 10}"
}

pub fn short(length: Angstroms) -> Text { "{length.text().without_trailing_zeros()} Å" }

pub fn hinge_text(compared: Comparison, hinge: Hinge) -> Text {
  "{compared.range_text(hinge.first, hinge.last)} swings {tenths(hinge.swing)} Å"
}

// A pair's line, in parts that the screen can style. On the diagonal, there's only a name.
pub data PairLine { names: Text, measures: Text, verdict: Text, change: Change }

pub fn PairLine.text(self) -> Text { "{@names}{@measures}{@verdict}" }

// As in "LEU 24 × ALA 57  6.819 Å → 21.886 Å  contact lost".
pub fn pair_line(compared: Comparison, pair: Pair) -> PairLine {
  (a, b) = (compared.sites[pair.column], compared.sites[pair.row])
  change = contacts.change_between(a, b, compared.thresholds.cutoff)
  if a.label == b.label {
    return PairLine { names: site_name(a), measures: "", verdict: "", change }
  }

  distances = Distances(a, b)
  PairLine {
    names: "{site_name(a)} × {site_name(b)}",
    measures: "  {measure(distances.first)} → {measure(distances.second)}  ",
    verdict: verdict(change),
    change,
  }
}

fn measure(distance: Angstroms?) -> Text {
  if distance is some(known) { "{known} Å" } else { "missing" }
}

table verdict(change: Change) -> Str {
  :unknown => "not compared"
  :apart   => "no contact"
  :kept    => "contact kept"
  :gained  => "contact gained"
  :lost    => "contact lost"
}
