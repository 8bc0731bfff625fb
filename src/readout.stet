// The lines below the map: the pair under the cursor, and what the colors mean.
import extra/tui { Run, Style }
import ./app { App }
import ./comparison { Comparison }
import ./contacts { Change, Pair }
import ./geometry { Angstroms }
import ./matching { Site }
import ./palette
import ./rigid { Hinge }
import ./tiles { Tile }

// As in "GLY", or "GLY/ALA" if the shapes disagree. Returns none if neither has the residue.
pub fn residue_name(site: Site) -> Text? {
  match (site.first, site.second) {
    (some(first), some(second)) if site.names_differ() => "{first.name}/{second.name}"
    (some(residue), _) | (none, some(residue)) => residue.name
    (none, none) => none
  }
}

// As in "GLY 52A".
pub fn site_name(site: Site) -> Text {
  if residue_name(site) is some(name) { "{name} {site.label}" } else { "{site.label}" }
}

// Treats control characters as the screen does, for text that goes to a file.
pub fn as_on_screen(text: Str) -> Text {
  var shown = ""
  for char in text.chars {
    match char {
      '\t' => shown.push(' ')
      // These set the direction of text.
      '\u{61c}' | '\u{200e}' | '\u{200f}' | '\u{202a}'..='\u{202e}' | '\u{2066}'..='\u{2069}' => {}
      else => shown.push_char(if char.is_unsafe_to_print() { '?' } else { char })
    }
  }

  shown
}

pub fn marked_names(app: App) -> List<Text> {
  app.marks.map(site => site_name(app.compared.sites[site]))
}

table verdict(change: Change) -> Str {
  :unknown => "not compared"
  :apart   => "no contact"
  :kept    => "contact kept"
  :gained  => "contact gained"
  :lost    => "contact lost"
}

pub fn tenths(length: Angstroms) -> Text {
  require length >= 0

  rounded = (length.units + 50) / 100
  "{rounded / 10}.{rounded % 10}"
}

pub fn short(length: Angstroms) -> Text { "{length.text().without_trailing_zeros()} Å" }

pub fn hinge_text(compared: Comparison, hinge: Hinge) -> Text {
  "{compared.range_text(hinge.first, hinge.last)} swings {tenths(hinge.swing)} Å"
}

fn measure(distance: Angstroms?) -> Text {
  if distance is some(known) { "{known} Å" } else { "missing" }
}

// What's shown when the cursor is on the pair.
pub fn pair_line(compared: Comparison, pair: Pair) -> List<Run> {
  (a, b) = (compared.sites[pair.column], compared.sites[pair.row])
  bold = Style { bold: true }
  if a.label == b.label { return [Run { text: site_name(a), style: bold }] }

  distances = matching.distances(a, b)
  change = contacts.change_between(a, b, compared.thresholds.cutoff)
  [
    Run { text: "{site_name(a)} × {site_name(b)}", style: bold },
    Run { text: "  {measure(distances.first)} → {measure(distances.second)}  " },
    Run { text: verdict(change), style: palette.change_style(change) },
  ]
}

pub fn legend(app: App) -> List<Run> {
  var runs = List<Run>()
  for (swatches, meaning) in legend_entries(app) {
    runs += swatches.map(tile => swatch(tile, app.uses_symbols))
    runs.push(Run { text: " {meaning}  " })
  }

  runs
}

fn legend_entries(app: App) -> List<(List<Tile>, Text)> {
  var entries: List<(List<Tile>, Text)> = [([:gained], "gained"), ([:lost], "lost")]
  if app.view.zoom.sites > 1 or app.uses_symbols { entries.push(([:mixed], "both")) }
  if app.shading is :movement {
    entries.push(([:closer(2), :closer(0)], "closer"))
    entries.push(([:steady], "steady"))
    entries.push(([:farther(0), :farther(2)], "farther"))
  } else {
    entries.push(([:kept], "kept"))
    entries.push(([:apart(0), :apart(3), :apart(7), :apart(11)], "near to far"))
  }

  entries.push(([:missing], "missing"))
  entries
}

fn swatch(tile: Tile, uses_symbols: Bool) -> Run {
  if uses_symbols {
    return Run { text: palette.symbol(tile), style: palette.symbol_style(tile) }
  }

  Run { text: "  ", style: Style { background: palette.color(tile) } }
}
