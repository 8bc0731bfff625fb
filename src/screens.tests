// Draws the viewer with no terminal, for the other tests.
import extra/term_ui as ui
import extra/tui
import ./app { App, Skipped }
import ./comparison { Comparison }
import ./files { closed, open }
import ./matching
import ./ranges { Ranges }
import ./site { Site }
import ./structure
import ./view

// In columns and rows.
pub const usual_size = (100, 30)

pub fn sites_in(one: [u8], other: [u8], skipped: Ranges) -> List<Site> {
  (first, second) = (structure.read(one, :first, none), structure.read(other, :first, none))
  matching.match_by_label(first.chain, second.chain, skipped)
}

pub fn app_showing(take sites: List<Site>) -> App {
  nothing = Skipped { ranges: Ranges {}, count: 0 }
  App(("one", "other"), Comparison(sites, comparison.defaults), nothing)
}

pub fn app_of(one: [u8], other: [u8]) -> App { app_showing(sites_in(one, other, Ranges {})) }

pub fn sample_app() -> App { app_of(closed, open) }

pub fn render(edit session: ui.Session, edit app: App) -> tui.Frame {
  session.render((edit provider) => with ui.View = edit provider { view.show(edit app, "out") })
}

// Opens the viewer, types the keys, and returns what it then shows.
pub fn frame_after(edit app: App, typed: Str, size: (Int, Int) = usual_size) -> tui.Frame {
  var session = ui.Session.new(size)
  opening = render(edit session, edit app)
  if typed.is_empty() { return opening }
  session.send_keys(typed, uses_alt: false)
  render(edit session, edit app)
}

pub fn screen_of(take app: App, typed: Str, size: (Int, Int) = usual_size) -> Text {
  frame_after(edit app, typed, size).text()
}

pub fn sample_screen(typed: Str, size: (Int, Int) = usual_size) -> Text {
  screen_of(sample_app(), typed, size)
}

// Goes to the top, zooms in until a step is one residue, and walks to the samples' pair.
pub fn walk_to(column: Int, row: Int) -> Text {
  "KKKK++" + "j".repeat(row - 1) + "l".repeat(column - 1)
}

// The items under a heading of the lists, which take the last 32 of the screen's 100 columns.
pub fn listed_under(heading: Str, screen: Str) -> Text {
  lines = screen.lines().map(line => line.pad_end(100).char_list()[68..].map(c => "{c}").join(""))
  top = lines.find_where(line => line.starts_with(heading)) else panic("there's no {heading}")
  items = lines[top + 1..].map(line => line.trim_prefix("▸").trim())
  items[..items.find_where(item => item.is_empty()) else items.size].join(", ")
}

// Both shapes have just the residues 1–20, and nothing has moved.
pub fn expect_twenty_unchanged(screen: Str) {
  expect screen.contains(" 20 matched") and screen.contains("Patches: 0,")
  expect listed_under("Rigid runs", screen) == "a  1–20"
}
