// Draws the viewer with no terminal, for the other tests.
import extra/term_ui as ui
import extra/tui
import ./app { App }
import ./comparison { Comparison }
import ./files { closed, open }
import ./matching
import ./ranges { Ranges }
import ./structure
import ./view

pub fn app_of(one: [u8], other: [u8], skipped: Ranges = Ranges {}) -> App {
  (first, second) = (structure.read(one, :first, none), structure.read(other, :first, none))
  sites = matching.match_by_label(first.chain, second.chain, skipped)
  App(("closed", "open"), Comparison(sites, comparison.defaults))
}

pub fn sample_app() -> App { app_of(closed, open) }

pub fn render(edit session: ui.Session, edit app: App) -> tui.Frame {
  session.render((edit provider) => with ui.View = edit provider { view.show(edit app, "out") })
}

// The items under a heading of the lists, which take the last 32 of the screen's 100 columns.
pub fn listed_under(heading: Str, screen: Str) -> Text {
  lines = screen.lines().map(line => line.pad_end(100).char_list()[68..].map(c => "{c}").join(""))
  top = lines.find_where(line => line.starts_with(heading)) else panic("there's no {heading}")
  items = lines[top + 1..].map(line => line.trim_prefix("▸").trim())
  items[..items.find_where(item => item.is_empty()) else items.size].join(", ")
}
