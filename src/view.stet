// Lays out the screen.
import extra/term_ui as ui
import extra/tui { Style }
import ./app { App }
import ./axes
import ./dialogs
import ./keys
import ./map_view
import ./readout
import ./sidebar

// The lists are left out if the map would have fewer columns than this.
const narrowest_map = 32

// `out` is the folder that saves go in.
pub fn show(edit app: App, out: Path) {
  ui.intercept_keys(_ => {
    app.notice = none
    false
  })

  header(app)
  ui.with_size((columns, rows) => ui.row(height: :fill, () => {
    map_area(edit app)
    lists_width = sidebar.width(app.compared.value)
    if columns - lists_width >= narrowest_map { sidebar.show(app, lists_width, rows) }
  }))

  ui.styled_text(readout.cursor_line(app), wraps: false)
  if not app.marks.is_empty() {
    ui.label("Marked {app.marks.size}: {app.marked_names().join(", ")}")
  }

  ui.styled_text(readout.legend(app), wraps: false)
  ui.label(keys.hint, style: Style { dim: true })
  keys.handle(edit app, out)
  dialogs.show(edit app)

  // It floats over the last rows, so that a long one can wrap without moving the map.
  if app.notice is some(notice) {
    ui.overlay(:bottom_left, width: :fill, children: () => ui.text(notice, style: Style {
      bold: true,
    }))
  }
}

fn map_area(edit app: App) {
  ui.with_size((columns, rows) => {
    // There's a margin on the right too, so that the last column's label is never cut short.
    width = columns - 2 * axes.width(app) + 1

    // This runs in every pass, and changes nothing unless the size has.
    app.view.resize(max(width, 1), max(2 * (rows - axes.height), 1))
    ui.canvas((edit frame) => axes.draw_around(edit frame, app, map_view.draw(app)))
  })
}

fn header(app: App) {
  sites = app.compared.sites
  ui.row(gap: 2, () => {
    ui.label("{app.titles.0} → {app.titles.1}", style: Style { bold: true }, width: :fill)
    renamed = sites.count(site => site.names_differ())
    if renamed > 0 {
      ui.label(renamed.with_noun("name differs", "names differ"), style: Style { color: :yellow })
    }

    ui.label("{sites.count(site => site.is_matched())} matched")
    if app.skipped.count > 0 { ui.label("{app.skipped.count} skipped") }
    ui.label(app.shading.title, style: Style { dim: true })
  })
}
