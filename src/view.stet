// What the screen shows, and what each key does.
import extra/term_ui as ui
import extra/tui { Style }
import ./app { App }

pub fn show(edit app: App) {
  header(app)
  if ui.is_pressed(:char('q'), help: "quit") { ui.quit() }
  ui.key_help()
}

fn header(app: App) {
  sites = app.compared.sites
  ui.row(gap: 2, () => {
    ui.label("{app.titles.0} → {app.titles.1}", style: Style { bold: true }, width: :fill)
    renamed = sites.count(site => site.names_differ())
    if renamed > 0 {
      ui.label(renamed.with_noun("name differs", "names differ"), style: Style { color: :yellow })
    }

    ui.label("{sites.count(site => site.is_matched())} matched")
  })
}
