// The two dialogs: the list of keys, and going to a residue by its label.
import extra/term_ui as ui
import extra/tui { Style }
import ./app { App }
import ./keys

pub fn show(edit app: App) {
  match app.dialog {
    :closed => {}
    :help => help(edit app)
    :go_to(typed, is_refused) => go_to(edit app, typed, is_refused)
  }
}

fn help(edit app: App) {
  ui.dialog("help", "Keys", width: :fixed(72), children: () => {
    for (key, action) in keys.help { ui.label("{key.pad_end(21)}{action}") }
    ui.label("Esc closes this", style: Style { dim: true })
    for key in [tui.Key.escape, :enter, :char('?'), :char('q')] {
      if ui.is_pressed(key) { app.dialog = :closed }
    }
  })
}

fn go_to(edit app: App, typed: Str, is_refused: Bool) {
  ui.dialog("go to", "Go to a residue or a pair", () => {
    var draft = copy typed
    is_submitted = ui.text_input("labels", edit draft, placeholder: "52A, or 24 57")
    if draft != typed { app.dialog = :go_to(draft, false) }
    if is_submitted {
      app.dialog = if app.go_to(draft) { :closed } else { :go_to(draft, true) }
    }

    if is_refused {
      ui.label("Type one or two labels that are on the map.", style: Style { color: :red })
    }

    if ui.is_pressed(:escape) { app.dialog = :closed }
  })
}
