// The lists beside the map: patches, the residues worth labeling, hinges and rigid runs.
import extra/term_ui as ui
import extra/tui { Style }
import ./app { App }
import ./comparison { Comparison }
import ./palette
import ./patches { Patch }
import ./rigid
import ./wording

const usual_width = 32

const heading = Style { bold: true }

// The lists widen for long labels, since one that's cut short can't be read off.
pub fn width(compared: Comparison) -> Int {
  lines = compared.patches.map(patch => patch_text(compared, patch))
    + compared.hinges.map(hinge => wording.hinge_text(compared, hinge))
  longest = lines.map(line => line.char_count()).max() else 0
  max(usual_width, longest + 1)  // The pointer takes a column.
}

pub fn show(app: App, columns: Int, rows: Int) {
  // The headings and the gaps take seven rows, and the lists share the rest.
  share = max((rows - 7) / 4, 1)
  ui.column(width: :fixed(columns), gap: 1, () => {
    ui.column(() => patch_list(app, max(rows - 7 - 3 * share, 1)))
    if app.patch is some(patch) { ui.column(() => residue_list(app, patch, columns, share)) }
    ui.column(() => hinge_list(app, share))
    ui.column(() => run_list(app, share))
  })
}

fn patch_list(app: App, room: Int) {
  compared = app.compared
  ui.label(
    "Patches: {compared.patches.size}, cutoff {wording.short(compared.thresholds.cutoff)}",
    style: heading,
  )
  each_in_window(compared.patches.size, app.patch else 0, room, at => {
    patch = compared.patches[at]
    item(patch_text(compared.value, patch), app.patch == at, palette.change_style(patch.change))
  })
}

fn patch_text(compared: Comparison, patch: Patch) -> Text {
  (low, high) = patch.corners()
  ranges =
    "{compared.range_text(low.column, high.column)} × {compared.range_text(low.row, high.row)}"
  "{patch.pairs.size} {patch.change} {ranges}"
}

fn residue_list(app: App, patch: Size, columns: Int, room: Int) {
  chosen = app.compared.patches[patch]
  ui.label("Worth labeling (contacts {chosen.change})", style: heading)
  entries = chosen.busiest_sites().first_items(2 * room).map(((site, count)) => {
    " {wording.site_name(app.compared.sites[site])} ({count})".pad_end(columns / 2)
  })

  per_line = if entries.all(entry => 2 * entry.char_count() <= columns) { 2 } else { 1 }
  for line in entries.first_items(per_line * room).chunks(per_line) { ui.label(line.join("")) }
}

fn hinge_list(app: App, room: Int) {
  hinges = app.compared.hinges
  ui.label("Hinges: {hinges.size}", style: heading)
  each_in_window(hinges.size, app.hinge else 0, room, at => {
    item(wording.hinge_text(app.compared.value, hinges[at]), app.hinge == at, Style {})
  })
}

fn run_list(app: App, room: Int) {
  runs = app.compared.runs
  row = app.view.cursor.row
  ui.label(
    "Rigid runs: {runs.size}, within {wording.short(app.compared.thresholds.tolerance)}",
    style: heading,
  )
  each_in_window(runs.size, runs.count(run => run.span.end <= row), room, at => {
    rigid.Run { span, piece } = runs[at]
    ui.styled_text(
      [
        tui.Run { text: pointer(span.has(row)) },
        tui.Run { text: " {rigid.piece_name(piece)} ", style: palette.piece_style(piece) },
        tui.Run { text: " {app.compared.range_text(span.start, span.end - 1)}" },
      ],
      wraps: false,
    )
  })
}

// Shows as many of a list's items as there's room for, around `current`.
fn each_in_window(count: Int, current: Int, room: Int, show_item: fn(Size)) {
  start = (current - room / 2).clamp(0, max(count - room, 0))
  for at in start..min(start + room, count) { show_item(at) }
}

fn item(text: Str, is_current: Bool, style: Style) {
  ui.label("{pointer(is_current)}{text}", style: Style { ..style, bold: is_current })
}

fn pointer(is_current: Bool) -> Str {
  if is_current { "▸" } else { " " }
}
