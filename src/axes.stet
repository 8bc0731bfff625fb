// Draws the map's two axes: residue labels, and a band that marks the rigid runs.
import extra/tui { Frame, Style }
import ./app { App }
import ./palette
import ./rigid

// The rows below the map, for the band and the labels.
pub const height = 2

const cursor_style = Style { reverse: true, bold: true }

// The columns left of the map, for the longest label, a space and the band.
pub fn width(app: App) -> Size {
  longest = app.compared.sites.map(site => "{site.label}".size).max() else panic("there's a site")
  longest + 2
}

// `map` goes in the top right of the frame.
pub fn draw_around(edit frame: Frame, app: App, map: Frame) {
  margin = width(app)
  frame.put_frame(margin, 0, map)
  draw_left(edit frame, app, margin, map.rows)
  draw_bottom(edit frame, app, margin, map)
  draw_captions(edit frame, app, margin)
}

fn draw_left(edit frame: Frame, app: App, margin: Int, rows: Int) {
  view = app.view
  for row in 0..rows {
    tile = view.top + 2 * row / view.zoom.pixels
    is_cursor = row == view.cell_row(view.cursor.row)
    site = if is_cursor { view.cursor.row } else { view.sites_in(tile).start }
    put_band(edit frame, margin - 1, row, app, site)

    if not is_cursor and row % 2 == 1 { continue }
    label = "{app.compared.sites[site].label}".pad_start(margin - 2)
    put_label(edit frame, 0, row, label, if is_cursor { cursor_style } else { Style { dim: true } })
  }
}

// A label begins with a tick, which is under its site's tiles.
fn draw_bottom(edit frame: Frame, app: App, margin: Int, map: Frame) {
  view = app.view
  cursor_label = "└{app.compared.sites[view.cursor.column].label}"
  cursor_column = view.cell_column(view.cursor.column)
  put_label(edit frame, margin + cursor_column, map.rows + 1, cursor_label, cursor_style)

  for column in 0..map.columns {
    tile = view.left + column / view.zoom.pixels
    site = if column == cursor_column { view.cursor.column } else { view.sites_in(tile).start }
    put_band(edit frame, margin + column, map.rows, app, site)

    // A label that's partly covered would read as another number.
    is_clear = column + margin <= cursor_column or column >= cursor_column + margin
    if column % margin.round_up(8) == 0 and is_clear {
      label = "└{app.compared.sites[site].label}"
      put_label(edit frame, margin + column, map.rows + 1, label, Style { dim: true })
    }
  }
}

// A label that the window's edge cuts short would read as another number, so it's left out.
fn put_label(edit frame: Frame, column: Int, row: Int, label: Str, style: Style) {
  if column + label.char_count() <= frame.columns { frame.put(column, row, label, style) }
}

// The band has a run's piece, a dot where the chain flexes, and a question mark where it's missing.
fn put_band(edit frame: Frame, column: Int, row: Int, app: App, site: Size) {
  if app.compared.piece_at(site) is some(piece) {
    frame.put(column, row, "{rigid.piece_mark(piece)}", palette.piece_style(piece))
  } else {
    frame.put(column, row, if app.compared.sites[site].is_matched() { "·" } else { "?" }, Style {})
  }
}

// Names each run beside its stretch of the diagonal, where there's room.
fn draw_captions(edit frame: Frame, app: App, margin: Int) {
  view = app.view
  var free_row = 0
  for rigid.Run { span, piece } in app.compared.runs {
    first = max(view.tile_of(span.start), max(view.top, view.left))
    last = min(view.tile_of(span.end - 1), view.top + view.rows() - 1)
    if first > last { continue }

    middle = view.sites_in((first + last) / 2).start
    (column, row) =
      (margin + view.cell_column(middle) + view.zoom.pixels + 2, view.cell_row(middle))
    caption = " {rigid.piece_name(piece)} {app.compared.range_text(span.start, span.end - 1)} "
    if row >= free_row and column + caption.char_count() <= frame.columns {
      frame.put(column, row, caption, palette.piece_style(piece))
      free_row = row + 1
    }
  }
}
