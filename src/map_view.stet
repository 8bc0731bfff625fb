// Draws the triangle and the cursor.
import extra/tui { Frame, Style }
import ./app { App }
import ./distances { Distances }
import ./geometry { Angstroms }
import ./palette
import ./tiles { Tile }
import ./viewport
import ./wording

pub fn draw(app: App) -> Frame {
  view = app.view
  side = view.zoom.pixels
  has_distances = view.zoom == viewport.closest
  grid = tiles.in_view(app.compared.value, view, app.shading)
  var frame = Frame.new((view.columns() * side, (view.rows() * side).ceil_div(2)))
  for row in 0..frame.rows {
    for column in 0..frame.columns {
      (upper, lower) = tiles_in_cell(grid, side, column, row)
      if app.uses_symbols {
        tile = upper.merged_with(lower)
        symbol = if has_distances {
          palette.symbol_among_distances(tile)
        } else {
          palette.symbol(tile)
        }

        frame.put(column, row, symbol, palette.symbol_style(tile))
      } else {
        put_pixels(edit frame, column, row, palette.color(upper), palette.color(lower))
      }
    }
  }

  if has_distances { draw_distances(edit frame, app, grid) }
  draw_cursor(edit frame, app, grid)
  frame
}

// A cell has two pixels, and the lower one may be below the map's last row.
fn tiles_in_cell(grid: [List<Tile>], side: Int, column: Int, row: Int) -> (Tile, Tile) {
  (x, upper, lower) = (column / side, 2 * row / side, (2 * row + 1) / side)
  (grid[upper][x], if lower < grid.size { grid[lower][x] } else { :outside })
}

// `:usual` is a different color for text than behind it, so a blank pixel has to be the background.
fn put_pixels(edit frame: Frame, column: Int, row: Int, upper: tui.Color, lower: tui.Color) {
  if upper == lower {
    frame.put(column, row, " ", Style { background: lower })
  } else if upper is :usual {
    frame.put(column, row, "▄", Style { color: lower })
  } else {
    frame.put(column, row, "▀", Style { color: upper, background: lower })
  }
}

// Each tile has the first shape's distance above the second's.
fn draw_distances(edit frame: Frame, app: App, grid: [List<Tile>]) {
  (view, sites) = (app.view, app.compared.sites[..])
  for y, line in grid {
    for x, tile in line {
      if view.left + x >= view.top + y { break }
      distances = Distances(sites[view.top + y], sites[view.left + x])
      colored = Style { color: palette.text_color(tile), background: palette.color(tile) }
      style = if app.uses_symbols { palette.symbol_style(tile) } else { colored }
      (column, row) = (view.cell_column(view.left + x) + 1, view.cell_row(view.top + y))
      frame.put(column, row, brief(distances.first).pad_start(3), style)
      frame.put(column, row + 1, brief(distances.second).pad_start(3), style)
    }
  }
}

// At most three characters.
fn brief(distance: Angstroms?) -> Text {
  known = distance else return "?"
  if known < 9.95 { return wording.tenths(known) }
  if known < 999.5 { "{known.to_int(:half_up)}" } else { "far" }
}

fn draw_cursor(edit frame: Frame, app: App, grid: [List<Tile>]) {
  view = app.view
  (column, row) = (view.cell_column(view.cursor.column), view.cell_row(view.cursor.row))
  (upper, lower) = tiles_in_cell(grid, view.zoom.pixels, column, row)
  is_upper = (view.tile_of(view.cursor.row) - view.top) % 2 == 0
  covered = if is_upper { upper } else { lower }
  if view.zoom.pixels > 1 or app.uses_symbols or covered.shows_change() {
    has_color_beside = view.zoom.pixels > 1 and not app.uses_symbols
    sign = if has_color_beside { ">" } else { palette.cursor_symbol(upper.merged_with(lower)) }
    style = Style { color: palette.cursor, background: palette.ink, reverse: true, bold: true }
    for line in 0..view.zoom.pixels.ceil_div(2) { frame.put(column, row + line, sign, style) }
  } else if is_upper {
    put_pixels(edit frame, column, row, palette.cursor, palette.color(lower))
  } else {
    put_pixels(edit frame, column, row, palette.color(upper), palette.cursor)
  }
}
