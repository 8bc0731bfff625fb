// Which part of the triangle is in view, how large it's drawn, and where the cursor is.
//
// A pixel is half of a terminal's cell, so it's about square. The map is made of square tiles.
import ./contacts { Pair }
import ./rigid { Span }

pub type Positive = Size where it >= 1

// The side of a tile, in sites and in pixels. One of the two is always 1.
pub data Zoom { sites: Positive = 1, pixels: Positive = 1 }

// A tile this large has room for its two distances.
pub const closest = Zoom { pixels: 4 }

fn Zoom.closer(self) -> Zoom {
  if @sites > 1 {
    Zoom { sites: @sites.ceil_div(2) }
  } else {
    Zoom { pixels: min(2 * @pixels, closest.pixels) }
  }
}

fn Zoom.farther(self) -> Zoom {
  if @pixels > 1 { Zoom { pixels: @pixels / 2 } } else { Zoom { sites: 2 * @sites } }
}

fn Zoom.is_closer_than(self, other: Zoom) -> Bool { @sites < other.sites or @pixels > other.pixels }

pub type Viewport {
  site_count: Positive,
  width: Positive = 1,  // in pixels
  height: Positive = 1,
  is_fitted: Bool = true,  // The whole map stays in view when the window changes size.
  pub readonly zoom: Zoom = Zoom {},
  pub readonly left: Size = 0,  // in tiles
  pub readonly top: Size = 0,
  pub readonly cursor: Pair = Pair { row: 0, column: 0 },
}

pub fn Viewport.new(site_count: Positive) -> Viewport {
  Viewport { site_count, zoom: Zoom { sites: site_count } }
}

// How many tiles are in view across, and down.
pub fn Viewport.columns(self) -> Size { (@width / @zoom.pixels).clamp(1, @tile_count()) }
pub fn Viewport.rows(self) -> Size { (@height / @zoom.pixels).clamp(1, @tile_count()) }

fn Viewport.tile_count(self) -> Size { @site_count.ceil_div(@zoom.sites) }

pub fn Viewport.tile_of(self, site: Size) -> Size { site / @zoom.sites }

pub fn Viewport.sites_in(self, tile: Size) -> Span {
  claim every site in 0..@site_count { result.has(site) == (@tile_of(site) == tile) }

  Span { start: tile * @zoom.sites, end: min((tile + 1) * @zoom.sites, @site_count) }
}

// The cell at which a site's tiles begin, counted from the view's corner.
pub fn Viewport.cell_column(self, site: Size) -> Int { (@tile_of(site) - @left) * @zoom.pixels }

pub fn Viewport.cell_row(self, site: Size) -> Int {
  ((@tile_of(site) - @top) * @zoom.pixels).floor_div(2)
}

pub fn Viewport.resize(edit self, width: Positive, height: Positive) {
  (@width, @height) = (width, height)
  if @is_fitted { @fit() } else { @scroll_to(@left, @top) }
}

pub fn Viewport.fit(edit self) { @set_zoom(@zoom_to_fit(@site_count)) }
pub fn Viewport.zoom_in(edit self) { @set_zoom(@zoom.closer()) }
pub fn Viewport.zoom_out(edit self) { @set_zoom(@zoom.farther()) }

// Moves the cursor by whole tiles. At the diagonal it slides along, so that no key gets stuck.
pub fn Viewport.step(edit self, right: Int, down: Int) {
  var row = (@cursor.row + down * @zoom.sites).clamp(0, @site_count - 1)
  var column = (@cursor.column + right * @zoom.sites).clamp(0, @site_count - 1)
  if right > 0 { row = max(row, column) } else { column = min(row, column) }
  @cursor = Pair { row, column }
  @scroll_to(@left, @top)
}

// Moves the view by half windows, and the cursor with it.
pub fn Viewport.pan(edit self, right: Int, down: Int) {
  (across, along) = (right * @columns().ceil_div(2), down * @rows().ceil_div(2))
  (left, top) = (@left + across, @top + along)
  @step(across, along)
  @scroll_to(left, top)
}

pub fn Viewport.jump_to(edit self, pair: Pair) {
  require pair.column <= pair.row < @site_count

  @cursor = pair
  @center_on(pair)
}

// Zooms as close as it can with the box between these corners in view, and a margin around it.
pub fn Viewport.frame_box(edit self, low: Pair, high: Pair) {
  margin = 2
  @set_zoom(@zoom_to_fit(max(high.row - low.row, high.column - low.column) + 1 + 2 * margin))
  @center_on(Pair { row: (low.row + high.row) / 2, column: (low.column + high.column) / 2 })
}

fn Viewport.zoom_to_fit(self, sites: Positive) -> Zoom {
  room = min(@width, @height)
  var zoom = Zoom { sites: sites.ceil_div(room) }
  while zoom != closest and 2 * zoom.pixels * sites <= room { zoom = zoom.closer() }
  zoom
}

// There's nothing to see farther out than the whole map.
fn Viewport.set_zoom(edit self, wanted: Zoom) {
  whole = @zoom_to_fit(@site_count)
  @is_fitted = not wanted.is_closer_than(whole)
  @zoom = if @is_fitted { whole } else { wanted }
  @center_on(@cursor)
}

fn Viewport.center_on(edit self, pair: Pair) {
  @scroll_to(@tile_of(pair.column) - @columns() / 2, @tile_of(pair.row) - @rows() / 2)
}

fn Viewport.scroll_to(edit self, left: Int, top: Int) {
  @left = @nearest_start(left, @columns(), @tile_of(@cursor.column))
  @top = @nearest_start(top, @rows(), @tile_of(@cursor.row))
}

// On one axis, the start nearest to `wanted` that keeps the cursor in view, and the view on the
// map.
fn Viewport.nearest_start(self, wanted: Int, in_view: Size, cursor_tile: Size) -> Size {
  wanted.clamp(cursor_tile - in_view + 1, cursor_tile).clamp(0, @tile_count() - in_view)
}
