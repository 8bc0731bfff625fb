// A chain with awkward labels, and ways to read its screen as a user would, for the other tests.
import extra/tui { Style }
import ./app { App }
import ./chain { Label }
import ./files { Record, mmcif_of }
import ./palette
import ./screens { app_of, frame_after, usual_size }
import ./shapes { Position, hairpin }
import ./sidebar
import ./viewport

fn numbers(first: Int, last: Int) -> List<Text> {
  List.filled_by(last - first + 1, at => "{first + at}")
}

// Each shape has a position, or none, for each of the labels that belong on the axes.
pub data Protein { labels: List<Text>, first: List<Position?>, second: List<Position?> }

// It has negative numbers, insertion codes, and a jump from 25 to `resume`.
pub fn awkward_protein(resume: Int = 1001, second_turn: Size = 44) -> Protein {
  gap = numbers(26, 45)
  labels = numbers(-12, -1)
    + numbers(1, 12)
    + ["12A", "12B", "12C"]
    + numbers(13, 25)
    + gap
    + numbers(resume, resume + 19)
    + ["{resume + 19}A"]
  Protein {
    first: folded(labels, 21, gap + ["-5"]),
    second: folded(labels, second_turn, gap + ["12B"]),
    labels,
  }
}

fn folded(labels: [Text], turn: Size, missing: [Text]) -> List<Position?> {
  positions = hairpin(labels.size, turn)
  List.filled_by(labels.size, at => if missing.has(labels[at]) {
    none
  } else {
    some(positions[at])
  })
}

// The table has only the author's columns.
pub fn file_of(labels: [Text], positions: [Position?]) -> Text {
  var records = List<Record>()
  for at, text in labels {
    position = positions[at] else continue
    number = text.trim_chars(ascii_set("ABC"))
    label = Label.parse(number, text[number.size..]) else panic("it's a label")
    records.push(Record { label, position })
  }

  mmcif_of(
    records,
    "auth_atom_id auth_comp_id auth_seq_id pdbx_PDB_ins_code Cartn_x Cartn_y Cartn_z",
  )
}

pub data Cell { char: Char = ' ', style: Style = Style {} }

// `cells` is the part of the screen that's below the header and left of the lists.
pub data Screen { app: App, text: Text, cells: List<List<Cell>> }

pub fn Protein.screen_after(self, typed: Str, size: (Int, Int) = usual_size) -> Screen {
  var app = app_of(file_of(@labels, @first), file_of(@labels, @second))
  frame = frame_after(edit app, typed, size)

  beside_lists = size.0 - sidebar.width(app.compared.value)
  columns = if beside_lists >= 32 { beside_lists } else { size.0 }
  cells = frame.runs()[1..].map(runs => {
    var line =
      runs.flat_map(run => run.text.char_list().map(char => Cell { char, style: run.style }))
    line.grow_to(columns, Cell {})
    line.truncate(columns)
    line
  })

  Screen { app, text: frame.text(), cells }
}

pub fn text_of(cells: [Cell]) -> Text { cells.map(cell => "{cell.char}").join("").trim() }

pub fn Screen.ruler_row(self) -> Size {
  @cells.find_where(line => line.any(cell => cell.char == '└')) else panic("there's a ruler")
}

// The labels along the bottom, each with the column of its tick.
pub fn Screen.ticks(self) -> List<(Int, Text)> {
  ruler = @cells[@ruler_row()]
  var ticks = List<(Int, Text)>()
  for column, cell in ruler {
    if cell.char == '└' {
      ticks.push((column, text_of(ruler[column + 1..]).cut(' ').0))
    }
  }

  // What's left of a label that another has covered would read as a number too.
  expect text_of(ruler).words().count() == ticks.size
  ticks
}

// The labels down the left, each with its row. The map begins at column `margin`.
pub fn Screen.row_labels(self, margin: Int) -> List<(Int, Text)> {
  List
    .filled_by(@ruler_row() - 1, row => (Int(row), text_of(@cells[row][..margin - 1])))
    .filter(((_, label)) => not label.is_empty())
}

pub fn Protein.margin(self) -> Int { @labels[@labels.size - 1].size + 2 }

// Each cell has two pixels, one above the other.
pub fn Screen.pixel(self, x: Int, y: Int) -> tui.Color {
  Cell { char, style } = @cells[y / 2][x]
  is_inked = char == if y % 2 == 0 { '▀' } else { '▄' }
  if is_inked != style.reverse { style.color } else { style.background }
}

pub fn Screen.cursor_pixel(self) -> (Int, Int) {
  for y in 0..2 * @cells.size {
    for x in 0..@cells[0].size {
      if @pixel(x, y) != palette.cursor { continue }

      // A ring fills both pixels of its cell, so only the view knows which is the cursor's.
      view = @app.view
      is_ring = @cells[y / 2][x].char is '⊕' | '⊖' | '⊛'
      return (x, if is_ring { y + (view.tile_of(view.cursor.row) - view.top) % 2 } else { y })
    }
  }

  panic("there's a cursor")
}

// One direction of the map. It counts from where the cursor is drawn, and not from the view's
// corner as the code does.
pub data Scale { cursor_pixel: Int, cursor_site: Int, zoom: viewport.Zoom }

pub fn Scale.first_site_at(self, pixel: Int) -> Int {
  (@cursor_site / @zoom.sites + (pixel - @cursor_pixel).floor_div(@zoom.pixels)) * @zoom.sites
}

// The site whose label belongs at a cell of the axis.
pub fn Scale.site_named(self, cell: Int, pixels_in_cell: Int) -> Int {
  if cell == @cursor_pixel / pixels_in_cell { return @cursor_site }
  @first_site_at(cell * pixels_in_cell)
}

pub fn Screen.scales(self) -> (Scale, Scale) {
  ((x, y), view) = (@cursor_pixel(), @app.view)
  (
    Scale { cursor_pixel: x, cursor_site: view.cursor.column, zoom: view.zoom },
    Scale { cursor_pixel: y, cursor_site: view.cursor.row, zoom: view.zoom },
  )
}

// In pixels.
pub fn Screen.map_size(self) -> (Int, Int) {
  view = @app.view
  (view.columns() * view.zoom.pixels, view.rows() * view.zoom.pixels)
}

pub type Columns = Int where 30 <= it <= 130
pub type Rows = Int where 10 <= it <= 50
pub type Choices = List<u8> where it.size <= 8

// If the shapes turn back near each other, a tile can have both gains and losses.
pub data Visit {
  has_long_labels: Bool,
  has_near_turns: Bool,
  columns: Columns,
  rows: Rows,
  zooms: u8,
  moves: Choices,
}

pub fn Visit.make(self, last_keys: Str = "") -> (Protein, Screen) {
  protein = awkward_protein(
    if @has_long_labels { 1_000_001 } else { 1001 },
    if @has_near_turns { 23 } else { 44 },
  )
  keys = "hjklHJKLnpbr-\r".char_list()
  typed = "+".repeat(@zooms % 6) + @moves.map(choice => "{keys[Int(choice) % keys.size]}").join("")
  (protein, protein.screen_after(typed + last_keys, (@columns, @rows)))
}
