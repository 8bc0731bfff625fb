// The map's colors. Gained and lost are blue and orange, which color-blind readers can tell apart.
import extra/tui { Color }
import ./contacts { Change }
import ./tiles { Tile }

pub const ink: Color = :numbered(16)
pub const cursor: Color = :numbered(226)

const blues: [u8; 3] = [17, 18, 25]
const reds: [u8; 3] = [52, 88, 124]

pub fn color(tile: Tile) -> Color {
  match tile {
    :outside => :usual
    :missing => :numbered(58)
    :gained => :numbered(45)
    :lost => :numbered(208)
    :mixed => :numbered(207)
    :kept => :numbered(251)
    :apart(shade) => :numbered(u8(244 - shade))
    :steady => :numbered(236)
    :closer(strength) => :numbered(blues[strength])
    :farther(strength) => :numbered(reds[strength])
  }
}

// What stands for a tile where there are no colors.
pub table symbol(tile: Tile) -> Str {
  :outside      => " "
  :missing      => "?"
  :gained       => "+"
  :lost         => "-"
  :mixed        => "*"
  :kept         => "#"
  :apart(0..=1) => ":"
  :apart(2..=5) => "."
  :apart(_)     => " "
  :steady       => "."
  :closer(_)    => "c"
  :farther(_)   => "f"
}

// A dot or a colon would read as part of the number beside it.
pub fn symbol_among_distances(tile: Tile) -> Str {
  if symbol(tile) is "." | ":" { " " } else { symbol(tile) }
}

// The cursor, where it covers all of a tile.
pub table cursor_symbol(tile: Tile) -> Str {
  :gained => "⊕"
  :lost   => "⊖"
  :mixed  => "⊛"
  else    => ">"
}

pub fn symbol_style(tile: Tile) -> tui.Style {
  tui.Style { reverse: tile.shows_change(), dim: not tile.shows_change() }
}

// A color that can be read on the tile's.
pub fn text_color(tile: Tile) -> Color {
  if tile is :gained | :lost | :mixed | :kept { ink } else { :numbered(254) }
}

// For words about a change.
pub fn change_style(change: Change) -> tui.Style {
  match change {
    :gained => tui.Style { color: :numbered(39) }
    :lost => tui.Style { color: color(:lost) }
    :kept | :apart | :unknown => tui.Style {}
  }
}

const piece_colors: [u8; 6] = [108, 140, 180, 73, 174, 111]

pub fn piece_style(piece: Size) -> tui.Style {
  tui.Style { color: ink, background: :numbered(piece_colors[piece % piece_colors.size]) }
}
