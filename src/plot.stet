// Where the triangle is in the figure.
import ./svg { Length, Point }

// `cell` is the side of one pair's square, and `count` is the number of sites.
pub data Plot { left: Length, top: Length, cell: Length, count: Size }

// The side is rounded up, so that every cell has the same size.
pub fn Plot.new(left: Length, top: Length, side: Length, count: Size) -> Plot {
  Plot { left, top, cell: side.div(count, :up), count }
}

pub fn Plot.side(self) -> Length { @cell * @count }

// How far along either axis the middle of a site is.
pub fn Plot.middle(self, site: Size) -> Length { @cell * site + @cell.div(2, :down) }

// Measures from the triangle's tip.
pub fn Plot.point(self, right: Length, down: Length) -> Point {
  Point { x: @left + right, y: @top + down }
}

// The top left corner of a cell.
pub fn Plot.corner(self, column: Size, row: Size) -> Point { @point(@cell * column, @cell * row) }
