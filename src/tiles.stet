// What each tile in view shows.
import ./comparison { Comparison }
import ./contacts { Change, Contact }
import ./distances { Distances }
import ./geometry { Angstroms }
import ./rigid { Span }
import ./site { Site }
import ./viewport { Viewport }

// What's plotted behind the gained and lost contacts.
pub table Shading | title: Str {
  first           | "shading: first"
  second          | "shading: second"
  movement        | "shading: change"
}

pub type Shade = Int where 0 <= it <= 11
pub type Strength = Int where 0 <= it <= 2

pub type Tile =
  | outside
  | missing
  | gained
  | lost
  | mixed  // It has both gained and lost contacts.
  | kept
  | apart(Shade)  // The higher, the farther apart.
  | steady
  | closer(Strength)
  | farther(Strength)

// Returns the rows of tiles. A tile of many pairs is shaded by one near its middle, but shows a
// contact in any of them, so that zooming out never hides a change.
pub fn in_view(compared: Comparison, view: Viewport, shading: Shading) -> List<List<Tile>> {
  claim shows_changes(result, compared.contacts, view)

  across =
    List.filled_by(view.columns(), at => sample(compared.sites, view.sites_in(view.left + at)))
  down = List.filled_by(view.rows(), at => sample(compared.sites, view.sites_in(view.top + at)))
  var grid = List.filled_by(down.size, y => List.filled_by(across.size, x => {
    if view.left + x > view.top + y { return Tile.outside }
    background(compared, down[y], across[x], shading) else Tile.missing
  }))

  for at, contact in compared.contacts {
    invariant shows_changes(grid, compared.contacts[..at], view)

    if contact.change is :kept and shading is :movement { continue }
    (x, y) =
      (view.tile_of(contact.pair.column) - view.left, view.tile_of(contact.pair.row) - view.top)
    if 0 <= x < across.size and 0 <= y < down.size {
      grid[y][x] = grid[y][x].adding(contact.change)
    }
  }

  grid
}

// The tiles fill the view, and each shows a gain or a loss just if one of its pairs has one.
spec fn shows_changes(grid: [List<Tile>], all_contacts: [Contact], view: Viewport) -> Bool {
  grid.size == view.rows() and every y, line in grid {
    line.size == view.columns() and every x, tile in line {
      tile.shows_gain() == has_change(all_contacts, :gained, view, x, y)
        and tile.shows_loss() == has_change(all_contacts, :lost, view, x, y)
    }
  }
}

spec fn has_change(
  all_contacts: [Contact],
  change: Change,
  view: Viewport,
  x: Int,
  y: Int,
) -> Bool {
  any contact in all_contacts {
    contact.change == change
      and view.tile_of(contact.pair.column) == view.left + x
      and view.tile_of(contact.pair.row) == view.top + y
  }
}

// The matched site that's nearest to the middle of the span.
fn sample(sites: [Site], span: Span) -> Size? {
  middle = (span.start + span.end) / 2
  matched =
    List.filled_by(span.length(), at => span.start + at).filter(at => sites[at].is_matched())
  try matched.min_by(at => (at - middle).abs())
}

fn background(compared: Comparison, row: Size?, column: Size?, shading: Shading) -> Tile? {
  distances = Distances(compared.sites[try row], compared.sites[try column])
  match shading {
    :first => by_distance(try distances.first, compared.thresholds.cutoff)
    :second => by_distance(try distances.second, compared.thresholds.cutoff)
    :movement => by_shift(try distances.shift(), compared.thresholds.tolerance)
  }
}

const shade_step: Angstroms = 2.5
const strength_step: Angstroms = 4.0

fn by_distance(distance: Angstroms, cutoff: Angstroms) -> Tile {
  if distance <= cutoff { return :kept }
  :apart(min((distance - cutoff).units / shade_step.units, 11))
}

fn by_shift(shift: Angstroms, tolerance: Angstroms) -> Tile {
  if shift.abs() <= tolerance { return :steady }
  strength = min((shift.abs() - tolerance).units / strength_step.units, 2)
  if shift < 0 { :closer(strength) } else { :farther(strength) }
}

pub fn Tile.shows_gain(self) -> Bool { self is :gained | :mixed }
pub fn Tile.shows_loss(self) -> Bool { self is :lost | :mixed }
pub fn Tile.shows_change(self) -> Bool { @shows_gain() or @shows_loss() }

fn Tile.adding(self, change: Change) -> Tile {
  claim result.shows_gain() == (@shows_gain() or change is :gained)
  claim result.shows_loss() == (@shows_loss() or change is :lost)

  match change {
    :gained => if @shows_loss() { :mixed } else { :gained }
    :lost => if @shows_gain() { :mixed } else { :lost }
    :kept => if @shows_gain() or @shows_loss() { self } else { :kept }
    :apart | :unknown => self
  }
}

// The one tile to show for two that share a symbol.
pub fn Tile.merged_with(self, other: Tile) -> Tile {
  claim result.shows_gain() == (@shows_gain() or other.shows_gain())
  claim result.shows_loss() == (@shows_loss() or other.shows_loss())

  match other {
    :gained => @adding(:gained)
    :lost => @adding(:lost)
    :kept => @adding(:kept)
    :mixed => other
    else => if self is :outside { other } else { self }
  }
}
