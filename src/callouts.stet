// Names the hinges and the marked residues beside the figure's diagonal.
//
// Each name has a line of the page to itself. They all begin equally far from the diagonal, so the
// lines to their sites stay in the strip between, and cross no name.
import markup
import ./comparison { Comparison }
import ./plot { Plot }
import ./svg { Length, Point }
import ./wording

const narrowest_strip: Length = 36.0
const stub: Length = 8.0  // A line ends with this level part, which points at its name.
const indent: Length = stub + 4.0

// `sites` has a residue's site, or a hinge's two.
pub data Name { words: Text, sites: List<Size> }

pub fn names(compared: Comparison, marks: [Size]) -> List<Name> {
  hinges = compared.hinges.map(hinge => Name {
    words: wording.hinge_text(compared, hinge),
    sites: [hinge.first, hinge.last],
  })

  hinges + marks.map(site => Name { words: wording.site_name(compared.sites[site]), sites: [site] })
}

// The side of the smallest triangle that has room for the names.
pub fn side_needed(all_names: [Name]) -> Length { svg.line_height * all_names.size }

// The name's lines meet at `start`.
pub data Callout { name: Name, start: Point }

pub fn arrange(all_names: [Name], plot: Plot) -> List<Callout> {
  sorted = all_names.sorted_by(name => name.best_height(plot).units)
  heights = spread(sorted.map(name => name.best_height(plot)), plot.side())

  // The farther a line has to go along the strip, the wider that has to be to tell it from others.
  var farthest: Length = 0.0
  for at, name in sorted {
    for site in name.sites {
      farthest = max(farthest, (plot.middle(site) - heights[at]).abs())
    }
  }

  strip = narrowest_strip + farthest.div(2, :down)
  List.filled_by(sorted.size, at => Callout {
    name: sorted[at],
    start: plot.point(heights[at] + strip, heights[at]),
  })
}

fn Name.best_height(self, plot: Plot) -> Length {
  @sites.sum(site => plot.middle(site)).div(@sites.size, :down)
}

// Moves heights until they're a line apart, and keeps them from 0 to `side`. Each ends halfway
// between where pushing a crowd down and pushing it up would leave it, so the crowd stays centered.
fn spread(wanted: [Length], side: Length) -> List<Length> {
  require svg.line_height * wanted.size <= side
  claim result.size == wanted.size
  claim every height in result { 0 <= height <= side }
  claim every at in 1..result.size { result[at] - result[at - 1] >= svg.line_height }

  count = wanted.size
  with_room = List.filled_by(count, at => {
    wanted[at].clamp(svg.line_height * at, side - svg.line_height * (count - 1 - at))
  })

  var down = copy with_room, up = with_room
  for at in 1..count {
    invariant leaves_room(down, side)
    invariant every done in 1..min(at, count) { down[done] - down[done - 1] >= svg.line_height }

    down[at] = max(down[at], down[at - 1] + svg.line_height)
  }

  for at in reverse 1..count {
    invariant leaves_room(up, side)
    invariant every done in max(at, 1)..count { up[done] - up[done - 1] >= svg.line_height }

    up[at - 1] = min(up[at - 1], up[at] - svg.line_height)
  }

  List.filled_by(count, at => (down[at] + up[at]).div(2, :down))
}

// Each height leaves a line for each of those before it and after it.
spec fn leaves_room(heights: [Length], side: Length) -> Bool {
  line = svg.line_height.units
  every at, height in heights {
    line * at <= height.units <= side.units - line * (heights.size - 1 - at)
  }
}

pub fn Callout.right_edge(self) -> Length { @start.x + indent + svg.text_width(@name.words) }

pub fn Callout.draw(self, plot: Plot) -> List<Html> {
  lines = @name.sites.map(site => {
    on_diagonal = plot.point(plot.middle(site), plot.middle(site))
    svg.line([on_diagonal, @start, Point { ..@start, x: @start.x + stub }])
  })

  lines + [svg.text(@name.words, Point { ..@start, x: @start.x + indent })]
}
