// Draws the whole map as a figure for a paper.
import markup
import ./callouts
import ./caption { Caption, Entry }
import ./comparison { Comparison, Thresholds }
import ./contacts { Change, Pair }
import ./figure_axes
import ./plot { Plot }
import ./ranges { Ranges }
import ./svg { Length, Point }
import ./wording

const margin: Length = 24.0
const usual_side: Length = 720.0

// A gained or lost square is at least this many pixels wide.
const smallest_change = 3

const blue = "#0050ff"
const orange = "#f56a00"
const gray = "#a8a8a8"
const tint = "#f3f1cf"

// Enlarged squares overlap, so the blue ones let the orange ones under them show through.
fn blue_opacity(is_enlarged: Bool) -> F64 {
  if is_enlarged { 0.6 } else { 1.0 }
}

pub fn draw(titles: (Text, Text), compared: Comparison, marks: [Size], skipped: Ranges) -> Text {
  sites = compared.sites
  names = callouts.names(compared, marks)
  side = max(usual_side, callouts.side_needed(names))
  plot = Plot(margin + figure_axes.width(sites), margin, side, sites.size)
  beside = callouts.arrange(names, plot)

  longest_caption = caption_for(titles, compared.thresholds, skipped, is_enlarged: true)
  var right_edge = plot.left + plot.side() + figure_axes.overhang(sites)
  for callout in beside { right_edge = max(right_edge, callout.right_edge()) }
  width = max(right_edge, margin + longest_caption.width()) + margin

  change_side = max(plot.cell, (width * smallest_change).div(svg.pixels, :up))
  is_enlarged = change_side > plot.cell
  below = caption_for(titles, compared.thresholds, skipped, is_enlarged)
  caption_top = plot.top + plot.side() + figure_axes.height + margin

  svg.document(width, caption_top + below.height() + margin, [
    svg.group("not-compared", missing_stretches(compared, plot), tint),
    svg.group("outline", [outline(plot)]),
    figure_axes.draw(compared, plot),
    svg.group("kept", squares(compared, plot, :kept, plot.cell), gray),
    svg.group("lost", squares(compared, plot, :lost, change_side), orange),
    svg.group(
      "gained",
      squares(compared, plot, :gained, change_side),
      blue,
      blue_opacity(is_enlarged),
    ),
    svg.group("names", beside.flat_map(callout => callout.draw(plot))),
    below.draw(Point { x: margin, y: caption_top }),
  ])
}

fn caption_for(
  titles: (Text, Text),
  thresholds: Thresholds,
  skipped: Ranges,
  is_enlarged: Bool,
) -> Caption {
  (cutoff, tolerance) = (wording.short(thresholds.cutoff), wording.short(thresholds.tolerance))
  settings = "Contact cutoff {cutoff}, rigid tolerance {tolerance}, minimum run {thresholds.min_run} residues"
  gained = Entry { words: "contact gained", swatch: [(blue, blue_opacity(is_enlarged))] }
  lost = Entry { words: "contact lost", swatch: [(orange, 1.0)] }
  kept = Entry { words: "contact kept", swatch: [(gray, 1.0)] }
  var lines: List<List<Entry>> = [
    [Entry { words: "{titles.0} → {titles.1}" }],
    [Entry { words: settings }],
    [Entry { words: "The bands on the axes are rigid runs, colored and lettered by piece." }],
    [gained, lost, kept, Entry { words: "not compared", swatch: [(tint, 1.0)] }],
  ]
  if is_enlarged {
    words = "both gained and lost, where their enlarged squares overlap"
    lines.push([Entry { words, swatch: lost.swatch + gained.swatch }])
  }

  // One long line would widen the figure, and so shrink the triangle.
  if not skipped.items.is_empty() {
    items = skipped.items.map(item => item.text_with("–")).join(", ")
    lines += caption.wrapped("Skipped {items}", usual_side)
  }

  Caption { lines }
}

fn outline(plot: Plot) -> Html {
  end = plot.count
  svg.line([plot.corner(0, 0), plot.corner(0, end), plot.corner(end, end), plot.corner(0, 0)])
}

data Square { pair: Pair, corner: Point }

fn place_squares(compared: Comparison, plot: Plot, change: Change, side: Length) -> List<Square> {
  require side >= plot.cell

  // There's one for each contact of this kind, and no other.
  claim result.map(square => square.pair)
    == compared.contacts.filter(contact => contact.change == change).map(contact => contact.pair)

  // However it's enlarged, it covers its own pair's cell.
  claim every square in result {
    covers(square.corner.x.units - plot.left.units, side, square.pair.column, plot.cell)
      and covers(square.corner.y.units - plot.top.units, side, square.pair.row, plot.cell)
  }

  overhang = (side - plot.cell).div(2, :down)
  compared.contacts.filter(contact => contact.change == change).map(contact => {
    cell = plot.corner(contact.pair.column, contact.pair.row)
    Square { pair: contact.pair, corner: Point { x: cell.x - overhang, y: cell.y - overhang } }
  })
}

spec fn covers(start: Int, side: Length, site: Int, cell: Length) -> Bool {
  start <= site * cell.units and (site + 1) * cell.units <= start + side.units
}

fn squares(compared: Comparison, plot: Plot, change: Change, side: Length) -> List<Html> {
  place_squares(compared, plot, change, side).map(square => {
    if change is :kept { return svg.rect(square.corner, side, side) }
    tooltip = wording.pair_line(compared, square.pair).text()
    svg.rect(square.corner, side, side, tooltip)
  })
}

// A stretch that a shape lacks covers its rows up to the diagonal, and its columns down from there.
fn missing_stretches(compared: Comparison, plot: Plot) -> List<Html> {
  var shapes = List<Html>(), start: Size = 0
  for stretch in compared.sites.chunks_by(site => site.is_matched()) {
    end = start + stretch.size
    if not stretch[0].is_matched() {
      shapes.push(svg.polygon([
        plot.corner(0, start),
        plot.corner(start, start),
        plot.corner(end, end),
        plot.corner(end, plot.count),
        plot.corner(start, plot.count),
        plot.corner(start, end),
        plot.corner(0, end),
      ]))
    }

    start = end
  }

  shapes
}
