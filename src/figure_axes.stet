// The figure's two axes: a band along each rigid run, and residue labels beyond those.
import markup
import ./comparison { Comparison }
import ./plot { Plot }
import ./rigid { Run }
import ./site { Site }
import ./svg { Length }

// These are measured outward from the triangle.
const band_start: Length = 5.0
const band_width: Length = 22.0
const tick_start: Length = band_start + band_width
const tick_end: Length = tick_start + 6.0
const label_start: Length = tick_end + 4.0

// The screen's hues, but paler.
pub const piece_colors: List<Text> = [
  "#b3d1b3", "#cdb5e6", "#e6cdb5", "#a3d1d1", "#e6b5b5", "#c6d3ec",
]

// How far the axes reach below the triangle.
pub const height: Length = label_start + svg.line_height

// How far they reach to the left of it.
pub fn width(sites: [Site]) -> Length { label_start + widest_label(sites) }

// How far the last label may reach to the right of it.
pub fn overhang(sites: [Site]) -> Length { widest_label(sites).div(2, :up) }

fn widest_label(sites: [Site]) -> Length {
  sites.map(site => svg.text_width("{site.label}")).max() else panic("there's a site")
}

pub fn draw(compared: Comparison, plot: Plot) -> Html {
  bands = compared.runs.map(run => band(compared, plot, run))
  labels = labeled_sites(compared.sites, plot).flat_map(site => {
    tick("{compared.sites[site].label}", plot, plot.middle(site))
  })

  svg.group("axes", bands + labels)
}

fn band(compared: Comparison, plot: Plot, run: Run) -> Html {
  (start, length) = (plot.cell * run.span.start, plot.cell * run.span.length())
  strips = [
    svg.rect(plot.point(-tick_start, start), band_width, length),
    svg.rect(plot.point(start, plot.side() + band_start), length, band_width),
  ]
  label = compared.sites[run.span.start].label
  color = piece_colors[run.piece % piece_colors.size]
  var parts: List<Html> = [svg.group("band-{label}", strips, color)]

  piece = rigid.piece_name(run.piece)
  names: List<Text> = ["{piece} {compared.range_text(run.span.start, run.span.end - 1)}", piece]
  if names.first_where(name => svg.text_width(name) <= length) is some(name) {
    (along, out) = (start + length.div(2, :down), band_start + band_width.div(2, :down))
    parts.push(svg.upward_text(name, plot.point(-out, along)))
    parts.push(svg.text(name, plot.point(along, plot.side() + out), :middle))
  }

  svg.group("run-{label}", parts)
}

fn tick(label: Str, plot: Plot, along: Length) -> List<Html> {
  bottom = plot.side()
  [
    svg.line([plot.point(-tick_start, along), plot.point(-tick_end, along)]),
    svg.text(label, plot.point(-label_start, along), :end),
    svg.line([plot.point(along, bottom + tick_start), plot.point(along, bottom + tick_end)]),
    svg.text(label, plot.point(along, bottom + height - svg.line_height.div(2, :down)), :middle),
  ]
}

// The sites where the numbering starts or jumps get their labels first, since the round numbers
// can't be read without them.
fn labeled_sites(sites: [Site], plot: Plot) -> List<Int> {
  spacing = (widest_label(sites) + svg.line_height).units.ceil_div(plot.cell.units)
  step = round_step(spacing)
  all_sites = List.filled_by(sites.size, at => at)
  jumps =
    all_sites.filter(at => at == 0 or sites[at].label.number > Int(sites[at - 1].label.number) + 1)
  round = all_sites.filter(at => Int(sites[at].label.number) % step == 0)

  var chosen = List<Int>()
  for at in jumps + round {
    if chosen.all(other => (other - at).abs() >= spacing) { chosen.push(at) }
  }

  chosen.sorted()
}

// The first of 1, 2, 5, 10, 20 and so on that's large enough.
fn round_step(least: Int) -> Int {
  [1, 2, 5].first_where(step => step >= least) else (10 * round_step(least.ceil_div(10)))
}
