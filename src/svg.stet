// The few SVG shapes that the figure is made of.
import markup
import ./escaping

// In the figure's own units, which are about a pixel unless it has had to grow.
pub type Length = Decimal(3)

pub data Point { x: Length, y: Length }

// The figure's width in pixels, whatever its size in units.
pub const pixels = 1000

const font_size: Length = 16.0
pub const line_height: Length = 20.0

// From the middle of a line of text down to its baseline.
const baseline: Length = 5.5

// The reader's fonts aren't known, so this allows for wide ones.
pub fn text_width(words: Str) -> Length {
  percent = words.char_list().sum(char => percent_of_size(char))
  (font_size * percent).div(100, :up)
}

table percent_of_size(char: Char) -> Int {
  'm' or 'w'                      => 105
  'a'..='z' or '0'..='9' or ' ' or '.' or ',' or '-' => 65
  '\0'..='~' or 'Å' or '–' or '→' => 105
  else                            => 200
}

pub type Anchor = start | middle | end

// `at` is halfway up the line.
pub fn text(words: Str, at: Point, anchor: Anchor = :start) -> Html {
  shown = escaping.as_on_screen(words)
  "<text x=\"{at.x}\" y=\"{at.y + baseline}\" text-anchor=\"{anchor.name}\">{shown}</text>\n"
}

pub fn upward_text(words: Str, center: Point) -> Html {
  "<g transform=\"rotate(-90 {center.x} {center.y})\">{text(words, center, :middle)}</g>\n"
}

pub fn rect(corner: Point, width: Length, height: Length, tooltip: Str? = none) -> Html {
  Point { x, y } = corner
  words = tooltip else return "<rect x=\"{x}\" y=\"{y}\" width=\"{width}\" height=\"{height}\"/>\n"
  title: Html = "<title>{escaping.as_on_screen(words)}</title>"
  "<rect x=\"{x}\" y=\"{y}\" width=\"{width}\" height=\"{height}\">{title}</rect>\n"
}

pub fn polygon(points: [Point]) -> Html { "<polygon points=\"{listed(points)}\"/>\n" }

pub fn line(points: [Point]) -> Html {
  "<polyline points=\"{listed(points)}\" fill=\"none\" stroke=\"#444444\" stroke-width=\"0.7\"/>\n"
}

fn listed(points: [Point]) -> Text { points.map(point => "{point.x},{point.y}").join(" ") }

// An editor lists the group under its id.
pub fn group(id: Str, parts: [Html], fill: Str = "black", opacity: F64 = 1.0) -> Html {
  "<g id=\"{id}\" fill=\"{fill}\" opacity=\"{opacity}\">\n{parts}</g>\n"
}

pub fn document(width: Length, height: Length, parts: [Html]) -> Text {
  whole: Html = """
    <svg xmlns="http://www.w3.org/2000/svg" viewBox="0 0 {width} {height}"
      width="{pixels}" height="{(pixels * height.units).ceil_div(width.units)}"
      font-family="Helvetica, Arial, sans-serif" font-size="{font_size}">
    <rect width="{width}" height="{height}" fill="white"/>
    {parts}</svg>
    """
  whole.xml() + "\n"
}
