// Lays out the lines below the figure.
import markup
import ./svg { Length, Point }

// The swatch before the words is painted with each color and opacity in turn, if there are any.
pub data Entry { words: Text, swatch: List<(Text, F64)> = [] }

pub data Caption { lines: List<List<Entry>> }

const line_spacing: Length = 26.0
const swatch_width: Length = 22.0
const swatch_height: Length = 12.0
const gap: Length = 6.0

fn Entry.indent(self) -> Length {
  if @swatch.is_empty() { 0.0 } else { swatch_width + gap }
}

fn Entry.width(self) -> Length { @indent() + svg.text_width(@words) + gap }

// Breaks the text between words, into as many lines as it needs to fit in `width`.
pub fn wrapped(text: Str, width: Length) -> List<List<Entry>> {
  var lines = List<Text>()
  for word in text.words() {
    if lines.last() is some(line) and svg.text_width("{line} {word}") <= width {
      lines[lines.size - 1].add(" {word}")
    } else {
      lines.push(word)
    }
  }

  lines.map(line => [Entry { words: line }])
}

pub fn Caption.width(self) -> Length {
  @lines.map(line => line.sum(entry => entry.width())).max() else 0.0
}

pub fn Caption.height(self) -> Length { line_spacing * @lines.size }

pub fn Caption.draw(self, corner: Point) -> Html {
  var parts = List<Html>()
  for at, line in @lines {
    var x = corner.x
    y = corner.y + line_spacing * at + line_spacing.div(2, :down)
    for entry in line {
      swatch =
        svg.rect(Point { x, y: y - swatch_height.div(2, :down) }, swatch_width, swatch_height)
      for (color, opacity) in entry.swatch {
        parts.push(svg.group("swatch-{parts.size}", [swatch], color, opacity))
      }

      parts.push(svg.text(entry.words, Point { x: x + entry.indent(), y }))
      x += entry.width()
    }
  }

  svg.group("caption", parts)
}
