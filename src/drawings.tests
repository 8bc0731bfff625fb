// Reads a saved figure back, for the other tests.
import html

// `group` is the id of the innermost group around it, and `words` is its text or its tooltip.
pub data Shape { tag: html.Tag, group: Text, fill: Text, is_turned: Bool, words: Text = "" }

// The first shape is the figure itself. Panics if the tags don't nest.
pub fn shapes_in(source: Str) -> List<Shape> {
  var shapes = List<Shape>(), open = List<html.Tag>()
  for token in html.tokens(source) {
    match token {
      :start(tag) => {
        if tag.name is not "g" | "title" {
          named = open.last_where(outer => outer.get("id") is not none)
          (group, fill) = (named?.get("id") else "", named?.get("fill") else "")
          is_turned = open.last()?.get("transform") is not none
          shapes.push(Shape { tag, group, fill, is_turned })
        }

        if not tag.is_self_closing { open.push(tag) }
      }
      :end(name) => if open.pop()?.name != name { panic("{name} isn't open") }
      :text(words) => if open.last()?.name is some("text" | "title") {
        shapes[shapes.size - 1].words.add(words)
      }
      :comment(_) => panic("there are no comments")
    }
  }

  if not open.is_empty() { panic("a tag is left open") }
  shapes
}

fn number_in(text: Str) -> F64 { text.to_float() else panic("{text} isn't a number") }

pub fn Shape.number(self, name: Str) -> F64 {
  number_in(@tag.get(name) else panic("it has no {name}"))
}

pub fn Shape.points(self) -> List<(F64, F64)> {
  (@tag.get("points") else panic("it has no points")).words().map(point => {
    (x, some(y)) = point.cut(',') else panic("it has two numbers")
    (number_in(x), number_in(y))
  })
}

pub fn Shape.center(self) -> (F64, F64) {
  (@number("x") + @number("width") / 2.0, @number("y") + @number("height") / 2.0)
}

pub fn size_of(shapes: [Shape]) -> (F64, F64) {
  box = (shapes[0].tag.get("viewbox") else panic("it has no viewBox")).words().map(number_in)
  (box[2], box[3])
}

// Measures a point in cells from the tip of the triangle, which has `count` of them on a side.
pub fn in_cells(shapes: [Shape], count: Int, point: (F64, F64)) -> (F64, F64) {
  corners =
    (shapes.first_where(shape => shape.group == "outline") else panic("there's none")).points()
  cell = (corners[1].1 - corners[0].1) / F64(count)
  ((point.0 - corners[0].0) / cell, (point.1 - corners[0].1) / cell)
}

// The column and the row that a point is in.
pub fn cell_at(shapes: [Shape], count: Int, point: (F64, F64)) -> (Int, Int) {
  (x, y) = in_cells(shapes, count, point)
  (x.floor().to_int() else panic("it's finite"), y.floor().to_int() else panic("it's finite"))
}

pub data Bounds { left: F64, top: F64, right: F64, bottom: F64 }

// No less than in DejaVu Sans, which is wider than Helvetica or Arial, for what the tests write.
table ems(char: Char) -> F64 {
  ' ' or '.' or ',' or ':' or '-' or 'i' or 'l' => 0.37
  'm' or 'w' or 'M' or 'W'      => 0.99
  '0'..='9' or 'a'..='z' or '–' => 0.64
  '!'..='~'                     => 0.84
  else                          => 1.0
}

pub fn Shape.text_bounds(self) -> Bounds {
  var length = 0.0
  for char in @words.chars { length += 16.0 * ems(char) }
  (x, y) = (@number("x"), @number("y") - 5.5)
  if @is_turned {
    return Bounds { left: x - 9.5, top: y - length / 2.0, right: x + 9.5, bottom: y + length / 2.0 }
  }

  left = match @tag.get("text-anchor") {
    some("middle") => x - length / 2.0
    some("end") => x - length
    else => x
  }

  Bounds { left, top: y - 9.5, right: left + length, bottom: y + 9.5 }
}

// Lists the texts that are cut off, or that overlap.
pub fn spoiled_texts(shapes: [Shape]) -> List<Text> {
  (width, height) = size_of(shapes)
  texts = shapes.filter(shape => shape.tag.name == "text")
  bounds = texts.map(text => text.text_bounds())
  var spoiled = List<Text>()
  for at, a in bounds {
    if a.left < 0.0 or a.top < 0.0 or a.right > width or a.bottom > height {
      spoiled.push("{texts[at].words} is cut off")
    }

    for other, b in bounds[..at] {
      if a.left < b.right and b.left < a.right and a.top < b.bottom and b.top < a.bottom {
        spoiled.push("{texts[at].words} overlaps {texts[other].words}")
      }
    }
  }

  spoiled
}
