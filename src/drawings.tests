// Reads a saved figure back, for the other tests.
import html

// `group` is the id of the innermost group around it, and `words` is its text or its tooltip.
pub data Shape { tag: html.Tag, group: Text, fill: Text, words: Text = "" }

// The first shape is the figure itself. Panics if the tags don't nest.
pub fn shapes_in(source: Str) -> List<Shape> {
  var shapes = List<Shape>(), open = List<html.Tag>()
  for token in html.tokens(source) {
    match token {
      :start(tag) => {
        if tag.name is not "g" | "title" {
          (group, fill) = (open.last()?.get("id") else "", open.last()?.get("fill") else "")
          shapes.push(Shape { tag, group, fill })
        }

        if not tag.is_self_closing { open.push(tag) }
      }
      :end(name) => if open.pop()?.name != name { panic("{name} isn't open") }
      :text(words) => if open.last()?.name is some("text" | "title") {
        shapes[shapes.size - 1].words.add(words)
      }
      :comment(_) => panic("there are no comments")
    }
  }

  if not open.is_empty() { panic("a tag is left open") }
  shapes
}

fn number_in(text: Str) -> F64 { text.to_float() else panic("{text} isn't a number") }

pub fn Shape.number(self, name: Str) -> F64 {
  number_in(@tag.get(name) else panic("it has no {name}"))
}

pub fn Shape.points(self) -> List<(F64, F64)> {
  (@tag.get("points") else panic("it has no points")).words().map(point => {
    (x, some(y)) = point.cut(',') else panic("it has two numbers")
    (number_in(x), number_in(y))
  })
}

pub fn Shape.center(self) -> (F64, F64) {
  (@number("x") + @number("width") / 2.0, @number("y") + @number("height") / 2.0)
}

pub fn size_of(shapes: [Shape]) -> (F64, F64) {
  box = (shapes[0].tag.get("viewbox") else panic("it has no viewBox")).words().map(number_in)
  (box[2], box[3])
}

// Measures a point in cells from the tip of the triangle, which has `count` of them on a side.
pub fn in_cells(shapes: [Shape], count: Int, point: (F64, F64)) -> (F64, F64) {
  corners =
    (shapes.first_where(shape => shape.group == "outline") else panic("there's none")).points()
  cell = (corners[1].1 - corners[0].1) / F64(count)
  ((point.0 - corners[0].0) / cell, (point.1 - corners[0].1) / cell)
}

// The column and the row that a point is in.
pub fn cell_at(shapes: [Shape], count: Int, point: (F64, F64)) -> (Int, Int) {
  (x, y) = in_cells(shapes, count, point)
  (x.floor().to_int() else panic("it's finite"), y.floor().to_int() else panic("it's finite"))
}
