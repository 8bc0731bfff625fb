fn sized(site_count: Positive) -> Viewport {
  var view = Viewport(site_count)
  view.resize(50, 40)
  view
}

test "the whole map is in view at first, and after a resize" {
  var view = sized(200)
  expect view.zoom == Zoom { sites: 5 } and view.rows() == 40
  view.resize(500, 400)
  expect view.zoom == Zoom { pixels: 2 } and view.rows() == 200
}

test "zooming keeps the cursor on its pair, and stops at each end" {
  var view = sized(200)
  view.jump_to(Pair { row: 120, column: 33 })
  for _ in 0..9 { view.zoom_in() }
  expect view.zoom == closest and (view.left, view.top) == (27, 115)
  for _ in 0..9 { view.zoom_out() }
  expect view.zoom == Zoom { sites: 5 } and view.cursor == Pair { row: 120, column: 33 }
}

test "panning moves the view and the cursor by half a window" {
  var view = sized(200)
  view.jump_to(Pair { row: 120, column: 33 })
  for _ in 0..3 { view.zoom_in() }
  view.pan(1, 0)
  view.pan(0, -1)
  expect (view.left, view.top) == (33, 80) and view.cursor == Pair { row: 100, column: 58 }
}

test "the cursor slides along the diagonal" {
  var view = sized(10)
  view.step(3, 0)
  view.step(0, -1)
  expect view.cursor == Pair { row: 2, column: 2 }
}

type Move = step(i8, i8) | pan(i8, i8) | zoom_in | zoom_out | fit | resize(u8, u8) | frame(u16, u16)

test "the cursor is always in the triangle and in view" (last: u16, moves: List<Move>) {
  count = Int(last) + 1
  var view = Viewport(count)
  for each_move in moves {
    match each_move {
      :step(right, down) => view.step(right, down)
      :pan(right, down) => view.pan(right, down)
      :zoom_in => view.zoom_in()
      :zoom_out => view.zoom_out()
      :fit => view.fit()
      :resize(width, height) => view.resize(Int(width) + 1, Int(height) + 1)
      :frame(down, across) => {
        row = Int(down) % count
        view.jump_to(Pair { row, column: Int(across) % (row + 1) })
        view.frame_box(view.cursor, Pair { row, column: row })
      }
    }

    expect view.cursor.column <= view.cursor.row < count
    expect view.left <= view.tile_of(view.cursor.column) < view.left + view.columns()
    expect view.top <= view.tile_of(view.cursor.row) < view.top + view.rows()
    expect view.sites_in(max(view.top + view.rows(), view.left + view.columns()) - 1).length() > 0
  }
}
