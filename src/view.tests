// The header, and the screen as a whole.
import system { FakeDisk }
import ./files { closed, open }
import ./screens { app_of, app_showing, frame_after, render, sample_app, sample_screen, screen_of }
import ./shapes

with Fs, Disk, FileInfo, FileControl = FakeDisk.new()

test "any keys work at any size of window" (steps: List<(u8, u8, u8)>) {
  choices = "hjklHJKL++-0npbBrRcCtTvsw g?7\r\x1b".char_list()
  var app = app_showing(shapes.random_sites(u64(steps.size)))
  var session = ui.Session.new((80, 24))
  for (choice, columns, rows) in steps {
    session.send_keys("{choices[Int(choice) % choices.size]}", uses_alt: false)
    session.resize((Int(columns) % 130, Int(rows) % 50))
    _ = render(edit session, edit app)
    expect app.view.cursor.column <= app.view.cursor.row < app.compared.sites.size
  }
}

test "the header says what's shaded, and warns of residues whose names differ" {
  expect sample_screen("").contains("shading: first")
    and sample_screen("vv").contains("shading: change")

  var sites = shapes.sites_of(shapes.straight(9), shapes.straight(9))
  if edit sites[0].second is some(residue) { residue.name = "GLY" }
  screen = screen_of(app_showing(sites), "", (80, 24))
  expect screen.contains("1 name differs") and screen.contains("ALA/GLY 1")
}

// Turns a PDB file's shape by 120° about the line x = y = z, which needs no rounding.
fn turned(file: [u8]) -> List<u8> {
  file.split('\n').list().flat_map(line => {
    if not line.starts_with("ATOM") { return [] }
    concat([line[..30], line[38..54], line[30..38], "\n"])
  })
}

test "rotating either shape leaves every cell of the screen the same" {
  typed = each("", "v\r", "vv++++")
  apps = [sample_app(), app_of(turned(closed), open), app_of(closed, turned(open))]
  frames = apps.map(start => {
    var app = copy start
    frame_after(edit app, typed).runs()
  })

  expect frames[1] == frames[0] and frames[2] == frames[0]
}
