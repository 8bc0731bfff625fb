// These type at the view with no terminal, on the sample protein.
import system { FakeDisk }
import ./files { closed, open }
import ./screens {
  app_of, app_showing, frame_after, render, sample_app, sample_screen, screen_of, walk_to,
}
import ./shapes

with Fs, Disk, FileInfo, FileControl = FakeDisk.new()

test "the cursor reads off labels and distances, past the missing stretches" {
  expect sample_screen(walk_to(101, 137))
    .contains("ALA 101 × GLU 137  7.104 Å → 23.139 Å  contact lost")
  expect sample_screen(walk_to(78, 82)).contains("→ missing  not compared")
}

test "n visits every patch, and lands on one of its changes" {
  var app = sample_app(), session = ui.Session.new((100, 30)), gained = 0, lost = 0
  for at in 0..app.compared.patches.size {
    screen = render(edit session, edit app).text()
    patch = app.compared.patches[at]
    expect patch.pairs.has(app.view.cursor) and screen.contains("contact {patch.change}")
    expect screen.contains("▸{patch.pairs.size} {patch.change}")
    if patch.change is :gained { gained += patch.pairs.size } else { lost += patch.pairs.size }
    session.send_keys("n")
  }

  // These were counted from the sample files by a separate script.
  expect gained == 46 and lost == 46
}

test "jumps go back, and around the ends of their lists" {
  expect sample_screen(each("np", "pn")) == sample_screen("")
  expect sample_screen("bBb") == sample_screen("b") and sample_screen("rrR") == sample_screen("r")
}

test "Enter zooms to the patch that's nearest to the cursor" {
  screen = sample_screen(walk_to(95, 140) + "\r")
  expect screen.contains("▸21 lost 101–117 × 122–140") and screen.contains("LYS 116 (4)")
}

test "b and r go to a hinge and to a rigid run" {
  expect sample_screen("b").contains("PRO 118 × GLY 120")
  expect sample_screen("bb").contains("▸43–45 swings")
  expect sample_screen("KKKKrr").contains("▸ c  45–79")
}

test "the thresholds can be changed, but not past their limits" {
  expect sample_screen("C").contains("cutoff 8.5 Å")
  expect sample_screen("p" + "c".repeat(20) + "n\r").contains("Patches: 0, cutoff 0.5 Å")
  expect sample_screen("Bttttttbr").contains("Rigid runs: 0, within 0 Å")
  expect sample_screen("T").contains("within 1.25 Å")
}

test "Space marks a pair's residues, and unmarks them" {
  expect sample_screen("b pn ").contains("Marked 4: LEU 24, ALA 57, PRO 118, GLY 120")
  expect not sample_screen("  ").contains("Marked")
}

test "g goes to a pair by its labels, in either order" {
  expect sample_screen(each("g101 137\r", "g137 101\r")).contains("7.104 Å → 23.139 Å")
  expect sample_screen("g116\r").lines().any(line => line.trim() == "LYS 116")
}

test "g refuses a label that isn't there" {
  typed = each("g999\r", "g\r", "g1 2 3\r", "g5 q\r")
  expect sample_screen(typed).contains("labels that are on the map")
  expect sample_screen(typed + "\x1b") == sample_screen("")
}

test "? lists every key, even on a small screen" {
  screen = sample_screen("?", (80, 24))
  expect keys.help.all(((_, action)) => screen.contains(action))
  expect sample_screen("??") == sample_screen("")
}

test "any keys work at any size of window" (steps: List<(u8, u8, u8)>) {
  choices = "hjklHJKL++-0npbBrRcCtTvsw g?7\r\x1b".char_list()
  var app = app_showing(shapes.random_sites(u64(steps.size)))
  var session = ui.Session.new((80, 24))
  for (choice, columns, rows) in steps {
    session.send_keys("{choices[Int(choice) % choices.size]}", uses_alt: false)
    session.resize((Int(columns) % 130, Int(rows) % 50))
    _ = render(edit session, edit app)
    expect app.view.cursor.column <= app.view.cursor.row < app.compared.sites.size
  }
}

test "the header says what's shaded, and warns of residues whose names differ" {
  expect sample_screen("").contains("shading: first")
    and sample_screen("vv").contains("shading: change")

  var sites = shapes.sites_of(shapes.straight(9), shapes.straight(9))
  if edit sites[0].second is some(residue) { residue.name = "GLY" }
  screen = screen_of(app_showing(sites), "", (80, 24))
  expect screen.contains("1 name differs") and screen.contains("ALA/GLY 1")
}

test "the arrows move and pan as the letters do" {
  expect sample_screen("++\x1b[B\x1b[C\x1b[1;2B") == sample_screen("++jlJ")
}

// Turns a PDB file's shape by 120° about the line x = y = z, which needs no rounding.
fn turned(file: [u8]) -> List<u8> {
  file.split('\n').list().flat_map(line => {
    if not line.starts_with("ATOM") { return [] }
    concat([line[..30], line[38..54], line[30..38], "\n"])
  })
}

test "rotating either shape leaves every cell of the screen the same" {
  typed = each("", "v\r", "vv++++")
  apps = [sample_app(), app_of(turned(closed), open), app_of(closed, turned(open))]
  frames = apps.map(start => {
    var app = copy start
    frame_after(edit app, typed).runs()
  })

  expect frames[1] == frames[0] and frames[2] == frames[0]
}

// A hairpin that closes, numbered from `first_number`, in which every residue is mutated.
fn closing_hairpin(first_number: Int) -> App {
  var sites = shapes.sites_of(shapes.straight(100), shapes.hairpin(100, 50))
  for at, edit site in sites {
    site.label.number = i32(first_number + at)
    if edit site.second is some(residue) { residue.name = "GLY" }
  }

  app_showing(sites)
}

test "the lists have room for labels of four digits" {
  screen = screen_of(closing_hairpin(1001), "", (130, 30))
  expect screen.contains("145 gained 1001–1049 × 1052–1100\n")
  expect screen.contains("ALA/GLY 1003 (3)\n")
}

test "the lists show if they leave 32 columns for the map" {
  (first_number, needed) = each((1, 64), (1001, 65))
  columns = each(63..=65)
  expect screen_of(closing_hairpin(first_number), "", (columns, 30)).contains("Patches: 1")
    == (columns >= needed)
}

test "nothing in the lists is cut short, whatever the labels' length and the window's width" {
  app = closing_hairpin(each(1, -1) * 10.pow(each(0..10)))
  screen = screen_of(app, "", (each(64, 70, 80, 130), 30))
  expect not screen.lines()[1..27].any(line => line.contains("…"))
}
