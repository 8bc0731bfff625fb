// The lists beside the map.
import ./awkward { awkward_protein }
import ./screens { app_showing, screen_of }
import ./shapes

test "runs, hinges and patches are named by their labels, on each side of the jump" {
  text = awkward_protein().screen_after("", (130, 50)).text

  // Each run is in the list, and beside the diagonal.
  for run in ["-4–9", "12C–25", "1001–1020A"] { expect text.contains("  {run}\n") }
  for caption in [" c -4–9 ", " b 12C–25 ", " a 1001–1020A\n"] { expect text.contains(caption) }
  expect text.contains(" 9–12C swings") and text.contains(" 25–1001 swings")
  expect text.contains("gained -6–14 × 1001–1020A\n") and text.contains("lost -11–8 × 11–25\n")
}

// A hairpin that closes, numbered from `first_number`, in which every residue is mutated.
fn closing_hairpin(first_number: Int) -> App {
  var sites = shapes.sites_of(shapes.straight(100), shapes.hairpin(100, 50))
  for at, edit site in sites {
    site.label.number = i32(first_number + at)
    if edit site.second is some(residue) { residue.name = "GLY" }
  }

  app_showing(sites)
}

test "the lists have room for labels of four digits" {
  screen = screen_of(closing_hairpin(1001), "", (130, 30))
  expect screen.contains("145 gained 1001–1049 × 1052–1100\n")
  expect screen.contains("ALA/GLY 1003 (3)\n")
}

test "the lists show if they leave 32 columns for the map" {
  (first_number, needed) = each((1, 64), (1001, 65))
  columns = each(63..=65)
  expect screen_of(closing_hairpin(first_number), "", (columns, 30)).contains("Patches: 1")
    == (columns >= needed)
}

test "nothing in the lists is cut short, whatever the labels' length and the window's width" {
  app = closing_hairpin(each(1, -1) * 10.pow(each(0..10)))
  screen = screen_of(app, "", (each(64, 70, 80, 130), 30))
  expect not screen.lines()[1..27].any(line => line.contains("…"))
}
