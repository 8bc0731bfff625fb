// These type at the viewer, on the samples.
import ./screens { render, sample_app, sample_screen, walk_to }

test "the arrows move and pan as the letters do" {
  expect sample_screen("++\x1b[B\x1b[C\x1b[1;2B") == sample_screen("++jlJ")
}

test "= zooms in as + does, and N goes back as p does" {
  expect sample_screen("==") == sample_screen("++") and sample_screen("==") != sample_screen("")
  expect sample_screen("N") == sample_screen("p")
  expect sample_screen("N").contains("\nPRO 164 × VAL 169  7.820 Å → 8.891 Å  contact lost\n")
}

test "n visits every patch, and lands on one of its changes" {
  var app = sample_app(), session = ui.Session.new((100, 30)), gained = 0, lost = 0
  for at in 0..app.compared.patches.size {
    screen = render(edit session, edit app).text()
    patch = app.compared.patches[at]
    expect patch.pairs.has(app.view.cursor) and screen.contains("contact {patch.change}")
    expect screen.contains("▸{patch.pairs.size} {patch.change}")
    if patch.change is :gained { gained += patch.pairs.size } else { lost += patch.pairs.size }
    session.send_keys("n")
  }

  // These were counted from the sample files by a separate script.
  expect gained == 46 and lost == 46
}

test "jumps go back, and around the ends of their lists" {
  expect sample_screen(each("np", "pn")) == sample_screen("")
  expect sample_screen("bBb") == sample_screen("b") and sample_screen("rrR") == sample_screen("r")
}

test "Enter zooms to the patch that's nearest to the cursor" {
  screen = sample_screen(walk_to(95, 140) + "\r")
  expect screen.contains("▸21 lost 101–117 × 122–140") and screen.contains("LYS 116 (4)")
}

test "b and r go to a hinge and to a rigid run" {
  expect sample_screen("b").contains("PRO 118 × GLY 120")
  expect sample_screen("bb").contains("▸43–45 swings")
  expect sample_screen("KKKKrr").contains("▸ c  45–79")
}

test "the thresholds can be changed, but not past their limits" {
  expect sample_screen("C").contains("cutoff 8.5 Å")
  expect sample_screen("p" + "c".repeat(20) + "n\r").contains("Patches: 0, cutoff 0.5 Å")
  expect sample_screen("Bttttttbr").contains("Rigid runs: 0, within 0 Å")
  expect sample_screen("T").contains("within 1.25 Å")
}

test "Space marks a pair's residues, and unmarks them" {
  expect sample_screen("b pn ").contains("Marked 4: LEU 24, ALA 57, PRO 118, GLY 120")
  expect not sample_screen("  ").contains("Marked")
}
