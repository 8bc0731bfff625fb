// The cursor's line.
import ./screens { sample_screen, walk_to }

test "the cursor reads off labels and distances, past the missing stretches" {
  expect sample_screen(walk_to(101, 137))
    .contains("ALA 101 × GLU 137  7.104 Å → 23.139 Å  contact lost")
  expect sample_screen(walk_to(78, 82)).contains("→ missing  not compared")
}
