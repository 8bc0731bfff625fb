// Going to a residue with g, and listing the keys with ?.
import ./awkward { awkward_protein }
import ./screens { sample_screen }

test "g goes to a pair by its labels, in either order" {
  expect sample_screen(each("g101 137\r", "g137 101\r")).contains("7.104 Å → 23.139 Å")
  expect sample_screen("g116\r").lines().any(line => line.trim() == "LYS 116")
}

test "g and Space take a label whole, with its sign and its insertion code" {
  (typed, marked) = each(
    ("12 -12", "ALA -12, ALA 12"),
    ("12A 12", "ALA 12, ALA 12A"),
    ("1001 25", "ALA 25, ALA 1001"),
    ("45 1020A", "45, ALA 1020A"),
  )
  expect awkward_protein().screen_after("g{typed}\r ").text.contains("\nMarked 2: {marked}\n")
}

test "g refuses a label that isn't there" {
  typed = each("g999\r", "g\r", "g1 2 3\r", "g5 q\r")
  expect sample_screen(typed).contains("labels that are on the map")
  expect sample_screen(typed + "\x1b") == sample_screen("")
}

test "g doesn't settle for a label that's nearly right" {
  screen = awkward_protein().screen_after("g{each("0", "-13", "12D", "46", "1000")}\r")
  expect screen.text.contains("labels that are on the map")
}

test "? lists every key, even on a small screen" {
  screen = sample_screen("?", (80, 24))
  expect keys.help.all(((_, action)) => screen.contains(action))
  expect sample_screen("??") == sample_screen("")
}
