// What w does, through the whole program.
import io
import ./chain { Label }
import ./drawings { shapes_in }
import ./files { in_line, numbered, pdb_of, records_of }
import ./main { made_up, samples, saved, saved_files, saved_rows, screen_after }
import ./shapes { straight }

with main

test "w saves with the marks, and says where" {
  expect screen_after(samples, " w").lines().last() == "Saved contactmap-out/1"
  expect io.list_names("contactmap-out/1") == ["contacts.tsv", "map.svg", "residues.tsv"]
  expect saved("contacts.tsv").lines().size == 93
  expect saved("map.svg").contains(">LEU 24</text>")
  expect saved("residues.tsv").contains("\n24\tLEU\tboth\ta\t\t0\t4\tyes\n")
}

test "a marked number that neither shape has is named and printed, but has no row" {
  file = pdb_of(in_line(numbered(1, 10) + numbered(13, 22)))
  _ = screen_after(made_up(file, file), "g5 11\r wq")
  names =
    shapes_in(saved("map.svg")).filter(shape => shape.group == "names" and shape.tag.name == "text")
  expect names.map(shape => copy shape.words) == ["ALA 5", "11"]

  rows = saved_rows("residues.tsv")
  expect rows.size == 20 and not rows.any(row => row.starts_with("11\t"))
  expect rows.filter(row => row.ends_with("yes")).map(row => copy row.cut('\t').0) == ["5"]
  expect Stdout.out.ends_with("ALA 5\n11\n")
}

test "a save follows the thresholds, and not how the map is viewed" {
  expect screen_after(samples, " wCwc+vsnbwTw").contains("Saved contactmap-out/4")
  rows = io.read_text("contactmap-out/2/contacts.tsv").lines().map(row => copy row)
  expect rows.size == 110 and rows.count(row => row.contains("gained")) == 51
  expect rows[109].starts_with("18\t")
  expect io.read_text("contactmap-out/2/map.svg").contains("cutoff 8.5 Å")
  expect saved_files(3) == saved_files(1) and saved_files(4) != saved_files(1)
}

test "--out chooses the folder, and what's there is passed over" {
  io.make_folders("figs/1")
  io.save("figs/2", "mine")
  io.make_folders("figs/4")
  expect screen_after("{samples} --out {each("figs", "figs/")}", "ww").contains("Saved figs/5")
  expect io.list_names("figs") == ["1", "2", "3", "4", "5"] and io.exists("figs/3/contacts.tsv")
}

test "nothing is created until a save" {
  saves = each(false, true)
  _ = screen_after("{samples} --out new/figs", if saves { "wq" } else { "q" })
  expect io.exists("new") == saves and io.exists("new/figs/1/contacts.tsv") == saves
}

test "a save that fails says why, and the marks are kept" {
  io.save("notes", "mine")
  quits = each(false, true)
  screen = screen_after("{samples} --out notes", if quits { " wq" } else { " w" })
  if not quits {
    expect screen.lines().last() == "Not saved: notes: it isn't a folder"
  }

  expect Stdout.out.ends_with("LEU 24\nALA 57\n") and io.read_text("notes") == "mine"
}

test "any key clears the notice, even one that does nothing" {
  screen = screen_after(samples, "w" + each("x", "j", "?", "\x1b[B"))
  expect not screen.contains("Saved") and screen.contains("q quit")
}

test "a long folder's name doesn't hide the number" {
  folder = "figures/".repeat(12)
  expect screen_after("{samples} --out {folder}", "w", (80, 24)).contains("figures/1")
}

test "w is listed among the keys, and doesn't save from a dialog" {
  (typed, shown) = each(("?w", "save the figure"), ("gw", "Go to a residue"))
  expect screen_after(samples, typed).contains(shown) and not io.exists("contactmap-out")
}

test "odd labels, a mutation and an odd file name are saved as they're shown" {
  labels =
    numbered(-1, -1) + numbered(1, 1) + [Label { number: 1, insertion: 'A' }] + numbered(2, 2)
  square = [(0.0, 0.0, 0.0), (3.8, 0.0, 0.0), (3.8, 3.8, 0.0), (0.0, 3.8, 0.0)]
  io.save("a&<b>.pdb", pdb_of(records_of(labels, straight(4))))
  io.save("bent.pdb", pdb_of(records_of(labels, square)).replace("ALA A   2", "GLY A   2"))
  expect screen_after("a&<b>.pdb bent.pdb", "w").contains("Saved")

  [changes, figure, residues] = saved_files(1) else panic("there are three files")
  expect changes.lines()[1..] == ["1\tgained\t-1\tALA\t2\tALA/GLY\t11.400\t3.800"]
  expect residues.ends_with("\n2\tALA/GLY\tboth\t\t\t1\t0\tno\n")
  expect figure.contains(">a&amp;&lt;b&gt;.pdb:A → bent.pdb:A<")
}
