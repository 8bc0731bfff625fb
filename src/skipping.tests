// What's left when some numbers are skipped.
import io
import ./chain { Chain, Label }
import ./comparison { Comparison, Thresholds }
import ./files { fusion, in_line, mmcif_of, numbered, pdb_of, records_of }
import ./main {
  app_loaded_by, made_up, mark_both_ends, run_command, samples, saved, saved_files, saved_rows,
  screen_after,
}
import ./matching
import ./ranges { Ranges }
import ./screens { listed_under }
import ./shapes { bent, straight }
import ./site { Site }
import ./structure

with main

fn ranges_of(text: Str) -> Ranges { Ranges.read(text) else panic("they're valid") }

// Each shape is straight, and lists its numbers in the order given.
fn sites_left(first: Str, second: Str, skipped: Str) -> List<Site> {
  matching.match_by_label(straight_chain(first), straight_chain(second), ranges_of(skipped))
}

// A residue's number decides its position, so nothing moves between two of these.
fn straight_chain(numbers: Str) -> Chain {
  items = ranges_of(numbers).items

  // A thorough run varies the tables' rows, and would ask for billions of residues.
  if items.any(item => i128(item.last) - item.first > 10_000) { panic("the chain is too long") }

  labels = items.flat_map(item => numbered(item.first, item.last))
  positions = labels.map(label => (3.8 * F64(label.number % 10_000), 0.0, 0.0))
  structure.read(mmcif_of(records_of(labels, positions)), :first, none).chain
}

// Lists the stretches of consecutive numbers, with a question mark on those that are missing.
fn axis_left(numbers: Str, skipped: Str) -> Text {
  sites = sites_left(numbers, numbers, skipped)
  positions = List.filled_by(sites.size, at => at)
  positions
    .chunks_by(at => (Int(sites[at].label.number) - at, sites[at].is_matched()))
    .map(stretch => {
      (first, last) = (sites[stretch[0]], sites[stretch[stretch.size - 1]])
      "{first.label}–{last.label}{if first.is_matched() { "" } else { "?" }}"
    })
    .join(" ")
}

test axis_left {
  "1-20", "5-9"                               => "1–4 10–20"
  "1-20,1001-1020", "1001-1020"               => "1–20"
  "1-20,1001-1020", "1-20"                    => "1001–1020"
  "1-20,1001-1020", "21-1000"                 => "1–20 1001–1020"
  "1-20,1001-1020", "21-40"                   => "1–20 41–60? 1001–1020"
  "1-20,1001-1020", "500-600"                 => "1–20 21–40? 1001–1020"
  "1-20,1001-1020", "23-998"                  => "1–20 21–22? 999–1000? 1001–1020"
  "1-9,101-109,201-209", "101-109"            => "1–9 10–29? 201–209"
  "-9--5,5-9", "-3-2"                         => "-9–-5 -4–-4? 3–4? 5–9"
  "1-2,2147483646-2147483647", "3-2147483643" => "1–2 2147483644–2147483645? 2147483646–2147483647"
  "1-20", "11-9223372036854775807"            => "1–10"
}

fn runs_left(first: Str, second: Str, skipped: Str) -> Text {
  thresholds = Thresholds { ..comparison.defaults, min_run: 3 }
  compared = Comparison(sites_left(first, second, skipped), thresholds)
  compared.runs.map(run => compared.range_text(run.span.start, run.span.end - 1)).join(" ")
}

// A run never crosses a skipped residue or a hidden gap, and other skipped numbers don't end one.
test runs_left {
  "1-9", "1-9", "5"                               => "1–4 6–9"
  "1-9", "1-9", "3-7"                             => ""
  "1-4,6-9", "1-4,6-9", "5"                       => "1–4 6–9"
  "-4-4", "-4-4", "0"                             => "-4–-1 1–4"
  "-4--1,1-4", "-4-4", "0"                        => "-4–-1 1–4"
  "-4--1,1-4", "-4--1,1-4", "0"                   => "-4–4"
  "1-4,101-104,5-9", "1-4,101-104,5-9", "101-104" => "1–4 5–9"
  "1-9,101-104", "1-4,101-104,5-9", "101-104"     => "1–4 5–9"
  "1-9", "1-4,101-104,5-9", "101-104"             => "1–9"
  "101-104,1-9", "101-104,1-9", "101-104"         => "1–9"
}

test "a skipped tail is gone from the header, the lists and the tables" {
  screen = screen_after("{samples} --skip 161-177", "w")
  expect screen.contains("153 matched  17 skipped") and screen.contains("Patches: 11,")
  expect listed_under("Rigid runs", screen) == "a  3–43, c  45–79, c  85–118, b  120–160"
  expect listed_under("Hinges", screen) == "118–120 swings 21.0 Å, 43–45 swings 20.3 Å"

  changes = saved_rows("contacts.tsv")
  expect changes.size == 56 and changes.count(row => row.contains("gained")) == 12
  expect saved_rows("residues.tsv").size == 160
}

test "g refuses a skipped label, even after a threshold has changed" {
  typed = each("", "C", "T") + each("g170\r", "g24 170\r")
  screen = screen_after("{samples} --skip 161-177", typed)
  expect screen.contains("labels that are on the map") and screen.contains("17 skipped")
}

test "skipped items may overlap, come in any order, and go past the chain" {
  screen = screen_after("{samples} --skip 170-999,1-44,161-175", "w")
  expect screen.contains("111 matched  61 skipped") and screen.contains("Patches: 5,")
  expect listed_under("Patches", screen).starts_with("21 lost 101–117 × 122–140, ")
  expect listed_under("Rigid runs", screen) == "b  45–79, b  85–118, a  120–160"
}

test "the axes begin and end at a residue that remains" {
  _ = screen_after("{samples} --skip 170-999,1-44,161-175", mark_both_ends + "w")
  marked = saved_rows("residues.tsv").filter(row => row.ends_with("yes"))
  expect marked.map(row => copy row.cut('\t').0) == ["45", "160"]
}

test "the cursor steps over a skipped domain, and a hinge spans it" {
  screen = screen_after("{samples} --skip 120-160", "g24 119\r++++++jw")
  expect screen.contains("129 matched  41 skipped")
  expect screen.contains("\nLEU 24 × ALA 161  29.008 Å → 28.992 Å  no contact\n")
  expect listed_under("Hinges", screen) == "43–45 swings 20.3 Å, 118–165 swings 15.2 Å"
  expect saved_rows("contacts.tsv").size == 36 and saved_rows("residues.tsv").size == 136
}

test "a bend inside a skipped fusion is listed between the residues on each side of it" {
  both = made_up(pdb_of(fusion(straight(60))), pdb_of(fusion(bent(60, 30))))
  screen = screen_after("{both} --skip 1001-1020", "")
  expect screen.contains("40 matched  20 skipped")
  expect listed_under("Rigid runs", screen) == "a  1–20, b  21–40"
  expect listed_under("Hinges", screen) == "20–21 swings 65.6 Å"
}

fn both_straight(labels: [Label]) -> Text {
  file = pdb_of(records_of(labels, straight(labels.size)))
  made_up(file, file)
}

test "the gap before a skipped end goes with it" {
  both = both_straight(numbered(1, 20) + numbered(1001, 1020))
  screen = screen_after("{both} --skip 1001-1020", mark_both_ends + "w")
  expect screen.contains("20 matched  20 skipped") and screen.contains("Marked 2: ALA 1, ALA 20\n")
  expect not screen.cut_text("Marked").0.contains("?")
  expect not saved("map.svg").contains("<polygon")
}

test "a skipped number may be negative, and covers its insertion codes" {
  inserted = ['A', 'B'].map(insertion => Label { number: 12, insertion })
  both = both_straight(numbered(-3, -1) + numbered(1, 12) + inserted)
  screen = screen_after("{both} --skip -3--2,12", mark_both_ends)
  expect screen.contains("12 matched  5 skipped") and screen.contains("Marked 2: ALA -1, ALA 11\n")
}

test "skipping numbers past the chain changes neither the screen nor the tables" {
  screen = screen_after("{samples} --skip 500-600", "wx")
  expect screen_after(samples, "wx") == screen and screen.contains("170 matched  shading")

  (skipping, plain) = (saved_files(1), saved_files(2))
  expect skipping[0] == plain[0] and skipping[2] == plain[2]
}

test "a single residue that remains can be viewed and saved" {
  screen = screen_after("{samples} --skip 1-23,25-177", "jl+n\rbrvsCT w")
  expect screen.contains("1 matched  176 skipped") and saved_rows("contacts.tsv").is_empty()
  expect saved_rows("residues.tsv") == ["24\tLEU\tboth\t\t\t0\t0\tyes"]
}

test "a modified residue stays, even if both its neighbors are skipped" {
  var records = records_of(numbered(1, 20), straight(20))
  records[9] = records[9].modified()
  both = made_up(pdb_of(records), pdb_of(records))
  expect screen_after("{both} --skip 9,11", "g10\r").contains("\nMSE 10\n")
}

test "the caption has the skipped items in the order given, even if they cover nothing" {
  (ranges, words) = each(
    ("161-177", "Skipped 161–177"),
    ("170-999,1-44,161-175", "Skipped 170–999, 1–44, 161–175"),
    ("500-600", "Skipped 500–600"),
    ("-5--1,80", "Skipped -5–-1, 80"),
  )
  _ = screen_after("{samples} --skip {ranges}", "w")
  expect saved("map.svg").contains(">{words}</text>")
}

test "a bad list of ranges is refused, with the option's name" {
  ranges = each("20-10", "5,", "52A", "tail", "", "--5")
  expect run_command("{samples} --skip {ranges}") == 2 and Log.lines[0].contains("--skip")
}

test "--skip is blamed if it leaves no label in common, unless there was none" {
  io.save("other.pdb", pdb_of(in_line(numbered(900, 900))))
  (second, had_one) = each(("open.pdb", true), ("other.pdb", false))
  expect run_command("closed.pdb {second} --skip {each("3-177", "1-999")}") == 1
  expect Log.lines[0].contains("--skip left none") == had_one
}

test "a second --skip adds to the first" {
  screen = screen_after("{samples} --skip 161-177 --skip 1-44", "w")
  expect screen.contains("111 matched  61 skipped")
  expect saved("map.svg").contains(">Skipped 161–177, 1–44</text>")
}

test "a malformed --skip is refused, whether or not it's the last" {
  (one, other) = each(("tail", "1-44"), ("1-44", "tail"), ("", "1-44"), ("1-44", ""))
  Stdin.after(1s, "q")  // in case it starts anyway
  expect run_command("{samples} --skip {one} --skip {other}") == 2
  expect Log.lines[0].contains("--skip")
}

data SkipItem { first: u8, extra: u8, starts_option: Bool }

type SkipItems = List<SkipItem> where it.size <= 5

test "a list of ranges acts the same, however it's split among several --skips" (items: SkipItems) {
  var joined = "--skip=80", split = "--skip=80"
  for SkipItem { first, extra, starts_option } in items {
    item = "{first}-{Int(first) + Int(extra) % 20}"
    joined.add(",{item}")
    split.add(if starts_option { " --skip {item}" } else { ",{item}" })
  }

  apps = [joined, split].map(options => app_loaded_by("{samples} {options}"))
  expect apps[1].skipped == apps[0].skipped and apps[1].compared.sites == apps[0].compared.sites
}
