// What's left when some numbers are skipped.
import ./chain { Chain }
import ./comparison { Comparison, Thresholds }
import ./files { mmcif_of, numbered, records_of }
import ./matching { Site }
import ./ranges { Ranges }
import ./structure

fn ranges_of(text: Str) -> Ranges { Ranges.read(text) else panic("they're valid") }

// Each shape is straight, and lists its numbers in the order given.
fn sites_left(first: Str, second: Str, skipped: Str) -> List<Site> {
  matching.match_by_label(straight_chain(first), straight_chain(second), ranges_of(skipped))
}

// A residue's number decides its position, so nothing moves between two of these.
fn straight_chain(numbers: Str) -> Chain {
  items = ranges_of(numbers).items

  // A thorough run varies the tables' rows, and would ask for billions of residues.
  if items.any(item => i128(item.last) - item.first > 10_000) { panic("the chain is too long") }

  labels = items.flat_map(item => numbered(item.first, item.last))
  positions = labels.map(label => (3.8 * F64(label.number % 10_000), 0.0, 0.0))
  structure.read(mmcif_of(records_of(labels, positions)), :first, none).chain
}

// Lists the stretches of consecutive numbers, with a question mark on those that are missing.
fn axis_left(numbers: Str, skipped: Str) -> Text {
  sites = sites_left(numbers, numbers, skipped)
  positions = List.filled_by(sites.size, at => at)
  positions
    .chunks_by(at => (Int(sites[at].label.number) - at, sites[at].is_matched()))
    .map(stretch => {
      (first, last) = (sites[stretch[0]], sites[stretch[stretch.size - 1]])
      "{first.label}–{last.label}{if first.is_matched() { "" } else { "?" }}"
    })
    .join(" ")
}

test axis_left {
  "1-20", "5-9"                               => "1–4 10–20"
  "1-20,1001-1020", "1001-1020"               => "1–20"
  "1-20,1001-1020", "1-20"                    => "1001–1020"
  "1-20,1001-1020", "21-1000"                 => "1–20 1001–1020"
  "1-20,1001-1020", "21-40"                   => "1–20 41–60? 1001–1020"
  "1-20,1001-1020", "500-600"                 => "1–20 21–40? 1001–1020"
  "1-20,1001-1020", "23-998"                  => "1–20 21–22? 999–1000? 1001–1020"
  "1-9,101-109,201-209", "101-109"            => "1–9 10–29? 201–209"
  "-9--5,5-9", "-3-2"                         => "-9–-5 -4–-4? 3–4? 5–9"
  "1-2,2147483646-2147483647", "3-2147483643" => "1–2 2147483644–2147483645? 2147483646–2147483647"
  "1-20", "11-9223372036854775807"            => "1–10"
}

fn runs_left(first: Str, second: Str, skipped: Str) -> Text {
  thresholds = Thresholds { ..comparison.defaults, min_run: 3 }
  compared = Comparison(sites_left(first, second, skipped), thresholds)
  compared.runs.map(run => compared.range_text(run.span.start, run.span.end - 1)).join(" ")
}

// A run never crosses a skipped residue or a hidden gap, and other skipped numbers don't end one.
test runs_left {
  "1-9", "1-9", "5"                               => "1–4 6–9"
  "1-9", "1-9", "3-7"                             => ""
  "1-4,6-9", "1-4,6-9", "5"                       => "1–4 6–9"
  "-4-4", "-4-4", "0"                             => "-4–-1 1–4"
  "-4--1,1-4", "-4-4", "0"                        => "-4–-1 1–4"
  "-4--1,1-4", "-4--1,1-4", "0"                   => "-4–4"
  "1-4,101-104,5-9", "1-4,101-104,5-9", "101-104" => "1–4 5–9"
  "1-9,101-104", "1-4,101-104,5-9", "101-104"     => "1–4 5–9"
  "1-9", "1-4,101-104,5-9", "101-104"             => "1–9"
  "101-104,1-9", "101-104,1-9", "101-104"         => "1–9"
}
