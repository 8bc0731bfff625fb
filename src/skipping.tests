// What's left when some numbers are skipped.
import ./chain { Chain, Label }
import ./files { numbered, pdb_of, records_of }
import ./matching { Site }
import ./ranges { Ranges }
import ./shapes { straight }
import ./structure

fn ranges_of(text: Str) -> Ranges { Ranges.read(text) else panic("they're valid") }

// Both shapes are straight, and list `numbers` in that order.
fn sites_left(numbers: Str, skipped: Str) -> List<Site> {
  both = straight_chain(numbers)
  matching.match_by_label(both, both, ranges_of(skipped))
}

fn straight_chain(numbers: Str) -> Chain {
  labels = ranges_of(numbers).items.flat_map(item => numbered(item.first, item.last))
  structure.read(files.mmcif_of(records_of(labels, straight(labels.size))), :first, none).chain
}

// Lists the stretches of consecutive numbers, with a question mark on those that are missing.
fn axis_left(numbers: Str, skipped: Str) -> Text {
  sites = sites_left(numbers, skipped)
  positions = List.filled_by(sites.size, at => at)
  positions
    .chunks_by(at => (Int(sites[at].label.number) - at, sites[at].is_matched()))
    .map(stretch => {
      (first, last) = (sites[stretch[0]], sites[stretch[stretch.size - 1]])
      "{first.label}–{last.label}{if first.is_matched() { "" } else { "?" }}"
    })
    .join(" ")
}

test axis_left {
  "1-20", "5-9"                               => "1–4 10–20"
  "1-20,1001-1020", "1001-1020"               => "1–20"
  "1-20,1001-1020", "1-20"                    => "1001–1020"
  "1-20,1001-1020", "21-1000"                 => "1–20 1001–1020"
  "1-20,1001-1020", "21-40"                   => "1–20 41–60? 1001–1020"
  "1-20,1001-1020", "500-600"                 => "1–20 21–40? 1001–1020"
  "1-20,1001-1020", "23-998"                  => "1–20 21–22? 999–1000? 1001–1020"
  "1-9,101-109,201-209", "101-109"            => "1–9 10–29? 201–209"
  "-9--5,5-9", "-3-2"                         => "-9–-5 -4–-4? 3–4? 5–9"
  "1-2,2147483646-2147483647", "3-2147483643" => "1–2 2147483644–2147483645? 2147483646–2147483647"
  "1-20", "11-9223372036854775807"            => "1–10"
}
