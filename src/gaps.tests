fn listed(labels: [Label]) -> Text { labels.map(label => "{label}").join(" ") }

fn whole_axis(given: [Label]) -> List<Label> { axis(given, Ranges {}) }

test "insertions follow their number, and no residue 0 is made up" {
  given = [
    Label { number: 2 },
    Label { number: 1, insertion: 'A' },
    Label { number: -1 },
    Label { number: 1 },
  ]
  expect listed(whole_axis(given)) == "-1 1 1A 2"
}

fn axis_between(number: i32, insertion: Char, next: i32, next_insertion: Char) -> Text {
  listed(whole_axis([
    Label { number, insertion },
    Label { number: next, insertion: next_insertion },
  ]))
}

// Insertion codes that are passed over leave one missing site.
test axis_between {
  52, 'A', 52, 'B' => "52A 52B"
  52, 'A', 52, 'E' => "52A 52D 52E"
  52, ' ', 52, 'a' => "52 52a"
  52, ' ', 52, 'b' => "52 52a 52b"
  50, ' ', 52, 'A' => "50 51 52 52A"
  52, 'C', 53, ' ' => "52C 53"
}

test "a huge jump in the numbers takes little room" {
  expect whole_axis([Label { number: 1 }, Label { number: 2_147_483_647 }]).size == 22
}

test "a gap has a site for each of its first 20 numbers" {
  (next, last_filled) = each((21, 20), (22, 21), (23, 21))
  numbers =
    whole_axis([Label { number: 1 }, Label { number: i32(next) }]).map(label => Int(label.number))
  expect numbers == List.filled_by(last_filled, at => at + 1) + [next]
}

test "every label is on the axis once, in order" (given: List<Label>) {
  labels = whole_axis(given)
  expect labels.is_sorted() and Set.of(labels).size == labels.size
  expect given.all(label => labels.has(label))
}
