// Chooses the labels along the map's axes, so that a gap in the numbering shows.
import ./chain { Label, precedes }
import ./ranges { Ranges }

// Numbers that neither shape has get sites too, so that a gap shows on the map. Only this many of
// them do, since a fused protein's numbers may jump by thousands.
const widest_gap = 20

// Puts the labels in order, once each, and fills the gaps between them with numbers that aren't
// skipped.
pub fn axis(given: [Label], skipped: Ranges) -> List<Label> {
  proved require every label in given { not skipped.has(label.number) }
  claim every label in given { result.has(label) }
  claim every label in result { not skipped.has(label.number) }
  claim result.is_empty() or (given.has(result[0]) and given.has(result[result.size - 1]))
  claim is_ascending(result) and shows_gaps(result, given, skipped)

  var labels = List<Label>()
  sorted = given.sorted()
  for at, label in sorted {
    invariant labels.last() == sorted[..at].last()

    if labels.last() is some(previous) {
      if previous == label { continue }
      labels += gap_between(previous.number, label.number, skipped)
      if label_before_insertion(label) is some(missing) and previous < missing {
        labels.push(missing)
      }
    }

    labels.push(label)
  }

  labels
}

fn gap_between(previous: i32, next: i32, skipped: Ranges) -> List<Label> {
  claim is_ascending(result)
  claim every label in result {
    previous < label.number < next and label.insertion == ' ' and not skipped.has(label.number)
  }

  claim every at in 1..result.size {
    hides_no_number(result[at - 1].number, result[at].number, skipped)
  }

  claim hides_no_number(previous, result.first()?.number else next, skipped)

  var gap = List<Label>(), number = Int(previous)
  for tried in 0..widest_gap {
    invariant previous <= number and every label in gap { label.number <= number }
    invariant if gap.is_empty() { tried == 0 or (tried == 1 and number == 0) }
    invariant hides_no_number(gap.last()?.number else previous, number + 1, skipped)
    invariant if gap.first() is some(start) { hides_no_number(previous, start.number, skipped) }

    number = skipped.first_outside(number + 1, next) else break

    // Most files go straight from -1 to 1.
    if number != 0 { gap.push(Label { number: i32(number) }) }
  }

  gap
}

// Returns 52B for 52C, 52 for 52A, and none for a label with no insertion code.
fn label_before_insertion(label: Label) -> Label? {
  match label.insertion {
    'A' | 'a' => Label { number: label.number }
    'B'..='Z' | 'b'..='z' => Label { ..label, insertion: Char(u8(Int(label.insertion) - 1)) }
    else => none
  }
}

// The order is strict, so no label comes twice.
spec fn is_ascending(labels: [Label]) -> Bool {
  every later in 0..labels.size {
    every earlier in 0..later { precedes(labels[earlier], labels[later]) }
  }
}

spec fn shows_gaps(labels: [Label], given: [Label], skipped: Ranges) -> Bool {
  every at in 1..labels.size {
    (label, next) = (labels[at - 1], labels[at])
    (not given.has(label) or hides_no_number(label.number, next.number, skipped))
      and (not given.has(next) or hides_no_code(label, next))
  }
}

pub spec fn hides_no_number(number: Int, next: Int, skipped: Ranges) -> Bool {
  every passed in number + 1..next { passed == 0 or skipped.has(passed) }
}

// Insertions begin at A, right after their plain number, and go on through the alphabet.
pub spec fn hides_no_code(label: Label, next: Label) -> Bool {
  match next.insertion {
    'A' | 'a' => label.number == next.number
    'B'..='Z' | 'b'..='z' =>
      label.number == next.number and Int(label.insertion) + 1 == Int(next.insertion)
    else => true
  }
}
