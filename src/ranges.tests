fn items_in(text: Str) -> Text {
  ranges = Ranges.read(text) else return "refused"
  ranges.items.map(item => "{item.first} to {item.last}").join(", ")
}

test items_in {
  "1-12,80,1001-1106" => "1 to 12, 80 to 80, 1001 to 1106"
  "9-20,1-10,9-9"     => "9 to 20, 1 to 10, 9 to 9"
  "-5--1,-3,-2-4"     => "-5 to -1, -3 to -3, -2 to 4"
  "170-99999999999"   => "170 to 99999999999"
}

test "an empty or malformed item, or a range that goes backwards, spoils the list" {
  (before, after) = (each("", "1,"), each("", ",1"))
  for item in ",20-10,-1--5,1--5,52A,tail,-,5-,--5,1-2-3,-5---1,+5,1-+5, 5,1.5,1_000,1–5".split(
    ','
  ) {
    expect items_in("{before}{item}{after}") == "refused"
  }
}

test "any text is refused, or reads the same once it's printed" (text: Text) {
  if Ranges.read(text) is some(ranges) { expect Ranges.read("{ranges}") == ranges }
}

test "a range has both its ends, and nothing beyond them" (one: i32, other: i32) {
  (low, high) = (Int(min(one, other)), Int(max(one, other)))
  ranges = Ranges.read("{low}-{high}") else panic("it's valid")
  expect ranges.has(low) and ranges.has(high)
  expect not ranges.has(low - 1) and not ranges.has(high + 1)
}
