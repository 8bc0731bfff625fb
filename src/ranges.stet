// A list of residue numbers and ranges of them, written as in 1-12,80,-5--1.

// Both ends are included.
pub data Range { first: Int, last: Int }

pub fn Range.text_with(self, dash: Str) -> Text {
  if @first == @last { "{@first}" } else { "{@first}{dash}{@last}" }
}

// The items are in the order given, and may overlap.
pub data Ranges { items: List<Range> = [] }

pub Ranges is Shown {
  fn text(self) -> Text { @items.map(item => item.text_with("-")).join(",") }
}

pub Ranges is FromText {
  misfit = "has to be residue numbers or ranges from low to high, as in 1-12,80"

  fn read(text: Str) -> Ranges? {
    var items = List<Range>()
    for item in text.split(',') { items.push(try parse_range(item)) }
    Ranges { items }
  }
}

fn parse_range(text: Str) -> Range? {
  // A dash at the very start is a minus sign.
  (_, after_dash) = text.trim_prefix("-").cut('-')
  (low, high) = if after_dash is some(rest) {
    (text[..text.size - rest.size - 1], rest)
  } else {
    (text, text)
  }

  (first, last) = (try parse_number(low), try parse_number(high))
  if first <= last { Range { first, last } } else { none }
}

fn parse_number(text: Str) -> Int? {
  if text.starts_with("+") { none } else { text.to_int() }
}

pub fn Ranges.has(self, number: Int) -> Bool {
  claim result == any item in @items { item.first <= number <= item.last }

  @item_with(number) is not none
}

// The lowest number from `start` up to `end`, without `end`, that no item has. It jumps over an
// item at once, since one may have billions.
pub fn Ranges.first_outside(self, start: Int, end: Int) -> Int? {
  claim if result is some(found) { start <= found < end and not @has(found) }
  claim every passed in start..(result else end) { @has(passed) }

  var number = start
  while number < end {
    item = @item_with(number) else return number
    number = min(item.last, end) + 1
  }

  none
}

fn Ranges.item_with(self, number: Int) -> Range? {
  @items.first_where(item => item.first <= number <= item.last)
}
