import ./structure

test "a chain's numbers are listed where they first have an ATOM record in that chain and model" {
  file = """
    HETATM    1  CA AMSE A   2       3.800   0.000   0.000  0.70
    ATOM      2  CA  GLY B   1       0.000   0.000   0.000
    ATOM      3  CA  GLY A   9A     30.000   0.000   0.000
    ATOM      4  CA  GLY A   1       0.000   0.000   0.000
    ATOM      5  CA BMET A   2       3.800   0.000   0.000  0.30
    HETATM    6  CA  MSE A   3       7.600   0.000   0.000
    ATOM      7  CA  GLY A   9      33.800   0.000   0.000
    MODEL        2
    ATOM      1  CA  GLY A   5       0.000   0.000   0.000
    """
  expect structure.read(file, :first, none).chain.listed == [9, 1, 2]
}

fn numbers_in(text: Str) -> List<i32> {
  text.words().map(word => i32(word.to_int() else panic("it's a number")))
}

// Puts the numbers from 1 to 6 in the chain's order.
fn along_chain(first: Str, second: Str) -> Text {
  order = ChainOrder(numbers_in(first), numbers_in(second))
  numbers = numbers_in("1 2 3 4 5 6").sorted_by(number => order.rank_of(number))
  numbers.map(number => "{number}").join(" ")
}

// The first file decides, unless the numbers that both have are simply rising in it.
test along_chain {
  "1 2 5 6 3 4", "1 2 5 6 3 4" => "1 2 5 6 3 4"
  "1 2 5 6 3 4", "1 2 3 4 5 6" => "1 2 5 6 3 4"
  "1 2 3 4 5 6", "1 2 5 6 3 4" => "1 2 5 6 3 4"
  "1 2 5 6 3 4", "3 4 1 2 5 6" => "1 2 5 6 3 4"
  "6 1 2 3 4 5", "1 4 5 2 3"   => "1 4 5 6 2 3"
  "1 2 5 6 3 4", "1 2 3 4"     => "1 2 3 4 5 6"
  "5 3", "5 3"                 => "1 2 5 6 3 4"
  "6 5", ""                    => "1 2 3 4 5 6"
}

type Number = i32 where -3 <= it <= 9

// Lists the shared numbers, and then puts in each of the others, from the lowest up.
fn plain_order(first: [i32], second: [i32], every_number: [i32]) -> List<i32> {
  var order = first.filter(number => second.has(number))
  if order == order.sorted() { order = second.filter(number => first.has(number)) }
  for number in every_number {
    if order.has(number) { continue }
    order.insert(if order.find(number - 1) is some(at) { at + 1 } else { 0 }, number)
  }

  order
}

test "the order is the one that a plain list gives" (one: List<Number>, other: List<Number>) {
  first = Set.of(one.map(number => i32(number))).keys()
  second = Set.of(other.map(number => i32(number))).keys()
  (order, every_number) = (ChainOrder(first, second), List.filled_by(13, at => i32(at - 3)))
  expect every_number.sorted_by(number => order.rank_of(number))
    == plain_order(first, second, every_number)
}
