import ./estimate { Estimate }

fn number_in(cell: Str) -> Int {
  cell.replace(",", "").trim_prefix("±").to_int() else panic("'{cell}' isn't a number")
}

type SmallCycles = Int where 0 <= it <= 1500

test "a printed mark follows from the numbers that are printed beside it" (
  numbers: [SmallCycles; 4],
) {
  before = Estimate { cycles: numbers[0], margin: numbers[1] }
  after = Estimate { cycles: numbers[2], margin: numbers[3] }
  cells = difference_cells("f", Difference { before, after })
  (change, margin) = (number_in(cells[3]), number_in(cells[4]))
  expect change == number_in(cells[2]) - number_in(cells[1]) and margin == numbers[1] + numbers[3]
  expect cells.has("SLOWER") == (change > margin) and cells.has("faster") == (-change > margin)
}
