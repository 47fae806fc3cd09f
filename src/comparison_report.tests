import ./estimate { Estimate }
import ./example_runs { FewSamples, labels, number_in, run_of }
import ./report { single_run }

type SmallCycles = Int where 0 <= it <= 1500

test "a printed mark follows from the numbers that are printed beside it" (
  numbers: [SmallCycles; 4],
) {
  before = Estimate { cycles: numbers[0], margin: numbers[1] }
  after = Estimate { cycles: numbers[2], margin: numbers[3] }
  cells = difference_cells("f", Difference { before, after })
  (change, margin) = (number_in(cells[3]), number_in(cells[4]))
  expect change == number_in(cells[2]) - number_in(cells[1]) and margin == numbers[1] + numbers[3]
  expect cells.has("SLOWER") == (change > margin) and cells.has("faster") == (-change > margin)
}

// main and b are never sampled in their own code, c is seen in neither run, and d only afterward.
test "a comparison of sampled runs adds their margins, and lists the largest changes first" {
  before = run_of([(0, 0, 0), (1, 1, 500), (2, 1, 0), (1, 2, 500)])
  after = Profile { ..run_of([(0, 0, 0), (1, 1, 500), (4, 1, 500)]), seed: 2 }
  expect text_of(before, after) == """
    before: 1,000,000 cycles, 1,000 samples, answer 0 (--interval 1000 --seed 1)
    after:  1,000,000 cycles, 1,000 samples, answer 0 (--interval 1000 --seed 2)

    cycles        before      after  change  margin
    whole run  1,000,000  1,000,000       0      ±0

    own cycles     before    after    change   margin
    a           1,000,000  500,000  -500,000  ±57,110  faster
    d                   0  500,000  +500,000  ±57,110  SLOWER
    main                0        0         0  ±18,822
    b                   0        0         0  ±18,822

    total cycles     before      after    change   margin
    a             1,000,000    500,000  -500,000  ±57,110  faster
    b               500,000          0  -500,000  ±57,110  faster
    d                     0    500,000  +500,000  ±57,110  SLOWER
    main          1,000,000  1,000,000         0  ±18,822

    """
}

test "every table has a row, and a comparison has its tables if there's any sample" (
  own: [FewSamples; 4],
) {
  before = run_of([(0, 0, own[0]), (1, 1, own[1])])
  after = run_of([(0, 0, own[2]), (2, 1, own[3])])
  compared = text_of(before, after)
  for text in [single_run(before, with_tree: true), compared] {
    for paragraph in text.split_text("\n\n") {
      if paragraph.contains("  margin") { expect paragraph.lines().size > 1 }
    }
  }

  has_samples = own.sum() > 0
  expect compared.contains("\nown cycles ") == has_samples
  expect compared.contains("\ntotal cycles ") == has_samples
  expect compared.contains("Neither run has a sample") == not has_samples
}

test "different answers are pointed out, whichever is larger" {
  (run, answer) = (run_of([(0, 0, 1)]), each(-1, 0, 1))
  expect text_of(run, Profile { ..run, answer }).contains("different answers") == (answer != 0)
}

test "changes are listed by size, whichever their direction" {
  exact = Estimate { cycles: 100, margin: 0 }
  changes: List<(Text, Int)> = [("small", 99), ("down", 50), ("up", 190), ("middle", 120)]
  rows = changes.map(((name, cycles)) => {
    (name, Difference { before: exact, after: Estimate { cycles, margin: 0 } })
  })

  expect labels(difference_table("cycles", rows)) == ["up", "down", "middle", "small"]
}
