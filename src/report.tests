import ./example_runs { labels, run_of }

// estimate.tests works out the margins for 0, 500 and 1,000 of 1,000 samples by hand.
test "in a sampled run every figure has its margin, even for functions that were never seen" {
  expect single_run(run_of([(0, 0, 0), (2, 1, 0), (1, 2, 500), (1, 1, 500)]), with_tree: true)
    == """
      1,000,000 cycles, 1,000 samples, answer 0 (--interval 1000 --seed 1)

      function     own     cycles  margin  samples   total     cycles   margin  samples
      a         100.0%  1,000,000  ±9,411    1,000  100.0%  1,000,000   ±9,411    1,000
      main        0.0%          0  ±9,411        0  100.0%  1,000,000   ±9,411    1,000
      b           0.0%          0  ±9,411        0   50.0%    500,000  ±47,699      500

      Never sampled: 2 functions, at 0 ±9,411 cycles each.

      call tree    own   cycles   margin  samples   total     cycles   margin  samples
      main        0.0%        0   ±9,411        0  100.0%  1,000,000   ±9,411    1,000
        b         0.0%        0   ±9,411        0   50.0%    500,000  ±47,699      500
          a      50.0%  500,000  ±47,699      500   50.0%    500,000  ±47,699      500
        a        50.0%  500,000  ±47,699      500   50.0%    500,000  ±47,699      500

      """
}

test "a function with a single sample is listed, and equal own times go by their totals" {
  text = function_table(run_of([(0, 0, 0), (4, 1, 0), (2, 2, 998), (3, 2, 1), (1, 1, 1)]))
  expect labels(text) == ["b", "a", "c", "main", "d"] and not text.contains("Never sampled")
}

test "the tree shows a chain with exactly 1% of the samples, counting its callees" {
  text = tree_table(run_of([(0, 0, 9701), (1, 1, 100), (2, 1, 1), (3, 2, 99), (4, 1, 99)]))
  expect labels(text) == ["main", "a", "b"]
  expect text.ends_with("\n\nNot shown: 2 chains of calls under 1%.\n")
}

test "1% of the samples isn't rounded down" {
  expect labels(tree_table(run_of([(0, 0, 98), (1, 1, 2), (2, 1, 1)]))) == ["main", "a"]
}

test "a run with a single sample has a table" {
  text = single_run(run_of([(0, 0, 1)]), with_tree: false)
  expect labels(text.cut_text("\n\n").1 else "") == ["main"]
}
