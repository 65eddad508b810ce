// Takes the p-values and the rate in ten-thousandths, and returns the p-values that are flagged.
fn flagged(p_values: [Int], rate: Int) -> List<Int> {
  unit = certain / 10_000
  limit = cutoff(p_values.map(p => Probability(p * unit)), rate * unit)
  p_values.filter(p => p * unit <= limit)
}

test "the example in Benjamini and Hochberg's paper has four discoveries" {
  p_values = [1, 4, 19, 95, 201, 278, 298, 344, 459, 3240, 4262, 5719, 6528, 7590, 10_000]
  expect flagged(p_values, 500) == [1, 4, 19, 95]
}

test "a p-value that misses its own threshold is flagged if a later rank meets its" {
  expect flagged([9000, 370, 200, 300], 500) == [370, 200, 300]
}

test "a p-value exactly on its threshold is flagged, and a tie is flagged together" {
  expect flagged([100, 9000, 9000], 300) == [100]
  expect flagged([101, 9000, 9000], 300).is_empty()
  expect flagged([500, 500, 500], 500) == [500, 500, 500]
  expect flagged([501, 501, 501], 500).is_empty()
}

test "with nothing flagged, the cutoff is what a single regression would have to meet" {
  expect cutoff([certain, certain, certain, certain], certain / 20) == certain / 80
}
