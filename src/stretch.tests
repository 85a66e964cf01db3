fn mended(edges: [Int]) -> List<Int> {
  Stretch { edges, was_high: true, end: 1000 }.edges_without_spikes()
}

test "a lone spike is taken out, and noise is left as it is" {
  expect mended([10, 20, 21, 30]) == [10, 30]
  expect mended([10, 20, 21, 22, 30]) == [10, 21, 30]
  expect mended([10, 11]) == []
  expect mended([10, 11, 20, 21]) == [10, 11, 20, 21]
  expect mended([10, 11, 12, 13]) == [10, 11, 12, 13]
}
