import random
import ./plain/edges { Edge }
import ./plain/stretch as plain_stretch

fn mended(edges: [Int]) -> List<Int> {
  Stretch { edges, was_high: true, end: 1000 }.edges_without_spikes()
}

test "a lone spike is taken out, and noise is left as it is" {
  expect mended([10, 20, 21, 30]) == [10, 30]
  expect mended([10, 20, 21, 22, 30]) == [10, 21, 30]
  expect mended([10, 11]) == []
  expect mended([10, 11, 20, 21]) == [10, 11, 20, 21]
  expect mended([10, 11, 12, 13]) == [10, 11, 12, 13]
}

test "the same spikes are taken out as by the plain version" (seed: Int) {
  var rng = random.new(seed), at = 0
  odds = [2, 12, 40][rng.below(3)]
  edges = List.filled_by(200, _ => {
    at += if rng.below(odds) == 0 { 1 } else { 3 }
    at
  })

  plain = plain_stretch.Stretch {
    edges: edges.map(edge => Edge { at: edge, is_high: true }),
    end: 1000,
  }

  expect mended(edges) == plain.edges_without_spikes().map(edge => edge.at)
}
