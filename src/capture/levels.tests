// A step is this many samples after the one before, so that several often fall on one.
type Distance = Int where 0 <= it <= 2
data Move { distance: Distance, is_high: Bool?, drops_edges: Bool }

test "the edges are those of a plain list of samples" (moves: List<Move>) {
  first_level = moves.filter_map(move => move.is_high).first() else false
  var levels = Levels(), samples = List<Bool>(), dropped = List<Int>(), sample = 0
  for move in moves {
    sample += move.distance
    samples.grow_to(sample + 1, samples.last() else first_level)
    if move.is_high is some(is_high) { samples[sample] = is_high }

    levels.add(Step { sample, is_high: move.is_high })
    if move.drops_edges {
      dropped.extend(levels.settled().edges)
      levels.drop_first(levels.settled().edges.size)
    }
  }

  var edges = List<Int>()
  for at in 1..samples.size {
    if samples[at] != samples[at - 1] { edges.push(at) }
  }

  rest = levels.stretch()
  expect dropped + rest.edges == edges and rest.end == samples.size
  expect samples.is_empty() or rest.was_high == samples[dropped.last() else 0]
}
