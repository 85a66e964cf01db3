// Turns a channel's levels into edges, without visiting the samples between them.
import ../model { is_high_at }
import ../stretch { Stretch }

// The recording goes on through this sample, where the channel may be given a level.
pub data Step { sample: Size, is_high: Bool? = none }

pub type Levels {
  // The edges that haven't been dropped.
  edges: List<Int> = [],
  // The level of the last sample, which is none until the channel has been given one.
  is_high: Bool? = none,
  // How many samples there are so far.
  pub readonly end: Size = 0,
}
  claim every i, edge in @edges {
    0 < edge < @end and every j in 0..i { @edges[j] < edge }
  }
  claim @is_high is not none or @edges.is_empty()

// A sample's level, from the last edge that was dropped on. Each later edge has turned it over.
pub spec fn Levels.is_high_at(self, sample: Int) -> Bool {
  (@is_high == true) != (@edges.count(edge => edge > sample) % 2 == 1)
}

pub fn Levels.new() -> Levels { Levels {} }

pub fn Levels.add(edit self, step: Step) {
  require step.sample >= @end - 1
  claim @end == step.sample + 1

  // A level holds from its sample on, and the first one from sample 0. Nothing else changes.
  claim every at in 0..@end {
    @is_high_at(at)
      == if step.is_high is some(given) and (at == step.sample or (old @is_high) is none) {
        given
      } else {
        (old self).is_high_at(min(at, max(old @end - 1, 0)))
      }
  }

  claim (@is_high is none) == ((old @is_high) is none and step.is_high is none)

  // An edge that has been handed on is never taken back.
  claim (old self).settled().edges.is_prefix_of(@settled().edges)

  @end = step.sample + 1
  is_high = step.is_high else return

  // The first level holds from sample 0, where there can't be an edge.
  was_high = replace(edit @is_high, is_high) else return
  if is_high == was_high or step.sample == 0 { return }
  if @edges.last() == step.sample { _ = @edges.pop() } else { @edges.push(step.sample) }
}

// Returns the edges of a recording that ends here.
pub fn Levels.stretch(self) -> Stretch {
  Stretch { edges: @edges, was_high: (@is_high == true) != (@edges.size % 2 == 1), end: @end }
}

// Returns the edges that no later step can undo, which leaves out the last sample.
pub fn Levels.settled(self) -> Stretch {
  last = max(@end - 1, 0)
  count = @edges.size - Int(@edges.last() == last)
  Stretch { edges: @edges[..count], was_high: @stretch().was_high, end: last }
}

pub fn Levels.drop_first(edit self, count: Size) {
  require count <= @settled().edges.size
  claim @stretch().edges == (old self).stretch().edges[count..] and @end == old @end
  claim @is_high == old @is_high

  @edges.remove_range(0, count)
}

// Rule 11. If packed bits have the same samples, these are just the edges that the model finds in
// them.
pub proof fn Levels.has_the_edges_of(self, wire: [u8]) {
  require @end <= 8 * wire.size
  require every at in (@edges.first() else @end) - 1..@end {
    is_high_at(wire, at) == @is_high_at(at)
  }

  claim @stretch().is_from(wire) and @settled().is_from(wire)

  prove every i in 0..@edges.size {
    every at in @edges[i]..@stretch().position(i + 1) {
      @edges.count(edge => edge > at) == @edges.size - i - 1
    }
  } by {
    later_edges(@edges, i + 1, at)
  }

  prove every i in 0..@edges.size {
    @edges.count(edge => edge > @edges[i] - 1) == @edges.size - i
  } by {
    later_edges(@edges, i, @edges[i] - 1)
  }
}

proof fn later_edges(edges: [Int], first: Int, sample: Int) {
  require 0 <= first <= edges.size, every i, edge in edges { (edge > sample) == (i >= first) }
  decreases edges.size

  claim edges.count(edge => edge > sample) == edges.size - first

  if edges.size > 0 {
    later_edges(edges[..edges.size - 1], min(first, edges.size - 1), sample)
  }
}
