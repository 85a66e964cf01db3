// Turns a channel's levels into edges, without visiting the samples between them.
import ../stretch { Stretch }

// The recording goes on through this sample, where the channel may be given a level.
pub data Step { sample: Size, is_high: Bool? = none }

pub type Levels {
  // The edges that haven't been dropped.
  edges: List<Int> = [],
  // The level of the last sample, which is none until the channel has been given one.
  is_high: Bool? = none,
  // How many samples there are so far.
  pub readonly end: Size = 0,
}

pub fn Levels.new() -> Levels { Levels {} }

pub fn Levels.add(edit self, step: Step) {
  require step.sample >= @end - 1

  @end = step.sample + 1
  is_high = step.is_high else return

  // The first level holds from sample 0, where there can't be an edge.
  was_high = replace(edit @is_high, is_high) else return
  if is_high == was_high or step.sample == 0 { return }
  if @edges.last() == step.sample { _ = @edges.pop() } else { @edges.push(step.sample) }
}

// Returns the edges of a recording that ends here.
pub fn Levels.stretch(self) -> Stretch {
  Stretch { edges: @edges, was_high: (@is_high == true) != (@edges.size % 2 == 1), end: @end }
}

// Returns the edges that no later step can undo, which leaves out the last sample.
pub fn Levels.settled(self) -> Stretch {
  last = max(@end - 1, 0)
  count = @edges.size - Int(@edges.last() == last)
  Stretch { edges: @edges[..count], was_high: @stretch().was_high, end: last }
}

pub fn Levels.drop_first(edit self, count: Size) {
  require count <= @settled().edges.size

  @edges.remove_range(0, count)
}
