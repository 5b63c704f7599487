// Gives each node a height, for a flood to run down, and keeps track of the nodes that are waiting
// to pass something on.

// The height of a node that has no way down.
pub const stranded = Int.max_value()

// The nodes that were placed at one height, some of which may have risen since.
data Layer { nodes: List<Int> = [], waiting: List<Int> = [] }

pub type Slope {
  pub readonly heights: List<Int>,
  layers: List<Layer> = [],
  // No node above this height is waiting.
  top: Int = 0,
}
  claim @top == 0 or 0 < @top < @layers.size
  claim every node, height in @heights {
    height == stranded or (0 <= height < @layers.size and @layers[height].nodes.has(node))
  }

  claim every layer in @layers {
    (every node in layer.nodes { 0 <= node < @heights.size })
      and every node in layer.waiting { 0 <= node < @heights.size }
  }

pub fn Slope.new(node_count: Size) -> Slope {
  claim result.heights.size == node_count

  Slope { heights: List.filled(node_count, stranded) }
}

// Puts a node one higher than the node that it can run down to, or at 0 if it's at the bottom.
pub fn Slope.place(edit self, node: Int, below: Int?) {
  proved require 0 <= node < @heights.size
  proved require if below is some(other) { @has_way_down(other) } else { true }
  claim @heights == (old @heights).with_item_at(node, @heights[node]) and @has_way_down(node)
  claim never panics
  claim terminates

  height = if below is some(other) { @heights[other] + 1 } else { 0 }
  @heights[node] = height
  if height == @layers.size { @layers.push(Layer {}) }
  @layers[height].nodes.push(node)
}

pub spec fn Slope.has_way_down(self, node: Int) -> Bool {
  0 <= node < @heights.size and @heights[node] != stranded
}

pub fn Slope.wait(edit self, node: Int) {
  proved require @has_way_down(node)
  claim @heights == old @heights
  claim never panics
  claim terminates

  @layers[@heights[node]].waiting.push(node)
  @top = max(@top, @heights[node])
}

// Takes the highest of the waiting nodes. One at the bottom has nowhere to go, so it's left.
pub fn Slope.take_highest(edit self) -> Int? {
  claim @heights == old @heights
  claim if result is some(node) { 0 <= node < @heights.size }
  claim never panics
  claim terminates

  while @top > 0 {
    if @layers[@top].waiting.pop() is some(node) { return node }
    @top -= 1
  }

  none
}

// Makes sure that a node is higher than one that it could run down to, or else strands it.
pub fn Slope.raise_above(edit self, node: Int, below: Int) {
  proved require @has_way_down(node) and 0 <= below < @heights.size
  claim @heights.size == (old @heights).size
  claim never panics
  claim terminates

  if @heights[below] < @heights[node] { return }
  @strand(node)
  if @heights[below] != stranded { @place(node, below) }
}

// Takes a node off the slope. Every way down passes each lower height, so if it was the last at its
// own, all of the higher nodes are stranded too.
pub fn Slope.strand(edit self, node: Int) {
  proved require @has_way_down(node)
  claim @heights.size == (old @heights).size
  claim never panics
  claim terminates

  height = @heights[node]
  @heights[node] = stranded
  while @layers[height].nodes.last() is some(other) {
    decreases @layers[height].nodes.size

    if @heights[other] == height { return }
    _ = @layers[height].nodes.pop()
  }

  while @layers.size > height {
    for other in @layers[@layers.size - 1].nodes { @heights[other] = stranded }
    _ = @layers.pop()
  }

  @top = min(@top, max(height - 1, 0))
}
