// Finds the nearest of some points, with a tree of boxes. A search skips each box that's farther
// away than the best point so far, so it's quick even if no point is close.

pub type Point = [F64; 3]

// A box with more points than this is cut in two.
const leaf_size = 16

type Entry { point: Point, index: Int }

// The smallest box around a range of the entries. `halves` has the numbers of two smaller nodes.
type Node { low: Point, high: Point, start: Int, end: Int, halves: (Int, Int)? = none }

// The root is the last node.
pub type Tree { entries: List<Entry>, nodes: List<Node> }

type Best { index: Int, squared: F64 }

// The points have to be finite F32s, widened.
pub fn Tree.new(points: [Point]) -> Tree {
  require not points.is_empty()

  entries = List.filled_by(points.size, index => Entry { point: points[index], index })
  var tree = Tree { entries, nodes: [] }
  _ = tree.add_node(0, points.size)
  tree
}

// Returns the index of the nearest point.
pub fn Tree.nearest(self, point: Point) -> Int {
  var best = Best { index: 0, squared: F64.infinity() }
  @search(@nodes[@nodes.size - 1], point, edit best)
  best.index
}

fn Tree.add_node(edit self, start: Int, end: Int) -> Int {
  decreases end - start

  var node = Node { low: @entries[start].point, high: @entries[start].point, start, end }
  for entry in @entries[start..end] {
    for axis in 0..3 {
      node.low[axis] = min(node.low[axis], entry.point[axis])
      node.high[axis] = max(node.high[axis], entry.point[axis])
    }
  }

  if end - start > leaf_size {
    cut = start + node.cut_in_two(edit @entries[start..end])

    // One half is empty if the points are all the same.
    // allow(deep-input): Each cut halves a side, and an F32 can be halved under 300 times.
    if start < cut < end { node.halves = (@add_node(start, cut), @add_node(cut, end)) }
  }

  @nodes.push(node)
  @nodes.size - 1
}

// Puts the entries that are below the middle of the box's longest side first, and counts them.
fn Node.cut_in_two(self, edit entries: [Entry]) -> Int {
  var axis = 0, below = 0
  for other in 1..3 {
    if @high[other] - @low[other] > @high[axis] - @low[axis] { axis = other }
  }

  middle = (@low[axis] + @high[axis]) / 2.0
  for index in 0..entries.size {
    if entries[index].point[axis] < middle {
      entries.swap(index, below)
      below += 1
    }
  }

  below
}

fn Tree.search(self, node: Node, point: Point, edit best: Best) {
  (first, second) = node.halves else {
    for entry in @entries[node.start..node.end] {
      squared = squared_distance(entry.point, point)
      if squared < best.squared { best = Best { index: entry.index, squared } }
    }

    return
  }

  var near = (first, @nodes[first].squared_gap(point))
  var far = (second, @nodes[second].squared_gap(point))
  if far.1 < near.1 { swap(edit near, edit far) }
  for (half, squared) in [near, far] {
    // allow(may-not-terminate): This only goes down the tree that `add_node` built.
    if squared < best.squared { @search(@nodes[half], point, edit best) }
  }
}

// No point in the box is nearer than this.
fn Node.squared_gap(self, point: Point) -> F64 {
  var inside = point
  for axis in 0..3 {
    inside[axis] = min(max(point[axis], @low[axis]), @high[axis])
  }

  squared_distance(inside, point)
}

pub fn squared_distance(a: Point, b: Point) -> F64 {
  (x, y, z) = (a[0] - b[0], a[1] - b[1], a[2] - b[2])
  x * x + y * y + z * z
}
