// Trees for the other tests.

import leastmem { Node }
import random

// Two branches that each swell, shrink, and then end large. Finishing either one leaves 8 held
// during the other's swell, so it's better to get past both swells first.
pub fn hourglasses() -> List<Node> {
  [
    Node { size: 1 },
    Node { size: 8, parent: 0 },
    Node { size: 1, parent: 1 },
    Node { size: 20, parent: 2 },
    Node { size: 8, parent: 0 },
    Node { size: 1, parent: 4 },
    Node { size: 20, parent: 5 },
  ]
}

// README.md's first example. Its branches don't tie, and its peak is 30 one branch at a time, and
// 24 interleaved.
pub fn uneven_hourglasses() -> List<Node> {
  [
    Node { size: 1 },
    Node { size: 8, parent: 0 },
    Node { size: 1, scratch: 3, parent: 1 },
    Node { size: 20, parent: 2 },
    Node { size: 9, parent: 0 },
    Node { size: 1, scratch: 3, parent: 4 },
    Node { size: 18, parent: 5 },
  ]
}

// README.md's budget example. Each leaf needs all or nearly all of the least budget, and within
// that, the order with the lowest peak isn't the one that writes least.
pub fn hungry_leaves() -> List<Node> {
  [
    Node { size: 1 },
    Node { size: 1, scratch: 8, parent: 0 },
    Node { size: 4, parent: 0 },
    Node { size: 3, scratch: 7, parent: 2 },
    Node { size: 3, scratch: 7, parent: 2 },
  ]
}

// Three results, with two parents between them, can be waiting when node 5 needs the room.
pub fn three_waiting() -> List<Node> {
  [
    Node { size: 1 },
    Node { size: 3, parent: 0 },
    Node { size: 2, parent: 0 },
    Node { size: 1, parent: 0 },
    Node { size: 4, parent: 3 },
    Node { size: 1, scratch: 8, parent: 3 },
  ]
}

// The sum (a + b) + (c + d), in which each addition works in place.
pub fn sum_in_place() -> List<Node> {
  parents: List<Int?> = [none, 0, 0, 1, 1, 2, 2]
  marked(parents.map(parent => Node { size: 100, parent }), [0, 1, 2])
}

pub fn marked(nodes: [Node], ids: [Int]) -> List<Node> {
  var changed = copy nodes
  for id in ids { changed[id].in_place = true }
  changed
}

// The seed also picks how deep the tree is and how widely its sizes range, so that some trees are
// full of ties and zeros. The nodes are numbered in no particular order.
pub fn random_nodes(seed: u64, count: Int, has_marks: Bool = false) -> List<Node> {
  var rng = random.new(seed), ids = List.filled_by(count, id => Int(id))
  rng.shuffle(edit ids)
  reach = [2, 3, count][rng.below(3)]
  size_bits = [2, 5, 10][rng.below(3)]
  scratch_bits = [1, 5, 10][rng.below(3)]

  // With a slope, results tend to grow toward the root, and scratch space toward the leaves.
  slope = [0, 2, 20][rng.below(3)]

  var nodes = List.filled(count, Node { size: 0 })
  for at, id in ids {
    nodes[id] = Node {
      size: random_amount(edit rng, size_bits) + rng.below(1 + slope * (count - at)),
      scratch: random_amount(edit rng, scratch_bits) + rng.below(1 + 4 * slope * at),
      parent: if at == 0 { none } else { ids[at - 1 - rng.below(min(at, reach))] },
    }
  }

  // Any node may be marked, even a leaf, or one that's larger than its inputs.
  if has_marks {
    quarters = 1 + rng.below(4)
    for edit node in nodes { node.in_place = rng.below(4) < quarters }
  }

  nodes
}

// Has the calling test run twice, on a random tree with no marks and on the same one with some.
// Each call doubles the runs, so a test that loops over seeds calls random_nodes instead.
pub fn with_and_without_marks(seed: u64, count: Int) -> List<Node> {
  random_nodes(seed, count, has_marks: each(false, true))
}

// The same two trees, in the smallest unit that keeps their total within an Int.
pub fn at_the_limit(seed: u64, count: Int) -> List<Node> {
  nodes = with_and_without_marks(seed, count)
  total = nodes.sum(node => node.size) + (nodes.map(node => node.scratch).max() else 0)
  unit = Int.max_value() / max(total, 1)
  nodes.map(node => Node { ..node, size: node.size * unit, scratch: node.scratch * unit })
}

// Picking the magnitude first makes the steep hills and deep valleys that reward interleaving.
fn random_amount(edit rng: random.Rng, bits: Int) -> Int {
  magnitude = rng.below(bits + 1)
  rng.below(1 << magnitude)
}

pub type SmallCount = Int where 1 <= it <= 8

// Any valid order, picked a step at a time from the nodes that could run.
pub fn random_order(seed: u64, nodes: [Node]) -> List<Int> {
  var rng = random.new(seed), left = List.filled_by(nodes.size, id => Int(id)), order = List<Int>()
  while rng.choice(left.filter(id => not left.any(child => nodes[child].parent == id)))
      is some(next) {
    order.push(next)
    left.retain(id => id != next)
  }

  order
}
