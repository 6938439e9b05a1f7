// Slow, plain versions of the rules, written from the spec. They call none of the package's code.

import leastmem { Node, Plan }

pub fn children_of(nodes: [Node], node: Int) -> List<Int> {
  List.filled_by(nodes.size, id => id).filter(id => nodes[id].parent == node)
}

// Whether an order runs every node once, after its children.
pub fn is_valid(nodes: [Node], order: [Int]) -> Bool {
  if order.sorted() != List.filled_by(nodes.size, id => id) { return false }
  for at, node in order {
    if nodes[node].parent is some(parent) and order[..at].has(parent) { return false }
  }

  true
}

// Carries out a plan as a caller would, freeing just what it says to, and checks all its numbers.
pub fn expect_runs_as_reported(nodes: [Node], plan: Plan) {
  expect is_valid(nodes, plan.steps.map(step => step.node))
  var held = Map<Int, Int>(), peak = 0
  for step in plan.steps {
    held[step.node] = nodes[step.node].size
    expect step.during == held.values().sum() + nodes[step.node].scratch
    peak = max(peak, step.during)

    expect step.frees == children_of(nodes, step.node)
    for freed in step.frees { expect held.swap_remove(freed) is not none }
    expect step.after == held.values().sum()
  }

  expect held.size == 1
  expect plan.peak == peak
}

// Every order of the numbers below count, whether or not it's valid for a tree.
pub fn permutations(count: Int) -> List<List<Int>> {
  if count == 0 { return [[]] }
  permutations(count - 1).flat_map(shorter => {
    List.filled_by(count, at => shorter[..at] + [count - 1] + shorter[at..])
  })
}
