// Slow, plain versions of the rules, written from the spec. They call none of the package's code.

import leastmem { Node, OrderError, Plan }

pub fn children_of(nodes: [Node], node: Int) -> List<Int> {
  List.filled_by(nodes.size, id => id).filter(id => nodes[id].parent == node)
}

// A marked node overwrites its largest input, or the lowest-numbered one if several are as large.
pub fn overwritten_by(nodes: [Node], node: Int) -> Int? {
  if not nodes[node].in_place { return none }
  children_of(nodes, node).sorted_by(id => (-nodes[id].size, id)).first()
}

// How much of a node's result doesn't fit in the place of an input that it overwrites.
pub fn new_room(nodes: [Node], node: Int) -> Int {
  place = overwritten_by(nodes, node).map(id => Int(nodes[id].size)) else 0
  if nodes[node].size <= place { 0 } else { nodes[node].size - place }
}

// Whether an order runs every node once, after its children.
pub fn is_valid(nodes: [Node], order: [Int]) -> Bool {
  if order.sorted() != List.filled_by(nodes.size, id => id) { return false }
  for at, node in order {
    if nodes[node].parent is some(parent) and order[..at].has(parent) { return false }
  }

  true
}

// Lists everything that's wrong with an order, step by step and then by number, and picks the
// first.
pub fn first_fault(nodes: [Node], order: [Int]) -> OrderError? {
  var faults = List<OrderError>()
  for at, node in order {
    if node < 0 or node >= nodes.size { faults.push(:unknown_node(node)) }
    if order[..at].has(node) { faults.push(:repeated(node)) }
    for child in children_of(nodes, node) {
      if not order[..at].has(child) { faults.push(:before_child(node, child)) }
    }
  }

  for node in 0..nodes.size {
    if not order.has(node) { faults.push(:missing(node)) }
  }

  faults.first()
}

// Carries out a plan as a caller would, freeing just what it says to, and checks all its numbers.
pub fn expect_runs_as_reported(nodes: [Node], plan: Plan) {
  expect is_valid(nodes, plan.steps.map(step => step.node))
  var held = Map<Int, Int>(), peak = 0
  for step in plan.steps {
    // The result takes over as much of the overwritten input as it covers.
    if step.overwrites is some(input) {
      edit left = held.get(input) else panic("the overwritten input isn't held")
      left -= min(left, nodes[step.node].size)
    }

    held[step.node] = nodes[step.node].size
    expect step.during == held.values().sum() + nodes[step.node].scratch
    peak = max(peak, step.during)

    expect step.frees == children_of(nodes, step.node)
    expect step.overwrites == overwritten_by(nodes, step.node)
    for freed in step.frees { expect held.swap_remove(freed) is not none }
    expect step.after == held.values().sum()
  }

  expect held.size == 1
  expect plan.peak == peak
}

// Every order of the numbers below count, whether or not it's valid for a tree.
pub fn permutations(count: Int) -> List<List<Int>> {
  if count == 0 { return [[]] }
  permutations(count - 1).flat_map(shorter => {
    List.filled_by(count, at => shorter[..at] + [count - 1] + shorter[at..])
  })
}

// The peak of a valid order, which is worked out afresh for each step.
pub fn peak_of(nodes: [Node], order: [Int]) -> Int {
  var peak = 0
  for at, node in order {
    peak = max(peak, held_after(nodes, order[..at]) + new_room(nodes, node) + nodes[node].scratch)
  }

  peak
}

fn held_after(nodes: [Node], done: [Int]) -> Int {
  done.sum(id => if nodes[id].parent is some(parent) and done.has(parent) {
    0
  } else {
    nodes[id].size
  })
}

// Whether the steps of every branch are next to each other.
pub fn is_branch_at_a_time(nodes: [Node], order: [Int]) -> Bool {
  order.all(top => {
    in_branch = order.map(node => is_in_branch(nodes, node, top))
    in_branch.chunks_by(is_in => is_in).count(run => run[0]) == 1
  })
}

fn is_in_branch(nodes: [Node], node: Int, top: Int) -> Bool {
  node == top or (nodes[node].parent is some(parent) and is_in_branch(nodes, parent, top))
}

// Every order that finishes one branch of `top` at a time.
pub fn branch_orders(nodes: [Node], top: Int) -> List<List<Int>> {
  children = children_of(nodes, top)
  permutations(children.size).flat_map(picks => {
    var orders: List<List<Int>> = [[top]]
    for pick in picks {
      orders =
        branch_orders(nodes, children[pick]).flat_map(first => orders.map(rest => first + rest))
    }

    orders
  })
}

// The lowest peak of any valid order. It finds the cheapest way to reach each set of finished
// nodes, where a set has a bit for each node.
pub fn least_peak(nodes: [Node]) -> Int {
  ids = List.filled_by(nodes.size, id => Int(id))
  children = ids.map(id => children_of(nodes, id))
  rooms = ids.map(id => new_room(nodes, id))
  var peaks = Map.of_pairs([(0, 0)])
  for _ in ids {
    var larger = Map<Int, Int>()
    for set, peak_so_far in peaks {
      done = ids.filter(id => ((set >> id) & 1) == 1)
      held = held_after(nodes, done)
      for id in ids.filter(id => not done.has(id) and children[id].all(child => done.has(child))) {
        peak = max(peak_so_far, held + rooms[id] + nodes[id].scratch)
        edit best = larger.get_or_insert(set | (1 << id), peak)
        best = min(best, peak)
      }
    }

    peaks = larger
  }

  peaks.values()[0]
}

// The lowest peak of any order that finishes one branch of `top` at a time. It sorts nothing, and
// finds the cheapest way to finish each set of children, where a set has a bit for each child.
pub fn least_branch_peak(nodes: [Node], top: Int) -> Int {
  children = children_of(nodes, top)
  needs = children.map(child => least_branch_peak(nodes, child))
  var peaks: List<Int> = [0]
  for set in 1..(1 << children.size) {
    done = List.filled_by(children.size, at => Int(at)).filter(at => ((set >> at) & 1) == 1)
    held = done.sum(at => nodes[children[at]].size)
    choices = done.map(last => {
      max(peaks[set - (1 << last)], held - nodes[children[last]].size + needs[last])
    })

    peaks.push(choices.min() else panic("the set isn't empty"))
  }

  own = children.sum(child => nodes[child].size) + new_room(nodes, top) + nodes[top].scratch
  max(peaks[peaks.size - 1], own)
}

// How far memory falls in a plan, from the peak of a branch's steps to the end of its last.
pub fn given_back(nodes: [Node], plan: Plan, top: Int) -> Int {
  steps = plan.steps.filter(step => is_in_branch(nodes, step.node, top))
  (steps.map(step => step.during).max() else 0) - steps[steps.size - 1].after
}

// What each node's step needs, whatever is on disk.
pub fn step_needs(nodes: [Node]) -> List<Int> {
  List.filled_by(nodes.size, id => {
    children_of(nodes, id).sum(child => nodes[child].size) + new_room(nodes, id) + nodes[id].scratch
  })
}
