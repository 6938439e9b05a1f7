// The spec's rules, as terms for claims to use. They speak only of the nodes that the caller gave,
// and share no code with what they judge. None of this is compiled.

part proofs/rules

import ./tree { Node, Tree }

// Only claims and proofs use these, in place of the calls. If a `proved require` reached one of
// those, a program that makes the same call couldn't be shown not to panic (slow/importer.sh).
pub const min_int = Int.min_value()
pub const max_int = Int.max_value()

pub spec fn children_of(nodes: [Node], node: Int) -> [Int] {
  range_list(0, nodes.size).filter(id => nodes[id].parent == node)
}

// The node that's some steps up from this one, if the parents lead that far.
pub spec fn ancestor(nodes: [Node], node: Int, steps: Int) -> Int? {
  if not 0 <= node < nodes.size { return none }
  if steps <= 0 { return node }
  ancestor(nodes, try nodes[node].parent, steps - 1)
}

// A node's branch is that node and everything below it.
pub spec fn is_in_branch(nodes: [Node], node: Int, top: Int) -> Bool {
  opaque

  any steps in 0..nodes.size { ancestor(nodes, node, steps) == top }
}

// Some node has no parent, and every node is in its branch.
pub spec fn is_tree(nodes: [Node]) -> Bool {
  any root in 0..nodes.size {
    nodes[root].parent is none and every id in 0..nodes.size { is_in_branch(nodes, id, root) }
  }
}

pub spec fn is_on_cycle(nodes: [Node], node: Int) -> Bool {
  any steps in 1..nodes.size + 1 { ancestor(nodes, node, steps) == node }
}

// Whether all the results together, with any one scratch space, fit in an Int.
pub spec fn total_fits(nodes: [Node]) -> Bool {
  every node in nodes { nodes.sum(each => each.size) + node.scratch <= max_int }
}

// A node can run if it hasn't yet, and all its children have.
pub spec fn can_run(nodes: [Node], done: [Int], node: Int) -> Bool {
  0 <= node < nodes.size and not done.has(node) and every id in 0..nodes.size {
    if nodes[id].parent == node { done.has(id) }
  }
}

pub spec fn is_valid_start(nodes: [Node], order: [Int]) -> Bool {
  every at in 0..order.size { can_run(nodes, order[..at], order[at]) }
}

// Every node runs once, after its children.
pub spec fn is_valid_order(nodes: [Node], order: [Int]) -> Bool {
  is_valid_start(nodes, order) and every id in 0..nodes.size { order.has(id) }
}

// Nothing from outside a branch runs between two of its steps.
pub spec fn is_branch_at_a_time(nodes: [Node], order: [Int]) -> Bool {
  every top in 0..nodes.size {
    every last in 0..order.size {
      every first in 0..last {
        if is_in_branch(nodes, order[first], top) and is_in_branch(nodes, order[last], top) {
          every at in first..last { is_in_branch(nodes, order[at], top) }
        }
      }
    }
  }
}

// How many steps come before a node's.
pub spec fn position(order: [Int], node: Int) -> Int {
  opaque

  claim 0 <= result <= order.size

  order.find(node) else order.size
}

// A result is held from when its node runs until its parent finishes.
pub spec fn is_held(nodes: [Node], done: [Int], node: Int) -> Bool {
  0 <= node < nodes.size
    and done.has(node)
    and not (nodes[node].parent is some(parent) and done.has(parent))
}

pub spec fn held_after(nodes: [Node], done: [Int]) -> Int {
  range_list(0, nodes.size).sum(id => if is_held(nodes, done, id) { nodes[id].size } else { 0 })
}

// Whether none of a node's children is larger than this one, or as large with a lower number.
pub spec fn is_largest_input(nodes: [Node], node: Int, input: Int) -> Bool {
  0 <= input < nodes.size and nodes[input].parent == node and every id in 0..nodes.size {
    if nodes[id].parent == node {
      nodes[id].size < nodes[input].size or (nodes[id].size == nodes[input].size and id >= input)
    }
  }
}

// A marked node overwrites its largest input, if it has any, and an unmarked one overwrites none.
pub spec fn overwritten_by(nodes: [Node], node: Int) -> Int? {
  opaque

  claim if result is some(input) { 0 <= input < nodes.size and nodes[input].parent == node }

  if not (0 <= node < nodes.size and nodes[node].in_place) { return none }
  range_list(0, nodes.size).first_where(id => is_largest_input(nodes, node, id))
}

// The part of a node's result that doesn't fit in the place of an input that it overwrites.
pub spec fn new_room(nodes: [Node], node: Int) -> Int {
  opaque

  claim if 0 <= node < nodes.size { 0 <= result <= nodes[node].size }

  if not 0 <= node < nodes.size { return 0 }
  input = overwritten_by(nodes, node) else return nodes[node].size
  max(nodes[node].size - nodes[input].size, 0)
}

// The memory in use while the step at a position runs.
pub spec fn memory_during(nodes: [Node], order: [Int], at: Int) -> Int {
  id = order.get(at) else return 0
  node = nodes.get(id) else return 0
  held_after(nodes, order[..at]) + new_room(nodes, id) + node.scratch
}

// The memory in use once a node's step has finished.
pub spec fn memory_after(nodes: [Node], order: [Int], node: Int) -> Int {
  held_after(nodes, order[..min(position(order, node) + 1, order.size)])
}

// The most memory that's in use during a branch's steps, among the first few of an order.
spec fn branch_peak(nodes: [Node], order: [Int], top: Int, count: Int) -> Int {
  decreases count

  if not 0 < count <= order.size { return 0 }
  earlier = branch_peak(nodes, order, top, count - 1)
  if not is_in_branch(nodes, order[count - 1], top) { return earlier }
  max(earlier, memory_during(nodes, order, count - 1))
}

// How far memory falls from the peak of a branch's steps to the end of its last.
pub spec fn given_back(nodes: [Node], order: [Int], top: Int) -> Int {
  branch_peak(nodes, order, top, order.size) - memory_after(nodes, order, top)
}

// Of two branches with one parent, the one that gives back more runs first, or if they tie, the one
// with the lower number.
pub spec fn runs_branches_in_turn(nodes: [Node], order: [Int]) -> Bool {
  every high in 0..nodes.size {
    every low in 0..high {
      if nodes[low].parent == nodes[high].parent {
        (position(order, low) < position(order, high))
          == (given_back(nodes, order, low) >= given_back(nodes, order, high))
      }
    }
  }
}

// What a branch gives back, if its own peak counts as no more than a budget.
pub spec fn given_back_within(nodes: [Node], order: [Int], top: Int, budget: Int) -> Int {
  node = nodes.get(top) else return 0
  min(given_back(nodes, order, top), budget - node.size)
}

// The same rule for two branches with one parent, by what they give back within a budget.
pub spec fn runs_branches_in_turn_within(nodes: [Node], order: [Int], budget: Int) -> Bool {
  every high in 0..nodes.size {
    every low in 0..high {
      if nodes[low].parent == nodes[high].parent {
        (position(order, low) < position(order, high))
          == (given_back_within(nodes, order, low, budget)
            >= given_back_within(nodes, order, high, budget))
      }
    }
  }
}

// Whether every valid order has a step that needs at least this much memory.
pub spec fn is_lower_bound(nodes: [Node], bound: Int) -> Bool {
  every order: List<Int> {
    if is_valid_order(nodes, order) {
      any at in 0..order.size { memory_during(nodes, order, at) >= bound }
    }
  }
}

// The same, for just the orders that finish one branch at a time.
pub spec fn is_branch_lower_bound(nodes: [Node], bound: Int) -> Bool {
  every order: List<Int> {
    if is_valid_order(nodes, order) and is_branch_at_a_time(nodes, order) {
      any at in 0..order.size { memory_during(nodes, order, at) >= bound }
    }
  }
}

pub spec fn size_of_children(nodes: [Node], node: Int) -> Int {
  range_list(0, nodes.size).sum(id => if nodes[id].parent == node { nodes[id].size } else { 0 })
}

// What a step holds even if every other result is on disk.
pub spec fn step_need(nodes: [Node], id: Int) -> Int {
  if not 0 <= id < nodes.size { return 0 }
  size_of_children(nodes, id) + new_room(nodes, id) + nodes[id].scratch
}

pub spec fn is_enough(nodes: [Node], budget: Int) -> Bool {
  every id in 0..nodes.size { step_need(nodes, id) <= budget }
}

pub spec fn is_least_budget(nodes: [Node], budget: Int) -> Bool {
  is_enough(nodes, budget) and any id in 0..nodes.size { step_need(nodes, id) == budget }
}

// A node's list of children has just its children, in the order of their numbers.
pub proof fn children_are_listed(nodes: [Node], node: Int) {
  spec children = children_of(nodes, node)
  claim every id in children { 0 <= id < nodes.size and nodes[id].parent == node }
  claim every id in 0..nodes.size {
    if nodes[id].parent == node { children.has(id) }
  }

  claim every j in 0..children.size {
    every i in 0..j { children[i] < children[j] }
  }
}

// Running a node starts holding its result, stops holding its children's, and changes no other.
pub proof fn what_a_step_holds(nodes: [Node], order: [Int], at: Int) {
  require is_valid_start(nodes, order), 0 <= at < order.size
  claim not is_held(nodes, order[..at], order[at]) and is_held(nodes, order[..at + 1], order[at])
  claim every id in 0..nodes.size {
    if nodes[id].parent == order[at] {
      is_held(nodes, order[..at], id) and not is_held(nodes, order[..at + 1], id)
    } else {
      id == order[at] or is_held(nodes, order[..at + 1], id) == is_held(nodes, order[..at], id)
    }
  }
}

pub proof fn held_after_a_step(nodes: [Node], order: [Int], at: Int) {
  require is_valid_start(nodes, order), 0 <= at < order.size
  claim held_after(nodes, order[..at + 1])
    == held_after(nodes, order[..at]) + nodes[order[at]].size - size_of_children(nodes, order[at])

  what_a_step_holds(nodes, order, at)
  sum_differs_at(
    range_list(0, nodes.size),
    order[at],
    id => if is_held(nodes, order[..at + 1], id) { nodes[id].size } else { 0 },
    id => (if is_held(nodes, order[..at], id) { nodes[id].size } else { 0 })
      - (if nodes[id].parent == order[at] { nodes[id].size } else { 0 }),
  )
}
