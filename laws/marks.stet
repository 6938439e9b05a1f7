// The harm that marking a node as working in place must never do.

import ../leastmem { Node, Plan, Tree, best_plan, least_budget }
import ../src/rules {
  children_are_listed, children_of, held_after_a_step, is_largest_input, is_valid_order,
  memory_during, new_room, overwritten_by, result_is_covered, step_need,
}

// Whether two lists differ only in that the second may have more marks.
spec fn has_more_marks(nodes: [Node], marked: [Node]) -> Bool {
  marked.size == nodes.size and every id, node in nodes {
    marked[id].size == node.size
      and marked[id].scratch == node.scratch
      and marked[id].parent == node.parent
      and (marked[id].in_place or not node.in_place)
  }
}

pub proof fn marks_never_raise_the_lowest_peak(tree: Tree, marked: Tree) {
  require has_more_marks(tree.nodes, marked.nodes)
  claim if best_plan(tree) returns before and best_plan(marked) returns after {
    after.peak <= before.peak
  }

  // The order that was best is still valid, and none of its steps needs more.
  if best_plan(tree) returns before {
    marks_never_raise_a_step(tree.nodes, marked.nodes, before.steps.map(step => step.node))
  }
}

pub proof fn marks_never_raise_the_least_budget(tree: Tree, marked: Tree) {
  require has_more_marks(tree.nodes, marked.nodes)
  claim if least_budget(tree) returns before and least_budget(marked) returns after {
    after <= before
  }

  prove every id in 0..tree.nodes.size {
    step_need(marked.nodes, id) <= step_need(tree.nodes, id)
  } by {
    marks_never_raise_a_need(tree.nodes, marked.nodes, id)
  }
}

// Only a marked node's step overwrites anything, and it always does if it has an input. It picks
// the largest of those that it frees, so no later step needs what it destroys.
pub proof fn only_a_spent_input_is_overwritten(tree: Tree, node: Int) {
  spec nodes = tree.nodes

  require 0 <= node < nodes.size

  spec inputs = children_of(nodes, node)
  claim (overwritten_by(nodes, node) is not none) == (nodes[node].in_place and inputs.size > 0)
  claim if overwritten_by(nodes, node) is some(input) {
    inputs.has(input) and every id in inputs {
      nodes[id].size <= nodes[input].size and (id >= input or nodes[id].size < nodes[input].size)
    }
  }

  children_are_listed(nodes, node)
  if inputs.size > 0 {
    prove is_largest_input(nodes, node, inputs[first_largest(nodes, inputs)])
  }
}

// A step is never counted short. Beside its scratch space, it has room for all that was held before
// it, and for the rest of its result once that has filled the input that it overwrites.
pub proof fn every_result_has_room(tree: Tree, plan: Plan, at: Int) {
  spec nodes = tree.nodes

  require plan.is_sound(nodes), 0 <= at < plan.steps.size

  spec step = plan.steps[at]
  spec before = if at == 0 { 0 } else { plan.steps[at - 1].after }
  claim nodes.get(step.node) is some(node)
    and step.after + node.scratch <= step.during
    and step.during - before - node.scratch
      == if step.overwrites is some(input) {
        max(node.size - nodes[input].size, 0)
      } else {
        node.size
      }

  held_after_a_step(nodes, plan.steps.map(each => each.node), at)
  result_is_covered(nodes, step.node)
}

// The rest are the lemmas that those laws use.

// Of a list of nodes, the index of the first whose result is as large as any.
spec fn first_largest(nodes: [Node], ids: [Int]) -> Int {
  require ids.size > 0, every id in ids { 0 <= id < nodes.size }
  decreases ids.size
  claim 0 <= result < ids.size
  claim every at, id in ids {
    nodes[id].size < nodes[ids[result]].size
      or (nodes[id].size == nodes[ids[result]].size and at >= result)
  }

  last = ids.size - 1
  if last == 0 { return 0 }
  other = first_largest(nodes, ids[..last])
  if nodes[ids[last]].size > nodes[ids[other]].size { last } else { other }
}

proof fn marks_never_raise_a_need(nodes: [Node], marked: [Node], node: Int) {
  require has_more_marks(nodes, marked), 0 <= node < nodes.size
  claim new_room(marked, node) <= new_room(nodes, node)
  claim step_need(marked, node) <= step_need(nodes, node)

  // A node that was already marked overwrites the same input as before.
  prove every id in 0..nodes.size {
    is_largest_input(marked, node, id) == is_largest_input(nodes, node, id)
  }
}

proof fn marks_never_raise_a_step(nodes: [Node], marked: [Node], order: [Int]) {
  require has_more_marks(nodes, marked), is_valid_order(nodes, order)
  claim is_valid_order(marked, order)
  claim every at in 0..order.size {
    memory_during(marked, order, at) <= memory_during(nodes, order, at)
  } by {
    marks_never_raise_a_need(nodes, marked, order[at])
  }
}
