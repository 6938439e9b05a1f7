// The lemmas that the laws for marks use.

part of proved

// Of a list of nodes, the index of the first whose result is as large as any.
spec fn first_largest(nodes: [Node], ids: [Int]) -> Int {
  require ids.size > 0, every id in ids { 0 <= id < nodes.size }
  decreases ids.size
  claim 0 <= result < ids.size
  claim every at, id in ids {
    nodes[id].size < nodes[ids[result]].size
      or (nodes[id].size == nodes[ids[result]].size and at >= result)
  }

  last = ids.size - 1
  if last == 0 { return 0 }
  other = first_largest(nodes, ids[..last])
  if nodes[ids[last]].size > nodes[ids[other]].size { last } else { other }
}

proof fn marks_never_raise_a_need(nodes: [Node], marked: [Node], node: Int) {
  require has_more_marks(nodes, marked), 0 <= node < nodes.size
  claim new_room(marked, node) <= new_room(nodes, node)
  claim step_need(marked, node) <= step_need(nodes, node)

  // A node that was already marked overwrites the same input as before.
  prove every id in 0..nodes.size {
    is_largest_input(marked, node, id) == is_largest_input(nodes, node, id)
  }
}

proof fn marks_never_raise_a_step(nodes: [Node], marked: [Node], order: [Int]) {
  require has_more_marks(nodes, marked), is_valid_order(nodes, order)
  claim is_valid_order(marked, order)
  claim every at in 0..order.size {
    memory_during(marked, order, at) <= memory_during(nodes, order, at)
  } by {
    marks_never_raise_a_need(nodes, marked, order[at])
  }
}
