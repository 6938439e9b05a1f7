// What follows from the rules, for the other modules' proofs to use.

part of rules

// In a valid order, each node has one position, which comes before its parent's.
pub proof fn positions(nodes: [Node], order: [Int]) {
  require is_valid_order(nodes, order)
  claim order.size == nodes.size
  claim every at, id in order { 0 <= id < nodes.size and position(order, id) == at }
  claim every id in 0..nodes.size {
    position(order, id) < order.size and order[position(order, id)] == id
  }

  claim every id, node in nodes {
    if node.parent is some(parent) and 0 <= parent < nodes.size {
      position(order, id) < position(order, parent)
    }
  }

  pigeonhole_in_range(order, id => id, 0, nodes.size)
  pigeonhole(range_list(0, nodes.size), id => id, order)
}

pub proof fn climbs_add_up(nodes: [Node], node: Int, first: Int, second: Int) {
  require first >= 0, second >= 0
  decreases first
  claim if ancestor(nodes, node, first) is some(middle) {
    0 <= middle < nodes.size
      and ancestor(nodes, node, first + second) == ancestor(nodes, middle, second)
  } else {
    ancestor(nodes, node, first + second) is none
  }

  if first > 0 and 0 <= node < nodes.size and nodes[node].parent is some(parent) {
    climbs_add_up(nodes, parent, first - 1, second)
  }
}

// Each step up is at least one step later in a valid order.
proof fn ancestors_run_later(nodes: [Node], order: [Int], node: Int, steps: Int) {
  require is_valid_order(nodes, order), steps >= 0
  decreases steps
  claim if ancestor(nodes, node, steps) is some(top) {
    0 <= top < nodes.size and position(order, node) + steps <= position(order, top) < nodes.size
  }

  positions(nodes, order)
  if steps > 0 and 0 <= node < nodes.size and nodes[node].parent is some(parent) {
    ancestors_run_later(nodes, order, parent, steps - 1)
  }
}

// A node is in a branch if it's the top, or its parent is in that branch.
pub proof fn branch_by_parent(tree: Tree, node: Int, top: Int) {
  require 0 <= node < tree.nodes.size
  claim is_in_branch(tree.nodes, node, top)
    == (node == top
      or (tree.nodes[node].parent is some(parent) and is_in_branch(tree.nodes, parent, top)))

  climb_by_parent(tree.nodes, tree.bottom_up, node, top)
}

proof fn climb_by_parent(nodes: [Node], order: [Int], node: Int, top: Int) {
  require is_valid_order(nodes, order), 0 <= node < nodes.size
  claim is_in_branch(nodes, node, top)
    == (node == top or (nodes[node].parent is some(parent) and is_in_branch(nodes, parent, top)))

  if nodes[node].parent is some(parent) {
    prove every steps in 0..nodes.size {
      if ancestor(nodes, parent, steps) == top {
        ancestor(nodes, node, steps + 1) == top and steps + 1 < nodes.size
      }
    } by {
      ancestors_run_later(nodes, order, node, steps + 1)
    }
  }
}

// A step holds some of the results and one scratch space, so its memory fits in an Int.
pub proof fn step_fits(tree: Tree, order: [Int], at: Int) {
  require is_valid_start(tree.nodes, order), 0 <= at < order.size
  claim memory_during(tree.nodes, order, at) <= max_int

  spec nodes = tree.nodes
  sizes_by_number(nodes)
}

pub proof fn inputs_fit(tree: Tree, node: Int) {
  claim 0 <= size_of_children(tree.nodes, node) <= max_int

  sizes_by_number(tree.nodes)
}

// A step needs at least as much as its result, even if that takes an input's place.
pub proof fn result_is_covered(nodes: [Node], node: Int) {
  require 0 <= node < nodes.size
  claim nodes[node].size <= size_of_children(nodes, node) + new_room(nodes, node)

  // The overwritten input is one of the children.
  if overwritten_by(nodes, node) is some(input) { size_of_one(nodes, input) }
}

pub proof fn sizes_by_number(nodes: [Node]) {
  claim nodes.sum(node => node.size) == range_list(0, nodes.size).sum(id => nodes[id].size)
}

// A branch's top runs last.
pub proof fn top_runs_last(tree: Tree, order: [Int], node: Int, top: Int) {
  require is_valid_order(tree.nodes, order), is_in_branch(tree.nodes, node, top)
  claim 0 <= node < tree.nodes.size and 0 <= top < tree.nodes.size
  claim position(order, node) <= position(order, top)

  if range_list(0, tree.nodes.size).first_where(steps => ancestor(tree.nodes, node, steps) == top)
      is some(steps) {
    ancestors_run_later(tree.nodes, order, node, steps)
  }
}

// This takes a list and not a Tree, since `Tree.new` needs it before there is one.
pub proof fn root_is_above_all(nodes: [Node], order: [Int], root: Int, node: Int) {
  require is_valid_order(nodes, order), 0 <= node < nodes.size
  require every id, each in nodes {
    if each.parent is some(parent) { 0 <= parent < nodes.size } else { id == root }
  }

  decreases order.size - position(order, node)
  claim is_in_branch(nodes, node, root)

  climb_by_parent(nodes, order, node, root)
  if nodes[node].parent is some(parent) { root_is_above_all(nodes, order, root, parent) }
}

// A child's branch is part of its parent's, without the parent or the other children.
pub proof fn branch_of_child(tree: Tree, node: Int, child: Int, parent: Int) {
  require 0 <= child < tree.nodes.size, tree.nodes[child].parent == parent
  require is_in_branch(tree.nodes, node, child)
  decreases tree.nodes.size - position(tree.bottom_up, node)
  claim 0 <= node < tree.nodes.size and is_in_branch(tree.nodes, node, parent)
  claim node != parent and (node == child or tree.nodes[node].parent != parent)

  positions(tree.nodes, tree.bottom_up)
  top_runs_last(tree, tree.bottom_up, node, child)
  branch_by_parent(tree, node, parent)
  if node != child and tree.nodes[node].parent is some(above) {
    branch_of_child(tree, above, child, parent)
  }
}

// Two branches that share a node are one inside the other.
proof fn branches_nest(tree: Tree, node: Int, a: Int, b: Int) {
  require is_in_branch(tree.nodes, node, a), is_in_branch(tree.nodes, node, b)
  decreases tree.nodes.size - position(tree.bottom_up, node)
  claim is_in_branch(tree.nodes, a, b) or is_in_branch(tree.nodes, b, a)

  positions(tree.nodes, tree.bottom_up)
  if node != a and node != b and tree.nodes[node].parent is some(parent) {
    branches_nest(tree, parent, a, b)
  }
}

// Branches share no node if each one's top runs before the other's parent.
pub proof fn branches_are_apart(tree: Tree, node: Int, a: Int, b: Int) {
  spec order = tree.bottom_up

  require is_in_branch(tree.nodes, node, a),
    0 <= a < tree.nodes.size,
    0 <= b < tree.nodes.size,
    a != b
  require if tree.nodes[a].parent is some(parent) { position(order, b) < position(order, parent) }
  require if tree.nodes[b].parent is some(parent) { position(order, a) < position(order, parent) }

  claim not is_in_branch(tree.nodes, node, b)

  if is_in_branch(tree.nodes, node, b) {
    branches_nest(tree, node, a, b)

    // If a is the lower of the two, its parent is in b's branch too, and so can't run after b.
    if is_in_branch(tree.nodes, a, b) and tree.nodes[a].parent is some(parent) {
      top_runs_last(tree, order, parent, b)
    }
  }
}

// What an Int has room for, beside all the results outside a branch. The planners' amounts for a
// branch stay within this, which is why they don't overflow.
pub spec fn room_for(nodes: [Node], top: Int) -> Int {
  opaque

  claim result <= max_int

  max_int - range_list(0, nodes.size)
    .sum(id => if is_in_branch(nodes, id, top) { 0 } else { nodes[id].size })
}

pub proof fn room_for_a_step(tree: Tree, node: Int) {
  require 0 <= node < tree.nodes.size

  spec nodes = tree.nodes
  spec inputs = size_of_children(nodes, node)
  claim inputs >= 0 and inputs + nodes[node].size + nodes[node].scratch <= room_for(nodes, node)
  claim nodes[node].size <= inputs + new_room(nodes, node) by { result_is_covered(nodes, node) }
  claim every child in 0..nodes.size {
    if nodes[child].parent == node {
      room_for(nodes, child) - nodes[child].size + inputs + nodes[node].size
        <= room_for(nodes, node)
    }
  } by {
    room_for_a_child(tree, child, node)
  }

  sizes_by_number(nodes)
  positions(nodes, tree.bottom_up)
  branch_by_parent(tree, node, node)

  size_of_one(nodes, node)
  sum_le(
    range_list(0, nodes.size),
    id => (if is_in_branch(nodes, id, node) { 0 } else { nodes[id].size })
      + (if nodes[id].parent == node { nodes[id].size } else { 0 })
      + (if id == node { nodes[id].size } else { 0 }),
    id => nodes[id].size,
  )
}

proof fn room_for_a_child(tree: Tree, child: Int, node: Int) {
  require 0 <= child < tree.nodes.size, tree.nodes[child].parent == node

  spec nodes = tree.nodes
  claim room_for(nodes, child)
      - nodes[child].size
      + size_of_children(nodes, node)
      + nodes[node].size
    <= room_for(nodes, node)

  positions(nodes, tree.bottom_up)
  branch_by_parent(tree, node, node)
  prove every id in 0..nodes.size {
    if nodes[id].parent == node { is_in_branch(nodes, id, node) }
  } by {
    branch_by_parent(tree, id, node)
  }

  prove every id in 0..nodes.size {
    if is_in_branch(nodes, id, child) {
      is_in_branch(nodes, id, node) and id != node and (id == child or nodes[id].parent != node)
    }
  } by {
    branch_of_child(tree, id, child, node)
  }

  size_of_one(nodes, node)
  size_of_one(nodes, child)
  unfold room_for(nodes, node)
  unfold room_for(nodes, child)
  sum_le(
    range_list(0, nodes.size),
    id => (if is_in_branch(nodes, id, node) { 0 } else { nodes[id].size })
      + (if nodes[id].parent == node { nodes[id].size } else { 0 })
      + (if id == node { nodes[id].size } else { 0 }),
    id => (if is_in_branch(nodes, id, child) { 0 } else { nodes[id].size })
      + (if id == child { nodes[id].size } else { 0 }),
  )
}

pub proof fn size_of_one(nodes: [Node], node: Int) {
  require 0 <= node < nodes.size
  claim range_list(0, nodes.size).sum(id => if id == node { nodes[id].size } else { 0 })
    == nodes[node].size

  sum_differs_at(
    range_list(0, nodes.size),
    node,
    id => if id == node { nodes[id].size } else { 0 },
    _ => 0,
  )
}

pub proof fn branch_peak_is_highest(nodes: [Node], order: [Int], top: Int, count: Int) {
  require 0 <= count <= order.size
  decreases count

  spec peak = branch_peak(nodes, order, top, count)
  claim every at in 0..count {
    if is_in_branch(nodes, order[at], top) { memory_during(nodes, order, at) <= peak }
  }

  claim peak == 0 or any at in 0..count {
    is_in_branch(nodes, order[at], top) and memory_during(nodes, order, at) == peak
  }

  if count > 0 { branch_peak_is_highest(nodes, order, top, count - 1) }
}
