// Why no order that finishes one branch at a time peaks lower than the planner's.
//
// In any such order, a branch runs on top of results that don't change, and needs at least its
// capped peak above those. In the planner's order it needs no more, unless that's the budget.

part of branches

spec fn are_planned(
  nodes: [Node],
  children: [List<Int>],
  capped_peaks: [Int],
  budget: Int?,
) -> Bool {
  are_children(nodes, children) and capped_peaks.size == nodes.size and every id in 0..nodes.size {
    is_planned(nodes, capped_peaks, children[id], id, capped_peaks[id], budget)
  }
}

// The memory in use if a branch reaches just its capped peak.
spec fn summit(nodes: [Node], capped_peaks: [Int], order: [Int], top: Int) -> Int {
  memory_after(nodes, order, top) + drop_of(nodes, capped_peaks, top)
}

// The results of a node's children, up to the one that runs at a position.
spec fn inputs_by(nodes: [Node], order: [Int], node: Int, at: Int) -> Int {
  range_list(0, nodes.size).sum(id => if nodes[id].parent == node and position(order, id) <= at {
    nodes[id].size
  } else {
    0
  })
}

proof fn branch_at_a_time_is_nested(tree: Tree, order: [Int]) {
  spec nodes = tree.nodes

  require is_valid_order(nodes, order), is_branch_at_a_time(nodes, order)

  claim is_nested(nodes, order)

  positions(nodes, order)
  prove every outer in 0..nodes.size {
    every inner in 0..nodes.size {
      if nodes[outer].parent is some(parent)
          and position(order, outer) < position(order, inner) < position(order, parent) {
        nodes[inner].parent is some(user) and position(order, user) <= position(order, parent)
      }
    }
  } by {
    if nodes[outer].parent is some(parent) {
      branch_by_parent(tree, parent, parent)
      branch_by_parent(tree, inner, parent)
      if nodes[inner].parent is some(user) { top_runs_last(tree, order, user, parent) }
    }
  }
}

// When a child finishes, memory holds what its parent's branch started on, and the inputs so far.
proof fn memory_after_a_child(tree: Tree, order: [Int], child: Int, node: Int) {
  spec nodes = tree.nodes

  require is_valid_order(nodes, order), is_nested(nodes, order)
  require 0 <= child < nodes.size, nodes[child].parent == node

  claim memory_after(nodes, order, child)
    == memory_after(nodes, order, node)
      - nodes[node].size
      + inputs_by(nodes, order, node, position(order, child))

  positions(nodes, order)
  spec early = order[..position(order, child) + 1]
  spec late = order[..position(order, node) + 1]

  // Outside the node's own branch, the same results are held at both times.
  prove every id in 0..nodes.size {
    is_held(nodes, early, id)
      == if nodes[id].parent == node {
        position(order, id) <= position(order, child)
      } else {
        id != node and is_held(nodes, late, id)
      }
  }

  sum_differs_at(
    range_list(0, nodes.size),
    node,
    id => (if is_held(nodes, late, id) { nodes[id].size } else { 0 })
      + (if nodes[id].parent == node and position(order, id) <= position(order, child) {
        nodes[id].size
      } else {
        0
      }),
    id => if is_held(nodes, early, id) { nodes[id].size } else { 0 },
  )
}

proof fn memory_of_own_step(tree: Tree, order: [Int], node: Int) {
  spec nodes = tree.nodes

  require is_valid_order(nodes, order), 0 <= node < nodes.size

  claim memory_during(nodes, order, position(order, node))
    == memory_after(nodes, order, node) - nodes[node].size + step_need(nodes, node)

  held_after_a_step(nodes, order, position(order, node))
}

proof fn only_the_root_is_left(tree: Tree, order: [Int]) {
  spec nodes = tree.nodes

  require is_valid_order(nodes, order)

  claim memory_after(nodes, order, tree.root) == nodes[tree.root].size

  positions(nodes, order)
  root_is_above_all(nodes, order, tree.root, order[order.size - 1])
  size_of_one(nodes, tree.root)
}

// Of the first few in a list, the index of the one that runs last.
spec fn last_to_run(order: [Int], list: [Int], end: Int) -> Int {
  require 0 <= end < list.size
  decreases end
  claim 0 <= result <= end
  claim every i in 0..end + 1 { position(order, list[i]) <= position(order, list[result]) }

  if end == 0 { return 0 }
  other = last_to_run(order, list, end - 1)
  if position(order, list[end]) > position(order, list[other]) { end } else { other }
}

// Say that a child sets its parent's capped peak. Of that child and those listed before it, the
// last to run has all their results under it, and drops at least as far. So it needs as much.
proof fn summit_is_reached(
  tree: Tree,
  children: [List<Int>],
  capped_peaks: [Int],
  order: [Int],
  top: Int,
  budget: Int?,
) {
  spec nodes = tree.nodes

  require are_planned(nodes, children, capped_peaks, budget),
    is_valid_order(nodes, order),
    is_nested(nodes, order)
  require 0 <= top < nodes.size
  decreases position(order, top)

  claim any at in 0..order.size {
    is_in_branch(nodes, order[at], top)
      and memory_during(nodes, order, at) >= summit(nodes, capped_peaks, order, top)
  }

  positions(nodes, order)
  spec list = children[top]
  prove lists_children(nodes, list, top)
    and is_planned(nodes, capped_peaks, list, top, capped_peaks[top], budget)
  if range_list(0, list.size)
        .first_where(at => need(nodes, capped_peaks, list, at) >= capped_peaks[top])
      is some(end) {
    spec child = list[last_to_run(order, list, end)]
    sum_over_listed(list[..end + 1], nodes.size, id => size_at(nodes, id))
    prove size_of(nodes, list[..end + 1]) <= inputs_by(nodes, order, top, position(order, child))
    memory_after_a_child(tree, order, child, top)
    prove summit(nodes, capped_peaks, order, child) >= summit(nodes, capped_peaks, order, top)
    summit_is_reached(tree, children, capped_peaks, order, child, budget)
    prove every id in order {
      if is_in_branch(nodes, id, child) { is_in_branch(nodes, id, top) }
    } by {
      branch_of_child(tree, id, child, top)
    }
  } else {
    memory_of_own_step(tree, order, top)
    branch_by_parent(tree, top, top)
  }
}

// In the planner's order, each branch's summit is at most its parent's.
proof fn summit_is_not_passed(
  tree: Tree,
  children: [List<Int>],
  capped_peaks: [Int],
  order: [Int],
  node: Int,
  top: Int,
  budget: Int?,
) {
  spec nodes = tree.nodes

  require are_planned(nodes, children, capped_peaks, budget),
    is_valid_order(nodes, order),
    is_nested(nodes, order)
  require keeps_sibling_order(children, order), is_in_branch(nodes, node, top)
  require 0 <= top < nodes.size, not is_capped(capped_peaks[top], budget)
  decreases order.size - position(order, node)

  claim memory_during(nodes, order, position(order, node))
    <= summit(nodes, capped_peaks, order, node)
  claim summit(nodes, capped_peaks, order, node) <= summit(nodes, capped_peaks, order, top)
  claim 0 <= node < nodes.size and capped_peaks[node] <= capped_peaks[top]

  positions(nodes, order)
  memory_of_own_step(tree, order, node)
  if node != top and nodes[node].parent is some(parent) {
    summit_is_not_passed(tree, children, capped_peaks, order, parent, top, budget)
    spec list = children[parent]
    prove lists_children(nodes, list, parent)
      and is_planned(nodes, capped_peaks, list, parent, capped_peaks[parent], budget)
    if list.find(node) is some(at) {
      sum_over_listed(list[..at + 1], nodes.size, id => size_at(nodes, id))
      prove every id in 0..nodes.size {
        list[..at + 1].has(id)
          == (nodes[id].parent == parent and position(order, id) <= position(order, node))
      }

      prove size_of(nodes, list[..at + 1]) == inputs_by(nodes, order, parent, position(order, node))

      // The parent's capped peak allows for this branch on top of the earlier ones' results.
      prove need(nodes, capped_peaks, list, at) <= capped_peaks[parent]
    }

    memory_after_a_child(tree, order, node, parent)
  }
}

proof fn no_branch_order_is_better(
  tree: Tree,
  children: [List<Int>],
  capped_peaks: [Int],
  order: [Int],
) {
  spec nodes = tree.nodes

  require are_planned(nodes, children, capped_peaks, none), is_valid_order(nodes, order)
  require is_branch_at_a_time(nodes, order), keeps_sibling_order(children, order)

  claim peaks_lowest(nodes, order)

  positions(nodes, order)
  branch_at_a_time_is_nested(tree, order)
  only_the_root_is_left(tree, order)
  prove every at in 0..order.size {
    memory_during(nodes, order, at) <= capped_peaks[tree.root]
  } by {
    root_is_above_all(nodes, order, tree.root, order[at])
    summit_is_not_passed(tree, children, capped_peaks, order, order[at], tree.root, none)
  }

  prove every other: List<Int> {
    if is_valid_order(nodes, other) and is_branch_at_a_time(nodes, other) {
      any at in 0..other.size { memory_during(nodes, other, at) >= capped_peaks[tree.root] }
    }
  } by {
    only_the_root_is_left(tree, other)
    summit_is_reached(tree, children, capped_peaks, other, tree.root, none)
  }
}

proof fn drop_is_given_back(
  tree: Tree,
  children: [List<Int>],
  capped_peaks: [Int],
  order: [Int],
  top: Int,
  budget: Int?,
) {
  spec nodes = tree.nodes

  require are_planned(nodes, children, capped_peaks, budget),
    is_valid_order(nodes, order),
    is_nested(nodes, order)
  require keeps_sibling_order(children, order), 0 <= top < nodes.size

  claim given_back(nodes, order, top) >= drop_of(nodes, capped_peaks, top)
  claim given_back(nodes, order, top) == drop_of(nodes, capped_peaks, top)
    or is_capped(capped_peaks[top], budget)

  positions(nodes, order)
  summit_is_reached(tree, children, capped_peaks, order, top, budget)
  prove every at in 0..order.size {
    if is_in_branch(nodes, order[at], top) and not is_capped(capped_peaks[top], budget) {
      memory_during(nodes, order, at) <= summit(nodes, capped_peaks, order, top)
    }
  } by {
    summit_is_not_passed(tree, children, capped_peaks, order, order[at], top, budget)
  }

  branch_peak_is_highest(nodes, order, top, order.size)
}

proof fn branches_run_in_turn(
  tree: Tree,
  children: [List<Int>],
  capped_peaks: [Int],
  order: [Int],
  budget: Int?,
) {
  spec nodes = tree.nodes

  require are_planned(nodes, children, capped_peaks, budget), is_valid_order(nodes, order)
  require is_branch_at_a_time(nodes, order), keeps_sibling_order(children, order)

  claim match budget {
    none => runs_branches_in_turn(nodes, order)
    some(limit) => runs_branches_in_turn_within(nodes, order, limit)
  }

  branch_at_a_time_is_nested(tree, order)
  prove every id in 0..nodes.size {
    drop_of(nodes, capped_peaks, id) == match budget {
      none => given_back(nodes, order, id)
      some(limit) => given_back_within(nodes, order, id, limit)
    }
  } by {
    drop_is_given_back(tree, children, capped_peaks, order, id, budget)
  }

  prove every high in 0..nodes.size {
    every low in 0..high {
      if nodes[low].parent == nodes[high].parent {
        (position(order, low) < position(order, high)) == goes_first(nodes, capped_peaks, low, high)
      }
    }
  } by {
    if nodes[low].parent is some(parent) {
      prove lists_children(nodes, children[parent], parent)
      prove is_planned(nodes, capped_peaks, children[parent], parent, capped_peaks[parent], budget)
    }
  }
}
