// Why no order that finishes one branch at a time writes less than the planner's.
//
// A node's overflow is how far its children's branches would go over the budget, in their planned
// order and with nothing else held. Any such order writes at least the total of the overflows, and
// the planner's order fits if each overflow is taken from the results of that node's first
// children.

part of branches

// The most that any of the first few branches in a list needs beyond a budget.
spec fn overflow(nodes: [Node], capped_peaks: [Int], list: [Int], budget: Int, count: Int) -> Int {
  decreases count
  claim result >= 0
    and every at in 0..count { need(nodes, capped_peaks, list, at) <= budget + result }
  claim result == 0 or any at in 0..count { need(nodes, capped_peaks, list, at) == budget + result }

  if count <= 0 { return 0 }
  max(
    overflow(nodes, capped_peaks, list, budget, count - 1),
    need(nodes, capped_peaks, list, count - 1) - budget,
  )
}

// Whether a node's capped peak and overflow together are the most that its own step or a child
// needs.
spec fn is_overflow(
  nodes: [Node],
  capped_peaks: [Int],
  list: [Int],
  node: Int,
  budget: Int,
  over: Int,
) -> Bool {
  capped_peak = capped_peaks.get(node) else return false
  (over == 0 or (over > 0 and capped_peak == budget))
    and step_need(nodes, node) <= capped_peak <= budget
    and (every at in 0..list.size { need(nodes, capped_peaks, list, at) <= capped_peak + over })
    and (step_need(nodes, node) == capped_peak + over
      or any at in 0..list.size { need(nodes, capped_peaks, list, at) == capped_peak + over })
}

spec fn are_overflows(
  nodes: [Node],
  children: [List<Int>],
  capped_peaks: [Int],
  budget: Int,
  overs: [Int],
) -> Bool {
  opaque

  are_planned(nodes, children, capped_peaks, budget)
    and overs.size == nodes.size
    and every id in 0..nodes.size {
      is_overflow(nodes, capped_peaks, children[id], id, budget, overs[id])
    }
}

// How much more is written of a branch's results, including its top's, than its overflows.
spec fn surplus(nodes: [Node], amounts: [Int], overs: [Int], top: Int) -> Int {
  opaque

  branch_total(nodes, amounts, top) - branch_total(nodes, overs, top)
}

proof fn surpluses_add_up(tree: Tree, amounts: [Int], overs: [Int], list: [Int], top: Int) {
  spec nodes = tree.nodes

  require 0 <= top < nodes.size, amounts.size == nodes.size, overs.size == nodes.size
  require lists_children(nodes, list, top)

  claim surplus(nodes, amounts, overs, top)
    == amounts[top] - overs[top] + list.sum(child => surplus(nodes, amounts, overs, child))

  branches_add_up(tree, amounts, list, top)
  prove list.sum(child => surplus(nodes, amounts, overs, child))
    == list.sum(child => branch_total(nodes, amounts, child))
      - list.sum(child => branch_total(nodes, overs, child))
}

// What's left in memory of the results of a node's children that run before a position.
spec fn inputs_left(nodes: [Node], order: [Int], amounts: [Int], node: Int, at: Int) -> Int {
  range_list(0, nodes.size).sum(id => if nodes[id].parent == node and position(order, id) < at {
    left_of(nodes, amounts, id)
  } else {
    0
  })
}

// What waits during a child's step is what waits during its parent's, and its earlier siblings.
proof fn left_at_a_child(tree: Tree, order: [Int], amounts: [Int], child: Int, node: Int) {
  spec nodes = tree.nodes

  require is_valid_order(nodes, order), is_nested(nodes, order)
  require 0 <= child < nodes.size, nodes[child].parent == node

  spec at = position(order, child)
  claim left_waiting(nodes, order, amounts, at)
    == left_waiting(nodes, order, amounts, position(order, node))
      + inputs_left(nodes, order, amounts, node, at)

  positions(nodes, order)
  prove every id in 0..nodes.size {
    if nodes[id].parent == node {
      is_waiting(nodes, order, id, at) == (position(order, id) < at)
        and not is_waiting(nodes, order, id, position(order, node))
    } else {
      is_waiting(nodes, order, id, at) == is_waiting(nodes, order, id, position(order, node))
    }
  }
}

// Of a child and those listed before it, the last to run needs at least as much as that child does
// in the plan, but for what's written of its siblings.
proof fn last_child_needs_as_much(
  tree: Tree,
  capped_peaks: [Int],
  order: [Int],
  budget: Int,
  amounts: [Int],
  list: [Int],
  top: Int,
  end: Int,
) {
  spec nodes = tree.nodes

  require is_valid_order(nodes, order),
    are_parts(nodes, amounts),
    0 <= top < nodes.size,
    capped_peaks.size == nodes.size
  require lists_children(nodes, list, top),
    is_planned(nodes, capped_peaks, list, top, capped_peaks[top], budget)
  require 0 <= end < list.size

  spec last = last_to_run(order, list, end)
  spec child = list[last]
  claim inputs_left(nodes, order, amounts, top, position(order, child)) + capped_peaks[child]
    >= need(nodes, capped_peaks, list, end) - total_at(amounts, list)

  spec others = list[..end + 1].without(last)
  prove every id in others {
    0 <= id < nodes.size
      and nodes[id].parent == top
      and position(order, id) < position(order, child)
  } by {
    positions(nodes, order)
  }

  // What's left of those others is among what's left of all the inputs that ran before.
  prove size_of(nodes, others) - total_at(amounts, others)
    == others.sum(id => left_of(nodes, amounts, id))
  prove others.sum(id => left_of(nodes, amounts, id))
      <= inputs_left(nodes, order, amounts, top, position(order, child)) by {
    sum_over_listed(others, nodes.size, id => left_of(nodes, amounts, id))
  }

  sum_without(list[..end + 1], last, id => size_at(nodes, id))
  sum_without(list[..end + 1], last, id => if 0 <= id < amounts.size { amounts[id] } else { 0 })
  prove total_at(amounts, others) <= total_at(amounts, list[..end + 1]) <= total_at(amounts, list)
}

// Below a branch's top, any way of spilling writes the branch's overflows, and also whatever is
// left in memory from outside that doesn't fit beside its capped peak.
proof fn overflows_are_written(
  tree: Tree,
  children: [List<Int>],
  capped_peaks: [Int],
  order: [Int],
  budget: Int,
  overs: [Int],
  amounts: [Int],
  top: Int,
) {
  spec nodes = tree.nodes

  require are_overflows(nodes, children, capped_peaks, budget, overs),
    is_valid_order(nodes, order),
    is_nested(nodes, order)
  require makes_room(nodes, order, budget, amounts), are_parts(nodes, amounts)
  require 0 <= top < nodes.size, capped_peaks.size == nodes.size
  decreases position(order, top)

  spec outside = left_waiting(nodes, order, amounts, position(order, top))
  claim surplus(nodes, amounts, overs, top) - amounts[top]
    >= max(outside + capped_peaks[top] - budget, 0)

  positions(nodes, order)
  prove children.size == nodes.size and overs.size == nodes.size and outside >= 0
  spec list = children[top]
  prove lists_children(nodes, list, top)
    and is_planned(nodes, capped_peaks, list, top, capped_peaks[top], budget)
  prove is_overflow(nodes, capped_peaks, list, top, budget, overs[top])
  prove every child in list { surplus(nodes, amounts, overs, child) >= amounts[child] } by {
    overflows_are_written(tree, children, capped_peaks, order, budget, overs, amounts, child)
  }

  spec spare = list.sum(child => surplus(nodes, amounts, overs, child) - amounts[child])
  prove surplus(nodes, amounts, overs, top) - amounts[top]
      == spare + total_at(amounts, list) - overs[top] by {
    surpluses_add_up(tree, amounts, overs, list, top)
  }

  if range_list(0, list.size)
        .first_where(at => need(nodes, capped_peaks, list, at) == capped_peaks[top] + overs[top])
      is some(end) {
    spec last = list[last_to_run(order, list, end)]
    prove spare >= surplus(nodes, amounts, overs, last) - amounts[last]
    last_child_needs_as_much(tree, capped_peaks, order, budget, amounts, list, top, end)
    left_at_a_child(tree, order, amounts, last, top)
    overflows_are_written(tree, children, capped_peaks, order, budget, overs, amounts, last)
  } else {
    // The top's own step sets its capped peak, and that has to fit beside what's left from outside.
    prove step_need(nodes, top) + outside <= budget
    prove step_need(nodes, top) == capped_peaks[top] + overs[top]
  }
}

// How much of a result is written, if its parent's overflow is taken from the first children.
spec fn share(nodes: [Node], children: [List<Int>], overs: [Int], id: Int) -> Int {
  opaque

  node = nodes.get(id) else return 0
  parent = node.parent else return 0
  list = children.get(parent) else return 0
  over = overs.get(parent) else return 0
  min(max(over - size_of(nodes, list[..position(list, id)]), 0), node.size)
}

spec fn are_shares(nodes: [Node], children: [List<Int>], overs: [Int], amounts: [Int]) -> Bool {
  amounts.size == nodes.size
    and every id in 0..nodes.size { amounts[id] == share(nodes, children, overs, id) }
}

proof fn shares_add_up(
  nodes: [Node],
  children: [List<Int>],
  overs: [Int],
  amounts: [Int],
  top: Int,
  count: Int,
) {
  require 0 <= top < children.size,
    top < overs.size,
    overs[top] >= 0,
    0 <= count <= children[top].size
  require lists_children(nodes, children[top], top), are_shares(nodes, children, overs, amounts)
  decreases count

  spec list = children[top]
  claim total_at(amounts, list[..count]) == min(overs[top], size_of(nodes, list[..count]))

  if count > 0 {
    shares_add_up(nodes, children, overs, amounts, top, count - 1)
  }
}

// With those shares on disk, each branch's capped peak fits beside what's left from outside it.
proof fn shares_leave_room(
  tree: Tree,
  children: [List<Int>],
  capped_peaks: [Int],
  order: [Int],
  budget: Int,
  overs: [Int],
  amounts: [Int],
  node: Int,
) {
  spec nodes = tree.nodes

  require are_overflows(nodes, children, capped_peaks, budget, overs),
    is_valid_order(nodes, order),
    is_nested(nodes, order)
  require keeps_sibling_order(children, order), are_shares(nodes, children, overs, amounts)
  require 0 <= node < nodes.size, capped_peaks.size == nodes.size
  decreases order.size - position(order, node)

  claim step_need(nodes, node)
    <= capped_peaks[node]
    <= budget - left_waiting(nodes, order, amounts, position(order, node))

  prove is_overflow(nodes, capped_peaks, children[node], node, budget, overs[node])
  if nodes[node].parent is some(parent) {
    spec list = children[parent]
    prove lists_children(nodes, list, parent)
      and is_overflow(nodes, capped_peaks, list, parent, budget, overs[parent])
    shares_leave_room(tree, children, capped_peaks, order, budget, overs, amounts, parent)
    left_at_a_child(tree, order, amounts, node, parent)
    if list.find(node) is some(at) {
      prove every id in 0..nodes.size {
        list[..at].has(id)
          == (nodes[id].parent == parent and position(order, id) < position(order, node))
      }

      // What's left of the earlier siblings is their results, less their shares.
      spec left = list[..at].sum(id => left_of(nodes, amounts, id))
      prove left == size_of(nodes, list[..at]) - total_at(amounts, list[..at])
      prove left == inputs_left(nodes, order, amounts, parent, position(order, node)) by {
        sum_over_listed(list[..at], nodes.size, id => left_of(nodes, amounts, id))
      }

      shares_add_up(nodes, children, overs, amounts, parent, at)
      prove need(nodes, capped_peaks, list, at) == size_of(nodes, list[..at]) + capped_peaks[node]
    }
  } else {
    // The root runs last, so nothing waits during its step.
    prove every id in 0..nodes.size { not is_waiting(nodes, order, id, position(order, node)) }
  }
}

proof fn shares_have_no_surplus(
  tree: Tree,
  children: [List<Int>],
  overs: [Int],
  amounts: [Int],
  top: Int,
) {
  spec nodes = tree.nodes

  require are_children(nodes, children), overs.size == nodes.size, every over in overs { over >= 0 }
  require are_shares(nodes, children, overs, amounts), 0 <= top < nodes.size
  decreases position(tree.bottom_up, top)

  claim surplus(nodes, amounts, overs, top) <= amounts[top]

  positions(nodes, tree.bottom_up)
  spec list = children[top]
  prove every child in list { surplus(nodes, amounts, overs, child) <= amounts[child] } by {
    shares_have_no_surplus(tree, children, overs, amounts, child)
  }

  surpluses_add_up(tree, amounts, overs, list, top)
  shares_add_up(nodes, children, overs, amounts, top, list.size)
}

proof fn no_branch_order_writes_less(
  tree: Tree,
  children: [List<Int>],
  capped_peaks: [Int],
  order: [Int],
  budget: Int,
) {
  spec nodes = tree.nodes

  require are_planned(nodes, children, capped_peaks, budget), is_valid_order(nodes, order)
  require is_branch_at_a_time(nodes, order), keeps_sibling_order(children, order)

  claim writes_least(nodes, order, budget)

  spec overs = range_list(0, nodes.size)
    .map(id => overflow(nodes, capped_peaks, children[id], budget, children[id].size))
  prove every id in 0..nodes.size {
    is_overflow(nodes, capped_peaks, children[id], id, budget, overs[id])
  }

  spec shares = range_list(0, nodes.size).map(id => share(nodes, children, overs, id))
  prove are_shares(nodes, children, overs, shares)
    and are_parts(nodes, shares)
    and shares[tree.root] == 0
  branch_at_a_time_is_nested(tree, order)
  prove every at in 0..order.size {
    step_need(nodes, order[at]) + left_waiting(nodes, order, shares, at) <= budget
  } by {
    shares_leave_room(tree, children, capped_peaks, order, budget, overs, shares, order[at])
  }

  root_has_the_total(tree, overs)
  prove shares.sum() <= overs.sum() by {
    shares_have_no_surplus(tree, children, overs, shares, tree.root)
    root_has_the_total(tree, shares)
  }

  prove every other: List<Int> {
    every amounts: List<Int> {
      if is_valid_order(nodes, other)
          and is_branch_at_a_time(nodes, other)
          and makes_room(nodes, other, budget, amounts) {
        overs.sum() <= amounts.sum()
      }
    }
  } by {
    overflows_are_written(tree, children, capped_peaks, other, budget, overs, amounts, tree.root)
    root_has_the_total(tree, amounts)
  }
}
