// Finds the best order that finishes one branch at a time (Liu, 1986).

part proofs/best_branches
part proofs/branch_totals
part proofs/branch_writes
part proofs/capped_peaks
part proofs/postorder

import ./rules {
  branch_by_parent, branch_of_child, branch_peak_is_highest, branches_are_apart,
  children_are_listed, given_back, given_back_within, held_after_a_step, is_branch_at_a_time,
  is_branch_lower_bound, is_enough, is_held, is_in_branch, is_valid_order, memory_after,
  memory_during, position, positions, room_for, room_for_a_step, root_is_above_all,
  runs_branches_in_turn, runs_branches_in_turn_within, size_of_children, size_of_one, step_need,
  top_runs_last,
}
import ./spill_rules {
  are_parts, is_branch_write_bound, is_waiting, left_of, left_waiting, makes_room, total_at,
}
import ./tree { Node, Tree }

// Returns the order that writes least within a budget, or with no budget, the one that peaks
// lowest.
pub fn best_order(tree: Tree, budget: Int?) -> List<Int> {
  spec nodes = tree.nodes

  proved require if budget is some(limit) { is_enough(nodes, limit) }
  claim is_valid_order(nodes, result) and is_branch_at_a_time(nodes, result)
  claim match budget {
    none => runs_branches_in_turn(nodes, result) and peaks_lowest(nodes, result)
    some(limit) =>
      runs_branches_in_turn_within(nodes, result, limit) and writes_least(nodes, result, limit)
  }

  claim never panics
  claim terminates

  // A branch's capped peak is the most that it holds in memory. That's its peak, or the budget if
  // that's less, since a branch that needs more spills the rest, whenever it runs.
  var children = copy tree.children, capped_peaks = List.filled(tree.nodes.size, 0)
  proof tree_has_children(tree)
  for at, node in tree.bottom_up {
    invariant are_children(tree.nodes, children) and capped_peaks.size == tree.nodes.size
    invariant every id in tree.bottom_up[..at] {
      is_planned(tree.nodes, capped_peaks, children[id], id, capped_peaks[id], budget)
    }

    invariant every id in tree.bottom_up[at..] { children[id] == tree.children[id] }

    proof positions(tree.nodes, tree.bottom_up)

    // The node's children come before it, so they're already planned.
    prove every child in tree.children[node] { tree.bottom_up[..at].has(child) }
    capped_peak = plan_branch(tree, capped_peaks, edit children[node], node, budget)
    capped_peaks[node] = capped_peak
  }

  order = postorder(tree, children)
  proof if budget is some(limit) {
    no_branch_order_writes_less(tree, children, capped_peaks, order, limit)
  } else {
    no_branch_order_is_better(tree, children, capped_peaks, order)
  }

  proof branches_run_in_turn(tree, children, capped_peaks, order, budget)
  order
}

// Whether no order that finishes one branch at a time peaks lower than this one.
spec fn peaks_lowest(nodes: [Node], order: [Int]) -> Bool {
  every at in 0..order.size {
    is_branch_lower_bound(nodes, memory_during(nodes, order, at))
  }
}

// Whether this order can fit within a budget, and write no more than any such order does.
spec fn writes_least(nodes: [Node], order: [Int], budget: Int) -> Bool {
  any amounts: List<Int> {
    makes_room(nodes, order, budget, amounts)
      and is_branch_write_bound(nodes, budget, amounts.sum())
  }
}

// Puts a node's children in their best order, given their capped peaks, and returns its own.
fn plan_branch(
  tree: Tree,
  capped_peaks: [Int],
  edit children: List<Int>,
  node: Int,
  budget: Int?,
) -> Int {
  proved require 0 <= node < tree.nodes.size, capped_peaks.size == tree.nodes.size
  proved require children == tree.children[node]
  proved require fits_within(step_need(tree.nodes, node), budget)
  proved require every child in children { 0 <= capped_peaks[child] <= room_for(tree.nodes, child) }
  claim lists_children(tree.nodes, children, node)
  claim is_planned(tree.nodes, capped_peaks, children, node, result, budget)
  claim never panics

  proof children_are_listed(tree.nodes, node)

  // Each finished branch's result is held during all the later ones. So the branch that gives
  // back the most between its peak and its end goes first, while the least is held.
  children.sort_by(child => tree.nodes[child].size - capped_peaks[child])

  proof children_fit(tree, children, node)
  var held = 0, peak = 0
  for at, child in children {
    invariant held == size_of(tree.nodes, children[..at])
    invariant 0 <= peak <= room_for(tree.nodes, node)

    // The peak is the most that any branch so far needs.
    invariant every i in 0..at { need(tree.nodes, capped_peaks, children, i) <= peak }
    invariant peak == 0 or any i in 0..at { need(tree.nodes, capped_peaks, children, i) == peak }

    peak = max(peak, held + capped_peaks[child])
    held += tree.nodes[child].size
  }

  peak = max(peak, held + tree.new_room(node) + tree.nodes[node].scratch)
  if budget is some(limit) { min(peak, limit) } else { peak }
}

// Lists each node right after its branches. It works backward from the root, without recursion.
fn postorder(tree: Tree, children: [List<Int>]) -> List<Int> {
  proved require are_children(tree.nodes, children)
  claim is_valid_order(tree.nodes, result) and is_branch_at_a_time(tree.nodes, result)
  claim keeps_sibling_order(children, result)
  claim never panics
  claim terminates

  var order = List<Int>(), stack: List<Int> = [tree.root]
  while stack.pop() is some(node) {
    invariant is_walk(tree.nodes, order, stack) and is_in_turn(tree.nodes, children, order, stack)
    decreases tree.nodes.size - order.size

    proof walk_goes_on(tree, children, order, stack, node)
    order.push(node)
    stack.extend(children[node])
  }

  proof walk_is_complete(tree, children, order)
  order.reverse()
  order
}
