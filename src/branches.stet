// Finds the best order that finishes one branch at a time (Liu, 1986).

part proofs/postorder

import ./rules {
  branch_by_parent, children_are_listed, is_branch_at_a_time, is_in_branch, is_valid_order,
  position, positions, top_runs_last,
}
import ./tree { Node, Tree }

pub fn best_order(tree: Tree) -> List<Int> {
  claim is_valid_order(tree.nodes, result) and is_branch_at_a_time(tree.nodes, result)

  var children = copy tree.children, peaks = List.filled(tree.nodes.size, 0)
  proof tree_has_children(tree)
  for node in tree.bottom_up {
    invariant are_children(tree.nodes, children)

    // Each finished branch's result is held during all the later ones. So the branch that gives
    // back the most between its peak and its end goes first, while the least is held.
    children[node].sort_by(child => tree.nodes[child].size - peaks[child])

    var held = 0, peak = 0
    for child in children[node] {
      peak = max(peak, held + peaks[child])
      held += tree.nodes[child].size
    }

    peaks[node] = max(peak, held + tree.nodes[node].size + tree.nodes[node].scratch)
  }

  postorder(tree, children)
}

// Lists each node right after its branches. It works backward from the root, without recursion.
fn postorder(tree: Tree, children: [List<Int>]) -> List<Int> {
  proved require are_children(tree.nodes, children)
  claim is_valid_order(tree.nodes, result) and is_branch_at_a_time(tree.nodes, result)
  claim keeps_sibling_order(children, result)
  claim never panics
  claim terminates

  var order = List<Int>(), stack: List<Int> = [tree.root]
  proof walk_starts(tree, children)
  while stack.pop() is some(node) {
    invariant is_walk(tree.nodes, order, stack) and is_in_turn(tree.nodes, children, order, stack)
    invariant order.size <= tree.nodes.size
    decreases tree.nodes.size - order.size

    proof walk_goes_on(tree, children, order, stack, node)
    order.push(node)
    stack.extend(children[node])
  }

  proof walk_is_complete(tree, children, order)
  order.reverse()
  order
}
