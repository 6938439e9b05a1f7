// Finds the best order that finishes one branch at a time (Liu, 1986).

import ./tree { Tree }

pub fn best_order(tree: Tree) -> List<Int> {
  var children = copy tree.children, peaks = List.filled(tree.nodes.size, 0)
  for node in tree.bottom_up {
    // Each finished branch's result is held during all the later ones. So the branch that gives
    // back the most between its peak and its end goes first, while the least is held.
    children[node].sort_by(child => tree.nodes[child].size - peaks[child])

    var held = 0, peak = 0
    for child in children[node] {
      peak = max(peak, held + peaks[child])
      held += tree.nodes[child].size
    }

    peaks[node] = max(peak, held + tree.nodes[node].size + tree.nodes[node].scratch)
  }

  postorder(children, tree.root)
}

// Lists each node right after its branches. It works backward from the root, without recursion.
fn postorder(children: [List<Int>], root: Int) -> List<Int> {
  var order = List<Int>(), stack: List<Int> = [root]
  while stack.pop() is some(node) {
    order.push(node)
    stack.extend(children[node])
  }

  order.reverse()
  order
}
