// Why the walk with a stack gives a valid order that finishes one branch at a time.

part of branches

// Whether a list has each of a node's children once, in any order.
spec fn lists_children(nodes: [Node], list: [Int], node: Int) -> Bool {
  list.all_distinct(id => id)
    and (every id in list { 0 <= id < nodes.size and nodes[id].parent == node })
    and every id in 0..nodes.size {
      if nodes[id].parent == node { list.has(id) }
    }
}

spec fn are_children(nodes: [Node], children: [List<Int>]) -> Bool {
  children.size == nodes.size
    and every id in 0..nodes.size { lists_children(nodes, children[id], id) }
}

proof fn tree_has_children(tree: Tree) { claim are_children(tree.nodes, tree.children) }

spec fn keeps_sibling_order(children: [List<Int>], order: [Int]) -> Bool {
  every list in children {
    every j in 0..list.size {
      every i in 0..j { position(order, list[i]) < position(order, list[j]) }
    }
  }
}

// Whether results are freed as on a stack: one that's made while another waits is freed no later.
spec fn is_nested(nodes: [Node], order: [Int]) -> Bool {
  opaque

  every outer in 0..nodes.size {
    every inner in 0..nodes.size {
      if nodes[outer].parent is some(parent)
          and position(order, outer) < position(order, inner) < position(order, parent) {
        nodes[inner].parent is some(user) and position(order, user) <= position(order, parent)
      }
    }
  }
}

proof fn nested_is_branch_at_a_time(tree: Tree, order: [Int]) {
  require is_valid_order(tree.nodes, order), is_nested(tree.nodes, order)
  claim is_branch_at_a_time(tree.nodes, order)

  prove every top in 0..tree.nodes.size {
    every last in 0..order.size {
      every first in 0..last {
        if is_in_branch(tree.nodes, order[first], top)
            and is_in_branch(tree.nodes, order[last], top) {
          every at in first..last { is_in_branch(tree.nodes, order[at], top) }
        }
      }
    }
  } by {
    top_runs_last(tree, order, order[last], top)
    prove every at in first..last { is_in_branch(tree.nodes, order[at], top) } by {
      branch_has_no_gap(tree, order, order[first], order[at], top)
    }
  }
}

proof fn branch_has_no_gap(tree: Tree, order: [Int], first: Int, node: Int, top: Int) {
  require is_valid_order(tree.nodes, order), is_nested(tree.nodes, order)
  require is_in_branch(tree.nodes, first, top), 0 <= node < tree.nodes.size
  require position(order, first) <= position(order, node) <= position(order, top)
  decreases 2 * order.size - position(order, first) - position(order, node)
  claim is_in_branch(tree.nodes, node, top)

  branch_by_parent(tree, first, top)
  if node != first and node != top and tree.nodes[first].parent is some(parent) {
    top_runs_last(tree, order, parent, top)
    if position(order, parent) <= position(order, node) {
      branch_has_no_gap(tree, order, parent, node, top)
    } else {
      if tree.nodes[node].parent is some(user) { branch_has_no_gap(tree, order, first, user, top) }
    }
  }
}

// Whether the root and the children of the nodes that were visited are each either visited, after
// their parents, or on the stack.
spec fn is_walk(nodes: [Node], visited: [Int], stack: [Int]) -> Bool {
  opaque

  visited.all_distinct(id => id)
    and stack.all_distinct(id => id)
    and (every at, id in visited {
      0 <= id < nodes.size and if nodes[id].parent is some(parent) { visited[..at].has(parent) }
    })
    and (every id in stack { 0 <= id < nodes.size })
    and every id, node in nodes {
      stack.has(id)
        == (not visited.has(id) and if node.parent is some(parent) { visited.has(parent) })
    }
}

// Whether one node went on the stack before another.
spec fn is_under(
  nodes: [Node],
  children: [List<Int>],
  visited: [Int],
  lower: Int,
  upper: Int,
) -> Bool {
  0 <= lower < nodes.size
    and 0 <= upper < nodes.size
    and nodes[lower].parent is some(first)
    and nodes[upper].parent is some(second)
    and 0 <= first < children.size
    and if first == second {
      position(children[first], lower) < position(children[first], upper)
    } else {
      position(visited, first) < position(visited, second)
    }
}

// Whether a node has only ever waited for those that went on the stack after it.
spec fn is_in_turn(nodes: [Node], children: [List<Int>], visited: [Int], stack: [Int]) -> Bool {
  opaque

  (every j in 0..stack.size {
    every i in 0..j { is_under(nodes, children, visited, stack[i], stack[j]) }
  })
    and every lower in 0..nodes.size {
      every upper in 0..nodes.size {
        if nodes[lower].parent is some(parent)
            and position(visited, parent) < position(visited, upper) < position(visited, lower) {
          is_under(nodes, children, visited, lower, upper)
        }
      }
    }
}

proof fn walk_goes_on(tree: Tree, children: [List<Int>], visited: [Int], stack: [Int], node: Int) {
  require are_children(tree.nodes, children), is_walk(tree.nodes, visited, stack + [node])
  require is_in_turn(tree.nodes, children, visited, stack + [node])
  claim 0 <= node < tree.nodes.size and visited.size < tree.nodes.size
  claim is_walk(tree.nodes, visited + [node], stack + children[node])
  claim is_in_turn(tree.nodes, children, visited + [node], stack + children[node])

  spec nodes = tree.nodes
  spec more = visited + [node]
  prove 0 <= node < nodes.size and not visited.has(node) and not stack.has(node)
  prove lists_children(nodes, children[node], node)
  pigeonhole_in_range(more, id => id, 0, nodes.size)
  positions_in(visited, nodes.size)
  positions_in(more, nodes.size)
  prove every id in 0..nodes.size {
    position(more, id) == position(visited, id) + Int(not more.has(id))
  }

  prove every id in stack { is_under(nodes, children, more, id, node) }
}

proof fn positions_in(list: [Int], count: Int) {
  require list.all_distinct(id => id)
  claim every at, id in list { position(list, id) == at }
  claim every id in 0..count {
    if list.has(id) {
      position(list, id) < list.size and list[position(list, id)] == id
    } else {
      position(list, id) == list.size
    }
  }
}

proof fn walk_is_complete(tree: Tree, children: [List<Int>], visited: [Int]) {
  require are_children(tree.nodes, children), is_walk(tree.nodes, visited, [])
  require is_in_turn(tree.nodes, children, visited, [])

  spec order = visited.reversed()
  claim is_valid_order(tree.nodes, order) and is_branch_at_a_time(tree.nodes, order)
  claim keeps_sibling_order(children, order)

  spec nodes = tree.nodes
  prove every id in 0..nodes.size { visited.has(id) } by { all_are_visited(tree, visited, id) }
  positions(nodes, order)
  prove every id in 0..nodes.size {
    position(order, id) == nodes.size - 1 - position(visited, id)
  }

  unfold is_in_turn(nodes, children, visited, [])
  nested_is_branch_at_a_time(tree, order)
  prove every id, list in children {
    every j in 0..list.size {
      every i in 0..j { position(order, list[i]) < position(order, list[j]) }
    }
  } by {
    prove lists_children(nodes, list, id)
    positions_in(list, nodes.size)
  }
}

proof fn all_are_visited(tree: Tree, visited: [Int], node: Int) {
  require is_walk(tree.nodes, visited, []), 0 <= node < tree.nodes.size
  decreases tree.nodes.size - position(tree.bottom_up, node)
  claim visited.has(node)

  positions(tree.nodes, tree.bottom_up)
  if tree.nodes[node].parent is some(parent) { all_are_visited(tree, visited, parent) }
}
