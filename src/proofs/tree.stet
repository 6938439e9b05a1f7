// Why the search from the root finds a valid order just when the nodes are a tree.

part of tree

spec fn has_known_parents(nodes: [Node]) -> Bool {
  every node in nodes {
    if node.parent is some(parent) { 0 <= parent < nodes.size }
  }
}

spec fn is_only_root(nodes: [Node], root: Int) -> Bool {
  0 <= root < nodes.size and every id, node in nodes { (node.parent is none) == (id == root) }
}

// Whether a list has the root and the children of its first `done` nodes, once each, and each after
// its parent.
spec fn is_search(nodes: [Node], reached: [Int], done: Int) -> Bool {
  0 <= done <= reached.size
    and reached.all_distinct(id => id)
    and (every at, id in reached {
      0 <= id < nodes.size
        and if nodes[id].parent is some(parent) { reached[..min(at, done)].has(parent) }
    })
    and every id, node in nodes {
      reached.has(id) or (node.parent is some(parent) and not reached[..done].has(parent))
    }
}

proof fn search_goes_on(nodes: [Node], reached: [Int], done: Int) {
  require is_search(nodes, reached, done), done < reached.size
  claim is_search(nodes, reached + children_of(nodes, reached[done]), done + 1)
}

proof fn search_is_complete(nodes: [Node], reached: [Int]) {
  require is_search(nodes, reached, nodes.size)
  claim is_valid_order(nodes, reached.reversed())

  pigeonhole_in_range(reached, id => id, 0, nodes.size)

  // The list has as many different nodes as there are, so it has them all.
  prove every id in 0..nodes.size { reached.has(id) }
}

proof fn valid_order_shows_a_tree(nodes: [Node], order: [Int], root: Int) {
  require has_known_parents(nodes), is_only_root(nodes, root), is_valid_order(nodes, order)
  claim is_tree(nodes)

  prove every id in 0..nodes.size { is_in_branch(nodes, id, root) } by {
    root_is_above_all(nodes, order, root, id)
  }
}

proof fn pigeonhole_leaves_one(ids: [Int], count: Int) {
  require ids.size < count
  claim any id in 0..count { not ids.has(id) }

  if range_list(0, count).all(id => ids.has(id)) { pigeonhole(range_list(0, count), id => id, ids) }
}

// A climb of as many steps as there are nodes visits one twice, and goes around from there on.
proof fn long_climb_ends_on_a_cycle(nodes: [Node], start: Int, end: Int) {
  require ancestor(nodes, start, nodes.size) == end
  claim is_on_cycle(nodes, end)

  spec count = nodes.size
  prove every steps in 0..count + 1 {
    ancestor(nodes, start, steps) is some(id) and 0 <= id < count
  } by {
    climbs_add_up(nodes, start, steps, count - steps)
  }

  if not is_on_cycle(nodes, end) {
    prove every j in 0..count + 1 {
      every i in 0..j { ancestor(nodes, start, i) != ancestor(nodes, start, j) }
    } by {
      climbs_add_up(nodes, start, j, count - i)
      climbs_add_up(nodes, start, i, count - i)
      climbs_add_up(nodes, start, count, j - i)
    }

    pigeonhole_in_range(
      range_list(0, count + 1),
      steps => ancestor(nodes, start, steps) else 0,
      0,
      count,
    )
  }
}

proof fn cycle_never_ends(nodes: [Node], node: Int, length: Int, steps: Int) {
  require length > 0, ancestor(nodes, node, length) == node, steps >= 0
  decreases steps
  claim ancestor(nodes, node, steps) is not none

  if steps <= length {
    climbs_add_up(nodes, node, steps, length - steps)
  } else {
    climbs_add_up(nodes, node, length, steps - length)
    cycle_never_ends(nodes, node, length, steps - length)
  }
}

// In a tree, every climb ends at the root.
proof fn climb_ends(nodes: [Node], root: Int, node: Int) {
  require 0 <= root < nodes.size, nodes[root].parent is none, is_in_branch(nodes, node, root)
  claim 0 <= node < nodes.size and not is_on_cycle(nodes, node)
  claim if nodes[node].parent is some(parent) { 0 <= parent < nodes.size } else { node == root }

  if range_list(0, nodes.size).first_where(steps => ancestor(nodes, node, steps) == root)
      is some(depth) {
    climbs_add_up(nodes, node, depth, 1)
    prove every length in 1..nodes.size + 1 { ancestor(nodes, node, length) != node } by {
      cycle_never_ends(nodes, node, length, depth + 1)
    }
  }
}

proof fn faults_rule_out_a_tree(nodes: [Node]) {
  claim if is_tree(nodes) and total_fits(nodes) {
    every error: TreeError { not is_true_of(nodes, error) }
  }

  if range_list(0, nodes.size).first_where(
    root => nodes[root].parent is none
      and every id in 0..nodes.size { is_in_branch(nodes, id, root) }
  ) is some(root) {
    prove every id, node in nodes {
      not is_on_cycle(nodes, id)
        and if node.parent is some(parent) { 0 <= parent < nodes.size } else { id == root }
    } by {
      climb_ends(nodes, root, id)
    }
  }
}
