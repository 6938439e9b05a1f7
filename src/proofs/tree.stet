// Why the search from the root finds a valid order.

part of tree

spec fn has_known_parents(nodes: [Node]) -> Bool {
  every node in nodes {
    if node.parent is some(parent) { 0 <= parent < nodes.size }
  }
}

spec fn is_only_root(nodes: [Node], root: Int) -> Bool {
  0 <= root < nodes.size and every id, node in nodes { (node.parent is none) == (id == root) }
}

// Whether a list has the root and the children of its first `done` nodes, once each, and each after
// its parent.
spec fn is_search(nodes: [Node], reached: [Int], done: Int) -> Bool {
  0 <= done <= reached.size
    and reached.all_distinct(id => id)
    and (every at, id in reached {
      0 <= id < nodes.size
        and if nodes[id].parent is some(parent) { reached[..min(at, done)].has(parent) }
    })
    and every id, node in nodes {
      reached.has(id) or (node.parent is some(parent) and not reached[..done].has(parent))
    }
}

proof fn search_goes_on(nodes: [Node], reached: [Int], done: Int) {
  require is_search(nodes, reached, done), done < reached.size
  claim is_search(nodes, reached + children_of(nodes, reached[done]), done + 1)

  children_are_listed(nodes, reached[done])
}

proof fn search_is_complete(nodes: [Node], reached: [Int]) {
  require is_search(nodes, reached, nodes.size)
  claim is_valid_order(nodes, reached.reversed())

  pigeonhole_in_range(reached, id => id, 0, nodes.size)
  prove every id in 0..nodes.size { reached.has(id) }
}
