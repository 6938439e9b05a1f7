// How a total over a branch splits among its top and its children's branches.

part of branches

spec fn branch_total(nodes: [Node], amounts: [Int], top: Int) -> Int {
  range_list(0, amounts.size).sum(id => part_in(nodes, amounts, id, top))
}

spec fn part_in(nodes: [Node], amounts: [Int], id: Int, top: Int) -> Int {
  if 0 <= id < amounts.size and is_in_branch(nodes, id, top) { amounts[id] } else { 0 }
}

proof fn root_has_the_total(tree: Tree, amounts: [Int]) {
  require amounts.size == tree.nodes.size
  claim branch_total(tree.nodes, amounts, tree.root) == amounts.sum()

  prove every id in 0..amounts.size { is_in_branch(tree.nodes, id, tree.root) } by {
    root_is_above_all(tree.nodes, tree.bottom_up, tree.root, id)
  }
}

// A node below a top is in the branch of one of its children.
proof fn some_child_is_above(tree: Tree, node: Int, top: Int) {
  spec nodes = tree.nodes

  require 0 <= node < nodes.size, node != top, is_in_branch(nodes, node, top)
  decreases nodes.size - position(tree.bottom_up, node)

  claim any child in 0..nodes.size {
    nodes[child].parent == top and is_in_branch(nodes, node, child)
  }

  positions(nodes, tree.bottom_up)
  branch_by_parent(tree, node, top)
  if nodes[node].parent is some(parent) and parent != top { some_child_is_above(tree, parent, top) }
}

proof fn node_is_counted_once(tree: Tree, amounts: [Int], list: [Int], top: Int, id: Int) {
  spec nodes = tree.nodes

  require 0 <= id < nodes.size, 0 <= top < nodes.size, lists_children(nodes, list, top)

  claim list.sum(child => part_in(nodes, amounts, id, child))
    == if id == top { 0 } else { part_in(nodes, amounts, id, top) }

  if list.find_where(child => is_in_branch(nodes, id, child)) is some(at) {
    branch_of_child(tree, id, list[at], top)
    prove every i, child in list {
      if i != at { not is_in_branch(nodes, id, child) }
    } by {
      positions(nodes, tree.bottom_up)
      branches_are_apart(tree, id, list[at], child)
    }
  } else {
    if id != top and is_in_branch(nodes, id, top) { some_child_is_above(tree, id, top) }
  }
}

proof fn branches_add_up(tree: Tree, amounts: [Int], list: [Int], top: Int) {
  spec nodes = tree.nodes

  require 0 <= top < nodes.size, amounts.size == nodes.size, lists_children(nodes, list, top)

  claim branch_total(nodes, amounts, top)
    == amounts[top] + list.sum(child => branch_total(nodes, amounts, child))

  spec ids = range_list(0, amounts.size)
  prove every id in ids {
    list.sum(child => part_in(nodes, amounts, id, child))
      == if id == top { 0 } else { part_in(nodes, amounts, id, top) }
  } by {
    node_is_counted_once(tree, amounts, list, top, id)
  }

  sum_by_rows_or_columns(
    ids,
    list,
    (id, child) => part_in(nodes, amounts, id, child),
    id => if id == top { 0 } else { part_in(nodes, amounts, id, top) },
    child => branch_total(nodes, amounts, child),
  )

  branch_by_parent(tree, top, top)
  sum_differs_at(
    ids,
    top,
    id => part_in(nodes, amounts, id, top),
    id => if id == top { 0 } else { part_in(nodes, amounts, id, top) },
  )
}
