// Just what the floors are, so that a planner can show that the bound is as high as its peak, and
// why they don't overflow.

part of bound

// Whether a floor is the highest that follows from those of a node's children.
spec fn is_highest_inherited(nodes: [Node], floors: [Floor?], node: Int, proposed: Floor?) -> Bool {
  if floors.size != nodes.size or not 0 <= node < nodes.size { return false }
  floor = proposed else return every id in 0..nodes.size {
    if nodes[id].parent == node { floors[id] is none }
  }

  valleys = valleys_of_children(nodes, floors, node)
  floor.valley == min(valleys, nodes[node].size) and any id in 0..nodes.size {
    nodes[id].parent == node
      and floors[id] is some(last)
      and floor.hill == valleys - last.valley + last.hill
  }
}

pub spec fn is_exact(
  nodes: [Node],
  is_bottleneck: [Bool],
  floors: [Floor?],
  node: Int,
  proposed: Floor?,
) -> Bool {
  if is_bottleneck.size != nodes.size or not 0 <= node < nodes.size { return false }
  if not is_bottleneck[node] { return is_highest_inherited(nodes, floors, node, proposed) }
  proposed is some(floor)
    and floor.hill == step_need(nodes, node)
    and floor.valley == nodes[node].size
}

pub spec fn are_exact(nodes: [Node], is_bottleneck: [Bool], floors: [Floor?]) -> Bool {
  floors.size == nodes.size
    and every id in 0..nodes.size { is_exact(nodes, is_bottleneck, floors, id, floors[id]) }
}

proof fn exact_floor_is_added(
  nodes: [Node],
  is_bottleneck: [Bool],
  order: [Int],
  at: Int,
  floors: [Floor?],
  floor: Floor?,
) {
  require is_valid_start(nodes, order), 0 <= at < order.size, floors.size == nodes.size
  require is_exact(nodes, is_bottleneck, floors, order[at], floor)
  require every id in order[..at] {
    0 <= id < nodes.size and is_exact(nodes, is_bottleneck, floors, id, floors[id])
  }

  spec changed = floors.with_item_at(order[at], floor)
  claim every id in order[..at + 1] {
    is_exact(nodes, is_bottleneck, changed, id, changed[id])
  } by {
    prove nodes[order[at]].parent != id
  }
}

spec fn fits(nodes: [Node], node: Int, proposed: Floor?) -> Bool {
  0 <= node < nodes.size
    and if proposed is some(floor) {
      0 <= floor.valley <= nodes[node].size and floor.valley <= floor.hill <= room_for(nodes, node)
    }
}

proof fn inherited_floor_fits(tree: Tree, floors: [Floor?], node: Int) {
  spec nodes = tree.nodes

  require floors.size == nodes.size, 0 <= node < nodes.size
  require every id, floor in floors { fits(nodes, id, floor) }

  spec valleys = valleys_of_children(nodes, floors, node)
  claim 0 <= valleys <= max_int
  claim every id in 0..nodes.size {
    if nodes[id].parent == node and floors[id] is some(last) {
      valleys - last.valley + last.hill <= room_for(nodes, node)
    }
  } by {
    room_for_a_step(tree, node)

    // The child's hill fits on top of its siblings' results, and so on top of their valleys.
    valleys_are_below(nodes, floors, id, nodes.map(each => each.parent == node))
  }

  // The valleys are no more than the node's inputs, which fit in an Int.
  room_for_a_step(tree, node)
}
