// Why the root's floor is a lower bound on the peak of every valid order.

part of bound

pub spec fn valley_of(floors: [Floor?], node: Int) -> Int {
  if 0 <= node < floors.size and floors[node] is some(floor) { floor.valley } else { 0 }
}

pub spec fn valleys_of_children(nodes: [Node], floors: [Floor?], node: Int) -> Int {
  range_list(0, nodes.size)
    .sum(id => if nodes[id].parent == node { valley_of(floors, id) } else { 0 })
}

spec fn valleys_held(nodes: [Node], floors: [Floor?], done: [Int]) -> Int {
  range_list(0, nodes.size)
    .sum(id => if is_held(nodes, done, id) { valley_of(floors, id) } else { 0 })
}

// Whether a node's own step needs as much as a floor's hill.
spec fn is_own(nodes: [Node], node: Int, floor: Floor) -> Bool {
  0 <= node < nodes.size and floor.hill <= step_need(nodes, node)
}

// Whether a floor follows from those of a node's children, whichever of them climbs last.
spec fn is_inherited(nodes: [Node], floors: [Floor?], node: Int, floor: Floor) -> Bool {
  valleys = valleys_of_children(nodes, floors, node)
  floors.size == nodes.size
    and floor.valley <= valleys
    and (any id in 0..nodes.size { nodes[id].parent == node and floors[id] is not none })
    and every id in 0..nodes.size {
      if nodes[id].parent == node and floors[id] is some(last) {
        floor.hill <= valleys - last.valley + last.hill
      }
    }
}

spec fn is_justified(nodes: [Node], floors: [Floor?], node: Int, proposed: Floor?) -> Bool {
  if floors.size != nodes.size or not 0 <= node < nodes.size { return false }
  floor = proposed else return every id in 0..nodes.size {
    if nodes[id].parent == node { floors[id] is none }
  }

  floor.valley <= nodes[node].size
    and (is_own(nodes, node, floor) or is_inherited(nodes, floors, node, floor))
}

spec fn are_justified(nodes: [Node], floors: [Floor?]) -> Bool {
  floors.size == nodes.size
    and every id in 0..nodes.size { is_justified(nodes, floors, id, floors[id]) }
}

// Setting a node's floor doesn't disturb the earlier ones, since it's none of those nodes' child.
proof fn floor_is_added(nodes: [Node], order: [Int], at: Int, floors: [Floor?], floor: Floor?) {
  require is_valid_start(nodes, order), 0 <= at < order.size, floors.size == nodes.size
  require is_justified(nodes, floors, order[at], floor)
  require every id in order[..at] {
    0 <= id < nodes.size and is_justified(nodes, floors, id, floors[id])
  }

  spec changed = floors.with_item_at(order[at], floor)
  claim every id in order[..at + 1] { is_justified(nodes, changed, id, changed[id]) }

  what_a_step_holds(nodes, order, at)
}

// Whether, after some steps, any held branch's hill would reach the bound on top of the other held
// branches' valleys.
spec fn any_hill_reaches(nodes: [Node], floors: [Floor?], done: [Int], bound: Int) -> Bool {
  every id in 0..floors.size {
    if is_held(nodes, done, id) and floors[id] is some(floor) {
      valleys_held(nodes, floors, done) - floor.valley + floor.hill >= bound
    }
  }
}

// Undoes an order's steps, last first. That keeps `any_hill_reaches` true, and some held node has a
// floor, until it undoes a bottleneck's step. That step used at least the bound.
proof fn a_step_reaches(
  nodes: [Node],
  floors: [Floor?],
  order: [Int],
  count: Int,
  held: Int,
  bound: Int,
) {
  require is_valid_start(nodes, order), are_justified(nodes, floors), 0 <= count <= order.size
  require is_held(nodes, order[..count], held), floors[held] is not none
  require any_hill_reaches(nodes, floors, order[..count], bound)
  decreases count
  claim any at in 0..count { memory_during(nodes, order, at) >= bound }

  at = count - 1
  node = order[at]
  what_a_step_holds(nodes, order, at)
  valleys_after_a_step(nodes, floors, order, at)
  prove is_justified(nodes, floors, node, floors[node])
  if floors[node] is some(floor) {
    if is_own(nodes, node, floor) {
      held_after_a_step(nodes, order, at)
      spec are_held = range_list(0, nodes.size).map(id => is_held(nodes, order[..count], id))
      valleys_are_below(nodes, floors, node, are_held)

      // The step needs the node's hill, on top of results that are at least their valleys.
      prove memory_during(nodes, order, at) >= bound
    } else {
      if range_list(0, nodes.size)
            .first_where(id => nodes[id].parent == node and floors[id] is not none)
          is some(child) {
        a_step_reaches(nodes, floors, order, at, child, bound)
      }
    }
  } else {
    a_step_reaches(nodes, floors, order, at, held, bound)
  }
}

proof fn valleys_after_a_step(nodes: [Node], floors: [Floor?], order: [Int], at: Int) {
  require is_valid_start(nodes, order), 0 <= at < order.size
  claim valleys_held(nodes, floors, order[..at + 1])
    == valleys_held(nodes, floors, order[..at])
      + valley_of(floors, order[at])
      - valleys_of_children(nodes, floors, order[at])

  what_a_step_holds(nodes, order, at)
  sum_differs_at(
    range_list(0, nodes.size),
    order[at],
    id => if is_held(nodes, order[..at + 1], id) { valley_of(floors, id) } else { 0 },
    id => (if is_held(nodes, order[..at], id) { valley_of(floors, id) } else { 0 })
      - (if nodes[id].parent == order[at] { valley_of(floors, id) } else { 0 }),
  )
}

// Apart from one node, a group of results takes at least as much as their valleys.
proof fn valleys_are_below(nodes: [Node], floors: [Floor?], node: Int, is_in: [Bool]) {
  spec ids = range_list(0, nodes.size)

  require 0 <= node < nodes.size, is_in.size == nodes.size, is_in[node]
  require every id in 0..nodes.size { valley_of(floors, id) <= nodes[id].size }

  claim ids.sum(id => if is_in[id] { valley_of(floors, id) } else { 0 }) - valley_of(floors, node)
    <= ids.sum(id => if is_in[id] { nodes[id].size } else { 0 }) - nodes[node].size

  sum_differs_at(
    ids,
    node,
    id => if is_in[id] { nodes[id].size - valley_of(floors, id) } else { 0 },
    id => if id != node and is_in[id] { nodes[id].size - valley_of(floors, id) } else { 0 },
  )
}

proof fn root_hill_is_reached(tree: Tree, floors: [Floor?], order: [Int]) {
  require are_justified(tree.nodes, floors), is_valid_order(tree.nodes, order)
  claim any at in 0..order.size {
    memory_during(tree.nodes, order, at) >= (floors[tree.root]?.hill else 0)
  }

  if floors[tree.root] is some(floor) {
    // At the end only the root is held, so the bound to start from is its hill.
    prove every id in 0..tree.nodes.size { is_held(tree.nodes, order, id) == (id == tree.root) }
    a_step_reaches(tree.nodes, floors, order, order.size, tree.root, floor.hill)
  }
}

pub proof fn children_add_up(tree: Tree, floors: [Floor?], node: Int) {
  require 0 <= node < tree.nodes.size
  claim tree.children[node].sum(id => valley_of(floors, id))
    == valleys_of_children(tree.nodes, floors, node)
  claim every id in 0..tree.nodes.size {
    tree.children[node].has(id) == (tree.nodes[id].parent == node)
  }

  claim every id in tree.children[node] { 0 <= id < tree.nodes.size }
}
