// Why a segment's amounts are true of its steps, and don't overflow.

part of liu

// How much more is held after some steps than before them.
spec fn growth_of(nodes: [Node], steps: [Int]) -> Int {
  steps.sum(id => if 0 <= id < nodes.size {
    nodes[id].size - size_of_children(nodes, id)
  } else {
    0
  })
}

// The memory in use during a step, above what was held before the first.
spec fn height(nodes: [Node], steps: [Int], at: Int) -> Int {
  id = steps.get(at) else return 0
  node = nodes.get(id) else return 0
  growth_of(nodes, steps[..at]) + new_room(nodes, id) + node.scratch
}

// Whether a segment's growth is that of its steps, and none of them climbs above its hill.
spec fn is_measured(nodes: [Node], segment: Segment) -> Bool {
  opaque

  segment.growth == growth_of(nodes, segment.steps)
    and (every id in segment.steps { 0 <= id < nodes.size })
    and every at in 0..segment.steps.size {
      height(nodes, segment.steps, at) <= segment.growth + segment.drop
    }
}

spec fn total_growth(pool: [Segment]) -> Int { pool.sum(segment => segment.growth) }

spec fn is_within(nodes: [Node], pool: [Segment], most_drop: Int) -> Bool {
  every segment in pool {
    is_measured(nodes, segment) and segment.growth >= 0 and 0 <= segment.drop <= most_drop
  }
}

// The most that a segment of a branch can drop.
spec fn drop_limit(nodes: [Node], top: Int) -> Int {
  if 0 <= top < nodes.size { room_for(nodes, top) - nodes[top].size } else { 0 }
}

// Whether a branch's segments together leave just its result.
spec fn is_branch_measured(nodes: [Node], pool: [Segment], top: Int) -> Bool {
  0 <= top < nodes.size
    and total_growth(pool) == nodes[top].size
    and is_within(nodes, pool, drop_limit(nodes, top))
}

spec fn are_inputs_measured(nodes: [Node], pool: [Segment], node: Int) -> Bool {
  inputs = size_of_children(nodes, node)
  total_growth(pool) == inputs and is_within(nodes, pool, drop_limit(nodes, node) - inputs)
}

spec fn is_join_measured(nodes: [Node], pool: [Segment], node: Int, ending: Segment) -> Bool {
  inputs = size_of_children(nodes, node)
  0 <= node < nodes.size
    and is_within(nodes, pool, drop_limit(nodes, node) - inputs)
    and is_measured(nodes, ending)
    and 0 <= total_growth(pool) <= inputs
    and total_growth(pool) + ending.growth == nodes[node].size
    and 0 <= ending.drop <= drop_limit(nodes, node)
}

spec fn are_measured(nodes: [Node], heaps: [Heap<Segment>], done: [Int]) -> Bool {
  every id, heap in heaps {
    if is_held(nodes, done, id) { is_branch_measured(nodes, heap.items(), id) }
  }
}

proof fn gathered_is_measured(tree: Tree, heaps: [Heap<Segment>], at: Int, pool: [Segment]) {
  spec nodes = tree.nodes

  require 0 <= at < tree.bottom_up.size, heaps.size == nodes.size
  require are_measured(nodes, heaps, tree.bottom_up[..at])

  spec node = tree.bottom_up[at]

  require is_permutation(pool, gathered(heaps, tree.children[node]))

  claim are_inputs_measured(nodes, pool, node)

  spec children = tree.children[node]
  children_are_listed(nodes, node)
  room_for_a_step(tree, node)
  measures_add_up(nodes, heaps, children, drop_limit(nodes, node) - size_of_children(nodes, node))
}

proof fn measures_add_up(nodes: [Node], heaps: [Heap<Segment>], ids: [Int], most_drop: Int) {
  require every id in ids {
    0 <= id < heaps.size
      and is_branch_measured(nodes, heaps[id].items(), id)
      and drop_limit(nodes, id) <= most_drop
  }

  decreases ids.size
  claim is_within(nodes, gathered(heaps, ids), most_drop)
  claim total_growth(gathered(heaps, ids)) == ids.sum(id => nodes[id].size)

  if ids.size > 0 {
    measures_add_up(nodes, heaps, ids[..ids.size - 1], most_drop)
  }
}

proof fn step_is_measured(nodes: [Node], step: Segment, node: Int) {
  require 0 <= node < nodes.size, step.steps == [node]
  require step.growth == nodes[node].size - size_of_children(nodes, node)
  require step.drop == step_need(nodes, node) - nodes[node].size
  claim is_measured(nodes, step)
}

proof fn join_is_measured(
  nodes: [Node],
  pool: [Segment],
  rest: [Segment],
  node: Int,
  later: Segment,
  both: Segment,
) {
  require is_join_measured(nodes, pool, node, later), pool.size > 0

  spec top = pool[0]

  require is_permutation(rest + [top], pool), both.steps == top.steps + later.steps
  require both.growth == top.growth + later.growth,
    both.drop == max(top.drop - later.growth, later.drop)

  claim is_join_measured(nodes, rest, node, both)

  prove every at in 0..both.steps.size {
    height(nodes, both.steps, at) <= both.growth + both.drop
  } by {
    if at >= top.steps.size {
      prove both.steps[..at] == top.steps + later.steps[..at - top.steps.size]
    }
  }
}

proof fn end_is_measured(
  nodes: [Node],
  rest: [Segment],
  pool: [Segment],
  node: Int,
  ending: Segment,
) {
  require is_join_measured(nodes, rest, node, ending), is_permutation(pool, rest + [ending])
  require rest.size == 0 or ending.growth > 0
  claim is_branch_measured(nodes, pool, node)
}

proof fn amounts_are_added(
  tree: Tree,
  at: Int,
  old_heaps: [Heap<Segment>],
  heaps: [Heap<Segment>],
) {
  spec nodes = tree.nodes
  spec order = tree.bottom_up

  require 0 <= at < order.size, heaps.size == nodes.size, old_heaps.size == nodes.size
  require are_measured(nodes, old_heaps, order[..at])

  spec node = order[at]

  require is_branch_measured(nodes, heaps[node].items(), node)
  require every id in 0..nodes.size {
    id == node or nodes[id].parent == node or identical(heaps[id], old_heaps[id])
  }

  claim are_measured(nodes, heaps, order[..at + 1])
}
