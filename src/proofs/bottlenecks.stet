// Why the bottlenecks that are traced give a lower bound as high as the peak of Liu's order.
//
// Say that the trace comes to a branch looking for segments that drop at least some amount. Then
// the branch's floor drops at least that far too, and its valley is at least what those segments
// leave.

part of liu

// What's left held by the segments that drop at least some amount.
spec fn left_by(pool: [Segment], least_drop: Int) -> Int {
  pool.sum(segment => if segment.drop >= least_drop { segment.growth } else { 0 })
}

spec fn has_drop(pool: [Segment], least_drop: Int) -> Bool {
  any segment in pool { segment.drop >= least_drop }
}

// Whether a pool has no more than another, of the segments that drop at least some amount.
spec fn is_covered(pool: [Segment], other: [Segment], least_drop: Int) -> Bool {
  left_by(pool, least_drop) <= left_by(other, least_drop)
    and (has_drop(other, least_drop) or not has_drop(pool, least_drop))
}

spec fn is_rest_of(rest: [Segment], inputs: [Segment]) -> Bool {
  opaque

  claim result or not identical(rest, inputs)

  every least_drop: Int { is_covered(rest, inputs, least_drop) }
}

// Whether the hill that a node ends comes from its own step, or else stands on its children's
// segments that drop at least as far as the source.
spec fn is_source(tree: Tree, node: Int, inputs: [Segment], drop: Int, source_drop: Int?) -> Bool {
  own = tree.nodes.get(node) else return false
  source = source_drop else return own.size + drop <= step_need(tree.nodes, node)
  has_drop(inputs, source)
    and left_by(inputs, source) + source >= own.size + drop
    and (node == tree.root or left_by(inputs, source) >= own.size)
}

// Whether a summit describes how a node's pool came from its children's segments.
spec fn is_summit(
  tree: Tree,
  node: Int,
  inputs: [Segment],
  pool: [Segment],
  summit: Summit,
) -> Bool {
  opaque

  0 <= node < tree.nodes.size
    and is_source(tree, node, inputs, summit.drop, summit.source_drop)
    and (any segment in pool { segment.drop == summit.drop })
    and every least_drop: Int {
      left_by(pool, least_drop) <= tree.nodes[node].size
        and (summit.drop >= least_drop or is_covered(pool, inputs, least_drop))
    }
}

proof fn same_in_any_order(pool: [Segment], other: [Segment]) {
  require is_permutation(pool, other)
  claim every least_drop: Int {
    left_by(pool, least_drop) == left_by(other, least_drop)
      and has_drop(pool, least_drop) == has_drop(other, least_drop)
  }
}

// The segment on top drops least, so it runs on all that the pool leaves.
proof fn top_is_taken(
  nodes: [Node],
  inputs: [Segment],
  pool: [Segment],
  rest: [Segment],
  node: Int,
  ending: Segment,
) {
  require is_join_measured(nodes, pool, node, ending), is_rest_of(pool, inputs), pool.size > 0

  spec top = pool[0]

  require is_permutation(rest + [top], pool), every segment in pool { segment.drop >= top.drop }

  claim is_rest_of(rest, inputs)
  claim has_drop(inputs, top.drop) and left_by(inputs, top.drop) + ending.growth >= nodes[node].size
}

proof fn summit_is_made(
  tree: Tree,
  node: Int,
  inputs: [Segment],
  rest: [Segment],
  pool: [Segment],
  ending: Segment,
  summit: Summit,
) {
  require is_rest_of(rest, inputs),
    is_permutation(pool, rest + [ending]),
    summit.drop == ending.drop
  require is_branch_measured(tree.nodes, pool, node)
  require is_source(tree, node, inputs, summit.drop, summit.source_drop)
  claim is_summit(tree, node, inputs, pool, summit)
}

spec fn has_summit(tree: Tree, history: [Heap<Segment>], summits: [Summit], node: Int) -> Bool {
  history.size == tree.nodes.size
    and summits.size == history.size
    and 0 <= node < history.size
    and is_summit(
      tree,
      node,
      gathered(history, tree.children[node]),
      history[node].items(),
      summits[node],
    )
}

// Whether the history has the heaps that are waiting, and explains each summit so far.
spec fn is_history(
  tree: Tree,
  history: [Heap<Segment>],
  heaps: [Heap<Segment>],
  summits: [Summit],
  done: [Int],
) -> Bool {
  history.size == tree.nodes.size
    and heaps.size == history.size
    and (every id in done { has_summit(tree, history, summits, id) })
    and every id, heap in heaps {
      if is_held(tree.nodes, done, id) { identical(heap, history[id]) }
    }
}

proof fn history_is_added(
  tree: Tree,
  at: Int,
  history: [Heap<Segment>],
  old_heaps: [Heap<Segment>],
  heaps: [Heap<Segment>],
  summits: [Summit],
  inputs: [Segment],
  summit: Summit,
) {
  spec nodes = tree.nodes
  spec order = tree.bottom_up

  require 0 <= at < order.size, heaps.size == nodes.size, summits.size == nodes.size
  require is_history(tree, history, old_heaps, summits, order[..at])

  spec node = order[at]

  require is_permutation(inputs, gathered(old_heaps, tree.children[node]))
  require is_summit(tree, node, inputs, heaps[node].items(), summit)
  require every id in 0..nodes.size {
    id == node or nodes[id].parent == node or identical(heaps[id], old_heaps[id])
  }

  spec new_history = history.with_item_at(node, heaps[node])
  spec new_summits = summits.with_item_at(node, summit)
  claim is_history(tree, new_history, heaps, new_summits, order[..at + 1])

  what_a_step_holds(nodes, order, at)

  summit_in_any_order(
    tree,
    node,
    inputs,
    gathered(new_history, tree.children[node]),
    heaps[node].items(),
    summit,
  )
}

proof fn summit_in_any_order(
  tree: Tree,
  node: Int,
  inputs: [Segment],
  other: [Segment],
  pool: [Segment],
  summit: Summit,
) {
  require is_summit(tree, node, inputs, pool, summit), is_permutation(inputs, other)
  claim is_summit(tree, node, other, pool, summit)

  same_in_any_order(inputs, other)
}

// The least drop that the trace is looking for at a node, if it comes there.
spec fn wanted_at(nodes: [Node], drops_below: [Int?], node: Int) -> Int? {
  if not 0 <= node < nodes.size { return none }
  parent = nodes[node].parent else return 0
  if 0 <= parent < drops_below.size { drops_below[parent] } else { none }
}

spec fn is_traced(
  nodes: [Node],
  summits: [Summit],
  drops_below: [Int?],
  is_bottleneck: [Bool],
  node: Int,
) -> Bool {
  if not (0 <= node < nodes.size
      and summits.size == nodes.size
      and drops_below.size == nodes.size
      and is_bottleneck.size == nodes.size) {
    return false
  }

  least_drop = wanted_at(nodes, drops_below, node) else return true
  is_bottleneck[node] == (drops_below[node] is none)
    and if summits[node].drop >= least_drop {
      drops_below[node] == summits[node].source_drop
    } else {
      drops_below[node] == least_drop
    }
}

spec fn are_traced(
  nodes: [Node],
  summits: [Summit],
  drops_below: [Int?],
  is_bottleneck: [Bool],
) -> Bool {
  every id in 0..nodes.size { is_traced(nodes, summits, drops_below, is_bottleneck, id) }
}

// Whether a node's floor stands for the segments of its pool that drop at least some amount.
spec fn stands_for(floors: [Floor?], history: [Heap<Segment>], node: Int, least_drop: Int) -> Bool {
  0 <= node < floors.size
    and node < history.size
    and valley_of(floors, node) >= left_by(history[node].items(), least_drop)
    and if floors[node] is some(floor) {
      floor.hill - floor.valley >= least_drop
    } else {
      not has_drop(history[node].items(), least_drop)
    }
}

proof fn floors_add_up(floors: [Floor?], history: [Heap<Segment>], ids: [Int], least_drop: Int) {
  require every id in ids { stands_for(floors, history, id, least_drop) }
  decreases ids.size
  claim ids.sum(id => valley_of(floors, id)) >= left_by(gathered(history, ids), least_drop)
  claim if has_drop(gathered(history, ids), least_drop) {
    any id in ids { floors[id] is not none }
  }

  if ids.size > 0 {
    floors_add_up(floors, history, ids[..ids.size - 1], least_drop)
  }
}

proof fn floor_is_high_enough(
  tree: Tree,
  history: [Heap<Segment>],
  summits: [Summit],
  drops_below: List<Int?>,
  is_bottleneck: [Bool],
  floors: [Floor?],
  node: Int,
  least_drop: Int,
) {
  spec nodes = tree.nodes

  require every id in 0..nodes.size { has_summit(tree, history, summits, id) }
  require are_traced(nodes, summits, drops_below, is_bottleneck),
    are_exact(nodes, is_bottleneck, floors)
  require 0 <= node < nodes.size, wanted_at(nodes, drops_below, node) == least_drop
  require min_int <= least_drop <= max_int
  decreases position(tree.bottom_up, node)

  claim node == tree.root or stands_for(floors, history, node, least_drop)
  claim if summits[node].drop >= least_drop {
    floors[node] is some(floor) and floor.hill >= nodes[node].size + summits[node].drop
  }

  spec children = tree.children[node]
  spec inputs = gathered(history, children)
  prove has_summit(tree, history, summits, node)
    and is_traced(nodes, summits, drops_below, is_bottleneck, node)
  prove is_exact(nodes, is_bottleneck, floors, node, floors[node])
  if drops_below[node] is some(drop) {
    children_add_up(tree, floors, node)
    prove every child in children { stands_for(floors, history, child, drop) } by {
      positions(nodes, tree.bottom_up)
      floor_is_high_enough(tree, history, summits, drops_below, is_bottleneck, floors, child, drop)
    }

    floors_add_up(floors, history, children, drop)
    prove if floors[node] is some(floor) {
      floor.hill >= valleys_of_children(nodes, floors, node) + drop
    } else {
      not has_drop(inputs, drop)
    }
  }
}

proof fn held_is_growth(nodes: [Node], order: [Int], count: Int) {
  require is_valid_start(nodes, order), 0 <= count <= order.size
  decreases count
  claim held_after(nodes, order[..count]) == growth_of(nodes, order[..count])

  if count > 0 {
    held_is_growth(nodes, order, count - 1)
    held_after_a_step(nodes, order, count - 1)
  }
}

proof fn peak_meets_the_bound(
  tree: Tree,
  history: [Heap<Segment>],
  heaps: [Heap<Segment>],
  summits: [Summit],
  is_bottleneck: [Bool],
) {
  spec nodes = tree.nodes

  require is_history(tree, history, heaps, summits, tree.bottom_up),
    are_measured(nodes, heaps, tree.bottom_up)
  require any drops_below: List<Int?> { are_traced(nodes, summits, drops_below, is_bottleneck) }

  spec pool = heaps[tree.root].items()

  require pool.size == 1, is_valid_order(nodes, pool[0].steps)

  spec order = pool[0].steps
  claim every at in 0..order.size {
    is_reached_by(tree, is_bottleneck, memory_during(nodes, order, at))
  }

  spec peak = nodes[tree.root].size + pool[0].drop
  unfold is_measured(nodes, pool[0])
  prove every at in 0..order.size { memory_during(nodes, order, at) <= peak } by {
    held_is_growth(nodes, order, at)
  }

  prove every drops_below: List<Int?> {
    if are_traced(nodes, summits, drops_below, is_bottleneck) {
      is_reached_by(tree, is_bottleneck, peak)
    }
  } by {
    prove every floors: List<Floor?> {
      if are_exact(nodes, is_bottleneck, floors) {
        floors[tree.root] is some(floor) and floor.hill >= peak
      }
    } by {
      floor_is_high_enough(tree, history, summits, drops_below, is_bottleneck, floors, tree.root, 0)
    }
  }
}
