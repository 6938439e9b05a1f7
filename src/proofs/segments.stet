// Why Liu's method ends with one segment, whose links give a valid order.
//
// A branch's pool is the segments in its heap. Each step's children are either earlier in the same
// segment, or in one that drops further, which will be joined on in front of it.

part of liu

// The heaps' order. If a `proved require` named the code's own runs_later, a program that imports
// the package couldn't be shown not to panic (slow/importer.sh).
spec fn is_later(a: Segment, b: Segment) -> Bool {
  a.drop < b.drop or (a.drop == b.drop and a.last > b.last)
}

spec fn gathered(heaps: [Heap<Segment>], ids: [Int]) -> [Segment] {
  decreases ids.size

  id = ids.last() else return []
  earlier = gathered(heaps, ids[..ids.size - 1])
  if 0 <= id < heaps.size { earlier + heaps[id].items() } else { earlier }
}

// Whether the links from a segment's first node go through its steps, and stop at its last.
spec fn is_linked(next: [Int?], segment: Segment) -> Bool {
  steps = segment.steps
  steps.size > 0
    and steps[0] == segment.first
    and steps[steps.size - 1] == segment.last
    and (every id in steps { 0 <= id < next.size })
    and (every at in 1..steps.size { next[steps[at - 1]] == steps[at] })
    and next[segment.last] is none
}

// Whether a node is in a segment that drops further than some amount.
spec fn has_step(pool: [Segment], id: Int, drop: Int) -> Bool {
  any segment in pool { segment.drop > drop and segment.steps.has(id) }
}

// This is below any segment's drop.
spec fn any_drop() -> Int { min_int - 1 }

// Whether each step's children come before it, or are in segments that drop further than some
// amount.
spec fn has_inputs(nodes: [Node], steps: [Int], pool: [Segment], drop: Int) -> Bool {
  opaque

  every at in 0..steps.size {
    every child in 0..nodes.size {
      if nodes[child].parent == steps[at] { steps[..at].has(child) or has_step(pool, child, drop) }
    }
  }
}

spec fn is_part_of(nodes: [Node], next: [Int?], segment: Segment, top: Int) -> Bool {
  opaque

  is_linked(next, segment) and every id in segment.steps { is_in_branch(nodes, id, top) }
}

spec fn is_pool(nodes: [Node], next: [Int?], pool: [Segment], top: Int) -> Bool {
  pool.all_distinct(segment => segment.last) and every segment in pool {
    is_part_of(nodes, next, segment, top) and has_inputs(nodes, segment.steps, pool, segment.drop)
  }
}

// Whether a pool has all of a node's branch but its own step.
spec fn is_ready(tree: Tree, next: [Int?], pool: [Segment], node: Int) -> Bool {
  next.size == tree.nodes.size
    and 0 <= node < next.size
    and next[node] is none
    and is_pool(tree.nodes, next, pool, node)
    and (every segment in pool { segment.last != node })
    and every child in 0..tree.nodes.size {
      if tree.nodes[child].parent == node { has_step(pool, child, any_drop()) }
    }
}

// Whether a node's branch is split between a pool and the segment that the node ends.
spec fn is_joining(tree: Tree, next: [Int?], pool: [Segment], node: Int, ending: Segment) -> Bool {
  next.size == tree.nodes.size
    and 0 <= node < next.size
    and is_pool(tree.nodes, next, pool, node)
    and (every segment in pool { 0 <= segment.last < next.size and segment.last != node })
    and ending.last == node
    and is_part_of(tree.nodes, next, ending, node)
    and has_inputs(tree.nodes, ending.steps, pool, any_drop())
}

spec fn is_finished(tree: Tree, next: [Int?], pool: [Segment], node: Int) -> Bool {
  opaque

  is_pool(tree.nodes, next, pool, node)
    and has_step(pool, node, any_drop())
    and (node != tree.root or pool.size == 1)
}

spec fn differs_only_in(nodes: [Node], next: [Int?], before: [Int?], top: Int) -> Bool {
  next.size == before.size
    and every id in 0..next.size { next[id] == before[id] or is_in_branch(nodes, id, top) }
}

// Whether each node that's waiting for its parent has its pool, and those to come have no links
// yet.
spec fn are_pools(tree: Tree, next: [Int?], heaps: [Heap<Segment>], done: [Int]) -> Bool {
  next.size == tree.nodes.size
    and heaps.size == tree.nodes.size
    and (every id in 0..next.size { done.has(id) or next[id] is none })
    and every id in 0..heaps.size {
      if is_held(tree.nodes, done, id) {
        is_heap(heaps[id].items(), is_later) and is_finished(tree, next, heaps[id].items(), id)
      }
    }
}

// What a pool has is also in any that has all its segments.
proof fn inputs_are_kept(
  nodes: [Node],
  steps: [Int],
  pool: [Segment],
  larger: [Segment],
  drop: Int,
  new_drop: Int,
) {
  require has_inputs(nodes, steps, pool, drop)
  require every segment in pool {
    if segment.drop > drop {
      segment.drop > new_drop and any other in larger { identical(other, segment) }
    }
  }

  claim has_inputs(nodes, steps, larger, new_drop)
}

proof fn pool_in_any_order(
  nodes: [Node],
  next: [Int?],
  pool: [Segment],
  other: [Segment],
  top: Int,
) {
  require is_pool(nodes, next, pool, top), is_permutation(other, pool)
  claim is_pool(nodes, next, other, top)

  prove every segment in pool { has_inputs(nodes, segment.steps, other, segment.drop) }
}

spec fn children_are_finished(tree: Tree, next: [Int?], heaps: [Heap<Segment>], node: Int) -> Bool {
  heaps.size == tree.nodes.size
    and next.size == tree.nodes.size
    and 0 <= node < next.size
    and next[node] is none
    and every child in tree.children[node] {
      0 <= child < heaps.size
        and is_heap(heaps[child].items(), is_later)
        and is_finished(tree, next, heaps[child].items(), child)
    }
}

proof fn children_are_ready(tree: Tree, next: [Int?], heaps: [Heap<Segment>], at: Int) {
  require 0 <= at < tree.bottom_up.size, are_pools(tree, next, heaps, tree.bottom_up[..at])
  claim children_are_finished(tree, next, heaps, tree.bottom_up[at])
}

// The first few children's pools make a pool together, since their branches share no node.
proof fn gathered_is_a_pool(
  tree: Tree,
  next: [Int?],
  heaps: [Heap<Segment>],
  node: Int,
  count: Int,
) {
  require children_are_finished(tree, next, heaps, node), 0 <= count <= tree.children[node].size
  decreases count

  spec nodes = tree.nodes
  spec children = tree.children[node]
  spec pool = gathered(heaps, children[..count])
  claim is_pool(nodes, next, pool, node)
  claim every segment in pool {
    any at in 0..count { is_in_branch(nodes, segment.last, children[at]) }
  }

  claim every at in 0..count { has_step(pool, children[at], any_drop()) }

  if count > 0 {
    spec child = children[count - 1]
    spec earlier = gathered(heaps, children[..count - 1])
    children_are_listed(nodes, node)
    spec added = heaps[child].items()
    gathered_is_a_pool(tree, next, heaps, node, count - 1)
    prove every segment in added {
      is_part_of(nodes, next, segment, node) and is_in_branch(nodes, segment.last, child)
    } by {
      part_of_parent(tree, next, segment, child, node)
    }

    prove every segment in earlier { not is_in_branch(nodes, segment.last, child) } by {
      prove every at in 0..count - 1 {
        if is_in_branch(nodes, segment.last, children[at]) {
          not is_in_branch(nodes, segment.last, child)
        }
      } by {
        positions(nodes, tree.bottom_up)
        branches_are_apart(tree, segment.last, children[at], child)
      }
    }

    pools_add_up(nodes, next, earlier, added, node)
  }
}

proof fn part_of_parent(tree: Tree, next: [Int?], segment: Segment, child: Int, node: Int) {
  require 0 <= child < tree.nodes.size, tree.nodes[child].parent == node
  require is_part_of(tree.nodes, next, segment, child)
  claim is_part_of(tree.nodes, next, segment, node)
    and is_in_branch(tree.nodes, segment.last, child)

  prove every id in segment.steps { is_in_branch(tree.nodes, id, node) } by {
    branch_of_child(tree, id, child, node)
  }
}

proof fn pools_add_up(nodes: [Node], next: [Int?], a: [Segment], b: [Segment], top: Int) {
  require is_pool(nodes, next, a, top), is_pool(nodes, next, b, top)
  require every first in a {
    every second in b { first.last != second.last }
  }

  claim is_pool(nodes, next, a + b, top)
}

proof fn gathered_can_be_joined(
  tree: Tree,
  next: [Int?],
  heaps: [Heap<Segment>],
  node: Int,
  pool: [Segment],
) {
  require children_are_finished(tree, next, heaps, node)
  require is_permutation(pool, gathered(heaps, tree.children[node]))
  claim is_ready(tree, next, pool, node)

  spec children = tree.children[node]
  spec all = gathered(heaps, children)
  gathered_is_a_pool(tree, next, heaps, node, children.size)
  pool_in_any_order(tree.nodes, next, all, pool, node)
  prove every child in children { not is_in_branch(tree.nodes, node, child) } by {
    if is_in_branch(tree.nodes, node, child) { branch_of_child(tree, node, child, node) }
  }

  prove every child in children { has_step(pool, child, any_drop()) }
}

proof fn join_starts(tree: Tree, next: [Int?], pool: [Segment], node: Int, step: Segment) {
  require is_ready(tree, next, pool, node),
    step.first == node,
    step.last == node,
    step.steps == [node]
  claim is_joining(tree, next, pool, node, step)
}

// No other segment needs the one on top, since none drops less. So it can go just before the
// ending.
proof fn join_goes_on(
  tree: Tree,
  next: [Int?],
  pool: [Segment],
  rest: [Segment],
  node: Int,
  later: Segment,
  both: Segment,
) {
  require is_joining(tree, next, pool, node, later), pool.size > 0

  spec top = pool[0]

  require is_permutation(rest + [top], pool), every segment in pool { segment.drop >= top.drop }
  require both.first == top.first, both.last == later.last, both.steps == top.steps + later.steps

  claim is_joining(tree, next.with_item_at(top.last, later.first), rest, node, both)
  claim is_in_branch(tree.nodes, top.last, node)

  spec nodes = tree.nodes
  pool_in_any_order(nodes, next, pool, rest + [top], node)

  prove every segment in rest { has_inputs(nodes, segment.steps, rest, segment.drop) } by {
    inputs_are_kept(nodes, segment.steps, rest + [top], rest, segment.drop, segment.drop)
  }

  inputs_are_kept(nodes, top.steps, rest + [top], rest, top.drop, any_drop())
  inputs_are_kept(nodes, later.steps, pool, rest + [top], any_drop(), any_drop())
  inputs_join(nodes, top, later.steps, rest)
}

proof fn inputs_join(nodes: [Node], earlier: Segment, later: [Int], rest: [Segment]) {
  require has_inputs(nodes, earlier.steps, rest, any_drop())
  require has_inputs(nodes, later, rest + [earlier], any_drop())
  claim has_inputs(nodes, earlier.steps + later, rest, any_drop())
}

proof fn join_ends(
  tree: Tree,
  next: [Int?],
  rest: [Segment],
  pool: [Segment],
  node: Int,
  ending: Segment,
) {
  require is_joining(tree, next, rest, node, ending), is_permutation(pool, rest + [ending])
  require node != tree.root or rest.size == 0, every segment in rest { segment.drop > ending.drop }
  claim is_finished(tree, next, pool, node)

  spec nodes = tree.nodes
  spec all = rest + [ending]
  inputs_are_kept(nodes, ending.steps, rest, all, any_drop(), ending.drop)
  prove every segment in rest { has_inputs(nodes, segment.steps, all, segment.drop) } by {
    inputs_are_kept(nodes, segment.steps, rest, all, segment.drop, segment.drop)
  }

  pool_in_any_order(nodes, next, all, pool, node)
}

// A node only links steps of its own branch, which shares none with the others that are waiting.
proof fn pool_is_added(
  tree: Tree,
  at: Int,
  old_next: [Int?],
  next: [Int?],
  old_heaps: [Heap<Segment>],
  heaps: [Heap<Segment>],
) {
  spec nodes = tree.nodes
  spec order = tree.bottom_up

  require 0 <= at < order.size, are_pools(tree, old_next, old_heaps, order[..at])

  spec node = order[at]

  require differs_only_in(nodes, next, old_next, node), heaps.size == nodes.size
  require is_heap(heaps[node].items(), is_later), is_finished(tree, next, heaps[node].items(), node)
  require every id in 0..nodes.size {
    id == node or nodes[id].parent == node or identical(heaps[id], old_heaps[id])
  }

  claim are_pools(tree, next, heaps, order[..at + 1])

  positions(nodes, order)

  prove every top in 0..nodes.size {
    if top != node and is_held(nodes, order[..at + 1], top) {
      is_finished(tree, next, heaps[top].items(), top)
    }
  } by {
    prove every id in 0..nodes.size {
      if is_in_branch(nodes, id, top) { next[id] == old_next[id] }
    } by {
      branches_are_apart(tree, id, top, node)
    }

    links_are_kept(tree, old_next, next, heaps[top].items(), top)
  }
}

proof fn links_are_kept(tree: Tree, old_next: [Int?], next: [Int?], pool: [Segment], top: Int) {
  require is_finished(tree, old_next, pool, top), next.size == old_next.size
  require every id in 0..next.size {
    if is_in_branch(tree.nodes, id, top) { next[id] == old_next[id] }
  }

  claim is_finished(tree, next, pool, top)
}

proof fn root_has_a_valid_order(tree: Tree, next: [Int?], heaps: [Heap<Segment>]) {
  require are_pools(tree, next, heaps, tree.bottom_up)

  spec pool = heaps[tree.root].items()
  claim pool.size == 1 and is_linked(next, pool[0]) and is_valid_order(tree.nodes, pool[0].steps)

  spec nodes = tree.nodes
  unfold is_finished(tree, next, pool, tree.root)
  spec steps = pool[0].steps
  unfold has_inputs(nodes, steps, pool, pool[0].drop)

  // No node runs twice, since links that came back to one would go around for ever.
  prove every j in 0..steps.size {
    every i in 0..j { steps[i] != steps[j] }
  }

  prove every id in 0..nodes.size { steps.has(id) } by { root_needs_all(tree, steps, id) }
}

proof fn root_needs_all(tree: Tree, steps: [Int], node: Int) {
  require is_valid_start(tree.nodes, steps), steps.has(tree.root), 0 <= node < tree.nodes.size
  decreases tree.nodes.size - position(tree.bottom_up, node)
  claim steps.has(node)

  positions(tree.nodes, tree.bottom_up)
  if tree.nodes[node].parent is some(parent) { root_needs_all(tree, steps, parent) }
}
