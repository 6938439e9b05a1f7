// Finds the best order of all, by merging the branches' hills and valleys (Liu, 1987).
//
// A branch's best order is cut into segments, each of which climbs a hill and ends in a valley. It
// only pays to leave a branch in a valley, and several branches' segments are best run in order of
// their drop from hill to valley, largest first. A segment always drops less than those that it
// depends on, so that order keeps children before their parents.
//
// Liu rebuilds the list of segments at each node, which takes quadratic time. But a node only
// changes the end of the list, so here the segments wait in a heap with the last one on top.

part proofs/amounts, proofs/bottlenecks, proofs/segments

import ./bound {
  Floor, are_exact, children_add_up, is_exact, is_reached_by, valley_of, valleys_of_children,
}
import ./rules {
  branch_of_child, branches_are_apart, children_are_listed, held_after, held_after_a_step, is_held,
  is_in_branch, is_valid_order, is_valid_start, max_int, memory_during, min_int, new_room, position,
  positions, room_for, room_for_a_step, size_of_children, step_need, what_a_step_holds,
}
import ./tree { Node, Tree }

// A run of steps that nothing will come between. Its amounts are relative, so they stay true
// whatever other branches hold at the time.
type Segment {
  // Its first and last nodes. The list `next` links those between them.
  first: Int,
  last: Int,
  // How much more is held at its end than at its start.
  growth: Int,
  // How far its hill is above its end.
  drop: Int,
  // All its nodes, in order.
  steps: ProofOnly<List<Int>>,
}

// What's remembered of the segment that a node ended, even once it's been joined to a later one.
type Summit {
  drop: Int = 0,
  // If its hill came from an earlier segment, and not the node's own step, that segment's drop.
  source_drop: Int? = none,
}

// An order, and the nodes that show that none is better. See bound.stet.
pub data Proposal { order: List<Int>, is_bottleneck: List<Bool> }

pub fn propose(tree: Tree) -> Proposal {
  claim is_valid_order(tree.nodes, result.order) and result.is_bottleneck.size == tree.nodes.size

  // No step needs more than the lower bound that its bottlenecks give.
  claim every at in 0..result.order.size {
    is_reached_by(tree, result.is_bottleneck, memory_during(tree.nodes, result.order, at))
  }

  claim never panics
  claim terminates

  var next: List<Int?> = List.filled(tree.nodes.size, none)
  var segments = List.filled_by(tree.nodes.size, _ => Heap<Segment>())
  var summits = List.filled(tree.nodes.size, Summit {})

  // Each node's heap, as it was before the parent took it.
  spec var history = segments
  for at, node in tree.bottom_up {
    // Each branch that waits for its parent has a heap of segments, which would run it validly.
    invariant are_pools(tree, next, segments, tree.bottom_up[..at])

    // Those segments' growths and drops are true of their steps.
    invariant are_measured(tree.nodes, segments, tree.bottom_up[..at]) and summits.size == next.size

    // Each summit says how its node's heap came from the children's.
    invariant is_history(tree, history, segments, summits, tree.bottom_up[..at])

    spec old_next = next
    spec old_segments = segments
    proof children_are_ready(tree, next, segments, at)
    var pool = gather(tree, edit segments, node)
    proof gathered_can_be_joined(tree, next, old_segments, node, pool.items())
    proof gathered_is_measured(tree, old_segments, at, pool.items())
    spec inputs = pool.items()
    summit = add_step(tree, edit next, edit pool, node)
    segments[node] = pool
    proof history_is_added(tree, at, history, old_segments, segments, summits, inputs, summit)
    spec history = history.with_item_at(node, segments[node])
    summits[node] = summit
    proof pool_is_added(tree, at, old_next, next, old_segments, segments)
    proof amounts_are_added(tree, at, old_segments, segments)
  }

  proof root_has_a_valid_order(tree, next, segments)
  whole = segments[tree.root].peek() else panic("the root ends a segment")
  is_bottleneck = find_bottlenecks(tree, summits)
  proof peak_meets_the_bound(tree, history, segments, summits, is_bottleneck)
  Proposal { order: follow(next, whole), is_bottleneck }
}

// Moves the segments of a node's children into one heap.
fn gather(tree: Tree, edit segments: List<Heap<Segment>>, node: Int) -> Heap<Segment> {
  proved require 0 <= node < tree.nodes.size, segments.size == tree.nodes.size
  proved require every child in tree.children[node] { is_heap(segments[child].items(), is_later) }
  claim is_heap(result.items(), is_later)
  claim is_permutation(result.items(), gathered(old segments, tree.children[node]))
  claim segments.size == tree.nodes.size and every id in 0..segments.size {
    tree.nodes[id].parent == node or identical(segments[id], (old segments)[id])
  }

  proof children_are_listed(tree.nodes, node)
  var pool = Heap<Segment>()
  for at, child in tree.children[node] {
    // The pool has just the segments of the children so far.
    invariant is_permutation(pool.items(), gathered(old segments, tree.children[node][..at]))
    invariant segments.size == tree.nodes.size and every id in 0..segments.size {
      tree.children[node][..at].has(id) or identical(segments[id], (old segments)[id])
    }

    merge(edit pool, replace(edit segments[child], Heap()))
  }

  pool
}

// Adds a node's own step to its children's segments, joined to those that it hides.
fn add_step(tree: Tree, edit next: List<Int?>, edit pool: Heap<Segment>, node: Int) -> Summit {
  proved require is_heap(pool.items(), is_later), is_ready(tree, next, pool.items(), node)
  proved require are_inputs_measured(tree.nodes, pool.items(), node)
  claim is_heap(pool.items(), is_later) and is_finished(tree, next, pool.items(), node)
  claim differs_only_in(tree.nodes, next, old next, node)
  claim is_branch_measured(tree.nodes, pool.items(), node)
  claim is_summit(tree, node, (old pool).items(), pool.items(), result)
  claim never panics
  claim terminates

  proof room_for_a_step(tree, node)
  var ending = single_step(tree, node), source_drop: Int? = none
  proof join_starts(tree, next, pool.items(), node, ending)
  proof step_is_measured(tree.nodes, ending, node)

  // The root has no other branch to make way for, so it joins everything into one segment.
  while pool.peek() is some(previous) and (node == tree.root or hides(ending, previous)) {
    invariant is_heap(pool.items(), is_later) and is_joining(tree, next, pool.items(), node, ending)
    invariant is_join_measured(tree.nodes, pool.items(), node, ending)

    // The pool has nothing that the children's segments didn't.
    invariant is_rest_of(pool.items(), (old pool).items())

    // The hill so far is the node's own, or that of a segment which drops by source_drop.
    invariant is_source(tree, node, (old pool).items(), ending.drop, source_drop)
    decreases pool.size

    spec old_next = next
    spec old_pool = pool.items()
    spec later = ending
    if is_lower(ending, previous) { source_drop = previous.drop }
    next[previous.last] = ending.first
    ending = joined(previous, ending)
    pool.pop(runs_later)
    proof join_goes_on(tree, old_next, old_pool, pool.items(), node, later, ending)
    proof top_is_taken(tree.nodes, (old pool).items(), old_pool, pool.items(), node, later)
    proof join_is_measured(tree.nodes, old_pool, pool.items(), node, later, ending)
  }

  spec rest = pool.items()
  pool.push(ending, runs_later)
  proof join_ends(tree, next, rest, pool.items(), node, ending)
  proof end_is_measured(tree.nodes, rest, pool.items(), node, ending)
  summit = Summit { drop: ending.drop, source_drop }
  proof summit_is_made(tree, node, (old pool).items(), rest, pool.items(), ending, summit)
  summit
}

// Traces the root's hill back to the steps that cause it. A hill that came from a segment stands on
// the valleys of all those that drop at least as far, so each of those is traced in turn.
fn find_bottlenecks(tree: Tree, summits: [Summit]) -> List<Bool> {
  proved require summits.size == tree.nodes.size
  claim result.size == tree.nodes.size
  claim any drops_below: List<Int?> { are_traced(tree.nodes, summits, drops_below, result) }

  var is_bottleneck = List.filled(tree.nodes.size, false)
  var drops_below: List<Int?> = List.filled(tree.nodes.size, none)
  proof positions(tree.nodes, tree.bottom_up)
  for at, node in reverse tree.bottom_up {
    invariant every id in 0..tree.nodes.size {
      if position(tree.bottom_up, id) >= at {
        is_traced(tree.nodes, summits, drops_below, is_bottleneck, id)
      } else {
        drops_below[id] is none and not is_bottleneck[id]
      }
    }

    wanted: Int? = if tree.nodes[node].parent is some(parent) { drops_below[parent] } else { 0 }
    least_drop = wanted else continue
    summit = summits[node]
    drops_below[node] = if summit.drop >= least_drop { summit.source_drop } else { least_drop }
    is_bottleneck[node] = drops_below[node] is none
  }

  is_bottleneck
}

// Lists a segment's nodes.
fn follow(next: [Int?], segment: Segment) -> List<Int> {
  proved require is_linked(next, segment)
  claim result == segment.steps

  spec count = segment.steps.size
  var order: List<Int> = [segment.first]
  while next[order[order.size - 1]] is some(node) {
    invariant 0 < order.size <= segment.steps.size and order == segment.steps[..order.size]
    decreases count - order.size

    order.push(node)
  }

  order
}

fn single_step(tree: Tree, node: Int) -> Segment {
  proved require 0 <= node < tree.nodes.size

  inputs = tree.input_size(node)
  reused = tree.nodes[node].size - tree.new_room(node)
  Segment {
    first: node,
    last: node,
    growth: tree.nodes[node].size - inputs,
    drop: tree.nodes[node].scratch + inputs - reused,
    steps: proof_only([node]),
  }
}

// Whether a segment leaves no reason to pause before it: it ends no higher than the previous one's
// valley, or climbs at least as high as the previous one's hill.
fn hides(segment: Segment, previous: Segment) -> Bool {
  segment.growth <= 0 or not is_lower(segment, previous)
}

// Whether a segment's hill is lower than that of the one just before it.
fn is_lower(segment: Segment, previous: Segment) -> Bool {
  segment.growth + segment.drop < previous.drop
}

fn joined(earlier: Segment, later: Segment) -> Segment {
  Segment {
    first: earlier.first,
    last: later.last,
    growth: earlier.growth + later.growth,
    drop: max(earlier.drop - later.growth, later.drop),
    steps: proof_only(earlier.steps + later.steps),
  }
}

// Ties go by number, so that the order doesn't depend on how a heap is laid out.
fn runs_later(a: Segment, b: Segment) -> Bool { (a.drop, b.last) < (b.drop, a.last) }

// Moving the smaller heap into the larger one means that a segment moves O(log n) times on average.
fn merge(edit segments: Heap<Segment>, take others: Heap<Segment>) {
  proved require is_heap(segments.items(), is_later), is_heap(others.items(), is_later)
  claim is_heap(segments.items(), is_later)
  claim is_permutation(segments.items(), (old segments).items() + others.items())

  if others.size > segments.size { swap(edit segments, edit others) }
  spec larger = segments.items()
  for at, segment in others.unordered() {
    invariant is_permutation(segments.items(), larger + others.items()[..at])

    segments.push(segment, runs_later)
  }
}
