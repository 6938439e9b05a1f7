// Finds the best order of all, by merging the branches' hills and valleys (Liu, 1987).
//
// A branch's best order is cut into segments, each of which climbs a hill and ends in a valley. It
// only pays to leave a branch in a valley, and several branches' segments are best run in order of
// their drop from hill to valley, largest first. A segment always drops less than those that it
// depends on, so that order keeps children before their parents.
//
// Liu rebuilds the list of segments at each node, which takes quadratic time. But a node only
// changes the end of the list, so here the segments wait in a heap with the last one on top.

import ./tree { Tree }

// A run of steps that nothing will come between. Its amounts are relative, so they stay true
// whatever other branches hold at the time.
type Segment {
  // Its first and last nodes. The list `next` links those between them.
  first: Int,
  last: Int,
  // How much more is held at its end than at its start.
  growth: Int,
  // How far its hill is above its end.
  drop: Int,
}

// What's remembered of the segment that a node ended, even once it's been joined to a later one.
type Summit {
  drop: Int = 0,
  // If its hill came from an earlier segment, and not the node's own step, that segment's drop.
  source_drop: Int? = none,
}

// An order, and the nodes that show that none is better. See bound.stet.
pub data Proposal { order: List<Int>, is_bottleneck: List<Bool> }

pub fn propose(tree: Tree) -> Proposal {
  var next: List<Int?> = List.filled(tree.nodes.size, none)
  var segments = List.filled_by(tree.nodes.size, _ => Heap<Segment>())
  var summits = List.filled(tree.nodes.size, Summit {})
  for node in tree.bottom_up {
    var earlier = Heap<Segment>()
    for child in tree.children[node] { merge(edit earlier, replace(edit segments[child], Heap())) }

    // The root has no other branch to make way for, so it joins everything into one segment.
    var ending = single_step(tree, node)
    while earlier.peek() is some(previous) and (node == tree.root or hides(ending, previous)) {
      if is_lower(ending, previous) { summits[node].source_drop = previous.drop }
      next[previous.last] = ending.first
      ending = joined(previous, ending)
      earlier.pop(runs_later)
    }

    summits[node].drop = ending.drop
    earlier.push(ending, runs_later)
    segments[node] = earlier
  }

  whole = segments[tree.root].peek() else panic("the root ends a segment")
  Proposal { order: follow(next, whole.first), is_bottleneck: find_bottlenecks(tree, summits) }
}

// Traces the root's hill back to the steps that cause it. A hill that came from a segment stands on
// the valleys of all those that drop at least as far, so each of those is traced in turn.
fn find_bottlenecks(tree: Tree, summits: [Summit]) -> List<Bool> {
  var is_bottleneck = List.filled(tree.nodes.size, false)
  var stack: List<(Int, Int)> = [(tree.root, 0)]
  while stack.pop() is some((node, least_drop)) {
    summit = summits[node]
    drop_below: Int? = if summit.drop >= least_drop { summit.source_drop } else { least_drop }
    if drop_below is some(drop) {
      for child in tree.children[node] { stack.push((child, drop)) }
    } else {
      is_bottleneck[node] = true
    }
  }

  is_bottleneck
}

fn follow(next: [Int?], first: Int) -> List<Int> {
  var order: List<Int> = [first]
  while next[order[order.size - 1]] is some(node) { order.push(node) }
  order
}

fn single_step(tree: Tree, node: Int) -> Segment {
  proved require 0 <= node < tree.nodes.size

  inputs = tree.input_size(node)
  Segment {
    first: node,
    last: node,
    growth: tree.nodes[node].size - inputs,
    drop: tree.nodes[node].scratch + inputs,
  }
}

// Whether a segment leaves no reason to pause before it: it ends no higher than the previous one's
// valley, or climbs at least as high as the previous one's hill.
fn hides(segment: Segment, previous: Segment) -> Bool {
  segment.growth <= 0 or not is_lower(segment, previous)
}

// Whether a segment's hill is lower than that of the one just before it.
fn is_lower(segment: Segment, previous: Segment) -> Bool {
  segment.growth + segment.drop < previous.drop
}

fn joined(earlier: Segment, later: Segment) -> Segment {
  Segment {
    first: earlier.first,
    last: later.last,
    growth: earlier.growth + later.growth,
    drop: max(earlier.drop - later.growth, later.drop),
  }
}

// Ties go by number, so that the order doesn't depend on how a heap is laid out.
fn runs_later(a: Segment, b: Segment) -> Bool { (a.drop, b.last) < (b.drop, a.last) }

// Moving the smaller heap into the larger one means that a segment moves O(log n) times on average.
fn merge(edit segments: Heap<Segment>, take others: Heap<Segment>) {
  if others.size > segments.size { swap(edit segments, edit others) }
  for segment in others.unordered() { segments.push(segment, runs_later) }
}
