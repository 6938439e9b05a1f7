// Works out a peak that no order can stay below, so that a plan which meets it is known to be best.
//
// The planner names some nodes as bottlenecks. Whichever of those runs last does so while the other
// bottlenecks' branches are each still holding something. Any choice of nodes gives a true bound,
// and a poor choice only gives a low one, so nothing here has to trust the planner.

part proofs/bound, proofs/floors

import ./rules {
  held_after_a_step, is_held, is_lower_bound, is_valid_order, is_valid_start, max_int,
  memory_during, room_for, room_for_a_step, step_need, what_a_step_holds,
}
import ./tree { Node, Tree }

// What a branch can't avoid, in any order: one of its steps needs at least `hill` for the branch,
// which from then on holds at least `valley`. A branch that has no bottleneck has no floor.
pub data Floor { hill: Int, valley: Int }

// Whether the floors that follow from these bottlenecks give the root a hill at least this high.
pub spec fn is_reached_by(tree: Tree, is_bottleneck: [Bool], peak: Int) -> Bool {
  every floors: List<Floor?> {
    if are_exact(tree.nodes, is_bottleneck, floors) {
      floors[tree.root] is some(floor) and floor.hill >= peak
    }
  }
}

// The order can be any valid one. It's only used to visit children before their parents.
pub fn lower_bound(tree: Tree, order: [Int], is_bottleneck: [Bool]) -> Int {
  proved require is_valid_order(tree.nodes, order), is_bottleneck.size == tree.nodes.size
  claim is_lower_bound(tree.nodes, result)
  claim every peak: Int {
    if is_reached_by(tree, is_bottleneck, peak) { result >= peak }
  }

  claim never panics
  claim terminates

  var floors: List<Floor?> = List.filled(tree.nodes.size, none)
  for at, node in order {
    // Each floor so far follows from its node's own step, or from its children's floors.
    invariant every id in order[..at] { is_justified(tree.nodes, floors, id, floors[id]) }

    // It's as high as the bottlenecks allow.
    invariant every id in order[..at] {
      is_exact(tree.nodes, is_bottleneck, floors, id, floors[id])
    }

    // It's within what its branch could ever hold, so no sum overflows.
    invariant every id, floor in floors { fits(tree.nodes, id, floor) }

    proof room_for_a_step(tree, node)
    floor = if is_bottleneck[node] {
      own_floor(tree, node)
    } else {
      inherited_floor(tree, floors, node)
    }

    proof floor_is_added(tree.nodes, order, at, floors, floor)
    proof exact_floor_is_added(tree.nodes, is_bottleneck, order, at, floors, floor)
    floors[node] = floor
  }

  prove are_exact(tree.nodes, is_bottleneck, floors)
  bound = floors[tree.root]?.hill else 0
  prove every other: List<Int> {
    if is_valid_order(tree.nodes, other) {
      any at in 0..other.size { memory_during(tree.nodes, other, at) >= bound }
    }
  } by {
    root_hill_is_reached(tree, floors, other)
  }

  bound
}

fn own_floor(tree: Tree, node: Int) -> Floor {
  proved require 0 <= node < tree.nodes.size

  Floor { hill: tree.step_need(node), valley: tree.nodes[node].size }
}

// The last child to climb its hill does so on top of the other children's valleys.
fn inherited_floor(tree: Tree, floors: [Floor?], node: Int) -> Floor? {
  proved require floors.size == tree.nodes.size and 0 <= node < floors.size
  proved require every id, floor in floors { fits(tree.nodes, id, floor) }
  claim is_justified(tree.nodes, floors, node, result)
  claim is_highest_inherited(tree.nodes, floors, node, result) and fits(tree.nodes, node, result)
  claim never panics

  proof inherited_floor_fits(tree, floors, node)
  proof children_add_up(tree, floors, node)
  var valleys = 0, least_drop: Int? = none
  for at, child in tree.children[node] {
    invariant valleys == tree.children[node][..at].sum(id => valley_of(floors, id))
    invariant (least_drop is none) == tree.children[node][..at].all(id => floors[id] is none)
    invariant every id in tree.children[node][..at] {
      if floors[id] is some(seen) { least_drop is some(drop) and drop <= seen.hill - seen.valley }
    }

    invariant if least_drop is some(drop) {
      any id in tree.children[node][..at] {
        floors[id] is some(seen) and drop == seen.hill - seen.valley
      }
    }

    floor = floors[child] else continue
    valleys += floor.valley
    least_drop = min(floor.hill - floor.valley, least_drop else Int.max_value())
  }

  Floor { hill: valleys + try least_drop, valley: min(valleys, tree.nodes[node].size) }
}
