// The harm that a budgeted plan must never do to a caller who follows it. These laws add up a
// plan's own steps, and don't go by the rules that chose them.

import ../leastmem {
  BudgetedPlan, BudgetedStep, Node, Plan, Tree, best_branch_plan, best_plan, plan_within,
  replay_within,
}
import ../src/rules {
  children_of, held_after, held_after_a_step, is_branch_at_a_time, is_held, is_valid_order,
  memory_during, new_room, result_is_covered, size_of_children, step_need,
}
import ../src/spill_rules {
  amount_of, are_parts, disk_after, disk_holds_what_is_due, due, dues, is_replay_within, is_waiting,
  is_write_bound, left_waiting, memory_within, no_more_is_written, replay_writes_least,
  step_of_a_plan, total_of, transfers_of_a_result, written_by,
}

// How much of a result is on disk, for a caller who has made these steps' writes and reads.
spec fn part_on_disk(steps: [BudgetedStep], id: Int) -> Int {
  steps.sum(step => amount_of(step.writes, id) - amount_of(step.reads, id))
}

// From one step to the next, memory changes by just what's written, read, run and freed, and it
// never goes over the budget.
pub proof fn figures_are_followed(
  tree: Tree,
  order: List<Int>,
  budget: Int,
  plan: BudgetedPlan,
  at: Int,
) {
  spec nodes = tree.nodes

  require is_replay_within(nodes, order, budget, plan), 0 <= at < plan.steps.size

  spec step = plan.steps[at]
  spec before = if at == 0 { 0 } else { plan.steps[at - 1].after }
  claim step.node == order[at] and step.frees == children_of(nodes, step.node)
  spec room = new_room(nodes, step.node)
  claim nodes.get(step.node) is some(node)
    and step.during == before - total_of(step.writes) + total_of(step.reads) + room + node.scratch
    and step.after
      == step.during - node.scratch - (size_of_children(nodes, step.node) - (node.size - room))
  claim step.after <= step.during <= budget

  step_of_a_plan(tree, order, budget, plan, at)
  if at > 0 { step_of_a_plan(tree, order, budget, plan, at - 1) }

  // The step runs one of the tree's nodes.
  prove 0 <= order[at] < nodes.size by { dues(tree, order, at) }

  // Each figure is what the order holds without a budget, less what's on disk.
  prove before == held_after(nodes, order[..at]) - disk_after(plan.steps[..at])
  prove step.during == memory_during(nodes, order, at) - disk_after(plan.steps[..at + 1])
  held_after_a_step(nodes, order, at)
  result_is_covered(nodes, step.node)
}

// A step only writes what's in memory: part of a result that's been made and isn't freed yet, and
// no more than is left of it. It never writes its own inputs.
pub proof fn writes_come_from_memory(
  tree: Tree,
  order: List<Int>,
  budget: Int,
  plan: BudgetedPlan,
  at: Int,
  id: Int,
) {
  spec nodes = tree.nodes

  require is_replay_within(nodes, order, budget, plan),
    0 <= at < plan.steps.size,
    0 <= id < nodes.size

  spec amount = amount_of(plan.steps[at].writes, id)
  claim amount == 0
    or (is_held(nodes, order[..at], id)
      and nodes[id].parent != order[at]
      and 0 < amount <= nodes[id].size - part_on_disk(plan.steps[..at], id))

  transfers_of_a_result(tree, order, budget, plan, at, id)
  disk_holds_what_was_written(tree, order, budget, plan, at, id)
}

// After a step's reads, none of its inputs is on disk.
pub proof fn inputs_are_in_memory(
  tree: Tree,
  order: List<Int>,
  budget: Int,
  plan: BudgetedPlan,
  at: Int,
  child: Int,
) {
  require is_replay_within(tree.nodes, order, budget, plan), 0 <= at < plan.steps.size
  require 0 <= child < tree.nodes.size, tree.nodes[child].parent == order[at]
  claim part_on_disk(plan.steps[..at + 1], child) == 0

  disk_holds_what_was_written(tree, order, budget, plan, at + 1, child)
}

// All that a plan ever writes of a result is read by its parent's step, and none by any other. The
// root's is never written.
pub proof fn writes_are_read_back_once(
  tree: Tree,
  order: List<Int>,
  budget: Int,
  plan: BudgetedPlan,
  at: Int,
  id: Int,
) {
  require is_replay_within(tree.nodes, order, budget, plan), 0 <= at < plan.steps.size
  require 0 <= id < tree.nodes.size

  spec written = plan.steps.sum(step => amount_of(step.writes, id))
  claim amount_of(plan.steps[at].reads, id)
    == if tree.nodes[id].parent == order[at] { written } else { 0 }
  claim if id == tree.root { written == 0 }

  transfers_of_a_result(tree, order, budget, plan, at, id)
  if tree.nodes[id].parent == order[at] { no_more_is_written(tree, order, budget, plan, at, id) }
  if id == tree.root { no_more_is_written(tree, order, budget, plan, 0, id) }
}

// A way of spilling, in full, is how much of each result is on disk while each step runs. It may
// write early, read early, and write again what it has read.
spec fn is_way_of_spilling(nodes: [Node], order: [Int], budget: Int, disks: [List<Int>]) -> Bool {
  disks.size == order.size and every at, disk in disks {
    are_parts(nodes, disk)
      and memory_during(nodes, order, at) - disk.sum() <= budget
      and every id in 0..nodes.size {
        disk[id] == 0 or (is_held(nodes, order[..at], id) and nodes[id].parent != order[at])
      }
  }
}

// It has to write of a result at least the most that it ever has on disk.
spec fn most_on_disk(disks: [List<Int>], id: Int) -> Int {
  decreases disks.size
  claim result >= 0 and every disk in disks { (disk.get(id) else 0) <= result }
  claim result == 0 or any disk in disks { disk.get(id) == result }

  last = disks.last() else return 0
  max(most_on_disk(disks[..disks.size - 1], id), last.get(id) else 0)
}

// No caller can run the same order within the same budget, and write less.
pub proof fn no_way_of_spilling_writes_less(
  tree: Tree,
  order: List<Int>,
  budget: Int,
  plan: BudgetedPlan,
  disks: List<List<Int>>,
) {
  spec nodes = tree.nodes

  require is_replay_within(nodes, order, budget, plan),
    is_way_of_spilling(nodes, order, budget, disks)

  spec theirs = range_list(0, nodes.size).map(id => most_on_disk(disks, id))
  claim plan.written <= theirs.sum()

  prove are_parts(nodes, theirs)
  prove every at in 0..order.size {
    step_need(nodes, order[at]) + left_waiting(nodes, order, theirs, at) <= budget
  } by {
    spec disk = disks[at]
    prove every id in 0..nodes.size { disk[id] == 0 or is_waiting(nodes, order, id, at) } by {
      dues(tree, order, at)
    }

    more_on_disk_leaves_less(tree, order, disk, theirs, at)
  }

  replay_writes_least(tree, order, budget, plan)
}

// Nor can a recursive evaluator write less than the chosen plan, and nor can the overall order.
pub proof fn no_rival_replay_writes_less(tree: Tree, order: List<Int>, budget: Int) {
  require is_branch_at_a_time(tree.nodes, order) or order == best_plan(tree).order()
  claim if replay_within(tree, order, budget) returns theirs
      and plan_within(tree, budget) returns ours {
    ours.written <= theirs.written
  }

  if replay_within(tree, order, budget) returns theirs {
    replay_writes_least(tree, order, budget, theirs)
  }
}

// The disk isn't used if any order at all could do without it.
pub proof fn nothing_is_written_if_it_fits(tree: Tree, budget: Int) {
  claim if plan_within(tree, budget) returns ours
      and best_plan(tree) returns overall
      and overall.peak <= budget {
    ours.written == 0
  }

  if plan_within(tree, budget) returns ours
      and best_plan(tree) returns overall
      and overall.peak <= budget {
    fitting_plan_needs_no_disk(tree, overall, overall.order(), budget, ours.written)
    written_is_not_negative(tree, ours.order(), budget, ours)
  }
}

pub proof fn nothing_is_interleaved_if_branches_fit(tree: Tree, budget: Int) {
  claim if plan_within(tree, budget) returns ours
      and best_branch_plan(tree) returns by_branch
      and by_branch.peak <= budget {
    is_branch_at_a_time(tree.nodes, ours.order())
  }

  if plan_within(tree, budget) returns ours
      and best_branch_plan(tree) returns by_branch
      and by_branch.peak <= budget {
    fitting_plan_needs_no_disk(tree, by_branch, by_branch.order(), budget, ours.written + 1)
    written_is_not_negative(tree, ours.order(), budget, ours)
  }
}

// The rest are the lemmas that those laws use.

proof fn more_on_disk_leaves_less(tree: Tree, order: [Int], disk: [Int], more: [Int], at: Int) {
  spec nodes = tree.nodes

  require is_valid_order(nodes, order),
    0 <= at < order.size,
    are_parts(nodes, disk),
    more.size == nodes.size
  require every id in 0..nodes.size {
    disk[id] <= more[id] and (disk[id] == 0 or is_waiting(nodes, order, id, at))
  }

  claim step_need(nodes, order[at]) + left_waiting(nodes, order, more, at)
    <= memory_during(nodes, order, at) - disk.sum()

  memory_within(tree, order, disk, at)
}

proof fn fitting_plan_needs_no_disk(tree: Tree, plan: Plan, order: [Int], budget: Int, bound: Int) {
  spec nodes = tree.nodes

  require plan.is_sound(nodes), order == plan.steps.map(step => step.node), plan.peak <= budget

  claim is_valid_order(nodes, order)
    and if is_write_bound(nodes, order, budget, bound) { bound <= 0 }

  spec zeros = range_list(0, nodes.size).map(_ => 0)
  prove every at in 0..order.size {
    step_need(nodes, order[at]) + left_waiting(nodes, order, zeros, at) <= budget
  } by {
    more_on_disk_leaves_less(tree, order, zeros, zeros, at)
  }
}

proof fn written_is_not_negative(tree: Tree, order: [Int], budget: Int, plan: BudgetedPlan) {
  require is_replay_within(tree.nodes, order, budget, plan)
  claim plan.written >= 0

  disk_holds_what_is_due(tree, order, budget, plan.steps)
}

proof fn disk_holds_what_was_written(
  tree: Tree,
  order: List<Int>,
  budget: Int,
  plan: BudgetedPlan,
  count: Int,
  id: Int,
) {
  spec nodes = tree.nodes

  require is_replay_within(nodes, order, budget, plan),
    0 <= count <= plan.steps.size,
    0 <= id < nodes.size
  decreases count

  spec steps = plan.steps[..count]
  claim part_on_disk(steps, id)
    == if due(nodes, order, id) >= count { written_by(nodes, steps)[id] } else { 0 }

  if count > 0 {
    disk_holds_what_was_written(tree, order, budget, plan, count - 1, id)
    transfers_of_a_result(tree, order, budget, plan, count - 1, id)
  }
}
