// The harm that a budgeted plan must never do to a caller who follows it. Like proved.stet, this is
// only here for its proofs. It adds up a plan's own steps, and doesn't go by the rules that chose
// them.

part of proved

// How much of a result is on disk, for a caller who has made these steps' writes and reads.
spec fn on_disk(steps: [BudgetedStep], id: Int) -> Int {
  steps.sum(step => amount_of(step.writes, id) - amount_of(step.reads, id))
}

// From one step to the next, memory changes by just what's written, read, run and freed, and it
// never goes over the budget.
pub proof fn figures_are_followed(
  tree: Tree,
  order: List<Int>,
  budget: Int,
  plan: BudgetedPlan,
  at: Int,
) {
  spec nodes = tree.nodes

  require is_replay_within(nodes, order, budget, plan), 0 <= at < plan.steps.size

  spec step = plan.steps[at]
  spec before = if at == 0 { 0 } else { plan.steps[at - 1].after }
  claim step.node == order[at] and step.frees == children_of(nodes, step.node)
  claim nodes.get(step.node) is some(node)
    and step.during
      == before - total_of(step.writes) + total_of(step.reads) + node.size + node.scratch
    and step.after == step.during - node.scratch - size_of_children(nodes, step.node)
  claim step.after <= step.during <= budget

  step_of_a_plan(tree, order, budget, plan, at)
  if at > 0 { step_of_a_plan(tree, order, budget, plan, at - 1) }
  held_after_a_step(nodes, order, at)
}

// A step only writes what's in memory: part of a result that's been made and isn't freed yet, and
// no more than is left of it. It never writes its own inputs.
pub proof fn writes_come_from_memory(
  tree: Tree,
  order: List<Int>,
  budget: Int,
  plan: BudgetedPlan,
  at: Int,
  id: Int,
) {
  spec nodes = tree.nodes

  require is_replay_within(nodes, order, budget, plan),
    0 <= at < plan.steps.size,
    0 <= id < nodes.size

  spec amount = amount_of(plan.steps[at].writes, id)
  claim amount == 0
    or (is_held(nodes, order[..at], id)
      and nodes[id].parent != order[at]
      and 0 < amount <= nodes[id].size - on_disk(plan.steps[..at], id))

  transfers_of_a_result(tree, order, budget, plan, at, id)
  disk_holds_what_was_written(tree, order, budget, plan, at, id)
  dues(tree, order, at)
}

// After a step's reads, none of its inputs is on disk.
pub proof fn inputs_are_in_memory(
  tree: Tree,
  order: List<Int>,
  budget: Int,
  plan: BudgetedPlan,
  at: Int,
  child: Int,
) {
  require is_replay_within(tree.nodes, order, budget, plan), 0 <= at < plan.steps.size
  require 0 <= child < tree.nodes.size, tree.nodes[child].parent == order[at]
  claim on_disk(plan.steps[..at + 1], child) == 0

  disk_holds_what_was_written(tree, order, budget, plan, at + 1, child)
  dues(tree, order, at)
}

// All that a plan ever writes of a result is read by its parent's step, and none by any other. The
// root's is never written.
pub proof fn writes_are_read_back_once(
  tree: Tree,
  order: List<Int>,
  budget: Int,
  plan: BudgetedPlan,
  at: Int,
  id: Int,
) {
  require is_replay_within(tree.nodes, order, budget, plan), 0 <= at < plan.steps.size
  require 0 <= id < tree.nodes.size

  spec written = plan.steps.sum(step => amount_of(step.writes, id))
  claim amount_of(plan.steps[at].reads, id)
    == if tree.nodes[id].parent == order[at] { written } else { 0 }
  claim if id == tree.root { written == 0 }

  transfers_of_a_result(tree, order, budget, plan, at, id)
  dues(tree, order, at)
  prove written == written_by(tree.nodes, plan.steps)[id]
  if tree.nodes[id].parent == order[at] { no_more_is_written(tree, order, budget, plan, at, id) }
  if id == tree.root { no_more_is_written(tree, order, budget, plan, 0, id) }
}

proof fn disk_holds_what_was_written(
  tree: Tree,
  order: List<Int>,
  budget: Int,
  plan: BudgetedPlan,
  count: Int,
  id: Int,
) {
  spec nodes = tree.nodes

  require is_replay_within(nodes, order, budget, plan),
    0 <= count <= plan.steps.size,
    0 <= id < nodes.size
  decreases count

  spec steps = plan.steps[..count]
  claim on_disk(steps, id)
    == if due(nodes, order, id) >= count { written_by(nodes, steps)[id] } else { 0 }

  if count > 0 {
    disk_holds_what_was_written(tree, order, budget, plan, count - 1, id)
    transfers_of_a_result(tree, order, budget, plan, count - 1, id)
  }
}
