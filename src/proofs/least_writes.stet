// Why no way of spilling writes less than the rules do, for the same order.
//
// Of the results that are due before any one step, the rules never write more than another way
// does. They only take from those once all that are due later are wholly on disk, and then any way
// has to find the same room among the same results.

part of spill_rules

// The total of the amounts for the results that are due before a position.
spec fn due_before(nodes: [Node], order: [Int], amounts: [Int], end: Int) -> Int {
  range_list(0, nodes.size)
    .sum(id => if id < amounts.size and due(nodes, order, id) < end { amounts[id] } else { 0 })
}

// If a step leaves in memory only what's due before `end`, and no less than another way does, then
// it has written no more of the results that are due in between.
proof fn full_step_writes_least(
  nodes: [Node],
  order: [Int],
  at: Int,
  end: Int,
  ours: [Int],
  theirs: [Int],
) {
  require is_written_before(nodes, order, ours, at), are_parts(nodes, theirs), at < end
  require left_waiting(nodes, order, ours, at) >= left_waiting(nodes, order, theirs, at)
  require every id in 0..nodes.size {
    if is_waiting(nodes, order, id, at) and due(nodes, order, id) >= end {
      left_of(nodes, ours, id) == 0
    }
  }

  claim due_before(nodes, order, ours, end) - due_before(nodes, order, ours, at + 1)
    <= due_before(nodes, order, theirs, end) - due_before(nodes, order, theirs, at + 1)

  spec between = range_list(0, nodes.size)
    .sum(id => if is_waiting(nodes, order, id, at) and due(nodes, order, id) < end {
      nodes[id].size
    } else {
      0
    })

  prove due_before(nodes, order, ours, end) + left_waiting(nodes, order, ours, at)
    == due_before(nodes, order, ours, at + 1) + between
  prove due_before(nodes, order, theirs, end) + left_waiting(nodes, order, theirs, at)
    >= due_before(nodes, order, theirs, at + 1) + between
}

proof fn steps_write_least(
  tree: Tree,
  order: [Int],
  budget: Int,
  steps: [BudgetedStep],
  theirs: [Int],
  end: Int,
) {
  spec nodes = tree.nodes

  require is_valid_order(nodes, order), are_steps_within(nodes, order, budget, steps)
  require makes_room(nodes, order, budget, theirs)
  decreases steps.size

  spec ours = written_by(nodes, steps)
  claim due_before(nodes, order, ours, end) <= due_before(nodes, order, theirs, end)

  disk_holds_what_is_due(tree, order, budget, steps)
  if steps.last() is some(step) {
    spec at = steps.size - 1
    spec earlier = written_by(nodes, steps[..at])
    last_step(tree, order, budget, steps)
    if step.writes.first_where(out => due(nodes, order, out.node) < end) is some(out) {
      unfold are_writes_in_turn(nodes, order, at, step.writes, ours)
      prove is_waiting(nodes, order, out.node, at)
      prove step_need(nodes, order[at]) + left_waiting(nodes, order, theirs, at) <= budget
      full_step_writes_least(nodes, order, at, end, ours, theirs)
      prove due_before(nodes, order, ours, at + 1) == due_before(nodes, order, earlier, at + 1)
      steps_write_least(tree, order, budget, steps[..at], theirs, at + 1)
    } else {
      prove every id in 0..nodes.size { due(nodes, order, id) >= end or ours[id] == earlier[id] }
      prove due_before(nodes, order, ours, end) == due_before(nodes, order, earlier, end)
      steps_write_least(tree, order, budget, steps[..at], theirs, end)
    }
  }
}

// What the last of some steps adds to what's written, and what it holds.
pub proof fn last_step(tree: Tree, order: [Int], budget: Int, steps: [BudgetedStep]) {
  spec nodes = tree.nodes

  require is_valid_order(nodes, order),
    are_steps_within(nodes, order, budget, steps),
    steps.size > 0

  spec at = steps.size - 1
  spec step = steps[at]
  spec before = written_by(nodes, steps[..at])
  spec after = written_by(nodes, steps)
  claim at < order.size and are_steps_within(nodes, order, budget, steps[..at])
  claim grows_at(nodes, order, at, before, after)
  claim every id in 0..nodes.size {
    after[id] == before[id] or any out in step.writes { out.node == id }
  }

  claim are_writes_in_turn(nodes, order, at, step.writes, after)
  claim step.during == step_need(nodes, order[at]) + left_waiting(nodes, order, after, at)
  claim step.during <= budget and (step.writes.size == 0 or step.during == budget)

  prove steps == steps[..at] + [step]
  steps_go_on(nodes, order, budget, steps[..at], step)
  one_more_step(nodes, steps[..at], step)
  writes_are_added(nodes, order, at, before, step.writes, after)

  disk_holds_what_is_due(tree, order, budget, steps)
  memory_within(tree, order, after, at)
}

// Each step would fit as well if all that's ever written of a result were on disk from the start.
proof fn steps_have_room(tree: Tree, order: [Int], budget: Int, steps: [BudgetedStep], at: Int) {
  spec nodes = tree.nodes

  require is_valid_order(nodes, order), are_steps_within(nodes, order, budget, steps)
  require 0 <= at < steps.size <= order.size
  decreases steps.size

  spec written_parts = written_by(nodes, steps)
  claim step_need(nodes, order[at]) + left_waiting(nodes, order, written_parts, at) <= budget

  last_step(tree, order, budget, steps)
  spec rest = steps[..steps.size - 1]
  if at < rest.size { steps_have_room(tree, order, budget, rest, at) }
}

pub proof fn replay_writes_least(tree: Tree, order: [Int], budget: Int, plan: BudgetedPlan) {
  spec nodes = tree.nodes

  require is_replay_within(nodes, order, budget, plan)

  claim is_write_bound(nodes, order, budget, plan.written)
  claim any amounts: List<Int> {
    makes_room(nodes, order, budget, amounts) and amounts.sum() == plan.written
  }

  spec ours = written_by(nodes, plan.steps)
  disk_holds_what_is_due(tree, order, budget, plan.steps)
  prove every at in 0..order.size {
    step_need(nodes, order[at]) + left_waiting(nodes, order, ours, at) <= budget
  } by {
    steps_have_room(tree, order, budget, plan.steps, at)
  }

  all_are_due(nodes, order, ours)
  prove every theirs: List<Int> {
    if makes_room(nodes, order, budget, theirs) { plan.written <= theirs.sum() }
  } by {
    steps_write_least(tree, order, budget, plan.steps, theirs, order.size + 1)
    all_are_due(nodes, order, theirs)
  }
}

proof fn all_are_due(nodes: [Node], order: [Int], amounts: [Int]) {
  require amounts.size == nodes.size
  claim due_before(nodes, order, amounts, order.size + 1) == amounts.sum()
}
