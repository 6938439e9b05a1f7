// What's on disk after some steps that follow the rules.

part of spill_rules

// In a valid order, a result is due at its parent's step, and is held until then.
pub proof fn dues(tree: Tree, order: [Int], at: Int) {
  spec nodes = tree.nodes

  require is_valid_order(nodes, order), 0 <= at < order.size

  claim 0 <= order[at] < nodes.size
  claim every id in 0..nodes.size { (position(order, id) == at) == (id == order[at]) }
  claim every id in 0..nodes.size {
    (due(nodes, order, id) == at) == (nodes[id].parent == order[at])
  }

  claim every id in 0..nodes.size {
    is_held(nodes, order[..at], id)
      == (is_waiting(nodes, order, id, at) or nodes[id].parent == order[at])
  }

  positions(nodes, order)
  prove order[order.size - 1] == tree.root
}

// The total of the amounts for the results that are due at a position or later.
pub spec fn due_from(nodes: [Node], order: [Int], amounts: [Int], at: Int) -> Int {
  range_list(0, nodes.size)
    .sum(id => if id < amounts.size and due(nodes, order, id) >= at { amounts[id] } else { 0 })
}

// Whether these amounts could have been written before the step at a position.
pub spec fn is_written_before(nodes: [Node], order: [Int], written_parts: [Int], at: Int) -> Bool {
  are_parts(nodes, written_parts)
    and every id in 0..nodes.size { position(order, id) < at or written_parts[id] == 0 }
}

// A step holds what it needs, and what's left of the results that wait.
pub proof fn memory_within(tree: Tree, order: [Int], written_parts: [Int], at: Int) {
  spec nodes = tree.nodes

  require is_valid_order(nodes, order),
    0 <= at < order.size,
    is_written_before(nodes, order, written_parts, at)

  claim memory_during(nodes, order, at) - due_from(nodes, order, written_parts, at + 1)
    == step_need(nodes, order[at]) + left_waiting(nodes, order, written_parts, at)
  claim left_waiting(nodes, order, written_parts, at) >= 0
    and due_from(nodes, order, written_parts, at + 1) >= 0

  dues(tree, order, at)
  prove held_after(nodes, order[..at])
    == due_from(nodes, order, written_parts, at + 1)
      + size_of_children(nodes, order[at])
      + left_waiting(nodes, order, written_parts, at)
}

pub spec fn total_at(amounts: [Int], ids: [Int]) -> Int {
  ids.sum(id => if 0 <= id < amounts.size { amounts[id] } else { 0 })
}

pub proof fn inputs_are_due(tree: Tree, order: [Int], written_parts: [Int], at: Int) {
  spec nodes = tree.nodes

  require is_valid_order(nodes, order), 0 <= at < order.size, are_parts(nodes, written_parts)

  claim due_from(nodes, order, written_parts, at)
    == due_from(nodes, order, written_parts, at + 1)
      + total_at(written_parts, children_of(nodes, order[at]))

  dues(tree, order, at)
}

pub proof fn reads_add_up(inputs: [Int], reads: [Transfer], written_parts: [Int]) {
  require are_reads_of(inputs, reads, written_parts), every amount in written_parts { amount >= 0 }
  claim total_of(reads) == total_at(written_parts, inputs)

  spec ids = inputs.filter(id => 0 <= id < written_parts.size and written_parts[id] > 0)
  prove total_of(reads) == total_at(written_parts, ids)
}

proof fn amounts_add_up(transfers: [Transfer], count: Int) {
  require every each in transfers { 0 <= each.node < count }
  decreases transfers.size
  claim total_of(transfers) == range_list(0, count).sum(id => amount_of(transfers, id))

  if transfers.last() is some(last) {
    spec rest = transfers[..transfers.size - 1]
    amounts_add_up(rest, count)
    sum_differs_at(
      range_list(0, count),
      last.node,
      id => amount_of(transfers, id),
      id => amount_of(rest, id),
    )
  }
}

pub proof fn sum_by_number(amounts: [Int]) {
  claim amounts.sum() == range_list(0, amounts.size).sum(id => amounts[id])
}

pub proof fn parts_fit(tree: Tree, order: [Int], amounts: [Int], at: Int) {
  require are_parts(tree.nodes, amounts)
  claim 0 <= due_from(tree.nodes, order, amounts, at) <= amounts.sum() <= max_int

  sizes_by_number(tree.nodes)
  sum_by_number(amounts)
}

pub spec fn adds_writes(before: [Int], writes: [Transfer], after: [Int]) -> Bool {
  after.size == before.size
    and every id in 0..before.size { after[id] == before[id] + amount_of(writes, id) }
}

// Whether amounts have only grown, and only for the results that wait during a step.
pub spec fn grows_at(nodes: [Node], order: [Int], at: Int, before: [Int], after: [Int]) -> Bool {
  before.size == nodes.size and after.size == nodes.size and every id in 0..nodes.size {
    after[id] == before[id] or (after[id] > before[id] and is_waiting(nodes, order, id, at))
  }
}

pub proof fn writes_are_added(
  nodes: [Node],
  order: [Int],
  at: Int,
  before: [Int],
  writes: [Transfer],
  after: [Int],
) {
  require before.size == nodes.size,
    adds_writes(before, writes, after),
    are_writes_in_turn(nodes, order, at, writes, after)
  claim grows_at(nodes, order, at, before, after)
  claim after.sum() == before.sum() + total_of(writes)
  claim due_from(nodes, order, after, at + 1)
    == due_from(nodes, order, before, at + 1) + total_of(writes)

  prove every out in writes { out.amount > 0 and is_waiting(nodes, order, out.node, at) }
  prove every id in 0..nodes.size {
    amount_of(writes, id) == 0 or (amount_of(writes, id) > 0 and is_waiting(nodes, order, id, at))
  } by {
    amount_is_listed(writes, id)
  }

  amounts_add_up(writes, nodes.size)
  sum_by_number(before)
  sum_by_number(after)
}

proof fn amount_is_listed(transfers: [Transfer], id: Int) {
  require every each in transfers { each.amount > 0 }
  claim amount_of(transfers, id) >= 0
  claim amount_of(transfers, id) == 0 or any each in transfers { each.node == id }
}

pub proof fn one_more_step(nodes: [Node], steps: [BudgetedStep], step: BudgetedStep) {
  claim adds_writes(written_by(nodes, steps), step.writes, written_by(nodes, steps + [step]))
  claim total_written(steps + [step]) == total_written(steps) + total_of(step.writes)
  claim disk_after(steps + [step])
    == disk_after(steps) + total_of(step.writes) - total_of(step.reads)
}

pub proof fn steps_go_on(
  nodes: [Node],
  order: [Int],
  budget: Int,
  steps: [BudgetedStep],
  step: BudgetedStep,
) {
  spec more = steps + [step]
  claim are_steps_within(nodes, order, budget, more)
    == (are_steps_within(nodes, order, budget, steps)
      and is_step_within(
        nodes,
        order,
        budget,
        steps.size,
        step,
        written_by(nodes, more),
        disk_after(more),
      ))
}

// A step reads just what was written of the results that are due at it.
proof fn reads_are_due(
  tree: Tree,
  order: [Int],
  budget: Int,
  at: Int,
  step: BudgetedStep,
  written_parts: [Int],
  disk_total: Int,
) {
  spec nodes = tree.nodes

  require is_valid_order(nodes, order)
  require is_step_within(nodes, order, budget, at, step, written_parts, disk_total)

  claim total_of(step.reads)
    == due_from(nodes, order, written_parts, at) - due_from(nodes, order, written_parts, at + 1)

  reads_add_up(children_of(nodes, order[at]), step.reads, written_parts)
  inputs_are_due(tree, order, written_parts, at)
}

// What's on disk is all that was written of the results that are still to be used.
pub proof fn disk_holds_what_is_due(tree: Tree, order: [Int], budget: Int, steps: [BudgetedStep]) {
  spec nodes = tree.nodes

  require is_valid_order(nodes, order), are_steps_within(nodes, order, budget, steps)
  decreases steps.size

  spec written_parts = written_by(nodes, steps)
  claim is_written_before(nodes, order, written_parts, steps.size - 1)
  claim total_written(steps) == written_parts.sum()
  claim disk_after(steps) == due_from(nodes, order, written_parts, steps.size)

  if steps.last() is some(step) {
    spec rest = steps[..steps.size - 1]

    // The induction adds the last step to the rest.
    prove steps == rest + [step]
    steps_go_on(nodes, order, budget, rest, step)
    one_more_step(nodes, rest, step)
    disk_holds_what_is_due(tree, order, budget, rest)
    writes_are_added(nodes, order, rest.size, written_by(nodes, rest), step.writes, written_parts)

    // What the step takes off the disk is what's no longer due after it.
    reads_are_due(tree, order, budget, rest.size, step, written_parts, disk_after(steps))
  }
}

pub proof fn step_of_a_plan(tree: Tree, order: [Int], budget: Int, plan: BudgetedPlan, at: Int) {
  spec nodes = tree.nodes

  require is_replay_within(nodes, order, budget, plan), 0 <= at < plan.steps.size

  spec step = plan.steps[at]
  spec before = plan.steps[..at]
  spec after = plan.steps[..at + 1]
  claim is_step_within(nodes, order, budget, at, step, written_by(nodes, after), disk_after(after))
  claim adds_writes(written_by(nodes, before), step.writes, written_by(nodes, after))
  claim disk_after(after) == disk_after(before) + total_of(step.writes) - total_of(step.reads)

  one_more_step(nodes, before, step)
}

proof fn read_of_a_result(
  nodes: [Node],
  node: Int,
  reads: [Transfer],
  written_parts: [Int],
  id: Int,
) {
  require are_reads_of(children_of(nodes, node), reads, written_parts),
    are_parts(nodes, written_parts),
    0 <= id < nodes.size
  claim amount_of(reads, id) == if nodes[id].parent == node { written_parts[id] } else { 0 }

  children_are_listed(nodes, node)
  spec ids = children_of(nodes, node)
    .filter(child => 0 <= child < written_parts.size and written_parts[child] > 0)
  prove ids.has(id) == (nodes[id].parent == node and written_parts[id] > 0)
  if ids.find(id) is some(at) {
    prove every i, back in reads { i == at or back.node != id }
  }
}

// What one step of a plan writes and reads of one result.
pub proof fn transfers_of_a_result(
  tree: Tree,
  order: [Int],
  budget: Int,
  plan: BudgetedPlan,
  at: Int,
  id: Int,
) {
  spec nodes = tree.nodes

  require is_replay_within(nodes, order, budget, plan),
    0 <= at < plan.steps.size,
    0 <= id < nodes.size

  spec step = plan.steps[at]
  spec before = written_by(nodes, plan.steps[..at])
  spec after = written_by(nodes, plan.steps[..at + 1])
  claim after[id] == before[id] + amount_of(step.writes, id) and after[id] <= nodes[id].size
  claim after[id] == before[id] or (after[id] > before[id] and is_waiting(nodes, order, id, at))
  claim amount_of(step.reads, id) == if due(nodes, order, id) == at { before[id] } else { 0 }

  step_of_a_plan(tree, order, budget, plan, at)
  read_of_a_result(nodes, step.node, step.reads, after, id)
  dues(tree, order, at)
}

// Once a result is due, no more of it is written.
pub proof fn no_more_is_written(
  tree: Tree,
  order: [Int],
  budget: Int,
  plan: BudgetedPlan,
  at: Int,
  id: Int,
) {
  spec nodes = tree.nodes

  require is_replay_within(nodes, order, budget, plan),
    0 <= at <= plan.steps.size,
    0 <= id < nodes.size
  require due(nodes, order, id) <= at
  decreases plan.steps.size - at

  claim written_by(nodes, plan.steps)[id] == written_by(nodes, plan.steps[..at])[id]

  if at < plan.steps.size {
    transfers_of_a_result(tree, order, budget, plan, at, id)
    no_more_is_written(tree, order, budget, plan, at + 1, id)
  }
}
