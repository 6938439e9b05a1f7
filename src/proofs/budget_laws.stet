// The lemmas that the laws for budgeted plans use.

part of proved

proof fn more_on_disk_leaves_less(tree: Tree, order: [Int], disk: [Int], more: [Int], at: Int) {
  spec nodes = tree.nodes

  require is_valid_order(nodes, order),
    0 <= at < order.size,
    are_parts(nodes, disk),
    more.size == nodes.size
  require every id in 0..nodes.size {
    disk[id] <= more[id] and (disk[id] == 0 or is_waiting(nodes, order, id, at))
  }

  claim step_need(nodes, order[at]) + left_waiting(nodes, order, more, at)
    <= memory_during(nodes, order, at) - disk.sum()

  memory_within(tree, order, disk, at)
}

proof fn fitting_plan_needs_no_disk(tree: Tree, plan: Plan, order: [Int], budget: Int, bound: Int) {
  spec nodes = tree.nodes

  require plan.is_sound(nodes), order == plan.steps.map(step => step.node), plan.peak <= budget

  claim is_valid_order(nodes, order)
    and if is_write_bound(nodes, order, budget, bound) { bound <= 0 }

  spec zeros = range_list(0, nodes.size).map(_ => 0)
  prove every at in 0..order.size {
    step_need(nodes, order[at]) + left_waiting(nodes, order, zeros, at) <= budget
  } by {
    more_on_disk_leaves_less(tree, order, zeros, zeros, at)
  }
}

proof fn written_is_not_negative(tree: Tree, order: [Int], budget: Int, plan: BudgetedPlan) {
  require is_replay_within(tree.nodes, order, budget, plan)
  claim plan.written >= 0

  disk_holds_what_is_due(tree, order, budget, plan.steps)
}

proof fn disk_holds_what_was_written(
  tree: Tree,
  order: List<Int>,
  budget: Int,
  plan: BudgetedPlan,
  count: Int,
  id: Int,
) {
  spec nodes = tree.nodes

  require is_replay_within(nodes, order, budget, plan),
    0 <= count <= plan.steps.size,
    0 <= id < nodes.size
  decreases count

  spec steps = plan.steps[..count]
  claim part_on_disk(steps, id)
    == if due(nodes, order, id) >= count { written_by(nodes, steps)[id] } else { 0 }

  if count > 0 {
    disk_holds_what_was_written(tree, order, budget, plan, count - 1, id)
    transfers_of_a_result(tree, order, budget, plan, count - 1, id)
  }
}
