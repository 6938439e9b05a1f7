import leastmem { BudgetError, Node, OrderError, Tree, least_budget, replay, replay_within }
import ./model
import ./samples
import ./spill_model { transfers }

test "a result is written in pieces, and read back at once" {
  plan = replay_within(Tree(samples.uneven_hourglasses()), [3, 2, 1, 6, 5, 4, 0], 24)
  expect transfers(plan) == ["6 writes 2 of 1", "5 writes 4 of 1", "0 reads 6 of 1"]
  expect plan.order() == [3, 2, 1, 6, 5, 4, 0]
  expect plan.profile() == [20, 24, 9, 24, 24, 12, 18]
  expect plan.steps.map(step => step.after) == [20, 1, 8, 24, 3, 11, 1]
  expect plan.peak == 24 and plan.written == 6 and plan.disk_peak == 6
}

test "the disk peak is counted after a step's writes and before its reads" {
  plan = replay_within(Tree(samples.uneven_hourglasses()), [3, 6, 2, 5, 1, 4, 0], 24)
  expect transfers(plan)
    == ["6 writes 14 of 3", "2 writes 18 of 6", "2 reads 14 of 3", "5 reads 18 of 6"]
  expect plan.profile() == [20, 24, 24, 23, 10, 18, 18]
  expect plan.written == 32 and plan.disk_peak == 32
}

test "the result whose parent runs last is written first, and then the lowest number" {
  plan = replay_within(Tree(samples.three_waiting()), [2, 1, 4, 5, 3, 0], 12)
  expect transfers(plan) == [
    "5 writes 3 of 1", "5 writes 2 of 2", "5 writes 1 of 4", "3 reads 1 of 4", "0 reads 3 of 1",
    "0 reads 2 of 2",
  ]

  expect plan.profile() == [2, 5, 9, 12, 6, 7]
  expect plan.written == 6 and plan.disk_peak == 6
}

test "a waiting result of size 0 is passed over" {
  tree = Tree([
    Node { size: 1 },
    Node { size: 0, parent: 0 },
    Node { size: 3, parent: 0 },
    Node { size: 1, scratch: 5, parent: 0 },
  ])

  plan = replay_within(tree, [1, 2, 3, 0], 6)
  expect transfers(plan) == ["3 writes 3 of 2", "0 reads 3 of 2"]
  expect plan.profile() == [0, 3, 6, 5]
}

test "reading a result back releases its disk space" {
  plan = replay_within(Tree(samples.hungry_leaves()), [3, 4, 2, 1, 0], 10)
  expect transfers(plan)
    == ["4 writes 3 of 3", "2 reads 3 of 3", "1 writes 3 of 2", "0 reads 3 of 2"]
  expect plan.profile() == [10, 10, 10, 10, 6]
  expect plan.written == 6 and plan.disk_peak == 3
}

test "a budget below the least is refused, but an invalid order is refused first" {
  tree = Tree(samples.hungry_leaves())
  budget = each(9, 0, -1, Int.min_value())
  expect replay_within(tree, [3, 4, 2, 1, 0], budget) fails BudgetError { least: 10, node: 2 }
  expect replay_within(tree, [3, 2, 4, 1, 0], budget) fails OrderError.before_child(2, 4)
  expect "{BudgetError { least: 10, node: 2 }}" == "the budget is too small, since node 2 needs 10"
}

test "any order is replayed just as the rules say" (seed: u64, count: samples.SmallCount) {
  tree = Tree(samples.with_and_without_marks(seed, 3 * count))
  order = samples.random_order(seed, tree.nodes)
  least = least_budget(tree)
  peak = replay(tree, order).peak
  for budget in [least, (least + peak) / 2, max(peak - 1, least), peak, Int.max_value()] {
    plan = replay_within(tree, order, budget)
    expect plan == spill_model.replay_within(tree.nodes, order, budget)
    expect (plan.written == 0) == (budget >= peak)
    spill_model.expect_runs_as_reported(tree.nodes, plan, budget)
  }

  _ = replay_within(tree, order, least - 1) catch BudgetError(error) {
    expect error.least == least and model.step_needs(tree.nodes).find(least) == error.node
    return
  }

  panic("a budget below the least got a plan")
}

test "no way of spilling writes less for the same order" {
  has_marks = each(false, true)
  var spilled = 0
  for seed in 0..500 {
    tree = Tree(samples.random_nodes(u64(seed), 8, has_marks)
      .map(node => Node { ..node, size: node.size % 4, scratch: node.scratch % 5 }))
    order = samples.random_order(u64(seed), tree.nodes)
    budget = least_budget(tree) + seed % 2
    written = replay_within(tree, order, budget).written
    expect written == spill_model.least_written(tree.nodes, order, budget)
    spilled += Int(written > 0)
  }

  expect spilled >= 100
}

test "a replay can be scaled up to the limit" (seed: u64, count: samples.SmallCount) {
  tree = Tree(samples.at_the_limit(seed, count))
  plan = replay_within(tree, samples.random_order(seed, tree.nodes), least_budget(tree))
  spill_model.expect_runs_as_reported(tree.nodes, plan, least_budget(tree))
}
