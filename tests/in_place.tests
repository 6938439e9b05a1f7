import leastmem {
  BudgetError, Node, Step, Tree, best_branch_plan, best_plan, least_budget, plan_within, replay,
  replay_within,
}
import ./model
import ./samples { marked }
import ./spill_model { transfers }

test "every plan names the input that each step overwrites" {
  tree = Tree(samples.sum_in_place())
  order = [3, 4, 1, 5, 6, 2, 0]
  overwritten: List<Int?> = [none, none, 3, none, none, 5, 1]
  for plan in [best_plan(tree), best_branch_plan(tree), replay(tree, order)] {
    expect plan.order() == order and plan.steps.map(step => step.overwrites) == overwritten
  }

  for plan in [plan_within(tree, 200), plan_within(tree, 300), replay_within(tree, order, 250)] {
    expect plan.order() == order and plan.steps.map(step => step.overwrites) == overwritten
  }
}

test "the largest input is overwritten, or the lowest number of those, and is still freed" {
  inputs = [3, 6, 6].map(size => Node { size, parent: 0 })
  tree = Tree([Node { size: 4, scratch: 1, in_place: true }] + inputs)
  plan = replay(tree, [3, 2, 1, 0])
  expect plan.steps[3] == Step { node: 0, frees: [1, 2, 3], during: 16, after: 4, overwrites: 2 }
  expect plan.steps[..3].all(step => step.overwrites is none)
  expect plan.profile() == [6, 12, 15, 16] and least_budget(tree) == 16
}

test "an input of no size can be overwritten" {
  empty = Node { size: 0, parent: 0 }
  expect best_plan(Tree([Node { size: 0, in_place: true }, empty, empty])).steps[2].overwrites == 1
}

test "a step overwrites nothing if its node is unmarked, or has no inputs" {
  plan = best_plan(Tree(marked(samples.uneven_hourglasses(), [3, 6])))
  expect plan.steps.all(step => step.overwrites is none)
  expect plan == best_plan(Tree(samples.uneven_hourglasses()))
}

test "a marked step holds just its inputs and its scratch space" {
  nodes = [
    Node { size: 10 },
    Node { size: 10, scratch: 2, parent: 0 },
    Node { size: 10, parent: 1 },
  ]
  tree = Tree(marked(nodes, [0, 1]))
  expect best_plan(tree) == best_branch_plan(tree)
  expect best_plan(tree).steps == [
    Step { node: 2, frees: [], during: 10, after: 10 },
    Step { node: 1, frees: [2], during: 12, after: 10, overwrites: 2 },
    Step { node: 0, frees: [1], during: 10, after: 10, overwrites: 1 },
  ]

  expect best_plan(Tree(nodes)).profile() == [10, 22, 20]
}

test "a result that outgrows the input that it overwrites needs room for the difference" {
  input = Node { size: 5, parent: 0 }
  tree = Tree([Node { size: 8, scratch: 1, in_place: true }, input, input])
  plan = best_plan(tree)
  expect plan.steps[2] == Step { node: 0, frees: [1, 2], during: 14, after: 8, overwrites: 1 }
  expect least_budget(tree) == 14
  expect plan_within(tree, 13) fails BudgetError { least: 14, node: 0 }
}

test "a mark can change which branch runs first" {
  nodes = [
    Node { size: 1 },
    Node { size: 6, parent: 0 },
    Node { size: 8, parent: 1 },
    Node { size: 2, scratch: 5, parent: 0 },
  ]

  for plan in [best_plan(Tree(nodes)), best_branch_plan(Tree(nodes))] {
    expect plan.order() == [2, 1, 3, 0] and plan.peak == 14
  }

  tree = Tree(marked(nodes, [1]))
  for plan in [best_plan(tree), best_branch_plan(tree)] {
    expect plan.order() == [3, 2, 1, 0] and plan.profile() == [7, 10, 10, 9]
    expect plan.steps.map(step => step.after) == [2, 10, 8, 1]
    expect plan.steps.map(step => step.overwrites) == [none, none, 2, none]
  }
}

test "marked branches are still interleaved if that pays" {
  tree = Tree(marked(samples.uneven_hourglasses(), [2, 5]))
  plan = best_branch_plan(tree)
  expect plan.order() == [3, 2, 1, 6, 5, 4, 0] and plan.profile() == [20, 23, 9, 26, 29, 18, 18]
  expect plan.steps.map(step => step.overwrites) == [none, 3, none, none, 6, none, none]
  expect best_plan(tree).peak == 23
  model.expect_runs_as_reported(tree.nodes, best_plan(tree))
}

test "what's on disk of an input is read back before it's overwritten" {
  tree = Tree(samples.sum_in_place())
  plan = plan_within(tree, 200)
  expect transfers(plan) == ["6 writes 100 of 1", "0 reads 100 of 1"]
  expect plan.profile() == [100, 200, 200, 200, 200, 200, 200]
  expect plan.written == 100 and plan.disk_peak == 100

  roomier = replay_within(tree, plan.order(), 250)
  expect transfers(roomier) == ["6 writes 50 of 1", "0 reads 50 of 1"]
  expect roomier.profile() == [100, 200, 200, 200, 250, 250, 200]
}

test "a result can outgrow an input that was on disk" {
  tree = Tree([
    Node { size: 10, in_place: true },
    Node { size: 4, parent: 0 },
    Node { size: 1, scratch: 10, parent: 0 },
  ])

  plan = replay_within(tree, [1, 2, 0], 11)
  expect transfers(plan) == ["2 writes 4 of 1", "0 reads 4 of 1"]
  expect plan.steps[2].overwrites == 1 and plan.steps[2].after == 10
  expect plan.profile() == [4, 11, 11]

  // Node 2 needs as much, but the lowest number is named.
  expect replay_within(tree, [1, 2, 0], 10) fails BudgetError { least: 11, node: 0 }
}

test "a mark can make a plan write more, though it lowers the least budget" {
  nodes = [
    Node { size: 0 },
    Node { size: 6, scratch: 11, parent: 0 },
    Node { size: 6, scratch: 1, parent: 0 },
    Node { size: 5, scratch: 11, parent: 2 },
    Node { size: 3, scratch: 15, parent: 3 },
  ]

  expect plan_within(Tree(nodes), 19).written == 3 and least_budget(Tree(nodes)) == 19

  tree = Tree(marked(nodes, [3]))
  plan = plan_within(tree, 19)
  expect plan.order() == [4, 3, 2, 1, 0] and plan.written == 4
  expect least_budget(tree) == 18
}

test "a sum in place needs a budget of just its two inputs" {
  tree = Tree(samples.sum_in_place())
  expect best_plan(tree).peak == 300 and best_branch_plan(tree).peak == 300
  expect transfers(plan_within(tree, 300)).is_empty() and least_budget(tree) == 200
  expect plan_within(tree, 199) fails BudgetError { least: 200, node: 0 }
}

test "the limit on sizes counts a marked result like any other" {
  most = Int.max_value()
  root = Node { size: 1, in_place: true }
  expect best_plan(Tree([root, Node { size: most - 1, parent: 0 }])).peak == most - 1
  expect Tree([root, Node { size: most, parent: 0 }]) fails :too_large
}

test "marking a node never raises the lowest peak or the least budget" (seed: u64) {
  tree = Tree(samples.with_and_without_marks(seed, 20))
  for id in 0..tree.nodes.size {
    with_mark = Tree(marked(tree.nodes, [id]))
    expect best_plan(with_mark).peak <= best_plan(tree).peak
    expect best_branch_plan(with_mark).peak <= best_branch_plan(tree).peak
    expect least_budget(with_mark) <= least_budget(tree)
  }
}
