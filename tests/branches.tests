import leastmem { Node, Tree, best_branch_plan }
import ./model
import ./samples

test "a single node needs its result and its scratch space" {
  plan = best_branch_plan(Tree([Node { size: 3, scratch: 4 }]))
  expect plan.order() == [0] and plan.peak == 7
}

test "the branch that gives back the most goes first, even if another peaks higher" {
  tree = Tree([
    Node { size: 0 },
    Node { size: 10, scratch: 2, parent: 0 },
    Node { size: 1, scratch: 9, parent: 0 },
  ])

  expect best_branch_plan(tree).order() == [2, 1, 0]
  expect best_branch_plan(tree).peak == 13
}

test "branches that tie run in the order of their numbers" {
  plan = best_branch_plan(Tree(samples.hourglasses()))
  expect plan.order() == [3, 2, 1, 6, 5, 4, 0]
  expect plan.profile() == [20, 21, 9, 28, 29, 17, 17]
}

test "no branch-at-a-time order peaks lower" (seed: u64, count: samples.SmallCount) {
  nodes = samples.random_nodes(seed, count)
  tree = Tree(nodes)
  plan = best_branch_plan(tree)
  model.expect_runs_as_reported(nodes, plan)
  expect model.is_branch_at_a_time(nodes, plan.order())

  peaks = model.branch_orders(nodes, tree.root).map(order => model.peak_of(nodes, order))
  expect peaks.min() == plan.peak
}

test "the model's two descriptions of branch-at-a-time orders agree" (seed: u64) {
  nodes = samples.random_nodes(seed, 5)
  valid = model.permutations(5).filter(order => model.is_valid(nodes, order))
  expect valid.filter(order => model.is_branch_at_a_time(nodes, order)).sorted()
    == model.branch_orders(nodes, Tree(nodes).root).sorted()
}
