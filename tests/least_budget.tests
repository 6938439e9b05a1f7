import leastmem { Node, Tree, best_plan, least_budget }
import ./model
import ./samples

test "the least budget counts a step's inputs, its result and its scratch space" {
  expect least_budget(Tree(samples.uneven_hourglasses())) == 24
  expect least_budget(Tree(samples.hungry_leaves())) == 10
  expect least_budget(Tree(samples.three_waiting())) == 9
  expect least_budget(Tree([Node { size: 0 }])) == 0
  expect least_budget(Tree([Node { size: 1, scratch: Int.max_value() - 1 }])) == Int.max_value()
}

test "the least budget is the largest need of any step" (seed: u64, count: samples.SmallCount) {
  tree = Tree(samples.with_and_without_marks(seed, count))
  expect model.step_needs(tree.nodes).max() == least_budget(tree)
  expect least_budget(tree) <= best_plan(tree).peak
}
