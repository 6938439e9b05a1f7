import leastmem { Node, Tree, best_plan, least_budget }
import ./model
import ./samples

test "the least budget counts a step's inputs, its result and its scratch space" {
  expect least_budget(Tree(samples.tree_a())) == 24
  expect least_budget(Tree(samples.tree_b())) == 10
  expect least_budget(Tree(samples.tree_c())) == 9
  expect least_budget(Tree([Node { size: 0 }])) == 0
  expect least_budget(Tree([Node { size: 1, scratch: Int.max_value() - 1 }])) == Int.max_value()
}

test "the least budget is the largest need of any step" (seed: u64, count: samples.SmallCount) {
  tree = Tree(samples.random_nodes(seed, count, has_marks: each(false, true)))
  expect model.step_needs(tree.nodes).max() == least_budget(tree)
  expect least_budget(tree) <= best_plan(tree).peak
}
