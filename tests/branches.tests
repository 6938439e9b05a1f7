import leastmem { Node, Tree, best_branch_plan }
import random
import ./model
import ./samples

test "a single node needs its result and its scratch space" {
  plan = best_branch_plan(Tree([Node { size: 3, scratch: 4 }]))
  expect plan.order() == [0] and plan.peak == 7
}

test "the branch that gives back the most goes first, even if another peaks higher" {
  tree = Tree([
    Node { size: 0 },
    Node { size: 10, scratch: 2, parent: 0 },
    Node { size: 1, scratch: 9, parent: 0 },
  ])

  expect best_branch_plan(tree).order() == [2, 1, 0]
  expect best_branch_plan(tree).peak == 13
}

test "branches that tie run in the order of their numbers" {
  plan = best_branch_plan(Tree(samples.hourglasses()))
  expect plan.order() == [3, 2, 1, 6, 5, 4, 0]
  expect plan.profile() == [20, 21, 9, 28, 29, 17, 17]
}

test "no branch-at-a-time order peaks lower" (seed: u64, count: samples.SmallCount) {
  nodes = samples.with_and_without_marks(seed, count)
  tree = Tree(nodes)
  plan = best_branch_plan(tree)
  model.expect_runs_as_reported(nodes, plan)
  expect model.is_branch_at_a_time(nodes, plan.order())

  peaks = model.branch_orders(nodes, tree.root).map(order => model.peak_of(nodes, order))
  expect peaks.min() == plan.peak
}

test "no branch-at-a-time order of a large tree peaks lower" (seed: u64) {
  nodes = samples.with_and_without_marks(seed, 100)
  tree = Tree(nodes)
  plan = best_branch_plan(tree)
  expect model.is_branch_at_a_time(nodes, plan.order())
  expect plan.peak == model.least_branch_peak(nodes, tree.root)
}

// A long list is sorted by another method than a short one, so the first few nodes get many
// children.
test "among many branches, those that tie run in the order of their numbers" (seed: u64) {
  has_marks = each(false, true)
  var rng = random.new(seed)
  nodes = List.filled_by(120, id => Node {
    size: rng.below(3),
    scratch: rng.below(3),
    parent: if id == 0 { none } else { rng.below(min(id, [1, 3, id][rng.below(3)])) },
    in_place: has_marks and rng.below(2) == 0,
  })

  plan = best_branch_plan(Tree(nodes))
  for parent in 0..nodes.size {
    siblings = plan.order().filter(id => nodes[id].parent == parent)
    expect siblings.map(id => (-model.given_back(nodes, plan, id), id)).is_sorted()
  }
}

test "the model's search by sets agrees with trying every branch order" (
  seed: u64,
  count: samples.SmallCount,
) {
  nodes = samples.with_and_without_marks(seed, count)
  root = Tree(nodes).root
  peaks = model.branch_orders(nodes, root).map(order => model.peak_of(nodes, order))
  expect peaks.min() == model.least_branch_peak(nodes, root)
}

test "the model's two descriptions of branch-at-a-time orders agree" (seed: u64) {
  nodes = samples.random_nodes(seed, 5)
  valid = model.permutations(5).filter(order => model.is_valid(nodes, order))
  expect valid.filter(order => model.is_branch_at_a_time(nodes, order)).sorted()
    == model.branch_orders(nodes, Tree(nodes).root).sorted()
}
