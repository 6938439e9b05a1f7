import leastmem {
  BudgetError, Node, Tree, best_branch_plan, best_plan, least_budget, plan_within, replay_within,
}
import ./model
import ./samples
import ./spill_model { transfers }

test "nothing is interleaved or written if the branch-at-a-time plan fits" {
  plan = plan_within(Tree(samples.uneven_hourglasses()), each(30, Int.max_value()))
  expect plan.order() == [3, 2, 1, 6, 5, 4, 0] and plan.peak == 30
  expect transfers(plan).is_empty() and plan.written == 0 and plan.disk_peak == 0
}

test "nothing is written if the overall plan fits" {
  plan = plan_within(Tree(samples.uneven_hourglasses()), each(29, 24))
  expect plan.order() == [3, 2, 6, 5, 1, 4, 0] and plan.peak == 24
  expect transfers(plan).is_empty() and plan.written == 0 and plan.disk_peak == 0
}

test "a branch's peak counts as no more than the budget" {
  tree = Tree(samples.hungry_leaves())
  plan = plan_within(tree, 10)
  expect plan.order() == [1, 3, 4, 2, 0]
  expect transfers(plan)
    == ["3 writes 1 of 1", "4 writes 3 of 3", "2 reads 3 of 3", "0 reads 1 of 1"]
  expect plan.profile() == [9, 10, 10, 10, 6]
  expect plan.written == 4 and plan.disk_peak == 4
  expect best_plan(tree).order() == [3, 4, 2, 1, 0] and best_branch_plan(tree) == best_plan(tree)
}

fn in_blocks_of_ten() -> Tree {
  Tree(samples.hungry_leaves()
    .map(node => Node { ..node, size: 10 * node.size, scratch: 10 * node.scratch }))
}

test "only whole blocks are written if the tree and the budget are in whole blocks" {
  plan = plan_within(in_blocks_of_ten(), 100)
  expect plan.order() == [1, 3, 4, 2, 0] and plan.written == 40
  expect transfers(plan)
    == ["3 writes 10 of 1", "4 writes 30 of 3", "2 reads 30 of 3", "0 reads 10 of 1"]
}

test "a budget that isn't whole blocks has parts of blocks written" {
  plan = plan_within(in_blocks_of_ten(), 101)
  expect plan.order() == [1, 3, 4, 2, 0]
  expect transfers(plan) == [
    "3 writes 9 of 1", "4 writes 1 of 1", "4 writes 29 of 3", "2 reads 29 of 3", "0 reads 10 of 1",
  ]

  expect plan.profile() == [90, 101, 101, 100, 60]
  expect plan.written == 39 and plan.disk_peak == 39
}

test "some other interleaved order may write less still" {
  tree = Tree([
    Node { size: 2 },
    Node { size: 4, scratch: 3, parent: 0 },
    Node { size: 2, scratch: 9, parent: 1 },
    Node { size: 1, scratch: 7, parent: 0 },
    Node { size: 3, scratch: 8, parent: 0 },
  ])

  expect plan_within(tree, 11).written == 4
  expect replay_within(tree, [4, 2, 3, 1, 0], 11).written == 3
}

// A chain of 100 nodes under node 1, numbered up from its leaf. The node at each place has a size
// of 100 + place, and its step needs 100,000 - place.
fn tight_chain(leaf: Int) -> List<Node> {
  List.filled_by(100, place => {
    size = 100 + place
    input = if place == 0 { 0 } else { size - 1 }
    parent = if place == 99 { 1 } else { leaf + place + 1 }
    Node { size, scratch: 100_000 - place - input - size, parent }
  })
}

// README.md warns of this tree. Node 2's two branches have to be interleaved, or one's 50,000 would
// be written. But the overall order then interleaves the chains too, and they take turns on disk.
test "another order can write nearly 100 times less" {
  top: List<Node> = [Node { size: 0 }, Node { size: 0, parent: 0 }, Node { size: 0, parent: 0 }]
  tree = Tree(
    top + tight_chain(3) + tight_chain(103) + [
      Node { size: 1, scratch: 99_999, parent: 205 },
      Node { size: 1, scratch: 99_999, parent: 206 },
      Node { size: 50_000, parent: 2 },
      Node { size: 50_000, parent: 2 },
    ]
  )

  expect plan_within(tree, 100_000).written == 19_803

  chains_in_turn = List.filled_by(200, at => 3 + at) + [1, 203, 204, 205, 206, 2, 0]
  expect replay_within(tree, chains_in_turn, 100_000).written == 201
}

test "a budget below the least is refused" {
  expect plan_within(
    Tree(samples.hungry_leaves()),
    each(9, 0, -1, Int.min_value()),
  ) fails BudgetError { least: 10, node: 2 }
}

test "a tree that needs nothing is planned within nothing" {
  tree = Tree([Node { size: 0 }])
  expect plan_within(tree, 0).profile() == [0]
  expect plan_within(tree, -1) fails BudgetError { least: 0, node: 0 }
}

// Checks the choice against the model's, and returns whether it interleaves and still writes.
fn expect_chosen(tree: Tree, budget: Int) -> Bool {
  plan = plan_within(tree, budget)
  spill_model.expect_runs_as_reported(tree.nodes, plan, budget)
  by_branch = replay_within(tree, spill_model.branch_order(tree.nodes, tree.root, budget), budget)
  overall = replay_within(tree, best_plan(tree).order(), budget)
  expect plan == if overall.written < by_branch.written { overall } else { by_branch }
  0 < plan.written < by_branch.written
}

test "the order that writes less is chosen, or the branch-at-a-time one if they tie" {
  has_marks = each(false, true)
  var interleaved = 0
  for seed in 0..500 {
    tree = Tree(samples.random_nodes(u64(seed), 30, has_marks))
    least = least_budget(tree)
    peak = best_plan(tree).peak
    for budget in [least, (least + peak) / 2, peak] {
      interleaved += Int(expect_chosen(tree, budget))
    }

    expect plan_within(tree, peak).written == 0

    by_branch = best_branch_plan(tree)
    expect plan_within(tree, by_branch.peak).order() == by_branch.order()
  }

  expect interleaved >= 50
}

test "no branch-at-a-time order writes less" (seed: u64, count: samples.SmallCount) {
  tree = Tree(samples.with_and_without_marks(seed, count))
  least = least_budget(tree)
  for budget in [least, (least + best_plan(tree).peak) / 2] {
    written = plan_within(tree, budget).written
    for order in model.branch_orders(tree.nodes, tree.root) {
      expect written <= replay_within(tree, order, budget).written
    }
  }
}

test "a plan can be scaled up to the limit" (seed: u64, count: samples.SmallCount) {
  tree = Tree(samples.at_the_limit(seed, count))
  for budget in [least_budget(tree), Int.max_value()] { _ = expect_chosen(tree, budget) }
}
