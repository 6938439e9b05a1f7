import leastmem { Node, Tree, best_branch_plan, best_plan, replay }
import ../src/liu
import ./model
import ./samples

test "both branches get past their hills before either one grows" {
  tree = Tree(samples.hourglasses())
  plan = best_plan(tree)
  expect plan.order() == [3, 2, 6, 5, 1, 4, 0]
  expect plan.profile() == [20, 21, 21, 22, 10, 17, 17]
  expect plan.peak == 22 and best_branch_plan(tree).peak == 29
}

test "branches aren't interleaved if the peak is elsewhere" {
  var nodes = samples.hourglasses()
  nodes[0].scratch = 12
  expect best_plan(Tree(nodes)).order() == [3, 2, 1, 6, 5, 4, 0]
  nodes[0].scratch = 11
  expect best_plan(Tree(nodes)).order() == [3, 2, 6, 5, 1, 4, 0]
}

test "the largest amounts that a tree allows don't overflow" {
  unit = Int.max_value() / 59
  var nodes = samples.hourglasses().map(node => Node { ..node, size: node.size * unit })
  nodes[6].scratch = Int.max_value() % 59
  _ = expect_best(nodes)

  expect best_plan(Tree([Node { size: 0, scratch: Int.max_value() }])).peak == Int.max_value()
  _ = expect_best([Node { size: 0 }, Node { size: Int.max_value(), parent: 0 }])
  _ = expect_best([Node { size: 1 }, Node { size: 0, scratch: Int.max_value() - 1, parent: 0 }])
}

// Checks the overall plan against an exhaustive search, and returns whether interleaving paid.
fn expect_best(nodes: [Node]) -> Bool {
  tree = Tree(nodes)
  plan = best_plan(tree)
  by_branch = best_branch_plan(tree)
  model.expect_runs_as_reported(nodes, plan)
  expect plan.peak == model.least_peak(nodes)
  expect plan.peak < by_branch.peak or plan == by_branch

  // A poor order from Liu's method could otherwise hide behind the branch-at-a-time plan.
  expect replay(tree, liu.propose(tree).order).peak == plan.peak
  plan.peak < by_branch.peak
}

test "no order of a small tree peaks lower" (seed: u64, count: samples.SmallCount) {
  _ = expect_best(samples.with_and_without_marks(seed, count))
}

test "no order peaks lower in larger trees, of which many need interleaving" {
  has_marks = each(false, true)
  var interleaved = 0
  for seed in 0..2000 {
    interleaved += Int(expect_best(samples.random_nodes(u64(seed), 14, has_marks)))
  }

  expect interleaved >= 100
}

test "the model's search agrees with trying every order" (seed: u64) {
  nodes = samples.with_and_without_marks(seed, 5)
  valid = model.permutations(5).filter(order => model.is_valid(nodes, order))
  expect valid.map(order => model.peak_of(nodes, order)).min() == model.least_peak(nodes)
}

// These are too large to search, so this relies on best_plan's own check against its lower bound.
test "the bottlenecks of a large tree show that its plan is best" (seed: u64, extra: u8) {
  nodes = samples.with_and_without_marks(seed, 50 + Int(extra))
  model.expect_runs_as_reported(nodes, best_plan(Tree(nodes)))
}

test "ties and zeros: every shape of five nodes, with every choice of three sizes" {
  set_time_limit(120s)
  marks = each([false, false], [true, false], [false, true], [true, true])
  for shape in 0..24 {
    parents: List<Int?> = [none, 0, shape % 2, shape / 2 % 3, shape / 6]
    for sizes in 0..3.pow(5) {
      for leaf_scratch in [0, 3] {
        _ = expect_best(List.filled_by(5, id => Node {
          size: sizes / 3.pow(id) % 3,
          scratch: if parents.has(id) { 0 } else { leaf_scratch },
          parent: parents[id],
          in_place: marks[id % 2],
        }))
      }
    }
  }
}

test "any tree can be scaled up to the limit" (seed: u64, count: samples.SmallCount) {
  _ = expect_best(samples.at_the_limit(seed, count))
}

test "two computations can be planned together, under a root of size 0" {
  tree =
    Tree([Node { size: 0 }, Node { size: 5, parent: 0 }, Node { size: 2, scratch: 6, parent: 0 }])
  for plan in [best_plan(tree), best_branch_plan(tree)] {
    expect plan.order() == [2, 1, 0] and plan.profile() == [8, 7, 7]
    expect plan.steps.map(step => step.after) == [2, 7, 0]
    expect plan.steps.map(step => step.frees) == [[], [], [1, 2]]
  }
}
