import leastmem { Node, OrderError, Step, Tree, replay }
import ./model
import ./samples

test "a step holds its inputs, its result and its scratch space at once" {
  tree = Tree([
    Node { size: 5, scratch: 30, parent: 2 },
    Node { size: 7, scratch: 1, parent: 2 },
    Node { size: 2, scratch: 3 },
  ])

  plan = replay(tree, [1, 0, 2])
  expect plan.steps == [
    Step { node: 1, frees: [], during: 8, after: 7 },
    Step { node: 0, frees: [], during: 42, after: 12 },
    Step { node: 2, frees: [0, 1], during: 17, after: 2 },
  ]

  expect plan.peak == 42
  expect plan.order() == [1, 0, 2]
  expect plan.profile() == [8, 42, 17]
}

test "a bad order is refused for its first fault" {
  tree = Tree(samples.hourglasses())
  expect replay(tree, [3, 7]) fails :unknown_node(7)
  expect replay(tree, [-1]) fails :unknown_node(-1)
  expect replay(tree, [3, 2, 3]) fails :repeated(3)
  expect replay(tree, [3, 2, 1, 6, 5, 4, 0, 0]) fails :repeated(0)
  expect replay(tree, [3, 2, 1, 0, 9]) fails :before_child(0, 4)
  expect replay(tree, [3, 2, 1, 6, 5, 4]) fails :missing(0)
  expect replay(tree, []) fails :missing(0)
}

test "just the valid orders are replayed, and each runs as reported" (seed: u64) {
  nodes = samples.random_nodes(seed, 5)
  tree = Tree(nodes)
  for order in model.permutations(5) {
    plan = replay(tree, order) catch _ {
      expect not model.is_valid(nodes, order)
      continue
    }

    expect plan.order() == order
    model.expect_runs_as_reported(nodes, plan)
  }
}

test "each refusal says what's wrong" {
  expect "{OrderError.unknown_node(7)}" == "the tree has no node 7"
  expect "{OrderError.repeated(3)}" == "node 3 runs twice"
  expect "{OrderError.before_child(0, 4)}" == "node 0 runs before its child 4"
  expect "{OrderError.missing(2)}" == "node 2 never runs"
}
