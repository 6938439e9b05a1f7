import leastmem { Node, OrderError, Step, Tree, best_plan, replay }
import random
import ./model
import ./samples

test "a step holds its inputs, its result and its scratch space at once" {
  tree = Tree([
    Node { size: 5, scratch: 30, parent: 2 },
    Node { size: 7, scratch: 1, parent: 2 },
    Node { size: 2, scratch: 3 },
  ])

  plan = replay(tree, [1, 0, 2])
  expect plan.steps == [
    Step { node: 1, frees: [], during: 8, after: 7 },
    Step { node: 0, frees: [], during: 42, after: 12 },
    Step { node: 2, frees: [0, 1], during: 17, after: 2 },
  ]

  expect plan.peak == 42
  expect plan.order() == [1, 0, 2]
  expect plan.profile() == [8, 42, 17]
}

test "a bad order is refused for its first fault" {
  tree = Tree(samples.hourglasses())
  expect replay(tree, [3, 7]) fails :unknown_node(7)
  expect replay(tree, [-1]) fails :unknown_node(-1)
  expect replay(tree, [3, 2, 3]) fails :repeated(3)
  expect replay(tree, [3, 2, 1, 6, 5, 4, 0, 0]) fails :repeated(0)
  expect replay(tree, [3, 2, 1, 0, 9]) fails :before_child(0, 4)
  expect replay(tree, [3, 2, 1, 6, 5, 4]) fails :missing(0)
  expect replay(tree, []) fails :missing(0)
}

fn expect_first_fault(tree: Tree, order: [Int]) {
  _ = replay(tree, order) catch fault {
    expect model.first_fault(tree.nodes, order) == fault
    return
  }

  expect model.first_fault(tree.nodes, order) is none
}

test "every list of up to five numbers, from -1 to 4, is refused for its first fault" (seed: u64) {
  tree = Tree(samples.random_nodes(seed, 4))
  for size in 0..=5 {
    for code in 0..6.pow(size) {
      expect_first_fault(tree, List.filled_by(size, at => code / 6.pow(at) % 6 - 1))
    }
  }
}

test "a long order with several faults is refused for the first" (seed: u64) {
  tree = Tree(samples.random_nodes(seed, 40))
  var rng = random.new(seed), order = best_plan(tree).order()
  for _ in 0..6 {
    at = rng.below(order.size)
    match rng.below(4) {
      0 => _ = order.remove(at)
      1 => order.swap(at, rng.below(order.size))
      2 => order.insert(at, rng.below(40))
      else => order.insert(at, [Int.min_value(), -1, 40, Int.max_value()][rng.below(4)])
    }

    expect_first_fault(tree, order)
  }
}

test "just the valid orders are replayed, and each runs as reported" (seed: u64) {
  nodes = samples.with_and_without_marks(seed, 5)
  tree = Tree(nodes)
  for order in model.permutations(5) {
    plan = replay(tree, order) catch _ {
      expect not model.is_valid(nodes, order)
      continue
    }

    expect plan.order() == order
    model.expect_runs_as_reported(nodes, plan)
  }
}

test "each refusal says what's wrong" {
  expect "{OrderError.unknown_node(7)}" == "the tree has no node 7"
  expect "{OrderError.repeated(3)}" == "node 3 runs twice"
  expect "{OrderError.before_child(0, 4)}" == "node 0 runs before its child 4"
  expect "{OrderError.missing(2)}" == "node 2 never runs"
}
