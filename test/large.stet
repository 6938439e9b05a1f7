// Plans trees of a million nodes, in the shapes that would show up recursion or quadratic work, and
// prints how long each takes.

import leastmem {
  BudgetedPlan, Node, Transfer, Tree, best_branch_plan, best_plan, least_budget, plan_within,
  replay_within,
}
import random

const count = 1_000_000

fn main() {
  // Two results and a scratch space are the most that a chain ever holds.
  expect_peaks("chain", tree_of(id => Node { size: 5, scratch: 1, parent: id - 1 }), 11, 11)

  // The root of a star needs every result at once.
  star = tree_of(id => Node { size: 1, scratch: id * 7919 % count / 2, parent: 0 })
  expect_peaks("star", star, count - 1, count - 1)

  // Three nodes make a branch that needs 101, shrinks to 1 and ends at 10. One at a time, the
  // last needs its 101 on top of all the others. Interleaved, it only needs 11 there.
  branches = (count - 1) / 3
  hourglasses = tree_of(id => match id % 3 {
    1 => Node { size: 10, parent: 0 }
    2 => Node { size: 1, parent: id - 1 }
    else => Node { size: 100, parent: id - 1 }
  })

  expect_peaks("hourglasses", hourglasses, 10 * (branches - 1) + 101, 10 * branches + 1)

  // In these two, results grow toward the root and hills shrink, so most segments stay apart.
  _ = peaks("comb", tree_of(id => Node {
    size: if id % 2 == 0 { 2 * (count - id) } else { 1 },
    scratch: 10 * id,
    parent: (id - 1) / 2 * 2,
  }))

  _ = peaks("binary", tree_of(id => Node {
    size: 3.pow(20 - depth(id)),
    scratch: (depth(id) * count + id * 7919 % count) * 100_000,
    parent: (id - 1) / 2,
  }))

  var rng = random.new(1)
  _ = peaks("random", tree_of(id => Node {
    size: rng.below(1000),
    scratch: rng.below(100_000),
    parent: rng.below(max(id, 1)),
  }))

  each_leaf_writes_the_last()
  one_result_is_written_in_pieces()
  chain_works_in_place()

  // This root has to find the largest of all the other results, and then needs no more room.
  var marked_star = tree_of(id => Node { size: 1 + id % 2, parent: 0, in_place: true })
  marked_star[0] = Node { size: 2, in_place: true }
  expect_peaks("star in place", marked_star, count / 2 * 3 - 1, count / 2 * 3 - 1)
}

// Each step but the first overwrites the one result that's held.
fn chain_works_in_place() {
  tree = Tree(List.filled_by(count, id => Node {
    size: 5,
    parent: if id == 0 { none } else { id - 1 },
    in_place: id < count - 1,
  }))

  for plan in [best_branch_plan(tree), best_plan(tree)] {
    if plan.peak != 5 { panic("expected a peak of 5") }
    for at, step in plan.steps {
      input: Int? = if at == 0 { none } else { step.node + 1 }
      if step.overwrites != input { panic("step {at} is wrong") }
    }
  }

  if least_budget(tree) != 5 or plan_within_least("chain in place", tree).written != 0 {
    panic("expected the chain to fit within 5")
  }
}

// Each leaf needs the whole budget, and so does the root.
fn each_leaf_writes_the_last() {
  tree =
    Tree([Node { size: 0 }] + List.filled(count, Node { size: 1, scratch: count - 1, parent: 0 }))
  plan = plan_within_least("full leaves", tree)
  for at, step in plan.steps[..count] {
    writes: List<Transfer> = if at == 0 { [] } else { [Transfer { node: at, amount: 1 }] }
    if step.node != at + 1 or step.writes != writes { panic("step {at} is wrong") }
  }

  figures = (least_budget(tree), plan.steps[count].reads.size, plan.written, plan.disk_peak)
  if figures != (count, count - 1, count - 1, count - 1) { panic("didn't expect {figures}") }
}

// Node 1 fills the budget, and then gives way a unit at a time to ever more waiting leaves.
fn one_result_is_written_in_pieces() {
  leaves = count - 3
  tree = Tree(tree_of(id => match id {
    1 => Node { size: leaves, parent: 0 }
    2 => Node { size: 0, parent: 0 }
    else => Node { size: 1, parent: 2 }
  }))

  plan = replay_within(tree, [1] + List.filled_by(leaves, at => count - 1 - at) + [2, 0], leaves)
  if plan.steps.count(step => step.writes == [Transfer { node: 1, amount: 1 }]) != leaves
      or plan.steps[count - 1].reads != [Transfer { node: 1, amount: leaves }] {
    panic("expected each leaf to write 1 of node 1")
  }
}

fn plan_within_least(shape: Str, tree: Tree) -> BudgetedPlan {
  start = Clock.monotonic()
  budget = least_budget(tree)
  plan = plan_within(tree, budget)
  elapsed = Clock.monotonic() - start
  Console.print("{shape}: {plan.written} written within {budget}, in {elapsed.ms()} ms")
  if plan.peak != budget { panic("the plan's peak isn't the least budget") }
  if plan.steps.sum(step => step.reads.sum(back => back.amount)) != plan.written {
    panic("what's read isn't what was written")
  }

  plan
}

// Node 0 is replaced by a root that has no size of its own.
fn tree_of(node_at: fn(Int) -> Node) -> List<Node> {
  var nodes = List.filled_by(count, id => node_at(id))
  nodes[0] = Node { size: 0 }
  nodes
}

// A node's depth in a complete binary tree that's numbered breadth first.
fn depth(id: Int) -> Int { 63 - u64(id + 1).leading_zeros() }

// Makes every kind of plan, and returns the branch-at-a-time peak and the overall one.
fn peaks(shape: Str, take nodes: List<Node>) -> (Int, Int) {
  start = Clock.monotonic()
  tree = Tree(nodes)
  overall = best_plan(tree).peak
  elapsed = Clock.monotonic() - start
  by_branch = best_branch_plan(tree).peak
  Console.print("{shape}: {by_branch} by branch, {overall} overall, in {elapsed.ms()} ms")
  if overall > by_branch { panic("the overall plan is the worse one") }
  _ = plan_within_least(shape, tree)
  (by_branch, overall)
}

fn expect_peaks(shape: Str, take nodes: List<Node>, by_branch: Int, overall: Int) {
  if peaks(shape, nodes) != (by_branch, overall) { panic("expected {by_branch} and {overall}") }
}
