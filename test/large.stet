// Plans trees of a million nodes, in the shapes that would show up recursion or quadratic work, and
// prints how long each takes.

import leastmem {
  BudgetedPlan, Node, Transfer, Tree, best_branch_plan, best_plan, least_budget, plan_within,
  replay_within,
}
import random

const count = 1_000_000
const empty_root = Node { size: 0 }

// The lowest peak of the branch-at-a-time orders, and of all orders.
data Peaks { by_branch: Int, overall: Int }

fn main() {
  // Two results and a scratch space are the most that a chain ever holds.
  chain = tree_of(empty_root, id => Node { size: 5, scratch: 1, parent: id - 1 })
  plan_every_way("chain", chain, Peaks { by_branch: 11, overall: 11 })

  // The root of a star needs every result at once.
  star = tree_of(empty_root, id => Node { size: 1, scratch: id * 7919 % count / 2, parent: 0 })
  plan_every_way("star", star, Peaks { by_branch: count - 1, overall: count - 1 })

  // This root has to find the largest of all the other results, and then needs no more room.
  marked_root = Node { size: 2, in_place: true }
  marked_star = tree_of(marked_root, id => Node { size: 1 + id % 2, parent: 0, in_place: true })
  inputs = count / 2 * 3 - 1
  plan_every_way("star in place", marked_star, Peaks { by_branch: inputs, overall: inputs })

  // Three nodes make a branch that needs 101, shrinks to 1 and ends at 10. One at a time, the
  // last needs its 101 on top of all the others. Interleaved, it only needs 11 there.
  branches = (count - 1) / 3
  hourglasses = tree_of(empty_root, id => match id % 3 {
    1 => Node { size: 10, parent: 0 }
    2 => Node { size: 1, parent: id - 1 }
    else => Node { size: 100, parent: id - 1 }
  })

  expected = Peaks { by_branch: 10 * (branches - 1) + 101, overall: 10 * branches + 1 }
  plan_every_way("hourglasses", hourglasses, expected)

  // In these two, results grow toward the root and hills shrink, so most segments stay apart.
  plan_every_way("comb", tree_of(empty_root, id => Node {
    size: if id % 2 == 0 { 2 * (count - id) } else { 1 },
    scratch: 10 * id,
    parent: (id - 1) / 2 * 2,
  }))

  plan_every_way("binary", tree_of(empty_root, id => Node {
    size: 3.pow(20 - depth(id)),
    scratch: (depth(id) * count + id * 7919 % count) * 100_000,
    parent: (id - 1) / 2,
  }))

  var rng = random.new(1)
  plan_every_way("random", tree_of(empty_root, id => Node {
    size: rng.below(1000),
    scratch: rng.below(100_000),
    parent: rng.below(id),
  }))

  chain_works_in_place()
  each_leaf_writes_the_last()
  one_result_is_written_in_pieces()
}

// Each step but the first overwrites the one result that's held.
fn chain_works_in_place() {
  root = Node { size: 5, in_place: true }
  tree = tree_of(root, id => Node { size: 5, parent: id - 1, in_place: id < count - 1 })
  for plan in [best_branch_plan(tree), best_plan(tree)] {
    if plan.peak != 5 { panic("expected a peak of 5") }
    for at, step in plan.steps {
      input: Int? = if at == 0 { none } else { step.node + 1 }
      if step.overwrites != input { panic("step {at} is wrong") }
    }
  }

  if least_budget(tree) != 5 or plan_within_least("chain in place", tree).written != 0 {
    panic("expected the chain to fit within 5")
  }
}

// Each leaf needs the whole budget, and so does the root.
fn each_leaf_writes_the_last() {
  tree = Tree([empty_root] + List.filled(count, Node { size: 1, scratch: count - 1, parent: 0 }))
  plan = plan_within_least("full leaves", tree)
  for at, step in plan.steps[..count] {
    writes: List<Transfer> = if at == 0 { [] } else { [Transfer { node: at, amount: 1 }] }
    if step.node != at + 1 or step.writes != writes { panic("step {at} is wrong") }
  }

  figures = (least_budget(tree), plan.steps[count].reads.size, plan.written, plan.disk_peak)
  if figures != (count, count - 1, count - 1, count - 1) { panic("didn't expect {figures}") }
}

// Node 1 fills the budget, and then gives way a unit at a time to ever more waiting leaves.
fn one_result_is_written_in_pieces() {
  leaves = count - 3
  tree = tree_of(empty_root, id => match id {
    1 => Node { size: leaves, parent: 0 }
    2 => Node { size: 0, parent: 0 }
    else => Node { size: 1, parent: 2 }
  })

  plan = replay_within(tree, [1] + List.filled_by(leaves, at => count - 1 - at) + [2, 0], leaves)
  if plan.steps.count(step => step.writes == [Transfer { node: 1, amount: 1 }]) != leaves
      or plan.steps[count - 1].reads != [Transfer { node: 1, amount: leaves }] {
    panic("expected each leaf to write 1 of node 1")
  }
}

// Plans a tree both without a budget and within its least, and checks its peaks if they're known.
fn plan_every_way(shape: Str, tree: Tree, expected: Peaks? = none) {
  peaks = lowest_peaks(shape, tree)
  if expected is some(known) and peaks != known { panic("expected {known}") }
  _ = plan_within_least(shape, tree)
}

fn lowest_peaks(shape: Str, tree: Tree) -> Peaks {
  start = Clock.monotonic()
  overall = best_plan(tree).peak
  elapsed = Clock.monotonic() - start
  by_branch = best_branch_plan(tree).peak
  Console.print("{shape}: {by_branch} by branch, {overall} overall, in {elapsed.ms()} ms")
  if overall > by_branch { panic("the overall plan is the worse one") }
  Peaks { by_branch, overall }
}

fn plan_within_least(shape: Str, tree: Tree) -> BudgetedPlan {
  start = Clock.monotonic()
  budget = least_budget(tree)
  plan = plan_within(tree, budget)
  elapsed = Clock.monotonic() - start
  Console.print("{shape}: {plan.written} written within {budget}, in {elapsed.ms()} ms")
  if plan.peak != budget { panic("the plan's peak isn't the least budget") }
  if plan.steps.sum(step => step.reads.sum(back => back.amount)) != plan.written {
    panic("what's read isn't what was written")
  }

  plan
}

// A tree of `count` nodes, given its root, which is node 0, and each other node by its number.
fn tree_of(root: Node, node_at: fn(Int) -> Node) -> Tree {
  Tree(List.filled_by(count, id => if id == 0 { root } else { node_at(id) }))
}

// A node's depth in a complete binary tree that's numbered breadth first.
fn depth(id: Int) -> Int { 63 - u64(id + 1).leading_zeros() }
