// Orders the steps of a tree-shaped computation so that it needs as little memory as it can.

pub module

// These cover all of the package's code, including any call that's added later.
must not panic
must terminate

import ./src/bound
import ./src/branches
import ./src/budget as budgets
import ./src/liu
import ./src/plan
import ./src/rules {
  is_branch_at_a_time, is_branch_lower_bound, is_enough, is_least_budget, is_lower_bound,
  is_valid_order, runs_branches_in_turn, runs_branches_in_turn_within,
}
import ./src/spill
import ./src/spill_rules { is_branch_write_bound, is_replay_within, is_write_bound }
import ./src/tree as trees

pub type Amount = trees.Amount
pub type Node = trees.Node
pub type Tree = trees.Tree
pub type TreeError = trees.TreeError
pub type Plan = plan.Plan
pub type Step = plan.Step
pub type OrderError = plan.OrderError
pub type BudgetedPlan = spill.BudgetedPlan
pub type BudgetedStep = spill.BudgetedStep
pub type Transfer = spill.Transfer
pub type BudgetError = budgets.BudgetError

// Returns the plan that runs the nodes in the given order. It fails unless that order runs every
// node once, after its children.
pub fn replay(tree: Tree, order: [Int]) -> Plan fails OrderError {
  claim succeeds == is_valid_order(tree.nodes, order)
  claim if succeeds { result.is_replay_of(tree.nodes, order) }
  claim if fails OrderError(error) { plan.is_first_fault(tree.nodes, order, error) }
  claim never panics
  claim terminates

  plan.replay(tree, order)
}

// Returns the plan with the lowest peak among those that finish each branch before starting
// another, as a recursive evaluator does.
pub fn best_branch_plan(tree: Tree) -> Plan {
  claim result.is_sound(tree.nodes)
  claim is_branch_at_a_time(tree.nodes, result.order())
  claim is_branch_lower_bound(tree.nodes, result.peak)
  claim runs_branches_in_turn(tree.nodes, result.order())
  claim never panics
  claim terminates

  replay_own(tree, branches.best_order(tree, budget: none))
}

// Returns the plan with the lowest peak of all. It interleaves branches only if that lowers the
// peak, and is otherwise the best branch-at-a-time plan.
pub fn best_plan(tree: Tree) -> Plan {
  claim result.is_sound(tree.nodes)
  claim is_lower_bound(tree.nodes, result.peak)
  claim result == best_branch_plan(tree) or result.peak < best_branch_plan(tree).peak
  claim never panics
  claim terminates

  proposal = liu.propose(tree)
  interleaved = replay_own(tree, proposal.order)

  // Meeting the bound is what shows that no order is better. It's proved that it always does.
  if interleaved.peak != bound.lower_bound(tree, proposal.order, proposal.is_bottleneck) {
    panic("Liu's method made a plan that doesn't meet its lower bound")
  }

  by_branch = best_branch_plan(tree)
  if interleaved.peak < by_branch.peak { interleaved } else { by_branch }
}

// Returns the smallest budget that gets a plan. It's the largest need of any one step: its
// children's results, any new room for its own result, and its scratch space.
pub fn least_budget(tree: Tree) -> Int {
  claim is_least_budget(tree.nodes, result)
  claim never panics
  claim terminates

  budgets.least(tree)
}

// Returns the plan that runs the nodes in the given order within a budget, and writes as little to
// disk as that order allows. It refuses an order as `replay` does, and then a budget below the
// least.
pub fn replay_within(tree: Tree, order: [Int], budget: Int) -> BudgetedPlan
    fails OrderError | BudgetError {
  claim succeeds == (is_valid_order(tree.nodes, order) and is_enough(tree.nodes, budget))
  claim if succeeds { is_replay_within(tree.nodes, order, budget, result) }
  claim if succeeds { is_write_bound(tree.nodes, order, budget, result.written) }
  claim if fails OrderError(error) { plan.is_first_fault(tree.nodes, order, error) }
  claim if fails BudgetError(error) {
    is_valid_order(tree.nodes, order) and error.is_true_of(tree.nodes)
  }

  claim never panics
  claim terminates

  in_memory = plan.replay(tree, order)
  budgets.check(tree, budget)
  spill.fit(tree, in_memory, budget)
}

// Returns a plan within a budget, and refuses a budget below the least. Its order is the one that
// writes least of those that finish one branch at a time, unless `best_plan`'s order writes less.
// Some other interleaved order may write less still.
pub fn plan_within(tree: Tree, budget: Int) -> BudgetedPlan fails BudgetError {
  spec nodes = tree.nodes

  claim succeeds == is_enough(nodes, budget)
  claim if fails BudgetError(error) { error.is_true_of(nodes) }
  claim if succeeds { is_replay_within(nodes, result.order(), budget, result) }
  claim if succeeds {
    is_write_bound(nodes, result.order(), budget, result.written)
  }

  claim if succeeds {
    is_write_bound(nodes, best_plan(tree).order(), budget, result.written)
  }

  claim if succeeds { is_branch_write_bound(nodes, budget, result.written) }

  // The overall order is only chosen if every branch-at-a-time order writes more.
  claim if succeeds {
    (is_branch_at_a_time(nodes, result.order())
        and runs_branches_in_turn_within(nodes, result.order(), budget))
      or (result.order() == best_plan(tree).order()
        and is_branch_write_bound(nodes, budget, result.written + 1))
  }

  claim never panics
  claim terminates

  budgets.check(tree, budget)
  by_branch = spill.fit(tree, replay_own(tree, branches.best_order(tree, budget)), budget)
  prove is_branch_write_bound(nodes, budget, by_branch.written)
  if by_branch.written == 0 { return by_branch }

  overall = spill.fit(tree, best_plan(tree), budget)
  if overall.written < by_branch.written { overall } else { by_branch }
}

// An invalid order from one of our own planners is a bug, and not the caller's failure.
fn replay_own(tree: Tree, order: [Int]) -> Plan {
  proved require is_valid_order(tree.nodes, order)
  claim result.is_sound(tree.nodes) and result.is_replay_of(tree.nodes, order)

  plan.replay(tree, order) catch e { panic("a planner made an invalid order: {e}") }
}
