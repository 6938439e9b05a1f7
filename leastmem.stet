// Orders the steps of a tree-shaped computation so that it needs as little memory as it can.

pub module

import ./src/branches
import ./src/liu
import ./src/plan
import ./src/tree as trees

pub type Amount = trees.Amount
pub type Node = trees.Node
pub type Tree = trees.Tree
pub type TreeError = trees.TreeError
pub type Plan = plan.Plan
pub type Step = plan.Step
pub type OrderError = plan.OrderError

// Returns the plan that runs the nodes in the given order. It fails unless that order runs every
// node once, after its children.
pub fn replay(tree: Tree, order: [Int]) -> Plan fails OrderError { plan.replay(tree, order) }

// Returns the plan with the lowest peak among those that finish each branch before starting
// another, as a recursive evaluator does.
pub fn best_branch_plan(tree: Tree) -> Plan { replay_own(tree, branches.best_order(tree)) }

// Returns the plan with the lowest peak of all. It interleaves branches only if that lowers the
// peak, and is otherwise the best branch-at-a-time plan.
pub fn best_plan(tree: Tree) -> Plan {
  interleaved = replay_own(tree, liu.best_order(tree))
  by_branch = best_branch_plan(tree)
  if interleaved.peak < by_branch.peak { interleaved } else { by_branch }
}

// An invalid order from one of our own planners is a bug, and not the caller's failure.
fn replay_own(tree: Tree, order: [Int]) -> Plan {
  plan.replay(tree, order) catch e { panic("a planner made an invalid order: {e}") }
}
