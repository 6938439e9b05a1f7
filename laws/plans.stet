// The harm that a plan must never do to a caller who follows it.

import ../leastmem { Plan, Tree, best_branch_plan, best_plan, replay }
import ../src/rules { is_branch_at_a_time }

// No caller can find an order of their own that needs less memory.
pub proof fn no_replay_peaks_lower(tree: Tree, order: List<Int>) {
  claim if replay(tree, order) returns theirs and best_plan(tree) returns ours {
    ours.peak <= theirs.peak
  }
}

// Nor can a recursive evaluator beat the branch-at-a-time plan, whichever way it visits children.
pub proof fn no_branch_replay_peaks_lower(tree: Tree, order: List<Int>) {
  require is_branch_at_a_time(tree.nodes, order)
  claim if replay(tree, order) returns theirs { best_branch_plan(tree).peak <= theirs.peak }
}

// Allowing branches to interleave never costs memory.
pub proof fn overall_is_never_worse(tree: Tree) {
  claim best_plan(tree).peak <= best_branch_plan(tree).peak
}

// A caller is never made to interleave branches if some order that doesn't would do as well.
pub proof fn interleaving_always_pays(tree: Tree, order: List<Int>) {
  require is_branch_at_a_time(tree.nodes, order)
  claim if replay(tree, order) returns theirs and best_plan(tree) returns ours {
    ours.peak < theirs.peak or is_branch_at_a_time(tree.nodes, ours.order())
  }

  no_branch_replay_peaks_lower(tree, order)
}

// A step never needs a result that hasn't been made yet, or that was already freed.
pub proof fn inputs_are_there(tree: Tree, plan: Plan, at: Int, child: Int) {
  require plan.is_sound(tree.nodes), 0 <= at < plan.steps.size, 0 <= child < tree.nodes.size
  require tree.nodes[child].parent == plan.steps[at].node
  claim any step in plan.steps[..at] { step.node == child }
  claim every step in plan.steps[..at] { not step.frees.has(child) }
}

// No result is freed twice.
pub proof fn nothing_is_freed_twice(tree: Tree, plan: Plan, earlier: Int, later: Int) {
  require plan.is_sound(tree.nodes), 0 <= earlier < later < plan.steps.size
  claim every id in plan.steps[earlier].frees { not plan.steps[later].frees.has(id) }
}

// No result is left behind but the answer, which is never freed.
pub proof fn only_the_answer_is_kept(tree: Tree, plan: Plan, id: Int) {
  require plan.is_sound(tree.nodes), 0 <= id < tree.nodes.size
  claim (any step in plan.steps { step.frees.has(id) }) == (id != tree.root)

  // Its parent runs at some point, and that step frees it.
  spec order = plan.steps.map(step => step.node)
  if tree.nodes[id].parent is some(parent) {
    prove order.has(parent)
    if order.find(parent) is some(at) { prove range_list(0, tree.nodes.size)[id] == id }
  }
}
