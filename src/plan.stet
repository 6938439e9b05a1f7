// Replays an order of the nodes. Every plan is made here, so a planner only has to propose an
// order, and can't report memory that its order doesn't use.

import ./rules {
  children_of, held_after, held_after_a_step, is_valid_order, is_valid_start, memory_during,
  overwritten_by, step_fits,
}
import ./tree { Node, Tree }

pub data Step {
  // The node to run.
  node: Int,
  // The nodes whose results can be freed once it has finished.
  frees: List<Int>,
  // The memory in use while it runs: the results already held, any new room for its own, and its
  // scratch space.
  during: Int,
  // The memory in use once its scratch space and those results have been freed.
  after: Int,
  // The input whose place its result takes. That's among the frees, but the part of it that the
  // result covers has to be kept.
  overwrites: Int? = none,
}

pub data Plan { steps: List<Step>, peak: Int }

pub type OrderError =
  | unknown_node(node: Int)
  | repeated(node: Int)
  | before_child(node: Int, child: Int)
  | missing(node: Int)

OrderError is Shown {
  fn text(self) -> Text {
    match self {
      :unknown_node(node) => "the tree has no node {node}"
      :repeated(node) => "node {node} runs twice"
      :before_child(node, child) => "node {node} runs before its child {child}"
      :missing(node) => "node {node} never runs"
    }
  }
}

// The nodes, in the order that they run.
pub fn Plan.order(self) -> List<Int> {
  claim result.size == @steps.size and every at, step in @steps { result[at] == step.node }

  @steps.map(step => step.node)
}

// The memory in use while each step runs.
pub fn Plan.profile(self) -> List<Int> {
  claim result.size == @steps.size and every at, step in @steps { result[at] == step.during }

  @steps.map(step => step.during)
}

// Whether a plan's own order is valid, and the rest of the plan is just what replaying it gives.
pub spec fn Plan.is_sound(self, nodes: [Node]) -> Bool {
  order = @steps.map(step => step.node)
  is_valid_order(nodes, order) and @is_replay_of(nodes, order)
}

// Whether a plan runs this order, and says exactly what it frees and how much memory it uses.
pub spec fn Plan.is_replay_of(self, nodes: [Node], order: [Int]) -> Bool {
  @steps.size == order.size
    and (every at, step in @steps { step.is_replay_of(nodes, order, at) and step.during <= @peak })
    and any step in @steps { step.during == @peak }
}

pub spec fn Step.is_replay_of(self, nodes: [Node], order: [Int], at: Int) -> Bool {
  0 <= at < order.size
    and @node == order[at]
    and @frees == children_of(nodes, @node)
    and @overwrites == overwritten_by(nodes, @node)
    and @during == memory_during(nodes, order, at)
    and @after == held_after(nodes, order[..at + 1])
}

// Whether an error names an order's first fault. Of several children that haven't run, or several
// nodes that never do, it has to name the one with the lowest number.
pub spec fn is_first_fault(nodes: [Node], order: [Int], error: OrderError) -> Bool {
  if error is :missing(node) {
    return is_valid_start(nodes, order)
      and 0 <= node < nodes.size
      and not order.has(node)
      and every id in 0..node { order.has(id) }
  }

  any at in 0..order.size {
    is_valid_start(nodes, order[..at]) and is_fault(nodes, order[..at], order[at], error)
  }
}

// Whether an error says why a node can't run next.
spec fn is_fault(nodes: [Node], done: [Int], next: Int, error: OrderError) -> Bool {
  match error {
    :unknown_node(node) => node == next and not 0 <= node < nodes.size
    :repeated(node) => node == next and done.has(node)
    :before_child(node, child) =>
      node == next and children_of(nodes, node).first_where(id => not done.has(id)) == child
    :missing(_) => false
  }
}

pub fn replay(tree: Tree, order: [Int]) -> Plan fails OrderError {
  claim succeeds == is_valid_order(tree.nodes, order)
  claim if succeeds { result.is_replay_of(tree.nodes, order) }
  claim if fails OrderError(error) { is_first_fault(tree.nodes, order, error) }
  claim never panics
  claim terminates

  check_order(tree, order)
  var steps = List<Step>(), held = 0, peak = 0
  steps.reserve(order.size)
  for at, node in order {
    invariant held == held_after(tree.nodes, order[..at]) and held >= 0
    invariant steps.size == at

    // The steps so far are right, and the peak is the highest of them.
    invariant every i, step in steps {
      step.is_replay_of(tree.nodes, order, i) and step.during <= peak
    }

    invariant if at == 0 {
      peak == 0
    } else {
      any step in steps { step.during == peak }
    }

    proof held_after_a_step(tree.nodes, order, at)
    proof step_fits(tree, order, at)
    during = held + tree.new_room(node) + tree.nodes[node].scratch
    held += tree.nodes[node].size - tree.input_size(node)
    peak = max(peak, during)
    overwrites = tree.overwritten_by(node)
    steps.push(Step { node, frees: tree.children[node], during, after: held, overwrites })
  }

  Plan { steps, peak }
}

fn check_order(tree: Tree, order: [Int]) fails OrderError {
  claim succeeds == is_valid_order(tree.nodes, order)
  claim if fails OrderError(error) { is_first_fault(tree.nodes, order, error) }

  var has_run = List.filled(tree.nodes.size, false)
  for at, node in order {
    invariant every id in 0..has_run.size { has_run[id] == order[..at].has(id) }
    invariant is_valid_start(tree.nodes, order[..at])

    if not 0 <= node < has_run.size { fail :unknown_node(node) }
    if has_run[node] { fail :repeated(node) }
    for child in tree.children[node] {
      if not has_run[child] { fail :before_child(node, child) }
    }

    has_run[node] = true
  }

  if has_run.find(false) is some(node) { fail :missing(node) }
}
