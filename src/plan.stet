// Replays an order of the nodes. Every plan is made here, so a planner only has to propose an
// order, and can't report memory that its order doesn't use.

import ./tree { Tree }

pub data Step {
  // The node to run.
  node: Int,
  // The nodes whose results can be freed once it has finished.
  frees: List<Int>,
  // The memory in use while it runs: the results already held, its own, and its scratch space.
  during: Int,
  // The memory in use once its scratch space and those results have been freed.
  after: Int,
}

pub data Plan { steps: List<Step>, peak: Int }

pub type OrderError =
  | unknown_node(node: Int)
  | repeated(node: Int)
  | before_child(node: Int, child: Int)
  | missing(node: Int)

OrderError is Shown {
  fn text(self) -> Text {
    match self {
      :unknown_node(node) => "the tree has no node {node}"
      :repeated(node) => "node {node} runs twice"
      :before_child(node, child) => "node {node} runs before its child {child}"
      :missing(node) => "node {node} never runs"
    }
  }
}

// The nodes, in the order that they run.
pub fn Plan.order(self) -> List<Int> { @steps.map(step => step.node) }

// The memory in use while each step runs.
pub fn Plan.profile(self) -> List<Int> { @steps.map(step => step.during) }

pub fn replay(tree: Tree, order: [Int]) -> Plan fails OrderError {
  check_order(tree, order)
  var steps = List<Step>(), held = 0, peak = 0
  for node in order {
    during = held + tree.nodes[node].size + tree.nodes[node].scratch
    held += tree.nodes[node].size - tree.input_size(node)
    peak = max(peak, during)
    steps.push(Step { node, frees: tree.children[node], during, after: held })
  }

  Plan { steps, peak }
}

fn check_order(tree: Tree, order: [Int]) fails OrderError {
  var has_run = List.filled(tree.nodes.size, false)
  for node in order {
    if not 0 <= node < has_run.size { fail :unknown_node(node) }
    if has_run[node] { fail :repeated(node) }
    for child in tree.children[node] {
      if not has_run[child] { fail :before_child(node, child) }
    }

    has_run[node] = true
  }

  if has_run.find(false) is some(node) { fail :missing(node) }
}
