// The least memory that a tree can run in, if results can wait on disk.

import ./rules { is_enough, is_least_budget, step_need }
import ./tree { Node, Tree }

// A budget was below the least. Of the nodes whose steps need that much, this names the lowest.
pub data BudgetError { least: Int, node: Int }

BudgetError is Shown {
  fn text(self) -> Text { "the budget is too small, since node {@node} needs {@least}" }
}

pub spec fn BudgetError.is_true_of(self, nodes: [Node]) -> Bool {
  is_neediest(nodes, @node) and @least == step_need(nodes, @node)
}

pub fn check(tree: Tree, budget: Int) fails BudgetError {
  claim succeeds == is_enough(tree.nodes, budget)
  claim if fails BudgetError(error) { error.is_true_of(tree.nodes) }

  node = neediest(tree)
  need = tree.step_need(node)
  if budget < need { fail BudgetError { least: need, node } }
}

// Returns the node whose step needs the most, or the lowest number if several do.
fn neediest(tree: Tree) -> Int {
  claim is_neediest(tree.nodes, result)

  var found = 0, most = 0
  for node in 0..tree.nodes.size {
    invariant 0 <= found < tree.nodes.size and found <= node
    invariant most == if node == 0 { 0 } else { step_need(tree.nodes, found) }

    need = tree.step_need(node)
    if need > most {
      found = node
      most = need
    }
  }

  found
}

pub spec fn is_neediest(nodes: [Node], node: Int) -> Bool {
  0 <= node < nodes.size
    and (every id in 0..nodes.size { step_need(nodes, id) <= step_need(nodes, node) })
    and every id in 0..node { step_need(nodes, id) < step_need(nodes, node) }
}

pub fn least(tree: Tree) -> Int {
  claim is_least_budget(tree.nodes, result)

  tree.step_need(neediest(tree))
}
