# leastmem
Orders the steps of a tree-shaped computation so that it needs as little memory as it can. You give each node's result size and scratch space. You get back the steps to run, when to free each result, and the memory in use at every step.

Add it to a project with `stet add PATH/TO/THIS/FOLDER vendor/leastmem`, and then:

```stet
import vendor/leastmem { Node, Tree, best_branch_plan, best_plan }

fn main() {
  // A node's number is its position in the list. Each of these two branches starts large, shrinks
  // to 1, and grows again.
  tree = Tree([
    Node { size: 1 },  // 0 is the root, since it has no parent.
    Node { size: 8, parent: 0 },
    Node { size: 1, scratch: 3, parent: 1 },
    Node { size: 20, parent: 2 },
    Node { size: 9, parent: 0 },
    Node { size: 1, scratch: 3, parent: 4 },
    Node { size: 18, parent: 5 },
  ])

  plan = best_plan(tree)
  Console.print("{plan.peak}, down from {best_branch_plan(tree).peak}")  // 24, down from 30
  for step in plan.steps {
    Console.print("run {step.node} using {step.during}, then free {step.frees}")
  }
}
```

demo/main.stet draws both plans for this tree. Build it with `stet build demo/main.stet -o tmp/demo`, and run `tmp/demo`.

## The calls
| Call | What it does |
|-|-|
| `Tree(nodes)` | Checks that the nodes, in any order, form one tree. It fails with a `TreeError` for no nodes, an unknown parent, a second root, a cycle, or results that together with the largest scratch space exceed 2^63 - 1. |
| `best_plan(tree)` | Returns the plan with the lowest peak of all. It interleaves branches, by Liu's method, only if that beats finishing them one at a time. |
| `best_branch_plan(tree)` | Returns the best plan that finishes each branch before it starts another, as a recursive evaluator does. |
| `replay(tree, order)` | Returns the plan for an order of your own. It fails with an `OrderError` unless the order runs every node once, after its children. |

A `Plan` has its `steps` and its `peak`. `plan.order()` lists just the nodes, and `plan.profile()` just the memory during each step. A `Step` has the `node` to run, the nodes whose results it `frees` when it finishes, and the memory in use `during` and `after` it.

To plan several computations together, give them a common root of size 0. All their results are then held to the end.

## How memory is counted
Sizes are whole numbers in any unit, and can't be negative (`Amount.of(n)` tests one from outside). While a node runs, memory holds its result, its scratch space, and every earlier result whose parent hasn't finished, including its own children's. When it finishes, its scratch space and its children's results are freed. The root's result is never freed.

Planning takes O(n log² n) time at worst, and doesn't recurse, so a tree can be any depth. A million nodes take about 0.5 to 2.5 seconds and 300 MB, depending on the shape (test/large.stet).

## How far you can trust it
**Proved,** for every tree, against the definitions in src/rules.stet:
- `replay` accepts just the orders that run every node once, after its children.
- In every plan that's returned, each step's memory is exactly what's described above, and the peak is the highest of those.
- Each result but the root's is freed exactly once, by its parent's step, so no step needs a result that's gone.
- The overall plan either peaks lower than the one from `best_branch_plan`, or is that very plan.

**Checked on every call,** by checks that are themselves proved. If a planner had a bug, the call would panic and not return a wrong plan.
- Both planners' orders run every node once, after its children.
- No order at all peaks lower than the overall plan. Along with its order, the planner names the steps that cause the peak, and the peak has to equal a lower bound that's worked out from those (src/bound.stet).

**Only tested:**
- That the planners always finish, pass those checks, and never overflow. The overall plan is also compared with an exhaustive search, on trees of up to 14 nodes.
- That `best_branch_plan` finishes one branch at a time, and that no such order peaks lower. It's compared with all such orders, on trees of up to 8 nodes.
- Which lists of nodes `Tree` refuses, and which fault an error names.
- `plan.order()` and `plan.profile()`, which copy fields out of the steps.

The methods are from Joseph W. H. Liu's "On the storage requirement in the out-of-core multifrontal method for sparse factorization" (1986) and "An application of generalized tree pebbling to sparse matrix factorization" (1987).
