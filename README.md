# leastmem
Orders the steps of a tree-shaped computation so that it needs as little memory as it can. You give each node's result size and scratch space. You get back the steps to run, when to free each result, and the memory in use at every step. If even the lowest peak doesn't fit your machine, it also plans what to put on disk, and when.

Add it to a project with `stet add PATH/TO/THIS/FOLDER vendor/leastmem`, and then:

```stet
import vendor/leastmem { Node, Tree, best_branch_plan, best_plan }

fn main() {
  // A node's number is its position in the list. Each of these two branches starts large, shrinks
  // to 1, and grows again.
  tree = Tree([
    Node { size: 1 },  // 0 is the root, since it has no parent.
    Node { size: 8, parent: 0 },
    Node { size: 1, scratch: 3, parent: 1 },
    Node { size: 20, parent: 2 },
    Node { size: 9, parent: 0 },
    Node { size: 1, scratch: 3, parent: 4 },
    Node { size: 18, parent: 5 },
  ])

  plan = best_plan(tree)
  Console.print("{plan.peak}, down from {best_branch_plan(tree).peak}")  // 24, down from 30
  for step in plan.steps {
    Console.print("run {step.node} using {step.during}, then free {step.frees}")
  }
}
```

demo/main.stet draws both plans for this tree. Build it with `stet build demo/main.stet -o tmp/demo`, and run `tmp/demo`.

## The calls
| Call | What it does |
|-|-|
| `Tree(nodes)` | Checks that the nodes, in any order, form one tree. It fails with a `TreeError` for no nodes, an unknown parent, a second root, a cycle, or results that together with the largest scratch space exceed 2^63 - 1. |
| `best_plan(tree)` | Returns the plan with the lowest peak of all. It interleaves branches, by Liu's method, only if that beats finishing them one at a time. That's decided once for the whole tree, so it may then also interleave branches that didn't need it. |
| `best_branch_plan(tree)` | Returns the best plan that finishes each branch before it starts another, as a recursive evaluator does. |
| `replay(tree, order)` | Returns the plan for an order of your own. It fails with an `OrderError` unless the order runs every node once, after its children. |
| `least_budget(tree)` | Returns the largest need of any one step: its children's results, any new room for its own result, and its scratch space. |
| `plan_within(tree, budget)` | Chooses an order, and returns a plan that keeps it within the budget by spilling to disk. It fails with a `BudgetError` for a budget below the least. |
| `replay_within(tree, order, budget)` | Does the same for an order of your own. It fails with an `OrderError` as `replay` does, and only then looks at the budget. |

A `Plan` has its `steps` and its `peak`. `plan.order()` lists just the nodes, and `plan.profile()` just the memory during each step. A `Step` has the `node` to run, the nodes whose results it `frees` when it finishes, the memory in use `during` and `after` it, and the input that it `overwrites`, if it works in place.

A pattern that takes a node or a step apart has to allow for added fields, by ending with `..`, as in `Step { node, frees, .. } = step`.

To plan several computations together, give them a common root of size 0. All their results are then held to the end.

## Working in place
If a step puts its result over one of its inputs, as adding two arrays can, mark its node with `in_place: true`.

```stet
import vendor/leastmem { Node, Tree, best_plan }

fn main() {
  tree = Tree([
    Node { size: 100, in_place: true },  // The sum of the other two.
    Node { size: 100, parent: 0 },
    Node { size: 100, parent: 0 },
  ])

  plan = best_plan(tree)
  Console.print("peak {plan.peak}")  // 200, where it would be 300 without the mark
  for step in plan.steps {
    match step.overwrites {
      some(input) => Console.print("run {step.node}, putting its result over {input}")
      none => Console.print("run {step.node}, putting its result in new room")
    }

    for id in step.frees {
      if step.overwrites == id {
        // This room now holds the result, so only the rest of it is released.
        Console.print("trim {id} to {tree.nodes[step.node].size}, and keep it as {step.node}")
      } else {
        Console.print("free {id}")
      }
    }
  }
}
```

A marked node's result takes the place of its largest input, or of the lowest-numbered one if several are as large. Its step, budgeted or not, names that input as `overwrites`, which is `none` for an unmarked node. Every call counts memory this way.
- **Don't drop the overwritten input.** It's still among the step's `frees`, but release only the part that the result doesn't cover. From then on, the rest is the step's own result, held at its own size.
- **Within a budget,** whatever is on disk of that input is first read back, like any other.
- **A result that's larger than its largest input** still overwrites it, and the step is given new room for just the difference. So mark such a node only if you can grow that input without copying it.
- **A node with no inputs** has nothing to overwrite, so a mark on it does nothing.

## Planning within a budget
```stet
import vendor/leastmem { Node, Tree, plan_within }

fn main() {
  // No order of this tree peaks below 13.
  tree = Tree([
    Node { size: 1 },
    Node { size: 1, scratch: 8, parent: 0 },
    Node { size: 4, parent: 0 },
    Node { size: 3, scratch: 7, parent: 2 },
    Node { size: 3, scratch: 7, parent: 2 },
  ])

  plan = plan_within(tree, 10) catch error {
    Console.print("node {error.node} needs {error.least}, whatever is on disk")
    return
  }

  Console.print("peak {plan.peak}, with {plan.written} written")  // peak 10, with 4 written
  for step in plan.steps {
    for out in step.writes { Console.print("write {out.amount} of {out.node}") }
    for back in step.reads { Console.print("read {back.amount} of {back.node}") }
    Console.print("run {step.node} using {step.during}, then free {step.frees}")
  }
}
```

A `BudgetedPlan` has all that a `Plan` has, and also the total `written` and its `disk_peak`: the most on disk at once, counted after a step's writes and before its reads. Its memory figures don't count what's on disk. Each `BudgetedStep` first makes its `writes`, then its `reads`, then runs, then frees. A write or a read is a `Transfer`, with a `node` and an `amount` that's never zero.
- **Writes.** A step writes only if it would otherwise exceed the budget, and just enough to meet it. So you have to be able to write any whole number of a result's units, and more of it later. It takes first from the waiting result whose parent runs last, then from the lowest number, and moves on only when none of that result is left in memory. It never writes its own children's results.
- **Blocks.** A write may be as small as one unit. If you want whole blocks, give the sizes, the scratch space and the budget in blocks.
- **Reads.** A step reads back all that's on disk of its children's results, by number, which releases that disk space.
- **Refusals.** A `BudgetError` has the `least` budget and the `node` that needs it, the lowest number if several do. Every budget from the least up gets a plan.

`plan_within` chooses between two orders: the branch-at-a-time order that writes least, and the order of `best_plan`. It takes the one that writes less, or the first if they tie. So nothing is written if `best_plan` fits, and nothing is interleaved if `best_branch_plan` fits.

**Some other interleaved order may write less still.** tests/plan_within.tests has a tree of five nodes for which the chosen plan writes 4, and another order 3. If you know such an order, give it to `replay_within`.

## How memory is counted
Sizes are whole numbers in any unit, and can't be negative (`Amount.of(n)` tests one from outside). While a node runs, memory holds its result, its scratch space, and every earlier result whose parent hasn't finished, including its own children's. Room that its result shares with an input that it overwrites counts once. When it finishes, its scratch space and its children's results are freed, except for that shared room. The root's result is never freed.

Planning takes O(n log² n) time at worst, and doesn't recurse, so a tree can be any depth. A million nodes take about 0.5 to 2.5 seconds and 300 MB, depending on the shape (test/large.stet). Within a budget they take about as long, and up to about 550 MB, even if nearly every step writes.

## How far you can trust it
**Proved,** for trees of every size and shape. The claims are in leastmem.stet, laws/, src/tree.stet, src/plan.stet, src/budget.stet and src/spill.stet, in terms that src/rules.stet and src/spill_rules.stet define. src/proofs/ has the reasons.

Trees and orders:
- `Tree` accepts a list exactly when it forms one tree, and its results and largest scratch space total at most 2^63 - 1. What an error says is true, so the node that it names for a cycle is on one.
- Every tree that it accepts gets both plans. No call overflows, panics, runs out of stack or loops forever.
- Every plan runs each node once, after its children. `replay` accepts an order exactly when it does that.
- A refused order is reported by its first fault. If several children haven't run, or several nodes never do, it names the lowest number.

Memory:
- In every `Plan` that's returned, each step's memory is exactly as "How memory is counted" says, and the peak is the highest of those. `plan.order()` and `plan.profile()` match the steps.
- Each result but the root's is among the `frees` of its parent's step and no other, so no step needs a result that's gone. A step lists its frees in the order of their numbers.
- No order at all peaks lower than `best_plan`. It either peaks lower than every branch-at-a-time order, or is the very plan that `best_branch_plan` returns.
- `best_branch_plan` finishes each branch before it starts another, and no order that does so peaks lower. Of two branches with one parent, the one whose memory falls further from its peak to its end runs first, and ties go by number.

Working in place:
- In every plan, budgeted or not, a step overwrites an input exactly when its node is marked and has one. That's the largest input, or the lowest-numbered of those, and the step lists it among its frees.
- Marking more nodes never raises the peak of `best_plan`, or `least_budget`.

Budgets:
- `least_budget` is the largest need of any step. The two budgeted calls refuse a budget exactly when it's below that, and name the least budget and the lowest node that needs it. `replay_within` first refuses an invalid order, by its first fault.
- A budgeted plan never exceeds its budget. It writes and reads as "Planning within a budget" says, and every figure in it is exactly what following its steps gives.
- A step only writes what's in memory, and finds its inputs wholly in memory. Whatever is written is read back exactly once.
- No way of spilling writes less for the same order and budget, even one that writes early, reads early or writes something twice.
- No branch-at-a-time order writes less than `plan_within`, and nor does the order of `best_plan`.
- `plan_within` finishes one branch at a time, unless the order of `best_plan` writes less than every order that does. Its branches take turns as in `best_branch_plan`, except that a branch's own peak counts as no more than the budget.
- `plan_within` writes nothing if `best_plan` fits, and interleaves nothing if `best_branch_plan` fits.

**Where the proofs stop:**
- They suppose that the planner itself has enough memory and time, and that Stet's own library, such as its sort and its heap, does what it claims. Not all of that library is proved.
- They're about memory as it's counted above, and about the sizes that you give. So they suppose that you can grow or trim an overwritten input without copying it.
- When interleaving pays and several orders share the lowest peak, they don't say which one you get, or that it interleaves as little as it could.
- `plan_within` doesn't try every order. Another may write far less, and marking a node can make it write more. REVIEWS.md has a tree for which it writes nearly 100 times as much as another order.
- Writing least is about the total amount, and not the number of writes or the disk peak.
- When a list of nodes has several faults, they don't say which one `Tree` names.

**Checked at run time:**
- That a size isn't negative, as your code builds a `Node`.
- That each planner's order is valid, and that the overall peak meets a lower bound (src/bound.stet). These two checks are proved never to fail, so they only guard against a fault in what the proofs suppose.

**Only tested:**
- Speed. test/large.stet plans six shapes of a million nodes, with and without a budget, two more in which nearly every step writes, and two that work in place. Quadratic work wouldn't get through those. The bound of O(n log² n) isn't proved, and the seconds and megabytes above were measured by hand.
- That a program which uses the package can be released, even if it says `must not panic` and `must terminate`. Stet proves the claims that a program needs afresh for each one, so these scripts make their releases with an empty cache. They also fail if a proof takes a long search, since another program could lose that one.
  - test/release.sh releases the example under "Planning within a budget", in under a minute. To save time, it turns off the package's own two `must` lines.
  - slow/importer.sh adds the package as it is. It releases each of the three examples, each budgeted call alone, and two programs that say both lines: the budget example, and one that makes every call. It takes about five minutes, so the gate doesn't run it. Run it from this folder after any change to the code, its claims or its proofs, including pruning them.
- The wording of the errors, and the demo.

In case a definition is wrong, the tests also compare the package with slow, plain versions of the rules (tests/model.tests): the overall plan on trees of up to 14 nodes, the branch-at-a-time plan on up to 100, its ties on 120, and refused orders on up to 40. tests/spill_model.tests does the same for budgets: replays on up to 24 nodes, the choice of order on 30, and every way of spilling on 8. The comparisons of plans run both with and without marks.

The methods are from Joseph W. H. Liu's "On the storage requirement in the out-of-core multifrontal method for sparse factorization" (1986) and "An application of generalized tree pebbling to sparse matrix factorization" (1987).
