# leastmem
This package orders the steps of a tree-shaped computation so that it needs as little memory as it can. When each step combines large intermediate results, that order can decide whether the computation fits at all.

You give each node's result size, the scratch space that its step needs, and the parent that uses its result. You get back the steps to run, when to free each result, and the memory in use at every step. If even the lowest peak doesn't fit your machine, the package can also plan what to put on disk, and when. It only makes plans, and your program carries them out.

## Planning a computation
Add the package to a project with `stet add PATH/TO/THIS/FOLDER vendor/leastmem`. Then describe your computation as a `Tree`, and ask for its `best_plan`. To try this example, put it in src/main.stet and run `stet run`.

```stet
import vendor/leastmem { Node, Tree, best_branch_plan, best_plan }

fn main() {
  // A node's number is its position in the list. Each of these two branches starts large, shrinks
  // to 1, and grows again.
  tree = Tree([
    Node { size: 1 },  // 0 is the root, since it has no parent.
    Node { size: 8, parent: 0 },
    Node { size: 1, scratch: 3, parent: 1 },
    Node { size: 20, parent: 2 },
    Node { size: 9, parent: 0 },
    Node { size: 1, scratch: 3, parent: 4 },
    Node { size: 18, parent: 5 },
  ])

  plan = best_plan(tree)
  Console.print("{plan.peak}, down from {best_branch_plan(tree).peak}")
  for step in plan.steps {
    Console.print("run {step.node} using {step.during}, then free {step.frees}")
  }
}
```

It prints:

```text
24, down from 30
run 3 using 20, then free []
run 2 using 24, then free [3]
run 6 using 19, then free []
run 5 using 23, then free [6]
run 1 using 10, then free [2]
run 4 using 18, then free [5]
run 0 using 18, then free [1, 4]
```

Finishing one branch before starting the other would need 30. This plan gets both branches past their large first results before either one grows again, and needs 24.

demo/main.stet draws both plans for a similar tree, whose root also has scratch space. In this folder, build it with `stet build demo/main.stet -o tmp/demo`, and run `tmp/demo`.

## How memory is counted
Sizes are whole numbers in any unit, and can't be negative. `Amount.of(n)` tests a number that comes from outside.

While a node runs, memory holds its result, its scratch space, and every earlier result whose parent hasn't finished, including its own children's. When it finishes, its scratch space and its children's results are freed. The root's result is never freed. If a node works in place, as described below, the room that its result shares with an input counts once, and stays held.

## The calls
| Call | What it does |
|-|-|
| `Tree(nodes)` | It checks that the nodes, in any order, form one tree. It fails with a `TreeError` for no nodes, an unknown parent, a second root, a cycle, or results that together with the largest scratch space exceed 2^63 - 1. |
| `best_plan(tree)` | It returns the plan with the lowest peak of all. It interleaves branches, by Liu's method, only if that beats finishing them one at a time. That's decided once for the whole tree, so it may then also interleave branches that didn't need it. |
| `best_branch_plan(tree)` | It returns the best plan that finishes each branch before it starts another, as a recursive evaluator does. |
| `replay(tree, order)` | It returns the plan for an order of your own. It fails with an `OrderError` unless the order runs every node once, after its children. |
| `least_budget(tree)` | It returns the largest need of any one step: its children's results, any new room for its own result, and its scratch space. |
| `plan_within(tree, budget)` | It chooses an order, and returns a plan that keeps it within the budget by spilling to disk. It fails with a `BudgetError` for a budget below the least. |
| `replay_within(tree, order, budget)` | It does the same for an order of your own. It fails with an `OrderError` as `replay` does, and only then looks at the budget. |

A `Plan` has its `steps` and its `peak`. `plan.order()` lists just the nodes, and `plan.profile()` just the memory during each step. A `Step` has the `node` to run, the nodes whose results it `frees` when it finishes, the memory in use `during` and `after` it, and the input that it `overwrites`, if it works in place.

A pattern that takes a node or a step apart has to allow for added fields, by ending with `..`, as in `Step { node, frees, .. } = step`.

To plan several computations together, give them a common root of size 0. All their results are then held to the end.

## Working in place
If a step puts its result over one of its inputs, as adding two arrays can, mark its node with `in_place: true`. Nodes are unmarked unless you do.

```stet
import vendor/leastmem { Node, Tree, best_plan }

fn main() {
  tree = Tree([
    Node { size: 100, in_place: true },  // The sum of the other two.
    Node { size: 100, parent: 0 },
    Node { size: 100, parent: 0 },
  ])

  plan = best_plan(tree)
  Console.print("peak {plan.peak}")
  for step in plan.steps {
    match step.overwrites {
      some(input) => Console.print("run {step.node}, putting its result over {input}")
      none => Console.print("run {step.node}, putting its result in new room")
    }

    for id in step.frees {
      if step.overwrites == id {
        // This room now holds the result, so only the rest of it is released.
        Console.print("trim {id} to {tree.nodes[step.node].size}, and keep it as {step.node}")
      } else {
        Console.print("free {id}")
      }
    }
  }
}
```

It prints this, where the peak would be 300 without the mark:

```text
peak 200
run 1, putting its result in new room
run 2, putting its result in new room
run 0, putting its result over 1
trim 1 to 100, and keep it as 0
free 2
```

A marked node's result takes the place of its largest input, or of the lowest-numbered one if several are as large. Its step, budgeted or not, names that input as `overwrites`, which is `none` for an unmarked node. Every call counts memory this way.
- **Don't drop the overwritten input.** It's still among the step's `frees`, but release only the part that the result doesn't cover. From then on, the rest is the step's own result, held at its own size.
- **Within a budget,** whatever is on disk of that input is first read back, like any other.
- **A result that's larger than its largest input** still overwrites it, and the step is given new room for just the difference. So mark such a node only if you can grow that input without copying it.
- **A node with no inputs** has nothing to overwrite, so a mark on it does nothing.

## Planning within a budget
If you have less memory than the best plan needs, give `plan_within` your budget. It makes room by writing results to disk while they wait for their parents.

```stet
import vendor/leastmem { Node, Tree, plan_within }

fn main() {
  // No order of this tree peaks below 13.
  tree = Tree([
    Node { size: 1 },
    Node { size: 1, scratch: 8, parent: 0 },
    Node { size: 4, parent: 0 },
    Node { size: 3, scratch: 7, parent: 2 },
    Node { size: 3, scratch: 7, parent: 2 },
  ])

  plan = plan_within(tree, 10) catch error {
    Console.print("node {error.node} needs {error.least}, whatever is on disk")
    return
  }

  Console.print("peak {plan.peak}, with {plan.written} written")
  for step in plan.steps {
    for out in step.writes { Console.print("write {out.amount} of {out.node}") }
    for back in step.reads { Console.print("read {back.amount} of {back.node}") }
    Console.print("run {step.node} using {step.during}, then free {step.frees}")
  }
}
```

It prints:

```text
peak 10, with 4 written
run 1 using 9, then free []
write 1 of 1
run 3 using 10, then free []
write 3 of 3
run 4 using 10, then free []
read 3 of 3
run 2 using 10, then free [3, 4]
read 1 of 1
run 0 using 6, then free [1, 2]
```

A `BudgetedPlan` has all that a `Plan` has, and also the total `written` and its `disk_peak`: the most on disk at once, counted after a step's writes and before its reads. Its memory figures don't count what's on disk. Each `BudgetedStep` first makes its `writes`, then its `reads`, then runs, then frees. A write or a read is a `Transfer`, with a `node` and an `amount` that's never zero.
- **A step writes as little as it can.** It writes only if it would otherwise exceed the budget, and just enough to meet it. So you have to be able to write any whole number of a result's units, and more of it later. It takes first from the waiting result whose parent runs last, then from the lowest number, and moves on only when none of that result is left in memory. It never writes its own children's results.
- **A write may be as small as one unit.** If you want whole blocks, give the sizes, the scratch space and the budget in blocks.
- **A step reads back all that's on disk of its children's results,** and nothing else. That releases their disk space.
- **A budget below the least is refused,** even a negative one. The `BudgetError` has the `least` budget and the `node` that needs it, the lowest number if several do. Every budget from the least up gets a plan.

`plan_within` chooses between two orders: the branch-at-a-time order that writes least, and the order of `best_plan`. It takes the one that writes less, or the first if they tie. So nothing is written if `best_plan` fits, and nothing is interleaved if `best_branch_plan` fits.

**Another interleaved order may write far less.** On one tree of 207 nodes, `plan_within` writes 19,803 where another order writes 201, which is nearly 100 times too much. That tree has two short branches that have to be interleaved, and two long chains that are best finished one at a time, and neither of the two orders does both. It's built in tests/plan_within.tests. Marking a node can also make `plan_within` write more. If you know a better order, give it to `replay_within`.

## Speed
Planning takes O(n log² n) time at worst, and doesn't recurse, so a tree can be any depth. A million nodes take about 0.5 to 2.5 seconds and 300 MB, depending on the shape. Within a budget they take up to about 3 seconds and 550 MB, even if nearly every step writes.

## What's proved, and what's only tested
These are **proved,** for trees of every size and shape. The claims are in leastmem.stet and laws/, and those about `Tree` and a plan's methods are in src/.
- **A plan is safe to follow.** It runs each node once, after its children, and every step finds its inputs wholly in memory. A budgeted plan never exceeds its budget, and reads back exactly once whatever it writes.
- **A plan is exact.** What each step frees, overwrites, writes and reads is as this page says, and every figure is what following the steps gives.
- **The peaks are the lowest.** No order peaks lower than `best_plan`, and no branch-at-a-time order peaks lower than `best_branch_plan`. Marking more nodes never raises the lowest peak or the least budget.
- **The writes are the least for their order,** even against a way of spilling that writes early, reads early or writes something twice. No branch-at-a-time order writes less than `plan_within`, and nor does the order of `best_plan`.
- **A chosen plan is an interleaved one only if that pays,** with a lower peak or less written. Otherwise its branches take turns as NOTES.md says.
- **Each call refuses just what the table above says,** and what its error says is true. `least_budget` is exactly the smallest budget that gets a plan.
- **Every call ends.** No call overflows, panics, runs out of stack or loops forever.

The proofs have these limits:
- They suppose that the planner itself has enough memory and time, and that Stet's own library, such as its sort and its heap, does what it claims. Not all of that library is proved.
- They're about memory as it's counted above, and about the sizes that you give. So they suppose that you can grow or trim an overwritten input without copying it.
- When interleaving pays and several orders share the lowest peak, they don't say which one you get, or that it interleaves as little as it could.
- Writing least is about the total amount, and not the number of writes or the disk peak. `plan_within` isn't the best of all orders, as the warning above shows.
- When a list of nodes has several faults, they don't say which one `Tree` names.

That a size isn't negative is **checked at run time,** as your code builds a `Node`. The planners also check that their orders are valid, and that the overall peak meets a lower bound, though those two checks are proved never to fail.

These are **only tested:**
- The speed is tested on ten trees of a million nodes, which quadratic work wouldn't get through. The bound of O(n log² n) isn't proved, and the seconds and megabytes were measured by hand.
- A program that uses the package can be released on a machine that has never built it, even if it says `must not panic` and `must terminate`. That's tested with the three examples above, and with programs that between them make every call.
- What the examples and the demo print is tested, and so is the wording of the errors.

In case a definition that the proofs use is wrong, the tests also compare the package with slow, plain versions of the rules, on small random trees with and without marks.

The methods are from Joseph W. H. Liu's "On the storage requirement in the out-of-core multifrontal method for sparse factorization" (1986) and "An application of generalized tree pebbling to sparse matrix factorization" (1987).
