#!/bin/sh
# Adds the package to new programs, and releases each with an empty cache. They're README.md's
# examples, each budgeted call alone, and one that makes every call and may neither panic nor loop
# forever.
set -eu
. test/helpers/callers.sh

# This covers the proofs that none of the programs below needs, too.
echo "proving the package"
copy_package
(
  cd "$work/package"
  STET_CACHE="$work/cache" stet prove --thorough --quiet
  expect_no_long_search
)

add_package "$PWD"

if [ "$(grep -c '^```stet$' README.md)" != 3 ]; then
  echo "README.md has an example that this script doesn't release." >&2
  exit 1
fi

within_a_budget='## Planning within a budget'
expect_example '## Planning a computation'
expect_example '## Working in place'
expect_example "$within_a_budget"

{ printf 'must not panic\nmust terminate\n\n'; readme_block "$within_a_budget" stet; } |
  expect_release "the budget example, with no panic or endless loop" \
    "$(readme_block "$within_a_budget" text)"

expect_release "replay_within alone" 'peak 1, with 0 written' <<'END'
import vendor/leastmem { Node, Tree, replay_within }

fn main() {
  plan = replay_within(Tree([Node { size: 1 }]), [0], 1)
  Console.print("peak {plan.peak}, with {plan.written} written")
}
END

expect_release "plan_within alone" 'runs [1, 0] using [4, 10], with 0 written
0 overwrites 1
the budget is too small, since node 0 needs 10' <<'END'
import vendor/leastmem { Node, Tree, plan_within }

fn main() {
  tree = Tree([Node { size: 10, in_place: true }, Node { size: 4, parent: 0 }])
  plan = plan_within(tree, 10)
  Console.print("runs {plan.order()} using {plan.profile()}, with {plan.written} written")
  for step in plan.steps {
    if step.overwrites is some(input) { Console.print("{step.node} overwrites {input}") }
  }

  _ = plan_within(tree, 9) catch error { Console.print("{error}") }
}
END

expect_release "every call" 'right' <<'END'
must not panic
must terminate

import vendor/leastmem {
  Amount, BudgetError, Node, OrderError, Tree, best_branch_plan, best_plan, least_budget,
  plan_within, replay, replay_within,
}

// The caller makes every call that the package offers.
fn plans_work() -> Bool {
  size = Amount.of(2) else return false
  tree = Tree([Node { size: 1 }, Node { size, parent: 0 }])
  plan = best_plan(tree)
  plan.profile() == [2, 3] and plan == best_branch_plan(tree) and plan == replay(tree, plan.order())
}

fn refusals_work() -> Bool {
  no_tree = { _ = Tree([]); "" } catch error { "{error}" }
  no_order = { _ = replay(Tree([Node { size: 1 }]), []); "" } catch error { "{error}" }
  no_tree == "a tree needs at least one node" and no_order == "node 0 never runs"
}

fn budgets_work() -> Bool {
  leaf = Node { size: 1, scratch: 4, parent: 0 }
  tree = Tree([Node { size: 1 }, leaf, leaf])
  plan = plan_within(tree, least_budget(tree))
  refusal = { _ = replay_within(tree, plan.order(), 4); "" } catch error {
    match error {
      BudgetError(too_small) => "{too_small}"
      OrderError(_) => ""
    }
  }

  plan.profile() == [5, 5, 3]
    and plan.written == 1
    and plan == replay_within(tree, plan.order(), 5)
    and refusal == "the budget is too small, since node 1 needs 5"
}

fn marks_work() -> Bool {
  tree = Tree([Node { size: 1, in_place: true }, Node { size: 2, parent: 0 }])
  best_plan(tree).steps.map(step => step.overwrites) == [none, 1]
    and plan_within(tree, 2).steps.map(step => step.overwrites) == [none, 1]
}

// It also runs the library functions that the package's proofs mention, since that changes what
// Stet has to show about them.
fn library_works(ids: [u8]) -> Bool {
  Int.min_value() < min(ids.size, 1)
    and max(ids.size, 1) < Int.max_value()
    and ids.get(0) == ids.first_where(id => ids.has(id))
    and ids.last() == ids.reversed().first()
    and ids.filter(id => ids.find(id) is none).is_empty()
    and List.filled(2, true).find(false) is none
    and ids.map(id => id / 2).all(half => half < 128)
    and ids.first_items(2).sum(id => Int(id)) == 3
}

fn main() {
  calls_work = plans_work() and refusals_work() and budgets_work() and marks_work()
  Console.print(if calls_work and library_works([1, 2]) { "right" } else { "wrong" })
}
END
