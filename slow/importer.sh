#!/bin/sh
# Adds the package to a new program that may neither panic nor loop forever, and releases it. Stet
# proves the package's code afresh there, which can fail even though the package's own proofs pass.
set -eu

package=$PWD
work=$(mktemp -d)
trap 'rm -rf "$work"' EXIT

stet new "$work/caller" tool empty > /dev/null
cd "$work/caller"
stet add "$package" vendor/leastmem > /dev/null

cat > src/main.stet <<'END'
must not panic
must terminate

import vendor/leastmem {
  Amount, BudgetError, Node, OrderError, Tree, best_branch_plan, best_plan, least_budget,
  plan_within, replay, replay_within,
}

// The caller makes every call that the package offers.
fn plans_work() -> Bool {
  size = Amount.of(2) else return false
  tree = Tree([Node { size: 1 }, Node { size, parent: 0 }])
  plan = best_plan(tree)
  plan.profile() == [2, 3] and plan == best_branch_plan(tree) and plan == replay(tree, plan.order())
}

fn refusals_work() -> Bool {
  no_tree = { _ = Tree([]); "" } catch error { "{error}" }
  no_order = { _ = replay(Tree([Node { size: 1 }]), []); "" } catch error { "{error}" }
  no_tree == "a tree needs at least one node" and no_order == "node 0 never runs"
}

fn budgets_work() -> Bool {
  leaf = Node { size: 1, scratch: 4, parent: 0 }
  tree = Tree([Node { size: 1 }, leaf, leaf])
  plan = plan_within(tree, least_budget(tree))
  refusal = { _ = replay_within(tree, plan.order(), 4); "" } catch error {
    match error {
      BudgetError(too_small) => "{too_small}"
      OrderError(_) => ""
    }
  }

  plan.profile() == [5, 5, 3]
    and plan.written == 1
    and plan == replay_within(tree, plan.order(), 5)
    and refusal == "the budget is too small, since node 1 needs 5"
}

fn marks_work() -> Bool {
  tree = Tree([Node { size: 1, in_place: true }, Node { size: 2, parent: 0 }])
  best_plan(tree).steps.map(step => step.overwrites) == [none, 1]
    and plan_within(tree, 2).steps.map(step => step.overwrites) == [none, 1]
}

// It also runs the library functions that the package's proofs mention, since that changes what
// Stet has to show about them.
fn library_works(ids: [u8]) -> Bool {
  Int.min_value() < min(ids.size, 1)
    and max(ids.size, 1) < Int.max_value()
    and ids.get(0) == ids.first_where(id => ids.has(id))
    and ids.last() == ids.reversed().first()
    and ids.filter(id => ids.find(id) is none).is_empty()
    and List.filled(2, true).find(false) is none
    and ids.map(id => id / 2).all(half => half < 128)
    and ids.first_items(2).sum(id => Int(id)) == 3
}

fn main() -> u8 {
  calls_work = plans_work() and refusals_work() and budgets_work() and marks_work()
  if calls_work and library_works([1, 2]) { 0 } else { 1 }
}
END

stet release
out/main
