import leastmem { Node, Tree, best_branch_plan, best_plan, plan_within, replay, replay_within }
import ./samples { marked }

test "every plan names the input that each step overwrites" {
  tree = Tree(samples.tree_d())
  order = [3, 4, 1, 5, 6, 2, 0]
  overwritten: List<Int?> = [none, none, 3, none, none, 5, 1]
  for plan in [best_plan(tree), best_branch_plan(tree), replay(tree, order)] {
    expect plan.order() == order and plan.steps.map(step => step.overwrites) == overwritten
  }

  for plan in [plan_within(tree, 300), replay_within(tree, order, 300)] {
    expect plan.order() == order and plan.steps.map(step => step.overwrites) == overwritten
  }
}

test "the largest input is overwritten, or the lowest number of those, and is still freed" {
  inputs = [3, 6, 6].map(size => Node { size, parent: 0 })
  tree = Tree([Node { size: 4, scratch: 1, in_place: true }] + inputs)
  step = replay(tree, [3, 2, 1, 0]).steps[3]
  expect step.overwrites == 2 and step.frees == [1, 2, 3] and step.after == 4
}

test "an input of no size can be overwritten" {
  empty = Node { size: 0, parent: 0 }
  expect best_plan(Tree([Node { size: 0, in_place: true }, empty, empty])).steps[2].overwrites == 1
}

test "a step overwrites nothing if its node is unmarked, or has no inputs" {
  plan = best_plan(Tree(marked(samples.tree_a(), [3, 6])))
  expect plan.steps.all(step => step.overwrites is none)
  expect plan == best_plan(Tree(samples.tree_a()))
}
