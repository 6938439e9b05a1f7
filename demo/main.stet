// Plans a job that compares two photo libraries. Each is loaded, boiled down to a small summary,
// and then expanded into a search index. Sizes are in gigabytes.

import leastmem { Node, Plan, Tree, best_branch_plan, best_plan }

// The package knows nodes by their positions, so the names are kept beside them.
const job: List<(Text, Node)> = [
  ("compare", Node { size: 1, scratch: 2 }),
  ("index A", Node { size: 8, parent: 0 }),
  ("summary A", Node { size: 1, scratch: 3, parent: 1 }),
  ("photos A", Node { size: 20, parent: 2 }),
  ("index B", Node { size: 9, parent: 0 }),
  ("summary B", Node { size: 1, scratch: 3, parent: 4 }),
  ("photos B", Node { size: 18, parent: 5 }),
]

fn main() {
  tree = Tree(job.map(((_, node)) => node))
  print_plan("One branch at a time", best_branch_plan(tree))
  print_plan("Best overall", best_plan(tree))
}

fn print_plan(title: Str, plan: Plan) {
  Console.print("{title}: {plan.peak} GB at the peak")
  for step in plan.steps {
    // A real caller would compute step.node here, and then drop each result in step.frees except
    // step.overwrites, whose room now holds the new result. See "Working in place" in README.md.
    freed = step.frees.map(node => job[node].0).join(", ")
    bar = "{"#".repeat(step.during)} {step.during}"
    line = "  {job[step.node].0.pad_end(10)} {bar}"
    Console.print(if freed.is_empty() { line } else { "{line.pad_end(47)} frees {freed}" })
  }
}
