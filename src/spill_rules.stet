// The rules for spilling, as terms for claims to use. Like those in rules.stet, they share no code
// with what they judge, and aren't compiled.

part proofs/least_writes, proofs/spill_rules

import ./rules {
  children_are_listed, children_of, held_after, is_branch_at_a_time, is_held, is_valid_order,
  max_int, memory_during, overwritten_by, position, positions, size_of_children, sizes_by_number,
  step_need,
}
import ./spill { BudgetedPlan, BudgetedStep, Transfer }
import ./tree { Node, Tree }

// The position of the step that uses a node's result. None uses the root's, so it never waits.
pub spec fn due(nodes: [Node], order: [Int], id: Int) -> Int {
  opaque

  if 0 <= id < nodes.size and nodes[id].parent is some(parent) {
    position(order, parent)
  } else {
    -1
  }
}

// Whether a result was made before the step at a position, and is for a later one.
pub spec fn is_waiting(nodes: [Node], order: [Int], id: Int, at: Int) -> Bool {
  0 <= id < nodes.size and position(order, id) < at < due(nodes, order, id)
}

// The result whose parent runs last is taken first, and then the lowest number.
pub spec fn is_taken_before(nodes: [Node], order: [Int], a: Int, b: Int) -> Bool {
  due(nodes, order, a) > due(nodes, order, b)
    or (due(nodes, order, a) == due(nodes, order, b) and a < b)
}

pub spec fn total_of(transfers: [Transfer]) -> Int { transfers.sum(each => each.amount) }

pub spec fn amount_of(transfers: [Transfer], id: Int) -> Int {
  transfers.sum(each => if each.node == id { each.amount } else { 0 })
}

// How much some steps write of each node's result.
pub spec fn written_by(nodes: [Node], steps: [BudgetedStep]) -> [Int] {
  opaque

  claim result.size == nodes.size

  range_list(0, nodes.size).map(id => steps.sum(step => amount_of(step.writes, id)))
}

pub spec fn total_written(steps: [BudgetedStep]) -> Int { steps.sum(step => total_of(step.writes)) }

// How much some steps leave on disk.
pub spec fn disk_after(steps: [BudgetedStep]) -> Int {
  steps.sum(step => total_of(step.writes) - total_of(step.reads))
}

// How much is on disk after a step's writes and before its reads.
pub spec fn disk_during(steps: [BudgetedStep], at: Int) -> Int {
  if 0 <= at < steps.size { disk_after(steps[..at]) + total_of(steps[at].writes) } else { 0 }
}

// Whether a list has, for each node, some part of its result.
pub spec fn are_parts(nodes: [Node], amounts: [Int]) -> Bool {
  amounts.size == nodes.size and every id in 0..nodes.size { 0 <= amounts[id] <= nodes[id].size }
}

// What's left in memory of a result, if these amounts are on disk.
pub spec fn left_of(nodes: [Node], amounts: [Int], id: Int) -> Int {
  if 0 <= id < nodes.size and id < amounts.size { nodes[id].size - amounts[id] } else { 0 }
}

// The same, for all the results that wait during a step.
pub spec fn left_waiting(nodes: [Node], order: [Int], amounts: [Int], at: Int) -> Int {
  range_list(0, nodes.size)
    .sum(id => if is_waiting(nodes, order, id, at) { left_of(nodes, amounts, id) } else { 0 })
}

// Whether a step takes only from waiting results, in turn, and passes over none that's still in
// memory. `written_parts` includes these writes.
pub spec fn are_writes_in_turn(
  nodes: [Node],
  order: [Int],
  at: Int,
  writes: [Transfer],
  written_parts: [Int],
) -> Bool {
  opaque

  (every out in writes { out.amount > 0 and is_waiting(nodes, order, out.node, at) })
    and (every j in 0..writes.size {
      every i in 0..j {
        is_taken_before(nodes, order, writes[i].node, writes[j].node)
      }
    })
    and every out in writes {
      every id in 0..nodes.size {
        if is_waiting(nodes, order, id, at) and is_taken_before(nodes, order, id, out.node) {
          left_of(nodes, written_parts, id) == 0
        }
      }
    }
}

// Whether there's one read, of all that was written, for just those inputs of which any was.
pub spec fn are_reads_of(inputs: [Int], reads: [Transfer], written_parts: [Int]) -> Bool {
  opaque

  ids = inputs.filter(id => 0 <= id < written_parts.size and written_parts[id] > 0)
  reads.size == ids.size and every at, back in reads {
    back.node == ids[at] and written_parts.get(back.node) == back.amount
  }
}

// Whether a step is just as the rules say, given what's been written and what's on disk after it.
pub spec fn is_step_within(
  nodes: [Node],
  order: [Int],
  budget: Int,
  at: Int,
  step: BudgetedStep,
  written_parts: [Int],
  disk_total: Int,
) -> Bool {
  opaque

  0 <= at < order.size
    and step.node == order[at]
    and step.frees == children_of(nodes, step.node)
    and step.overwrites == overwritten_by(nodes, step.node)
    and are_parts(nodes, written_parts)
    and are_writes_in_turn(nodes, order, at, step.writes, written_parts)
    and are_reads_of(step.frees, step.reads, written_parts)
    and step.during == memory_during(nodes, order, at) - disk_total
    and step.after == held_after(nodes, order[..at + 1]) - disk_total
    and step.during <= budget
    and (step.writes.size == 0 or step.during == budget)
}

// Whether these are the first steps of an order's replay within a budget.
pub spec fn are_steps_within(
  nodes: [Node],
  order: [Int],
  budget: Int,
  steps: [BudgetedStep],
) -> Bool {
  opaque

  every at, step in steps {
    is_step_within(
      nodes,
      order,
      budget,
      at,
      step,
      written_by(nodes, steps[..at + 1]),
      disk_after(steps[..at + 1]),
    )
  }
}

// Whether these are the most memory and the most disk space that any of some steps uses.
pub spec fn are_peaks_of(steps: [BudgetedStep], peak: Int, disk_peak: Int) -> Bool {
  opaque

  if steps.size == 0 { return peak == 0 and disk_peak == 0 }
  (every at, step in steps { step.during <= peak and disk_during(steps, at) <= disk_peak })
    and (any step in steps { step.during == peak })
    and any at in 0..steps.size { disk_during(steps, at) == disk_peak }
}

// Whether an order is valid, and a plan is just what replaying it within a budget gives.
pub spec fn is_replay_within(nodes: [Node], order: [Int], budget: Int, plan: BudgetedPlan) -> Bool {
  is_valid_order(nodes, order)
    and plan.steps.size == order.size
    and are_steps_within(nodes, order, budget, plan.steps)
    and are_peaks_of(plan.steps, plan.peak, plan.disk_peak)
    and plan.written == total_written(plan.steps)
}

// Whether every step of an order fits, if these amounts of the results are on disk while they wait.
// Any way of spilling writes at least such amounts, whenever it writes and reads
// (laws/budgets.stet).
pub spec fn makes_room(nodes: [Node], order: [Int], budget: Int, amounts: [Int]) -> Bool {
  opaque

  are_parts(nodes, amounts) and every at in 0..order.size {
    step_need(nodes, order[at]) + left_waiting(nodes, order, amounts, at) <= budget
  }
}

// Whether every way of fitting an order within a budget writes at least this much.
pub spec fn is_write_bound(nodes: [Node], order: [Int], budget: Int, bound: Int) -> Bool {
  every amounts: List<Int> {
    if makes_room(nodes, order, budget, amounts) { bound <= amounts.sum() }
  }
}

// The same, for all the orders that finish one branch at a time.
pub spec fn is_branch_write_bound(nodes: [Node], budget: Int, bound: Int) -> Bool {
  every order: List<Int> {
    if is_valid_order(nodes, order) and is_branch_at_a_time(nodes, order) {
      is_write_bound(nodes, order, budget, bound)
    }
  }
}
