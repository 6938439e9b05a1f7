// Slow, plain versions of the rules for budgets, written from their words. They call none of the
// package's code.

import leastmem { BudgetedPlan, BudgetedStep, Node, Transfer }
import ./model { children_of, new_room }

// Replays a valid order within a budget that's enough, and writes one unit at a time.
pub fn replay_within(nodes: [Node], order: [Int], budget: Int) -> BudgetedPlan {
  var memory = List.filled(nodes.size, 0), disk = List.filled(nodes.size, 0)
  var plan = BudgetedPlan { steps: [], peak: 0, written: 0, disk_peak: 0 }
  for node in order {
    frees = children_of(nodes, node)
    others = order.reversed().filter(id => id != node).flat_map(id => children_of(nodes, id))
    extra = new_room(nodes, node) + nodes[node].scratch
    var writes = List<Transfer>()
    while memory.sum() + frees.sum(id => disk[id]) + extra > budget {
      taken = others.first_where(id => memory[id] > 0) else panic("the budget is too small")
      memory[taken] -= 1
      disk[taken] += 1
      plan.written += 1
      if writes.last()?.node != taken { writes.push(Transfer { node: taken, amount: 0 }) }
      writes[writes.size - 1].amount += 1
    }

    plan.disk_peak = max(plan.disk_peak, disk.sum())
    reads = frees.filter(id => disk[id] > 0).map(id => Transfer { node: id, amount: disk[id] })
    for id in frees { memory[id] += replace(edit disk[id], 0) }

    during = memory.sum() + extra
    memory[node] = nodes[node].size
    plan.peak = max(plan.peak, during)
    for id in frees { memory[id] = 0 }
    after = memory.sum()
    overwrites = model.overwritten_by(nodes, node)
    plan.steps.push(BudgetedStep { node, frees, during, after, writes, reads, overwrites })
  }

  plan
}

// Carries out a plan as a caller would, doing just what it says to, and checks all its numbers.
pub fn expect_runs_as_reported(nodes: [Node], plan: BudgetedPlan, budget: Int) {
  expect model.is_valid(nodes, plan.steps.map(step => step.node))
  var memory = List.filled(nodes.size, 0), disk = List.filled(nodes.size, 0)
  var peak = 0, written = 0, disk_peak = 0
  for step in plan.steps {
    for out in step.writes {
      expect 0 < out.amount <= memory[out.node] and not step.frees.has(out.node)
      memory[out.node] -= out.amount
      disk[out.node] += out.amount
      written += out.amount
    }

    disk_peak = max(disk_peak, disk.sum())
    for back in step.reads {
      expect 0 < back.amount and back.amount == disk[back.node] and step.frees.has(back.node)
      memory[back.node] += replace(edit disk[back.node], 0)
    }

    expect step.frees == children_of(nodes, step.node)
    for id in step.frees { expect memory[id] == nodes[id].size }

    // The result takes over as much of the overwritten input as it covers.
    expect step.overwrites == model.overwritten_by(nodes, step.node)
    if step.overwrites is some(id) { memory[id] -= min(memory[id], nodes[step.node].size) }
    memory[step.node] = nodes[step.node].size
    expect step.during == memory.sum() + nodes[step.node].scratch
    peak = max(peak, step.during)

    for id in step.frees { memory[id] = 0 }
    expect step.after == memory.sum()
  }

  expect disk.sum() == 0 and peak <= budget
  expect (plan.peak, plan.written, plan.disk_peak) == (peak, written, disk_peak)
}

// The least that any way of spilling writes for an order. Before each step, it tries every amount
// on disk of every waiting result, so it may also write early, read early and write again.
pub fn least_written(nodes: [Node], order: [Int], budget: Int) -> Int {
  var costs: List<(List<Int>, Int)> = [(List.filled(nodes.size, 0), 0)]
  for at, node in order {
    held = order[at..].flat_map(id => children_of(nodes, id)).filter(id => order[..at].has(id))
    need = held.sum(id => nodes[id].size) + new_room(nodes, node) + nodes[node].scratch
    var disks: List<List<Int>> = [List.filled(nodes.size, 0)]
    for id in held.filter(id => nodes[id].parent != node) {
      disks = disks.flat_map(disk => {
        List.filled_by(nodes[id].size + 1, amount => disk[..id] + [Int(amount)] + disk[id + 1..])
      })
    }

    costs = disks.filter(disk => need - disk.sum() <= budget).map(disk => {
      ways = costs.map(((earlier, cost)) => cost + held.sum(id => max(disk[id] - earlier[id], 0)))
      (disk, ways.min() else panic("the budget is too small"))
    })
  }

  costs[0].1
}

// Each write and read in a plan, after the node whose step makes it.
pub fn transfers(plan: BudgetedPlan) -> List<Text> {
  plan.steps.flat_map(step => {
    step.writes.map(out => "{step.node} writes {out.amount} of {out.node}")
      + step.reads.map(back => "{step.node} reads {back.amount} of {back.node}")
  })
}

// The branch-at-a-time order for a budget. It measures each branch by running it alone.
pub fn branch_order(nodes: [Node], top: Int, budget: Int) -> List<Int> {
  branches = children_of(nodes, top).map(child => {
    order = branch_order(nodes, child, budget)
    given_back = min(model.peak_of(nodes, order), budget) - nodes[child].size
    (-given_back, child, order)
  })

  branches.sorted().flat_map(branch => branch.2) + [top]
}
