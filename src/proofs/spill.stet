// Why the heap always offers the right result to write, and why no amount overflows.

part of spill

// The heap's order. A `proved require` can't name the code's own (slow/importer.sh).
spec fn is_above(a: Candidate, b: Candidate) -> Bool {
  a.due > b.due or (a.due == b.due and a.node < b.node)
}

// Whether a heap has only results that were made before a step, and all those that wait during it
// with some part in memory.
spec fn are_candidates(
  nodes: [Node],
  order: [Int],
  at: Int,
  heap: [Candidate],
  written_parts: [Int],
) -> Bool {
  opaque

  (every each in heap {
    0 <= each.node < nodes.size
      and position(order, each.node) < at
      and each.due == due(nodes, order, each.node)
  })
    and every id in 0..nodes.size {
      if is_waiting(nodes, order, id, at) and left_of(nodes, written_parts, id) > 0 {
        any each in heap { each.node == id }
      }
    }
}

// Whether these amounts, apart from the peak, are what some steps leave.
spec fn is_disk_after(nodes: [Node], steps: [BudgetedStep], disk: DiskUse) -> Bool {
  disk.written_parts == written_by(nodes, steps)
    and disk.written == total_written(steps)
    and disk.in_use == disk_after(steps)
}

// Whether a result is the first in turn of those that wait with some part in memory.
spec fn is_next(nodes: [Node], order: [Int], at: Int, written_parts: [Int], node: Int) -> Bool {
  is_waiting(nodes, order, node, at) and every id in 0..nodes.size {
    if is_waiting(nodes, order, id, at) and is_taken_before(nodes, order, id, node) {
      left_of(nodes, written_parts, id) == 0
    }
  }
}

proof fn top_is_next(
  nodes: [Node],
  order: [Int],
  at: Int,
  heap: [Candidate],
  written_parts: [Int],
) {
  require are_candidates(nodes, order, at, heap, written_parts), is_heap(heap, is_above)
  require are_parts(nodes, written_parts), left_waiting(nodes, order, written_parts, at) > 0
  claim heap.size > 0 and is_next(nodes, order, at, written_parts, heap[0].node)

  prove any id in 0..nodes.size {
    is_waiting(nodes, order, id, at) and left_of(nodes, written_parts, id) > 0
  }

  // That result is in the heap, so the top is due no sooner, and is waiting too.
  heap_root_is_minimum(heap, is_above)
}

proof fn candidates_are_kept(
  nodes: [Node],
  order: [Int],
  at: Int,
  heap: [Candidate],
  rest: [Candidate],
  before: [Int],
  after: [Int],
) {
  require are_candidates(nodes, order, at, heap, before), heap.size > 0
  require every id in 0..nodes.size { left_of(nodes, after, id) <= left_of(nodes, before, id) }
  require identical(rest, heap)
    or (is_permutation(rest + [heap[0]], heap) and left_of(nodes, after, heap[0].node) == 0)
  claim are_candidates(nodes, order, at, rest, after)
}

proof fn write_is_in_turn(
  nodes: [Node],
  order: [Int],
  at: Int,
  writes: [Transfer],
  out: Transfer,
  before: [Int],
  after: [Int],
) {
  require are_writes_in_turn(nodes, order, at, writes, before), are_parts(nodes, before)
  require every earlier in writes { left_of(nodes, before, earlier.node) == 0 }
  require is_next(nodes, order, at, before, out.node),
    0 < out.amount <= left_of(nodes, before, out.node)
  require after == before.with_item_at(out.node, before[out.node] + out.amount)
  claim are_writes_in_turn(nodes, order, at, writes + [out], after)
  claim left_waiting(nodes, order, after, at) == left_waiting(nodes, order, before, at) - out.amount

  sum_differs_at(
    range_list(0, nodes.size),
    out.node,
    id => if is_waiting(nodes, order, id, at) { left_of(nodes, after, id) } else { 0 },
    id => if is_waiting(nodes, order, id, at) { left_of(nodes, before, id) } else { 0 },
  )
}

proof fn candidate_is_added(
  tree: Tree,
  order: [Int],
  at: Int,
  heap: [Candidate],
  more: [Candidate],
  written_parts: [Int],
) {
  spec nodes = tree.nodes

  require is_valid_order(nodes, order),
    0 <= at < order.size,
    are_candidates(nodes, order, at, heap, written_parts)
  require (due(nodes, order, order[at]) < 0 and identical(more, heap)) or any added: Candidate {
    added.node == order[at]
      and added.due == due(nodes, order, added.node)
      and is_permutation(more, heap + [added])
  }

  claim are_candidates(nodes, order, at + 1, more, written_parts)
}

// A step that goes over the budget does so by no more than what waits in memory.
proof fn room_can_be_made(tree: Tree, order: [Int], budget: Int, steps: [BudgetedStep]) {
  spec nodes = tree.nodes
  spec at = steps.size

  require is_valid_order(nodes, order), is_enough(nodes, budget)
  require are_steps_within(nodes, order, budget, steps), at < order.size

  spec written_parts = written_by(nodes, steps)
  spec inputs = children_of(nodes, order[at])
  claim are_parts(nodes, written_parts)
    and every id in inputs { 0 <= id < written_parts.size and written_parts[id] >= 0 }
  claim 0 <= order[at] < nodes.size and held_after(nodes, order[..at + 1]) >= 0 and budget >= 0
  claim 0 <= total_at(written_parts, inputs) <= disk_after(steps)
  claim 0
    <= memory_during(nodes, order, at) - disk_after(steps) + total_at(written_parts, inputs)
    <= budget + left_waiting(nodes, order, written_parts, at)

  disk_holds_what_is_due(tree, order, budget, steps)
  children_are_listed(nodes, order[at])
  inputs_are_due(tree, order, written_parts, at)
  memory_within(tree, order, written_parts, at)
}

// A step's writes keep the totals within an Int, and don't change what it has to read.
proof fn writes_fit(
  tree: Tree,
  order: [Int],
  budget: Int,
  steps: [BudgetedStep],
  writes: [Transfer],
  reads: [Transfer],
  after: [Int],
) {
  spec nodes = tree.nodes
  spec at = steps.size
  spec before = written_by(nodes, steps)

  require is_valid_order(nodes, order),
    are_steps_within(nodes, order, budget, steps),
    at < order.size
  require adds_writes(before, writes, after), are_parts(nodes, after)
  require are_writes_in_turn(nodes, order, at, writes, after)
  require are_reads_of(children_of(nodes, order[at]), reads, before)

  claim disk_after(steps) <= total_written(steps) <= max_int - total_of(writes)
  claim are_reads_of(children_of(nodes, order[at]), reads, after)

  disk_holds_what_is_due(tree, order, budget, steps)
  writes_are_added(nodes, order, at, before, writes, after)
  parts_fit(tree, order, after, at)
  spec inputs = children_of(nodes, order[at])
  prove every id in inputs { 0 <= id < nodes.size and after[id] == before[id] } by {
    dues(tree, order, at)
  }

  reads_are_kept(inputs, reads, before, after)
}

proof fn reads_are_kept(inputs: [Int], reads: [Transfer], before: [Int], after: [Int]) {
  require are_reads_of(inputs, reads, before), after.size == before.size
  require every id in inputs { 0 <= id < before.size and after[id] == before[id] }
  claim are_reads_of(inputs, reads, after)

  filter_same(
    inputs,
    id => 0 <= id < before.size and before[id] > 0,
    id => 0 <= id < after.size and after[id] > 0,
  )
}

proof fn peaks_go_on(steps: [BudgetedStep], step: BudgetedStep, peak: Int, disk_peak: Int) {
  spec disk = disk_after(steps) + total_of(step.writes)

  require are_peaks_of(steps, peak, disk_peak), step.during >= 0, disk >= 0

  claim are_peaks_of(steps + [step], max(peak, step.during), max(disk_peak, disk))
}
