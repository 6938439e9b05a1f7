// Fits a plan within a budget, by writing waiting results to disk. Every budgeted plan is made
// here.
//
// What's written is what will be needed last, since that keeps its room free for the most steps.

part proofs/spill

import ./plan { Plan }
import ./rules {
  children_are_listed, children_of, held_after, is_enough, is_valid_order, max_int, memory_during,
  position, positions, step_need,
}
import ./spill_rules {
  adds_writes, are_parts, are_peaks_of, are_reads_of, are_steps_within, are_writes_in_turn,
  disk_after, disk_during, disk_holds_what_is_due, due, due_from, dues, inputs_are_due,
  is_replay_within, is_step_within, is_taken_before, is_waiting, is_write_bound, left_of,
  left_waiting, memory_within, one_more_step, parts_fit, replay_writes_least, steps_go_on, total_at,
  total_of, total_written, writes_are_added, written_by,
}
import ./tree { Node, Tree }

// Some of a node's result, moved to or from disk. The amount is never zero.
pub data Transfer { node: Int, amount: Int }

// A step first writes, then reads, then runs, then frees.
pub data BudgetedStep {
  // The node to run.
  node: Int,
  // The nodes whose results can be freed once it has finished.
  frees: List<Int>,
  // The memory in use while it runs, not counting what's on disk.
  during: Int,
  // The memory in use once its scratch space and those results have been freed.
  after: Int,
  // What to write to disk, to make room for it.
  writes: List<Transfer>,
  // What to read back, which is all that's on disk of its children's results.
  reads: List<Transfer>,
  // The input whose place its result takes, as in a Step.
  overwrites: Int? = none,
}

pub data BudgetedPlan {
  steps: List<BudgetedStep>,
  peak: Int,
  // The total of all the steps' writes.
  written: Int,
  // The most that's on disk at once, counted after a step's writes and before its reads.
  disk_peak: Int,
}

// The nodes, in the order that they run.
pub fn BudgetedPlan.order(self) -> List<Int> {
  claim result.size == @steps.size and every at, step in @steps { result[at] == step.node }

  @steps.map(step => step.node)
}

// The memory in use while each step runs.
pub fn BudgetedPlan.profile(self) -> List<Int> {
  claim result.size == @steps.size and every at, step in @steps { result[at] == step.during }

  @steps.map(step => step.during)
}

// A result that could be written, and the position of the step that needs it.
type Candidate { node: Int, due: Int }

pub fn fit(tree: Tree, plan: Plan, budget: Int) -> BudgetedPlan {
  proved require plan.is_sound(tree.nodes), is_enough(tree.nodes, budget)
  claim result.order() == plan.order()
  claim is_replay_within(tree.nodes, plan.order(), budget, result)
  claim is_write_bound(tree.nodes, plan.order(), budget, result.written)
  claim never panics
  claim terminates

  spec nodes = tree.nodes
  order = plan.order()
  position_of = list_positions(tree, order)

  // A result that's been used stays in the heap. Those that still wait are all above it, and
  // writing them always makes enough room.
  var candidates = Heap<Candidate>()
  var written_parts = List.filled(tree.nodes.size, 0)
  var disk_total = 0
  var steps = List<BudgetedStep>(), peak = 0, total = 0, disk_peak = 0
  steps.reserve(order.size)
  for at, step in plan.steps {
    invariant steps.size == at and are_steps_within(nodes, order, budget, steps)
    invariant written_parts == written_by(nodes, steps) and disk_total == disk_after(steps)
    invariant total == total_written(steps) and are_peaks_of(steps, peak, disk_peak)
    invariant is_heap(candidates.items(), is_above)
    invariant are_candidates(nodes, order, at, candidates.items(), written_parts)

    prove step.is_replay_of(nodes, order, at)
    proof room_can_be_made(tree, order, budget, steps)
    (reads, read_back) = list_reads(written_parts, step.frees)
    excess = max(step.during - (disk_total - read_back) - budget, 0)
    writes = write_out(
      tree,
      edit candidates,
      edit written_parts,
      excess,
      proof_only(order),
      proof_only(at),
    )
    proof writes_fit(tree, order, budget, steps, writes, reads, written_parts)
    spec old_disk_peak = disk_peak
    total += excess
    disk_peak = max(disk_peak, disk_total + excess)
    disk_total += excess - read_back

    during = step.during - disk_total
    after = step.after - disk_total
    fitted = BudgetedStep {
      node: step.node,
      frees: step.frees,
      during,
      after,
      writes,
      reads,
      overwrites: step.overwrites,
    }

    prove is_step_within(nodes, order, budget, at, fitted, written_parts, disk_total)
    proof step_is_added(nodes, order, budget, steps, fitted, written_parts, disk_total)
    proof peaks_go_on(steps, fitted, peak, old_disk_peak)
    peak = max(peak, during)
    steps.push(fitted)

    spec old_heap = candidates.items()
    if tree.nodes[step.node].parent is some(parent) {
      candidates.push(Candidate { node: step.node, due: position_of[parent] }, is_written_first)
    }

    proof candidate_is_added(tree, order, at, old_heap, candidates.items(), written_parts)
  }

  within = BudgetedPlan { steps, peak, written: total, disk_peak }
  proof replay_writes_least(tree, order, budget, within)
  within
}

// Each node's position in an order.
fn list_positions(tree: Tree, order: [Int]) -> List<Int> {
  proved require is_valid_order(tree.nodes, order)
  claim result.size == tree.nodes.size and every id, at in result { at == position(order, id) }

  proof positions(tree.nodes, order)
  var position_of = List.filled(tree.nodes.size, 0)
  for at, node in order {
    invariant every id, found in position_of {
      position(order, id) >= at or found == position(order, id)
    }

    position_of[node] = at
  }

  position_of
}

// Lists all that's been written of some results, and adds it up.
fn list_reads(written_parts: [Int], inputs: [Int]) -> (List<Transfer>, Int) {
  proved require every id in inputs { 0 <= id < written_parts.size and written_parts[id] >= 0 }
  proved require total_at(written_parts, inputs) <= max_int
  claim are_reads_of(inputs, result.0, written_parts)
  claim result.1 == total_at(written_parts, inputs) and result.1 == total_of(result.0)
  claim never panics

  var reads = List<Transfer>(), total = 0
  for at, node in inputs {
    invariant total == total_at(written_parts, inputs[..at]) and total == total_of(reads)

    if written_parts[node] > 0 { reads.push(Transfer { node, amount: written_parts[node] }) }
    total += written_parts[node]
  }

  (reads, total)
}

// Takes just this much from the first candidates, and adds it to what's been written of each.
fn write_out(
  tree: Tree,
  edit candidates: Heap<Candidate>,
  edit written_parts: List<Int>,
  excess: Int,
  order: ProofOnly<List<Int>>,
  at: ProofOnly<Int>,
) -> List<Transfer> {
  spec nodes = tree.nodes

  proved require are_parts(nodes, written_parts),
    0 <= excess <= left_waiting(nodes, order, written_parts, at)
  proved require is_heap(candidates.items(), is_above)
  proved require are_candidates(nodes, order, at, candidates.items(), written_parts)

  claim total_of(result) == excess and are_writes_in_turn(nodes, order, at, result, written_parts)
  claim adds_writes(old written_parts, result, written_parts) and are_parts(nodes, written_parts)
  claim is_heap(candidates.items(), is_above)
  claim are_candidates(nodes, order, at, candidates.items(), written_parts)
  claim never panics
  claim terminates

  var writes = List<Transfer>(), wanted = excess
  while wanted > 0 {
    invariant total_of(writes) + wanted == excess
      and 0 <= wanted <= left_waiting(nodes, order, written_parts, at)

    // What's been written of each result includes the writes so far.
    invariant adds_writes(old written_parts, writes, written_parts)
      and are_parts(nodes, written_parts)

    // The heap still has every result that waits with some part in memory.
    invariant are_candidates(nodes, order, at, candidates.items(), written_parts)

    // Only the last write can leave some of its result in memory.
    invariant wanted == 0 or every out in writes { left_of(nodes, written_parts, out.node) == 0 }
    decreases wanted + candidates.size

    spec old_heap = candidates.items()
    spec before = written_parts
    proof top_is_next(nodes, order, at, old_heap, written_parts)
    node = candidates.peek()?.node else panic("the budget is below the least")
    in_memory = tree.nodes[node].size - written_parts[node]
    if in_memory <= wanted { candidates.pop(is_written_first) }
    if in_memory > 0 {
      out = Transfer { node, amount: min(in_memory, wanted) }
      written_parts[node] += out.amount
      wanted -= out.amount
      proof write_is_in_turn(nodes, order, at, writes, out, before, written_parts)
      writes.push(out)
    }

    proof candidates_are_kept(nodes, order, at, old_heap, candidates.items(), before, written_parts)
  }

  writes
}

fn is_written_first(a: Candidate, b: Candidate) -> Bool { (b.due, a.node) < (a.due, b.node) }
