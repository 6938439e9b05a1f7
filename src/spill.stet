// Fits a plan within a budget, by writing waiting results to disk. Every budgeted plan is made
// here.
//
// What's written is what will be needed last, since that keeps its room free for the most steps.

part proofs/spill

import ./plan { Plan, Step }
import ./rules {
  children_are_listed, children_of, held_after, is_enough, is_valid_order, max_int, memory_during,
  position, positions,
}
import ./spill_rules {
  adds_writes, are_parts, are_peaks_of, are_reads_of, are_steps_within, are_writes_in_turn,
  disk_after, disk_holds_what_is_due, due, dues, inputs_are_due, is_replay_within, is_step_within,
  is_taken_before, is_waiting, is_write_bound, left_of, left_waiting, memory_within, one_more_step,
  parts_fit, replay_writes_least, steps_go_on, total_at, total_of, total_written, writes_are_added,
  written_by,
}
import ./tree { Node, Tree }

// Some of a node's result, moved to or from disk. The amount is never zero.
pub data Transfer { node: Int, amount: Int }

// A step first writes, then reads, then runs, then frees.
pub data BudgetedStep {
  // The node to run.
  node: Int,
  // The nodes whose results can be freed once it has finished.
  frees: List<Int>,
  // The memory in use while it runs, not counting what's on disk.
  during: Int,
  // The memory in use once its scratch space and those results have been freed.
  after: Int,
  // What to write to disk, to make room for it.
  writes: List<Transfer>,
  // What to read back, which is all that's on disk of its children's results.
  reads: List<Transfer>,
  // The input whose place its result takes, as in a Step.
  overwrites: Int? = none,
}

pub data BudgetedPlan {
  steps: List<BudgetedStep>,
  peak: Int,
  // The total of all the steps' writes.
  written: Int,
  // The most that's on disk at once, counted after a step's writes and before its reads.
  disk_peak: Int,
}

// The nodes, in the order that they run.
pub fn BudgetedPlan.order(self) -> List<Int> {
  claim result.size == @steps.size and every at, step in @steps { result[at] == step.node }

  @steps.map(step => step.node)
}

// The memory in use while each step runs.
pub fn BudgetedPlan.profile(self) -> List<Int> {
  claim result.size == @steps.size and every at, step in @steps { result[at] == step.during }

  @steps.map(step => step.during)
}

// A result that could be written, and the position of the step that needs it.
type Candidate { node: Int, due: Int }

// What the steps so far have done with the disk.
type DiskUse {
  // How much has been written of each node's result, even if it's since been read back.
  written_parts: List<Int>,
  // The total of those parts.
  written: Int = 0,
  // How much is on disk now, and the most that ever was.
  in_use: Int = 0,
  peak: Int = 0,
}

// Runs a plan's steps in the same order, and writes as little as keeps each within the budget.
pub fn fit(tree: Tree, plan: Plan, budget: Int) -> BudgetedPlan {
  proved require plan.is_sound(tree.nodes), is_enough(tree.nodes, budget)
  claim result.order() == plan.order()
  claim is_replay_within(tree.nodes, plan.order(), budget, result)
  claim is_write_bound(tree.nodes, plan.order(), budget, result.written)
  claim never panics
  claim terminates

  spec nodes = tree.nodes
  spec order = plan.order()
  position_of = list_positions(tree, plan)

  // A result that's been used stays in the heap. Those that still wait are all above it, and
  // writing them always makes enough room.
  var candidates = Heap<Candidate>()
  var disk = DiskUse { written_parts: List.filled(tree.nodes.size, 0) }
  var steps = List<BudgetedStep>(), peak = 0
  steps.reserve(plan.steps.size)
  for at, step in plan.steps {
    invariant steps.size == at and are_steps_within(nodes, order, budget, steps)
    invariant is_disk_after(nodes, steps, disk) and are_peaks_of(steps, peak, disk.peak)

    // The heap has every result that waits with some part in memory, with the next to write on top.
    invariant is_heap(candidates.items(), is_above)
      and are_candidates(nodes, order, at, candidates.items(), disk.written_parts)

    spec old_disk_peak = disk.peak
    fitted =
      fit_step(tree, step, budget, edit candidates, edit disk, proof_only(order), proof_only(steps))
    proof peaks_go_on(steps, fitted, peak, old_disk_peak)
    peak = max(peak, fitted.during)
    steps.push(fitted)

    spec old_heap = candidates.items()
    add_candidate(tree, edit candidates, step.node, position_of)
    proof candidate_is_added(tree, order, at, old_heap, candidates.items(), disk.written_parts)
  }

  within = BudgetedPlan { steps, peak, written: disk.written, disk_peak: disk.peak }
  proof replay_writes_least(tree, order, budget, within)
  within
}

// Gives the next step its reads, and the writes that make room for it.
fn fit_step(
  tree: Tree,
  step: Step,
  budget: Int,
  edit candidates: Heap<Candidate>,
  edit disk: DiskUse,
  order: ProofOnly<List<Int>>,
  earlier: ProofOnly<List<BudgetedStep>>,
) -> BudgetedStep {
  spec nodes = tree.nodes
  spec at = earlier.size

  proved require is_valid_order(nodes, order), is_enough(nodes, budget)
  proved require step.is_replay_of(nodes, order, at)
  proved require are_steps_within(nodes, order, budget, earlier),
    is_disk_after(nodes, earlier, disk)
  proved require is_heap(candidates.items(), is_above)
  proved require are_candidates(nodes, order, at, candidates.items(), disk.written_parts)

  claim are_steps_within(nodes, order, budget, earlier + [result]) and result.during >= 0
  claim is_disk_after(nodes, earlier + [result], disk)
  claim total_of(result.writes) >= 0 and disk_after(earlier) >= 0
  claim disk.peak == max(old disk.peak, disk_after(earlier) + total_of(result.writes))
  claim is_heap(candidates.items(), is_above)
  claim are_candidates(nodes, order, at, candidates.items(), disk.written_parts)
  claim never panics
  claim terminates

  prove at < nodes.size by { positions(nodes, order) }
  proof room_can_be_made(tree, order, budget, earlier)
  (reads, read_back) = list_reads(disk.written_parts, step.frees)
  excess = max(step.during - (disk.in_use - read_back) - budget, 0)
  writes = write_out(tree, edit candidates, edit disk.written_parts, excess, order, proof_only(at))
  proof writes_fit(tree, order, budget, earlier, writes, reads, disk.written_parts)
  disk.count_step(excess, read_back)

  fitted = BudgetedStep {
    node: step.node,
    frees: step.frees,
    during: step.during - disk.in_use,
    after: step.after - disk.in_use,
    writes,
    reads,
    overwrites: step.overwrites,
  }

  prove is_step_within(nodes, order, budget, at, fitted, disk.written_parts, disk.in_use)
  proof one_more_step(nodes, earlier, fitted)
  prove disk.written_parts == written_by(nodes, earlier + [fitted])
  proof steps_go_on(nodes, order, budget, earlier, fitted)
  fitted
}

// A step writes before it reads, so the disk is fullest between the two.
fn DiskUse.count_step(edit self, written_out: Int, read_back: Int) {
  proved require 0 <= read_back <= @in_use <= @written, 0 <= written_out <= max_int - @written

  @written += written_out
  @peak = max(@peak, @in_use + written_out)
  @in_use += written_out - read_back
}

// Lets later steps write a node's result. The root's is never written, since no step follows it.
fn add_candidate(tree: Tree, edit candidates: Heap<Candidate>, node: Int, position_of: [Int]) {
  proved require 0 <= node < tree.nodes.size, position_of.size == tree.nodes.size

  parent = tree.nodes[node].parent else return
  candidates.push(Candidate { node, due: position_of[parent] }, is_written_first)
}

// Each node's position in a plan.
fn list_positions(tree: Tree, plan: Plan) -> List<Int> {
  spec order = plan.steps.map(step => step.node)

  proved require is_valid_order(tree.nodes, order)
  claim result.size == tree.nodes.size and every id, at in result { at == position(order, id) }

  proof positions(tree.nodes, order)
  var position_of = List.filled(tree.nodes.size, 0)
  for at, step in plan.steps {
    invariant every id, found in position_of {
      position(order, id) >= at or found == position(order, id)
    }

    position_of[step.node] = at
  }

  position_of
}

// Lists all that's been written of some results, and adds it up.
fn list_reads(written_parts: [Int], inputs: [Int]) -> (List<Transfer>, Int) {
  proved require every id in inputs { 0 <= id < written_parts.size and written_parts[id] >= 0 }
  proved require total_at(written_parts, inputs) <= max_int
  claim are_reads_of(inputs, result.0, written_parts)
  claim result.1 == total_at(written_parts, inputs) and result.1 == total_of(result.0)
  claim never panics

  var reads = List<Transfer>(), total = 0
  for at, node in inputs {
    invariant total == total_at(written_parts, inputs[..at]) and total == total_of(reads)

    if written_parts[node] > 0 { reads.push(Transfer { node, amount: written_parts[node] }) }
    total += written_parts[node]
  }

  (reads, total)
}

// Takes just this much from the first candidates, and adds it to what's been written of each.
fn write_out(
  tree: Tree,
  edit candidates: Heap<Candidate>,
  edit written_parts: List<Int>,
  excess: Int,
  order: ProofOnly<List<Int>>,
  at: ProofOnly<Int>,
) -> List<Transfer> {
  spec nodes = tree.nodes

  proved require are_parts(nodes, written_parts),
    0 <= excess <= left_waiting(nodes, order, written_parts, at)
  proved require is_heap(candidates.items(), is_above)
  proved require are_candidates(nodes, order, at, candidates.items(), written_parts)

  claim total_of(result) == excess and are_writes_in_turn(nodes, order, at, result, written_parts)
  claim adds_writes(old written_parts, result, written_parts) and are_parts(nodes, written_parts)
  claim is_heap(candidates.items(), is_above)
  claim are_candidates(nodes, order, at, candidates.items(), written_parts)
  claim never panics
  claim terminates

  var writes = List<Transfer>(), wanted = excess
  while wanted > 0 {
    invariant total_of(writes) + wanted == excess
      and 0 <= wanted <= left_waiting(nodes, order, written_parts, at)

    // What's been written of each result includes the writes so far.
    invariant adds_writes(old written_parts, writes, written_parts)
      and are_parts(nodes, written_parts)

    // The heap still has every result that waits with some part in memory.
    invariant are_candidates(nodes, order, at, candidates.items(), written_parts)

    // Only the last write can leave some of its result in memory.
    invariant wanted == 0 or every out in writes { left_of(nodes, written_parts, out.node) == 0 }
    decreases wanted + candidates.size

    spec old_heap = candidates.items()
    spec before = written_parts
    proof top_is_next(nodes, order, at, old_heap, written_parts)
    node = candidates.peek()?.node else panic("the budget is below the least")
    in_memory = tree.nodes[node].size - written_parts[node]
    if in_memory <= wanted { candidates.pop(is_written_first) }
    if in_memory > 0 {
      out = Transfer { node, amount: min(in_memory, wanted) }
      written_parts[node] += out.amount
      wanted -= out.amount
      proof write_is_in_turn(nodes, order, at, writes, out, before, written_parts)
      writes.push(out)
    }

    proof candidates_are_kept(nodes, order, at, old_heap, candidates.items(), before, written_parts)
  }

  writes
}

fn is_written_first(a: Candidate, b: Candidate) -> Bool { (b.due, a.node) < (a.due, b.node) }
