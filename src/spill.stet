// Fits a plan within a budget, by writing waiting results to disk. Every budgeted plan is made
// here.
//
// What's written is what will be needed last, since that keeps its room free for the most steps.

import ./plan { Plan }
import ./tree { Node, Tree }

// Some of a node's result, moved to or from disk. The amount is never zero.
pub data Transfer { node: Int, amount: Int }

// A step first writes, then reads, then runs, then frees.
pub data BudgetedStep {
  // The node to run.
  node: Int,
  // The nodes whose results can be freed once it has finished.
  frees: List<Int>,
  // The memory in use while it runs, not counting what's on disk.
  during: Int,
  // The memory in use once its scratch space and those results have been freed.
  after: Int,
  // What to write to disk, to make room for it.
  writes: List<Transfer>,
  // What to read back, which is all that's on disk of its children's results.
  reads: List<Transfer>,
}

pub data BudgetedPlan {
  steps: List<BudgetedStep>,
  peak: Int,
  // The total of all the steps' writes.
  written: Int,
  // The most that's on disk at once, counted after a step's writes and before its reads.
  disk_peak: Int,
}

// The nodes, in the order that they run.
pub fn BudgetedPlan.order(self) -> List<Int> {
  claim result.size == @steps.size and every at, step in @steps { result[at] == step.node }

  @steps.map(step => step.node)
}

// The memory in use while each step runs.
pub fn BudgetedPlan.profile(self) -> List<Int> {
  claim result.size == @steps.size and every at, step in @steps { result[at] == step.during }

  @steps.map(step => step.during)
}

// A result that could be written, and the position of the step that needs it.
type Candidate { node: Int, due: Int }

// The budget has to be at least the tree's least.
pub fn fit(tree: Tree, plan: Plan, budget: Int) -> BudgetedPlan {
  turns = list_positions(tree, plan.order())

  // A result that's been used stays in the heap. Those that still wait are all above it, and
  // writing them always makes enough room.
  var candidates = Heap<Candidate>(), written = List.filled(tree.nodes.size, 0), on_disk = 0
  var fitted = BudgetedPlan { steps: [], peak: 0, written: 0, disk_peak: 0 }
  for step in plan.steps {
    (reads, read_back) = list_reads(written, step.frees)
    excess = max(step.during - (on_disk - read_back) - budget, 0)
    writes = write_out(tree, edit candidates, edit written, excess)
    fitted.written += excess
    fitted.disk_peak = max(fitted.disk_peak, on_disk + excess)
    on_disk += excess - read_back

    during = step.during - on_disk
    after = step.after - on_disk
    fitted.peak = max(fitted.peak, during)
    fitted.steps.push(BudgetedStep {
      node: step.node,
      frees: step.frees,
      during,
      after,
      writes,
      reads,
    })

    if tree.nodes[step.node].parent is some(parent) {
      candidates.push(Candidate { node: step.node, due: turns[parent] }, is_written_first)
    }
  }

  fitted
}

// Each node's position in an order.
fn list_positions(tree: Tree, order: [Int]) -> List<Int> {
  var turns = List.filled(tree.nodes.size, 0)
  for at, node in order { turns[node] = at }

  turns
}

// Lists all that's been written of some results, and adds it up.
fn list_reads(written: [Int], inputs: [Int]) -> (List<Transfer>, Int) {
  var reads = List<Transfer>(), total = 0
  for node in inputs {
    if written[node] > 0 { reads.push(Transfer { node, amount: written[node] }) }
    total += written[node]
  }

  (reads, total)
}

// Takes just this much from the first candidates, and adds it to what's been written of each.
fn write_out(
  tree: Tree,
  edit candidates: Heap<Candidate>,
  edit written: List<Int>,
  excess: Int,
) -> List<Transfer> {
  var writes = List<Transfer>(), wanted = excess
  while wanted > 0 {
    node = candidates.peek()?.node else panic("the budget is below the least")
    in_memory = tree.nodes[node].size - written[node]
    amount = min(in_memory, wanted)
    if amount > 0 { writes.push(Transfer { node, amount }) }
    if amount == in_memory { candidates.pop(is_written_first) }
    written[node] += amount
    wanted -= amount
  }

  writes
}

fn is_written_first(a: Candidate, b: Candidate) -> Bool { (b.due, a.node) < (a.due, b.node) }
