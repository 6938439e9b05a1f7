// What the capped peak that's worked out for each branch is, and why it doesn't overflow.

part of branches

spec fn size_at(nodes: [Node], id: Int) -> Int {
  if 0 <= id < nodes.size { nodes[id].size } else { 0 }
}

spec fn size_of(nodes: [Node], ids: [Int]) -> Int { ids.sum(id => size_at(nodes, id)) }

// How far a branch's capped peak is above its result.
spec fn drop_of(nodes: [Node], capped_peaks: [Int], id: Int) -> Int {
  if 0 <= id < nodes.size and id < capped_peaks.size {
    capped_peaks[id] - nodes[id].size
  } else {
    0
  }
}

// The capped peak of one branch in a list, on top of the results of those before it.
spec fn need(nodes: [Node], capped_peaks: [Int], list: [Int], at: Int) -> Int {
  if not 0 <= at < list.size { return 0 }
  size_of(nodes, list[..at + 1]) + drop_of(nodes, capped_peaks, list[at])
}

spec fn goes_first(nodes: [Node], capped_peaks: [Int], a: Int, b: Int) -> Bool {
  drop_of(nodes, capped_peaks, a) > drop_of(nodes, capped_peaks, b)
    or (drop_of(nodes, capped_peaks, a) == drop_of(nodes, capped_peaks, b) and a < b)
}

spec fn fits_within(amount: Int, budget: Int?) -> Bool {
  if budget is some(limit) { amount <= limit } else { true }
}

// Whether a branch may need more than its capped peak.
spec fn is_capped(capped_peak: Int, budget: Int?) -> Bool { budget == capped_peak }

// Whether a node's children are in order, and its capped peak is the most that one of them or its
// own step needs, or the budget if that's less.
spec fn is_planned(
  nodes: [Node],
  capped_peaks: [Int],
  list: [Int],
  node: Int,
  capped_peak: Int,
  budget: Int?,
) -> Bool {
  if not 0 <= node < nodes.size { return false }
  own = step_need(nodes, node)
  (every j in 0..list.size {
    every i in 0..j { goes_first(nodes, capped_peaks, list[i], list[j]) }
  })
    and 0 <= own <= capped_peak <= room_for(nodes, node)
    and fits_within(capped_peak, budget)
    and (every at in 0..list.size {
      need(nodes, capped_peaks, list, at) <= capped_peak or is_capped(capped_peak, budget)
    })
    and (capped_peak == own
      or any at in 0..list.size { need(nodes, capped_peaks, list, at) >= capped_peak })
}

// A sum over a list of different nodes is a sum over all the nodes that leaves out the rest.
proof fn sum_over_listed(ids: [Int], count: Int, amount: fn(Int) -> Int) {
  require ids.all_distinct(id => id), every id in ids { 0 <= id < count }
  decreases ids.size
  claim ids.sum(amount) == range_list(0, count).sum(id => if ids.has(id) { amount(id) } else { 0 })

  if ids.last() is some(last) {
    spec rest = ids[..ids.size - 1]
    sum_over_listed(rest, count, amount)
    sum_differs_at(
      range_list(0, count),
      last,
      id => if ids.has(id) { amount(id) } else { 0 },
      id => if rest.has(id) { amount(id) } else { 0 },
    )
  }
}

proof fn children_fit(tree: Tree, list: [Int], node: Int) {
  spec nodes = tree.nodes

  require 0 <= node < nodes.size, lists_children(nodes, list, node)

  claim size_of(nodes, list) == size_of_children(nodes, node)
  claim size_of(nodes, list) + nodes[node].size + nodes[node].scratch <= room_for(nodes, node)
  claim every at, child in list {
    0 <= size_of(nodes, list[..at]) <= size_of(nodes, list) - nodes[child].size
      and size_of(nodes, list[..at]) + room_for(nodes, child) <= room_for(nodes, node)
  }

  sum_over_listed(list, nodes.size, id => size_at(nodes, id))
  room_for_a_step(tree, node)
}
