import ../tests/model
import ../tests/samples

fn bound_for(nodes: [Node], bottlenecks: [Int]) -> Int {
  tree = Tree(copy nodes)
  lower_bound(tree, tree.bottom_up, List.filled_by(nodes.size, id => bottlenecks.has(id)))
}

test "the last bottleneck runs on top of the least that the others leave behind" {
  expect bound_for(samples.hourglasses(), []) == 0
  expect bound_for(samples.hourglasses(), [0]) == 17
  expect bound_for(samples.hourglasses(), [3]) == 20
  expect bound_for(samples.hourglasses(), [3, 6]) == 21
  expect bound_for(samples.hourglasses(), [2, 5]) == 22
}

test "the best choice of bottlenecks gives just the least peak" (
  seed: u64,
  count: samples.SmallCount,
) {
  nodes = samples.with_and_without_marks(seed, count)
  ids = List.filled_by(count, id => Int(id))
  bounds =
    List.filled_by(1 << count, set => bound_for(nodes, ids.filter(id => ((set >> id) & 1) == 1)))
  expect bounds.max() == model.least_peak(nodes)
}
