// The computation that's to be planned, checked once so that the planners can't fail.

part proofs/tree

import ./rules {
  ancestor, children_are_listed, children_of, climbs_add_up, inputs_fit, is_in_branch, is_on_cycle,
  is_tree, is_valid_order, new_room, overwritten_by, room_for_a_step, root_is_above_all,
  size_of_children, step_need, total_fits,
}

// An amount of memory, in whatever unit the caller chooses.
pub type Amount = Int where it >= 0

// One step of the computation. Nodes are numbered by their positions in the caller's list.
pub data Node {
  // The size of the result, which is held from the start of this step until the parent finishes.
  size: Amount,
  // The extra memory that the step needs only while it runs.
  scratch: Amount = 0,
  // The node that uses the result. Only the root has none.
  parent: Int? = none,
  // Whether the result takes the place of the largest input, or the lowest-numbered of those. The
  // step then needs new room only for any part of the result that doesn't fit there.
  in_place: Bool = false,
}

pub type TreeError =
  | empty
  | unknown_parent(node: Int, parent: Int)
  | two_roots(first: Int, second: Int)
  | cycle(node: Int)
  | too_large

TreeError is Shown {
  fn text(self) -> Text {
    match self {
      :empty => "a tree needs at least one node"
      :unknown_parent(node, parent) => "node {node} has the parent {parent}, which isn't a node"
      :two_roots(first, second) => "nodes {first} and {second} both have no parent"
      :cycle(node) => "node {node} is its own ancestor"
      :too_large => "the results and the largest scratch space add up to more than 2^63 - 1"
    }
  }
}

pub type Tree {
  pub readonly nodes: List<Node>,
  pub readonly root: Int,
  // Each node's children, in the order of their numbers.
  pub readonly children: List<List<Int>>,
  // Every node, each one before its parent. Walking this, and not recursing, allows any depth.
  internal readonly bottom_up: List<Int>,
}
  claim 0 <= @root < @nodes.size and @children.size == @nodes.size
  claim every id, node in @nodes { (node.parent is none) == (id == @root) }
  claim every node in @nodes {
    if node.parent is some(parent) { 0 <= parent < @nodes.size }
  }
  claim every id in 0..@nodes.size { @children[id] == children_of(@nodes, id) }
  // There's no cycle, since no order could run each of its nodes after its children.
  claim is_valid_order(@nodes, @bottom_up)
  claim total_fits(@nodes)

// Whether what an error says of the nodes is true.
pub spec fn is_true_of(nodes: [Node], error: TreeError) -> Bool {
  match error {
    :empty => nodes.is_empty()
    :unknown_parent(node, parent) =>
      nodes.get(node) is some(child) and child.parent == parent and not 0 <= parent < nodes.size
    :two_roots(first, second) => 0 <= first < second < nodes.size
      and nodes[first].parent is none
      and nodes[second].parent is none
    :cycle(node) => is_on_cycle(nodes, node)
    :too_large => not total_fits(nodes)
  }
}

// Checks that the nodes, which may come in any order, form one tree.
pub fn Tree.new(take nodes: List<Node>) -> Tree fails TreeError {
  claim succeeds == (is_tree(nodes) and total_fits(nodes))
  claim if succeeds { result.nodes == old nodes }
  claim if fails TreeError(error) { is_true_of(nodes, error) }
  claim never panics
  claim terminates

  proof faults_rule_out_a_tree(nodes)
  if nodes.is_empty() { fail :empty }
  children = list_children(nodes)
  root = find_root(nodes)
  bottom_up = list_bottom_up(nodes, children, root)
  proof valid_order_shows_a_tree(nodes, bottom_up, root)
  check_total(nodes)
  Tree { nodes, root, children, bottom_up }
}

// The memory that a node's children's results take together.
internal fn Tree.input_size(self, node: Int) -> Int {
  proved require 0 <= node < @nodes.size
  claim result == size_of_children(@nodes, node)
  claim never panics

  proof inputs_fit(self, node)

  // An importer's `must not panic` can't rule out an overflow inside `sum` (slow/importer.sh).
  var total = 0
  for at, child in @children[node] {
    invariant total == @children[node][..at].sum(id => @nodes[id].size)

    total += @nodes[child].size
  }

  total
}

// The child whose result a node's own takes the place of.
internal fn Tree.overwritten_by(self, node: Int) -> Int? {
  proved require 0 <= node < @nodes.size
  claim result == overwritten_by(@nodes, node)
  claim never panics

  proof children_are_listed(@nodes, node)
  if not @nodes[node].in_place { return none }
  @children[node].max_by(child => @nodes[child].size)
}

// The room that a node's result needs, beyond any input whose place it takes.
internal fn Tree.new_room(self, node: Int) -> Int {
  proved require 0 <= node < @nodes.size
  claim result == new_room(@nodes, node)
  claim never panics

  input = @overwritten_by(node) else return @nodes[node].size
  max(@nodes[node].size - @nodes[input].size, 0)
}

// What a node's step holds even if every other result is on disk.
internal fn Tree.step_need(self, node: Int) -> Int {
  proved require 0 <= node < @nodes.size
  claim result == step_need(@nodes, node) and result >= 0
  claim never panics

  proof room_for_a_step(self, node)
  @input_size(node) + @new_room(node) + @nodes[node].scratch
}

fn list_children(nodes: [Node]) -> List<List<Int>> fails TreeError {
  claim if succeeds {
    result.size == nodes.size
      and (every id in 0..nodes.size { result[id] == children_of(nodes, id) })
      and has_known_parents(nodes)
  }

  claim if fails TreeError(error) { is_true_of(nodes, error) }

  var children = List.filled(nodes.size, List<Int>())
  for id, node in nodes {
    invariant every other in 0..nodes.size {
      children[other] == range_list(0, id).filter(child => nodes[child].parent == other)
    }

    parent = node.parent else continue
    if not 0 <= parent < nodes.size { fail :unknown_parent(id, parent) }
    children[parent].push(id)
  }

  children
}

fn find_root(nodes: [Node]) -> Int fails TreeError {
  proved require has_known_parents(nodes), not nodes.is_empty()
  claim if succeeds { is_only_root(nodes, result) }
  claim if fails TreeError(error) { is_true_of(nodes, error) }

  root = nodes.find_where(node => node.parent is none) else fail :cycle(find_cycle(nodes, []))
  for id in root + 1..nodes.size {
    if nodes[id].parent is none { fail :two_roots(root, id) }
  }

  root
}

// Searches breadth first from the root, and lists the nodes in the opposite order.
fn list_bottom_up(nodes: [Node], children: [List<Int>], root: Int) -> List<Int> fails TreeError {
  proved require has_known_parents(nodes), is_only_root(nodes, root), children.size == nodes.size
  proved require every id in 0..nodes.size { children[id] == children_of(nodes, id) }
  claim if succeeds { is_valid_order(nodes, result) }
  claim if fails TreeError(error) { is_true_of(nodes, error) }

  var reached: List<Int> = [root]
  for at in 0..nodes.size {
    // Just the root and the children of the nodes before this one have been reached, once each.
    invariant is_search(nodes, reached, at)

    node = reached.get(at) else fail :cycle(find_cycle(nodes, reached))
    proof search_goes_on(nodes, reached, at)
    reached.extend(children[node])
  }

  proof search_is_complete(nodes, reached)
  reached.reverse()
  reached
}

// Returns a node that's on a cycle, given that some node wasn't reached from the root.
fn find_cycle(nodes: [Node], reached: [Int]) -> Int {
  proved require has_known_parents(nodes), is_search(nodes, reached, reached.size)
  proved require reached.size < nodes.size
  claim is_on_cycle(nodes, result)

  var is_reached = List.filled(nodes.size, false)
  for at, node in reached {
    invariant every id in 0..nodes.size { is_reached[id] == reached[..at].has(id) }

    is_reached[node] = true
  }

  // That node may only hang from a cycle, but a climb as long as the list has to end on one.
  proof pigeonhole_leaves_one(reached, nodes.size)
  start = is_reached.find(false) else panic("some node wasn't reached")
  var node: Int = start
  for steps in 0..nodes.size {
    invariant 0 <= node < nodes.size and not reached.has(node)
    invariant ancestor(nodes, start, steps) == node

    proof climbs_add_up(nodes, start, steps, 1)
    node = nodes[node].parent else panic("only the root has no parent")
  }

  proof long_climb_ends_on_a_cycle(nodes, start, node)
  node
}

// No order can hold more than every result and one scratch space, so if those fit in an Int, then
// so does every amount that a planner works out.
fn check_total(nodes: [Node]) fails TreeError {
  claim succeeds == total_fits(nodes)
  claim if fails TreeError(error) { is_true_of(nodes, error) }

  var scratch: Int = 0
  for at, node in nodes {
    invariant every earlier in nodes[..at] { earlier.scratch <= scratch }
    invariant (at == 0 and scratch == 0)
      or any earlier in nodes[..at] { earlier.scratch == scratch }

    scratch = max(scratch, node.scratch)
  }

  var total = scratch
  for node in nodes { total = total.checked_add(node.size) else fail :too_large }
}
