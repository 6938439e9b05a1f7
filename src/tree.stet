// The computation that's to be planned, checked once so that the planners can't fail.

import ./rules { children_of, size_of_children }

// An amount of memory, in whatever unit the caller chooses.
pub type Amount = Int where it >= 0

// One step of the computation. Nodes are numbered by their positions in the caller's list.
pub data Node {
  // The size of the result, which is held from the start of this step until the parent finishes.
  size: Amount,
  // The extra memory that the step needs only while it runs.
  scratch: Amount = 0,
  // The node that uses the result. Only the root has none.
  parent: Int? = none,
}

pub type TreeError =
  | empty
  | unknown_parent(node: Int, parent: Int)
  | two_roots(first: Int, second: Int)
  | cycle(node: Int)
  | too_large

TreeError is Shown {
  fn text(self) -> Text {
    match self {
      :empty => "a tree needs at least one node"
      :unknown_parent(node, parent) => "node {node} has the parent {parent}, which isn't a node"
      :two_roots(first, second) => "nodes {first} and {second} both have no parent"
      :cycle(node) => "node {node} is its own ancestor"
      :too_large => "the results and the largest scratch space add up to more than 2^63 - 1"
    }
  }
}

pub type Tree {
  pub readonly nodes: List<Node>,
  pub readonly root: Int,
  // Each node's children, in the order of their numbers.
  pub readonly children: List<List<Int>>,
  // Every node, each one after its parent. Walking this, and not recursing, allows any depth.
  internal readonly top_down: List<Int>,
}
  claim 0 <= @root < @nodes.size and @children.size == @nodes.size
  claim every id, node in @nodes { (node.parent is none) == (id == @root) }
  claim every node in @nodes {
    if node.parent is some(parent) { 0 <= parent < @nodes.size }
  }
  claim every id in 0..@nodes.size { @children[id] == children_of(@nodes, id) }

// Checks that the nodes, which may come in any order, form one tree.
pub fn Tree.new(take nodes: List<Node>) -> Tree fails TreeError {
  claim if succeeds { result.nodes == old nodes }

  if nodes.is_empty() { fail :empty }
  children = list_children(nodes)
  root = find_root(nodes)
  top_down = list_top_down(children, root)
  if top_down.size < nodes.size { fail :cycle(find_cycle(nodes, top_down)) }
  check_total(nodes)
  Tree { nodes, root, children, top_down }
}

// The memory that a node's children's results take together.
internal fn Tree.input_size(self, node: Int) -> Int {
  claim result == size_of_children(@nodes, node)

  @children[node].sum(child => @nodes[child].size)
}

fn list_children(nodes: [Node]) -> List<List<Int>> fails TreeError {
  claim if succeeds {
    result.size == nodes.size
      and (every id in 0..nodes.size { result[id] == children_of(nodes, id) })
      and every node in nodes {
        if node.parent is some(parent) { 0 <= parent < nodes.size }
      }
  }

  var children = List.filled(nodes.size, List<Int>())
  for id, node in nodes {
    invariant every other in 0..nodes.size {
      children[other] == range_list(0, id).filter(child => nodes[child].parent == other)
    }

    parent = node.parent else continue
    if not 0 <= parent < nodes.size { fail :unknown_parent(id, parent) }
    children[parent].push(id)
  }

  children
}

fn find_root(nodes: [Node]) -> Int fails TreeError {
  root = nodes.find_where(node => node.parent is none) else fail :cycle(find_cycle(nodes, []))
  for id in root + 1..nodes.size {
    if nodes[id].parent is none { fail :two_roots(root, id) }
  }

  root
}

// Lists the nodes that can be reached from the root, breadth first.
fn list_top_down(children: [List<Int>], root: Int) -> List<Int> {
  var reached: List<Int> = [root]
  for at in 0..children.size {
    node = reached.get(at) else break
    reached.extend(children[node])
  }

  reached
}

// Returns a node that's on a cycle, given that some node wasn't reached from the root.
fn find_cycle(nodes: [Node], reached: [Int]) -> Int {
  var is_reached = List.filled(nodes.size, false)
  for node in reached { is_reached[node] = true }

  // That node may only hang from a cycle, but a climb as long as the list has to end on one.
  var node: Int = is_reached.find(false) else panic("some node wasn't reached")
  for _ in 0..nodes.size {
    node = nodes[node].parent else panic("only the root has no parent")
  }

  node
}

// No order can hold more than every result and one scratch space, so if those fit in an Int, then
// so does every amount that a planner works out.
fn check_total(nodes: [Node]) fails TreeError {
  var total: Int = 0
  for node in nodes { total = max(total, node.scratch) }
  for node in nodes { total = total.checked_add(node.size) else fail :too_large }
}
