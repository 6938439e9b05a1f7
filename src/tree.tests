fn with_parents(parents: [Int?]) -> List<Node> { parents.map(parent => Node { size: 1, parent }) }

test "parents may come before or after their children" {
  tree = Tree(with_parents([2, 3, none, 2]))
  expect tree.root == 2
  expect tree.children == [[], [], [0, 3], [1]]
  expect tree.bottom_up == [1, 3, 0, 2]
}

test "nodes that aren't one tree are refused" {
  expect Tree([]) fails :empty
  expect Tree(with_parents([none, 2])) fails :unknown_parent(1, 2)
  expect Tree(with_parents([none, -1])) fails :unknown_parent(1, -1)
  expect Tree(with_parents([1, none, none])) fails :two_roots(1, 2)
  expect Tree(with_parents([0])) fails :cycle(0)
}

test "a cycle is reported by a node that's on it, and not by one that hangs from it" {
  expect Tree(with_parents([none, 2, 3, 3])) fails :cycle(3)
  expect Tree(with_parents([1, 2, 2])) fails :cycle(2)
}

test "the results and the largest scratch space have to fit in an Int" {
  most = Int.max_value()
  leaf = Node { size: most - 7, scratch: 4, parent: 1 }
  expect Tree([leaf, Node { size: 2, scratch: 5 }]).root == 1
  expect Tree([leaf, Node { size: 2, scratch: 6 }]) fails :too_large
  expect Tree([leaf, Node { size: most }]) fails :too_large
}

// Cayley's formula says that n numbered nodes form n^(n - 1) rooted trees.
test "of all the ways to give five nodes parents, just the trees are accepted" {
  var accepted = 0
  for code in 0..6.pow(5) {
    digits = List.filled_by(5, id => code / 6.pow(id) % 6)
    parents = digits.map(digit => if digit == 5 { none } else { some(digit) })
    tree = Tree(with_parents(parents)) catch _ { continue }
    expect tree.bottom_up.sorted() == [0, 1, 2, 3, 4]
    accepted += 1
  }

  expect accepted == 5.pow(4)
}

test "each refusal says what's wrong" {
  expect "{TreeError.empty}" == "a tree needs at least one node"
  expect "{TreeError.unknown_parent(1, 9)}" == "node 1 has the parent 9, which isn't a node"
  expect "{TreeError.two_roots(1, 2)}" == "nodes 1 and 2 both have no parent"
  expect "{TreeError.cycle(3)}" == "node 3 is its own ancestor"
  expect "{TreeError.too_large}".ends_with("more than 2^63 - 1")
}
