// Orders the steps of a tree-shaped computation so that it needs as little memory as it can.

pub module

import ./src/tree

pub type Amount = tree.Amount
pub type Node = tree.Node
pub type Tree = tree.Tree
pub type TreeError = tree.TreeError
