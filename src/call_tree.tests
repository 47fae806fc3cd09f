// Makes a tree of the functions a, b and c from each node's function, depth and own samples.
fn tree_of(rows: [(FunctionId, u32, Size)]) -> CallTree {
  nodes = rows.map(((function, depth, own)) => Node { function, depth, own })
  CallTree(["a", "b", "c"], nodes, nodes.sum(node => node.own))
}

test "a caller's total includes its callees" {
  tree = tree_of([(0, 0, 1), (1, 1, 10), (2, 2, 100), (2, 1, 1000)])
  expect tree.own_samples() == [1, 10, 1100]
  expect tree.total_samples() == [1111, 110, 1100]
  expect tree.subtree_samples() == [1111, 110, 100, 1000]
}

test "direct and mutual recursion count once in a total" {
  direct = tree_of([(0, 0, 0), (1, 1, 1), (1, 2, 10), (1, 3, 100)])
  expect direct.own_samples() == [0, 111, 0] and direct.total_samples() == [111, 111, 0]

  mutual = tree_of([(0, 0, 0), (1, 1, 1), (2, 2, 10), (1, 3, 100), (2, 4, 1000), (2, 1, 10_000)])
  expect mutual.total_samples() == [11_111, 1111, 11_110]
}

test "an empty tree has no samples" {
  expect tree_of([]).own_samples() == [0, 0, 0] and tree_of([]).total_samples() == [0, 0, 0]
}

test "an outline starts at depth 0, goes down a level at a time, and names its functions" {
  root = Node { function: 0, depth: 0, own: 0 }
  expect is_outline([root, Node { ..root, depth: 1 }, root], 1)
  expect not is_outline([Node { ..root, depth: 1 }], 1)
  expect not is_outline([root, Node { ..root, depth: 2 }], 1)
  expect not is_outline([Node { ..root, function: 1 }], 1)
}
