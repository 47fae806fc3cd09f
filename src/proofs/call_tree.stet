// Why adding up a tree's nodes gives the same counts as going through its samples one by one.
part of call_tree

// The samples of the nodes whose stacks pass a test.
spec fn samples_where(nodes: [Node], passes: fn([FunctionId]) -> Bool) -> Int {
  last = nodes.last() else return 0
  samples_where(nodes[..nodes.size - 1], passes)
    + if passes(last_stack(nodes)) { last.own } else { 0 }
}

spec fn has_node(nodes: [Node], size: Int, stack: [FunctionId]) -> Bool {
  size > 0 and (stack_at(nodes, size - 1) == stack or has_node(nodes, size - 1, stack))
}

proof fn has_node_means(nodes: [Node], size: Int, stack: [FunctionId]) {
  claim has_node(nodes, size, stack) == any at in 0..size { stack_at(nodes, at) == stack }

  if size > 0 { has_node_means(nodes, size - 1, stack) }
}

proof fn first_nodes_count(
  nodes: [Node],
  sampled: [Stack],
  size: Int,
  passes: fn([FunctionId]) -> Bool,
) {
  require is_tree_of(nodes, sampled), 0 <= size <= nodes.size
  claim samples_where(nodes[..size], passes)
    == sampled.count(stack => passes(stack) and has_node(nodes, size, stack))

  if size > 0 {
    first_nodes_count(nodes, sampled, size - 1, passes)
    last = stack_at(nodes, size - 1)
    has_node_means(nodes, size - 1, last)
    prove sampled.count(stack => passes(stack) and has_node(nodes, size, stack))
      == sampled.count(stack => passes(stack) and has_node(nodes, size - 1, stack))
        + if passes(last) { sampled.count_of(last) } else { 0 }
  }
}

proof fn nodes_count(nodes: [Node], sampled: [Stack], passes: fn([FunctionId]) -> Bool) {
  require is_tree_of(nodes, sampled)
  claim samples_where(nodes, passes) == sampled.count(stack => passes(stack))

  first_nodes_count(nodes, sampled, nodes.size, passes)
  prove every stack in sampled { has_node(nodes, nodes.size, stack) } by {
    has_node_means(nodes, nodes.size, stack)
  }
}

proof fn counts_by_stack(nodes: [Node], function: FunctionId) {
  claim samples_in(nodes, function) == samples_where(nodes, stack => stack.last() == function)
  claim samples_with(nodes, function) == samples_where(nodes, stack => stack.has(function))

  if nodes.size > 0 { counts_by_stack(nodes[..nodes.size - 1], function) }
}

proof fn stack_has_depth(nodes: [Node], function_count: Size, at: Int) {
  require is_outline(nodes, function_count), 0 <= at < nodes.size
  claim stack_at(nodes, at).size == nodes[at].depth + 1
  claim at == 0 or stack_at(nodes, at)[..nodes[at].depth].is_prefix_of(stack_at(nodes, at - 1))

  if at > 0 { stack_has_depth(nodes, function_count, at - 1) }
}

spec fn are_below(nodes: [Node], depth: Int) -> Bool {
  every node in nodes { node.depth > depth }
}

proof fn one_more_below(nodes: [Node], depth: Int) {
  require nodes.size > 0
  claim samples_below(nodes, depth)
    == samples_below(nodes[..nodes.size - 1], depth)
      + if are_below(nodes, depth) { nodes[nodes.size - 1].own } else { 0 }

  if nodes.size > 1 { one_more_below(nodes[1..], depth) }
}

// The nodes whose stacks begin with one node's are those that directly follow it and are deeper.
proof fn callees_follow(
  nodes: [Node],
  function_count: Size,
  sampled: [Stack],
  at: Int,
  other: Int,
) {
  require is_outline(nodes, function_count), is_tree_of(nodes, sampled)
  require 0 <= at < nodes.size, 0 <= other < nodes.size
  claim stack_at(nodes, at).is_prefix_of(stack_at(nodes, other))
    == (at <= other and are_below(nodes[at + 1..other + 1], nodes[at].depth))

  stack_has_depth(nodes, function_count, at)

  // Otherwise a second node with this stack could have callees of its own somewhere else.
  prove other == at or stack_at(nodes, other) != stack_at(nodes, at)
  if other > 0 {
    callees_follow(nodes, function_count, sampled, at, other - 1)
  }
}

proof fn subtree_by_stack(
  nodes: [Node],
  function_count: Size,
  sampled: [Stack],
  at: Int,
  size: Int,
) {
  require is_outline(nodes, function_count), is_tree_of(nodes, sampled)
  require 0 <= at < nodes.size, 0 <= size <= nodes.size
  claim samples_where(nodes[..size], stack => stack_at(nodes, at).is_prefix_of(stack))
    == if size > at {
      nodes[at].own + samples_below(nodes[at + 1..size], nodes[at].depth)
    } else {
      0
    }

  if size > 0 {
    subtree_by_stack(nodes, function_count, sampled, at, size - 1)
    callees_follow(nodes, function_count, sampled, at, size - 1)
    if size > at + 1 { one_more_below(nodes[at + 1..size], nodes[at].depth) }
  }
}
