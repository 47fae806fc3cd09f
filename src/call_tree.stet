// The sampled stacks, as a tree that shares common callers, and each function's counts in it.
import json { Json }
import ./program { FunctionId }

part proofs/call_tree

// The calls in progress, with the outermost first.
pub type Stack = List<FunctionId>

// One chain of calls from main. `depth` is its number of callers, and `own` counts the samples
// whose whole stack it was.
pub data Node { function: FunctionId, depth: u32, own: Size }

// Each node is followed by its callees, as in an indented listing, so the tree needs no links.
// src/saved_profile.stet lists its rules along with the other checks on a saved profile.
pub type CallTree {
  pub readonly names: List<Text>,
  pub readonly nodes: List<Node>,
  pub readonly samples: Size,
}
  where is_outline(nodes, names.size), "a node has no caller or no name",
    Set.of(names).size == names.size, "two functions have the same name"
  claim @nodes.sum(node => node.own) == @samples, "the nodes don't add up to the samples"

pub CallTree is Json

pub fn is_outline(nodes: [Node], function_count: Size) -> Bool {
  every i in 0..nodes.size {
    nodes[i].function < function_count
      and nodes[i].depth <= if i == 0 { 0 } else { Int(nodes[i - 1].depth) + 1 }
  }
}

pub fn CallTree.new(take names: List<Text>, take nodes: List<Node>, samples: Size) -> CallTree {
  proved require nodes.sum(node => node.own) == samples
  claim result.names == names and result.nodes == nodes

  CallTree { names, nodes, samples }
}

// The stack that the last of these nodes stands for.
pub spec fn last_stack(nodes: [Node]) -> [FunctionId] {
  last = nodes.last() else return []
  callers = last_stack(nodes[..nodes.size - 1])
  callers[..min(Int(last.depth), callers.size)] + [last.function]
}

pub spec fn stack_at(nodes: [Node], at: Int) -> [FunctionId] {
  last_stack(nodes.first_items(max(at + 1, 0)))
}

// Whether each of these samples is counted on the node for its stack, and nothing else is counted.
// No two nodes have the same stack, so common callers are shared.
pub spec fn is_tree_of(nodes: [Node], sampled: [Stack]) -> Bool {
  every at, node in nodes { node.own == sampled.count_of(stack_at(nodes, at)) }
    and every stack in sampled {
      any at in 0..nodes.size { stack_at(nodes, at) == stack }
    }
    and every at in 0..nodes.size {
      every earlier in 0..at { stack_at(nodes, earlier) != stack_at(nodes, at) }
    }
}

spec fn calls_of(stack: [FunctionId], function: Int) -> Int {
  stack.count(called => called == function)
}

// The samples that have this function anywhere on their stack, no matter how many times.
pub spec fn samples_with(nodes: [Node], function: Int) -> Int {
  last = nodes.last() else return 0
  samples_with(nodes[..nodes.size - 1], function)
    + if calls_of(last_stack(nodes), function) > 0 { last.own } else { 0 }
}

// The samples that have this function at the top of their stack.
pub spec fn samples_in(nodes: [Node], function: Int) -> Int {
  nodes.sum(node => if node.function == function { node.own } else { 0 })
}

// However a program recurses, no function seems to take more than the whole run, or less than its
// own code does.
pub proof fn totals_are_possible(nodes: [Node], function: Int) {
  claim samples_in(nodes, function) <= samples_with(nodes, function)
  claim samples_with(nodes, function) <= nodes.sum(node => node.own)

  if nodes.size > 0 { totals_are_possible(nodes[..nodes.size - 1], function) }
}

// A function's counts in the tree are what you'd get by going through the samples one by one, so
// one that's on a stack many times still counts that sample once.
pub proof fn counts_match_samples(nodes: [Node], sampled: [Stack], function: FunctionId) {
  require is_tree_of(nodes, sampled)
  claim samples_in(nodes, function) == sampled.count(stack => stack.last() == function)
  claim samples_with(nodes, function) == sampled.count(stack => stack.has(function))

  counts_by_stack(nodes, function)
  nodes_count(nodes, sampled, stack => stack.last() == function)
  nodes_count(nodes, sampled, stack => stack.has(function))
}

// Returns, for each function, the samples in which its own code was running.
pub fn CallTree.own_samples(self) -> List<Int> {
  claim result.size == @names.size
  claim every function in 0..result.size { result[function] == samples_in(@nodes, function) }
  claim result.sum() == @samples

  var counts = List.filled(@names.size, 0)
  for at, node in @nodes {
    invariant counts.sum() == @nodes[..at].sum(done => done.own)
    invariant every function in 0..counts.size {
      counts[function] == samples_in(@nodes[..at], function)
    }

    counts[node.function] += node.own
  }

  counts
}

// The samples of the first nodes, up to one that's no deeper than this.
spec fn samples_below(nodes: [Node], depth: Int) -> Int {
  first = nodes.first() else return 0
  if first.depth > depth { first.own + samples_below(nodes[1..], depth) } else { 0 }
}

// A node's total is the samples whose stacks begin with its chain of calls.
pub proof fn subtrees_match_samples(
  nodes: [Node],
  function_count: Size,
  sampled: [Stack],
  at: Int,
) {
  require is_outline(nodes, function_count), is_tree_of(nodes, sampled), 0 <= at < nodes.size
  claim nodes[at].own + samples_below(nodes[at + 1..], nodes[at].depth)
    == sampled.count(stack => stack_at(nodes, at).is_prefix_of(stack))

  subtree_by_stack(nodes, function_count, sampled, at, nodes.size)
  nodes_count(nodes, sampled, stack => stack_at(nodes, at).is_prefix_of(stack))
}

// Returns, for each node, its own samples and those of all the nodes below it.
pub fn CallTree.subtree_samples(self) -> List<Int> {
  claim result.size == @nodes.size
  claim every at, node in @nodes {
    result[at] == node.own + samples_below(@nodes[at + 1..], node.depth)
  }

  var counts = List.filled(@nodes.size, 0)

  // For each depth, the samples of the subtrees whose caller hasn't been reached yet.
  var waiting = List.filled(@nodes.size + 1, 0)
  for at, node in reverse @nodes {
    invariant every depth in 0..waiting.size {
      waiting[depth] == samples_below(@nodes[at..], depth - 1) - samples_below(@nodes[at..], depth)
    }

    counts[at] = node.own + replace(edit waiting[node.depth + 1], 0)
    waiting[node.depth] += counts[at]
  }

  counts
}

// Returns, for each function, the samples in which it or anything that it called was running. It
// takes one pass over the nodes, however deep the recursion is.
pub fn CallTree.total_samples(self) -> List<Int> {
  claim result.size == @names.size
  claim every function in 0..result.size { result[function] == samples_with(@nodes, function) }

  var walk = Walk(@names.size)
  for at, node in @nodes {
    invariant walk.tallies.size == @names.size and walk.stack == last_stack(@nodes[..at])
    invariant every function in 0..@names.size {
      walk.credit(function) == samples_with(@nodes[..at], function)
    }

    walk.leave_to(node.depth)
    walk.enter(node.function)
    walk.pass(node.own)
  }

  walk.leave_to(0)
  walk.tallies.map(tally => tally.finished)
}

// A function is credited with the samples that pass between the start and the end of its outermost
// call. The calls nested in that one are only counted, which is why recursion adds nothing.
type Tally { open_calls: Int = 0, opened_at: Int = 0, finished: Int = 0 }

// A position in a depth-first walk of the tree, and the samples that it has passed.
type Walk { stack: List<FunctionId> = [], tallies: List<Tally>, samples: Int = 0 }
  claim every function in 0..@tallies.size {
    @tallies[function].open_calls == calls_of(@stack, function)
  }

spec fn Walk.credit(self, function: Int) -> Int {
  tally = @tallies.get(function) else return 0
  tally.finished + if tally.open_calls > 0 { @samples - tally.opened_at } else { 0 }
}

spec fn Walk.has_credits_of(self, other: Walk) -> Bool {
  @tallies.size == other.tallies.size
    and every function in 0..@tallies.size { @credit(function) == other.credit(function) }
}

fn Walk.new(function_count: Size) -> Walk {
  Walk { tallies: List.filled(function_count, Tally {}) }
}

fn Walk.enter(edit self, function: FunctionId) {
  claim @stack == old @stack + [function] and @has_credits_of(old self)

  @stack.push(function)
  edit tally = @tallies[function]
  if tally.open_calls == 0 { tally.opened_at = @samples }
  tally.open_calls += 1
}

fn Walk.pass(edit self, samples: Size) {
  claim every function in 0..@tallies.size {
    @credit(function)
      == (old self).credit(function) + if calls_of(@stack, function) > 0 { samples } else { 0 }
  }

  @samples += samples
}

fn Walk.leave(edit self) {
  claim @stack == (old @stack)[..old @stack.size - 1] and @has_credits_of(old self)

  function = @stack.pop() else panic("a walk only leaves a call that it has entered")
  edit tally = @tallies[function]
  tally.open_calls -= 1
  if tally.open_calls == 0 { tally.finished += @samples - tally.opened_at }
}

fn Walk.leave_to(edit self, depth: Size) {
  claim @stack == (old @stack)[..min(depth, old @stack.size)] and @has_credits_of(old self)

  while @stack.size > depth { @leave() }
}
