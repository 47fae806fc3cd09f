const names: List<Text> = ["a", "b", "c"]

fn tree_of(stacks: [List<FunctionId>]) -> CallTree {
  var recorder = Recorder()
  for stack in stacks { recorder.record(stack, 0) }
  recorder.tree(names)
}

test "common callers are shared, and the busiest callee comes first" {
  expect tree_of([[0, 1], [0, 2, 1], [0], [0, 2, 1], [0, 1, 1], [0, 2]]).nodes == [
    Node { function: 0, depth: 0, own: 1 },
    Node { function: 2, depth: 1, own: 1 },
    Node { function: 1, depth: 2, own: 2 },
    Node { function: 1, depth: 1, own: 1 },
    Node { function: 1, depth: 2, own: 1 },
  ]
}

test "a callee is busier for its own callees' samples too" {
  expect tree_of([[0, 1], [0, 1], [0, 2, 0], [0, 2, 1], [0, 2, 2]]).nodes[1].function == 2
}

// With only three functions, generated stacks often recurse and share callers.
type Function = u32 where it < 3
type Step = call(Function) | back | sample

test "the tree agrees with a plain list of every sampled stack" (steps: List<Step>) {
  var recorder = Recorder(), sampled = List<List<FunctionId>>()
  var stack = List<FunctionId>(), kept_depth: Size = 0
  for step in steps {
    match step {
      :call(function) => stack.push(function)
      :back => {
        _ = stack.pop()
        kept_depth = min(kept_depth, stack.size)
      }
      :sample => if not stack.is_empty() {
        recorder.record(stack, kept_depth)
        sampled.push(stack)
        kept_depth = stack.size
      }
    }
  }

  tree = recorder.tree(names)
  expect tree.samples == sampled.size
  for id in 0..3 {
    expect tree.own_samples()[id] == sampled.count(calls => calls.last() == u32(id))
    expect tree.total_samples()[id] == sampled.count(calls => calls.has(u32(id)))
  }

  // There's one node for each different chain of callers, and it has that stack's samples.
  var chains = Set<List<FunctionId>>(), path = List<FunctionId>()
  for calls in sampled {
    for size in 1..=calls.size { chains.add(copy calls[..size]) }
  }

  expect tree.nodes.size == chains.size
  for at, node in tree.nodes {
    path.truncate(node.depth)
    path.push(node.function)
    expect chains.has(path) and node.own == sampled.count(calls => calls == path)
    expect tree.subtree_samples()[at]
      == sampled.count(calls => calls.first_items(path.size) == path)
  }
}

test "each node's callees are listed with the busiest first" (samples: [u8; 9]) {
  var stacks = List<List<FunctionId>>()
  for at, count in samples {
    for _ in 0..count { stacks.push([u32(at / 3), u32(at % 3)]) }
  }

  // For each depth, the total of the latest node that has the current caller.
  tree = tree_of(stacks)
  var latest = List<Int>()
  for at, total in tree.subtree_samples() {
    depth = tree.nodes[at].depth
    if latest.get(depth) is some(previous) { expect previous >= total }
    latest.truncate(depth)
    latest.push(total)
  }
}
