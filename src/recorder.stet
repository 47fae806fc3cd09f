// Collects sampled stacks while a program runs, and then lays them out as a CallTree.
import ./call_tree { CallTree, Node, Stack, is_tree_of, last_stack, stack_at }
import ./program { FunctionId }

part layout, proofs/layout

// A position in `Recorder.chains`.
type ChainId = u32

// The empty stack, which is the caller of an outermost call. It has no node in the tree.
const root: ChainId = 0

// A stack that has been seen, stored as its innermost call and a link to the rest. Apart from the
// root, it comes after its caller in `Recorder.chains`.
type Chain { caller: ChainId, function: FunctionId, own: Size = 0 }

pub type Recorder {
  chains: List<Chain> = [Chain { caller: root, function: 0 }],
  ids: Map<(ChainId, FunctionId), ChainId> = Map(),

  // The chain for each depth of the latest sample's stack.
  path: List<ChainId> = [],
  pub readonly samples: Size = 0,

  // The stack that each chain stands for, and the stack of each sample so far.
  stacks: ProofOnly<List<Stack>> = proof_only([[]]),
  pub readonly sampled: ProofOnly<List<Stack>> = proof_only([]),
}
  claim are_stacks_of(@chains, @stacks)
  claim @chains[1..].sum(chain => chain.own) == @samples and @samples == @sampled.size

  // Each sample is counted on the chain for its stack, and no other chain has that stack.
  claim every id, chain in @chains { chain.own == @sampled.count_of(@stacks[id]) }
  claim every stack in @sampled { not stack.is_empty() and @stacks.has(stack) }
  claim @stacks.all_distinct(stack => stack)

  // `ids` and `path` lead to the right chains.
  claim every id in 1..@chains.size { @ids.get((@chains[id].caller, @chains[id].function)) == id }
  claim every key, id in @ids {
    root < id < @chains.size and key == (@chains[id].caller, @chains[id].function)
  }
  claim every depth, id in @path { id < @stacks.size and @stacks[id].size == depth + 1 }
  claim every depth, id in @path { @stacks[id] == @latest_stack()[..depth + 1] }

spec fn are_stacks_of(chains: [Chain], stacks: [Stack]) -> Bool {
  chains.size > 0
    and stacks.size == chains.size
    and stacks[root].is_empty()
    and every id in 1..chains.size {
      chains[id].caller < id and stacks[id] == stacks[chains[id].caller] + [chains[id].function]
    }
}

pub spec fn Recorder.latest_stack(self) -> [FunctionId] {
  @stacks.get(@path.last() else root) else []
}

pub fn Recorder.new() -> Recorder {
  claim result.samples == 0 and result.sampled.is_empty() and result.latest_stack().is_empty()

  Recorder {}
}

// Adds a sample. The stack's first `kept_depth` calls have to be the same as in the previous one.
// They aren't looked at again, so a sample only takes a step for each of the others.
pub fn Recorder.record(edit self, stack: [FunctionId], kept_depth: Size) {
  require not stack.is_empty(), kept_depth <= stack.size
  proved require @latest_stack().first_items(kept_depth).is_prefix_of(stack)
  claim @samples == old @samples + 1
  claim @sampled == old @sampled + [stack] and @latest_stack() == stack

  @path.truncate(kept_depth)
  for depth in @path.size..stack.size {
    invariant @path.size == depth and @latest_stack() == stack[..depth]

    @path.push(@chain_for(@path.last() else root, stack[depth]))
  }

  @chains[@path[stack.size - 1]].own += 1
  @samples += 1
  @sampled = proof_only(@sampled + [stack])
}

fn Recorder.chain_for(edit self, caller: ChainId, function: FunctionId) -> ChainId {
  proved require caller < @chains.size
  claim @samples == old @samples and @sampled == old @sampled and @path == old @path
  claim (old @stacks).is_prefix_of(@stacks)
  claim result < @stacks.size and @stacks[result] == @stacks[caller] + [function]

  // A stack's new chains are added in order, so the next one usually saves a search of `ids`.
  if @chains.get(Int(caller) + 1) is some(next)
      and next.caller == caller
      and next.function == function {
    return caller + 1
  }

  id = @ids.get_or_insert((caller, function), u32(@chains.size))
  if id == @chains.size {
    spec stack = @stacks[caller] + [function]
    prove every other in 1..@chains.size { @stacks[other] != stack }

    @chains.push(Chain { caller, function })
    @stacks = proof_only(@stacks + [stack])
  }

  id
}

pub fn Recorder.tree(self, names: List<Text>) -> CallTree {
  claim result.samples == @samples and result.names == names
  claim is_tree_of(result.nodes, @sampled)

  layout = lay_out(@chains, @stacks)
  var nodes = List.filled(@chains.size - 1, Node { function: 0, depth: 0, own: 0 })
  for id in 1..@chains.size {
    invariant nodes.sum(node => node.own) == @chains[1..id].sum(done => done.own)
    invariant every at, node in nodes {
      owner = layout.owners[at + 1]
      if owner < id { is_node_for(node, @chains[owner], @stacks[owner]) } else { node.own == 0 }
    }

    (chain, place) = (@chains[id], layout.places[id])
    node = Node { function: chain.function, depth: place.stack_size - 1, own: chain.own }
    nodes[place.position - 1] = node
  }

  prove every at in 0..nodes.size { stack_at(nodes, at) == @stacks[layout.owners[at + 1]] } by {
    node_has_its_stack(@chains, @stacks, layout, nodes, at + 1)
  }

  CallTree(names, nodes, @samples)
}
