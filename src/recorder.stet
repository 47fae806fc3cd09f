// Collects sampled stacks while a program runs, and then lays them out as a CallTree.
import ./call_tree { CallTree, Node }
import ./program { FunctionId }

// A position in `Recorder.chains`.
type ChainId = u32

// The empty stack, which is the caller of an outermost call. It has no node in the tree.
const root: ChainId = 0

// A stack that has been seen, stored as its innermost call and a link to the rest. Apart from the
// root, it comes after its caller in `Recorder.chains`.
type Chain { caller: ChainId, function: FunctionId, own: Size = 0 }

pub type Recorder {
  chains: List<Chain> = [Chain { caller: root, function: 0 }],
  ids: Map<(ChainId, FunctionId), ChainId> = Map(),

  // The chain for each depth of the latest sample's stack.
  path: List<ChainId> = [],
  pub readonly samples: Size = 0,
}
  claim @chains.size > 0 and @chains[1..].sum(chain => chain.own) == @samples
  claim every id in @path { id != root }
  claim every _, id in @ids { id != root }

pub fn Recorder.new() -> Recorder {
  claim result.samples == 0

  Recorder {}
}

// Adds a sample. The stack's first `kept_depth` calls have to be the same as in the previous one.
// They aren't looked at again, so a sample deep in a recursion costs no more than a shallow one.
pub fn Recorder.record(edit self, stack: [FunctionId], kept_depth: Size) {
  require not stack.is_empty(), kept_depth <= stack.size
  claim @samples == old @samples + 1

  @path.truncate(kept_depth)
  for function in stack[@path.size..] { @path.push(@chain_for(@path.last() else root, function)) }

  @chains[@path[stack.size - 1]].own += 1
  @samples += 1
}

fn Recorder.chain_for(edit self, caller: ChainId, function: FunctionId) -> ChainId {
  claim @samples == old @samples and result != root

  id = @ids.get_or_insert((caller, function), u32(@chains.size))
  if id == @chains.size { @chains.push(Chain { caller, function }) }
  id
}

pub fn Recorder.tree(self, names: List<Text>) -> CallTree {
  claim result.samples == @samples

  places = lay_out(@chains)
  var nodes = List.filled(@chains.size - 1, Node { function: 0, depth: 0, own: 0 })
  for id in 1..@chains.size {
    invariant nodes.sum(node => node.own) == @chains[1..id].sum(done => done.own)

    (chain, place) = (@chains[id], places[id])
    own = nodes[place.position].own + chain.own
    nodes[place.position] = Node { function: chain.function, depth: place.stack_size - 1, own }
  }

  CallTree(names, nodes, @samples)
}

// Where a chain goes in the outline, and where its next callee will.
type Place { position: u32 = 0, stack_size: u32 = 0, next_callee: u32 = 0 }

// The size and the samples of a chain together with everything below it.
type Subtree { node_count: u32, samples: Int }

// Finds each chain's place in an outline that has the busiest callees first.
fn lay_out(chains: [Chain]) -> List<Place> {
  var subtrees = chains.map(chain => Subtree { node_count: 1, samples: chain.own })
  for id in reverse 1..chains.size {
    caller = chains[id].caller
    subtrees[caller].node_count += subtrees[id].node_count
    subtrees[caller].samples += subtrees[id].samples
  }

  // A caller has at least its callee's samples and the sort is stable, so callers still come first.
  var order = List.filled_by(chains.size - 1, at => u32(at + 1))
  order.sort_by_int(id => -subtrees[id].samples)

  var places = List.filled(chains.size, Place {})
  for id in order {
    edit caller = places[chains[id].caller]
    (position, stack_size) = (caller.next_callee, caller.stack_size + 1)
    caller.next_callee += subtrees[id].node_count
    places[id] = Place { position, stack_size, next_callee: position + 1 }
  }

  places
}
