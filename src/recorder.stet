// Collects sampled stacks while a program runs, and then lays them out as a CallTree.
import ./call_tree { CallTree, Node }
import ./program { FunctionId }

// A position in `Recorder.chains`.
type ChainId = u32

// The caller of an outermost call. No position is this high.
const no_caller: ChainId = u32.max_value()

// A stack that has been seen, stored as its innermost call and a link to the rest. It always comes
// after its caller in `Recorder.chains`.
type Chain { caller: ChainId, function: FunctionId, own: Size = 0 }

pub type Recorder {
  chains: List<Chain> = [],
  ids: Map<(ChainId, FunctionId), ChainId> = Map(),

  // The chain for each depth of the latest sample's stack.
  path: List<ChainId> = [],
  pub readonly samples: Size = 0,
}
  claim @chains.sum(chain => chain.own) == @samples

pub fn Recorder.new() -> Recorder {
  claim result.samples == 0

  Recorder {}
}

// Adds a sample. The stack's first `kept_depth` calls have to be the same as in the previous one.
// They aren't looked at again, so a sample deep in a recursion costs no more than a shallow one.
pub fn Recorder.record(edit self, stack: [FunctionId], kept_depth: Size) {
  require not stack.is_empty(), kept_depth <= stack.size
  claim @samples == old @samples + 1

  @path.truncate(kept_depth)
  for function in stack[@path.size..] {
    @path.push(@chain_for(@path.last() else no_caller, function))
  }

  @chains[@path[stack.size - 1]].own += 1
  @samples += 1
}

fn Recorder.chain_for(edit self, caller: ChainId, function: FunctionId) -> ChainId {
  claim @samples == old @samples

  id = @ids.get_or_insert((caller, function), u32(@chains.size))
  if id == @chains.size { @chains.push(Chain { caller, function }) }
  id
}

pub fn Recorder.tree(self, names: List<Text>) -> CallTree {
  claim result.samples == @samples

  places = lay_out(@chains)
  var nodes = List.filled(@chains.size, Node { function: 0, depth: 0, own: 0 })
  for id, chain in @chains {
    invariant nodes.sum(node => node.own) == @chains[..id].sum(done => done.own)

    place = places[id]
    own = nodes[place.position].own + chain.own
    nodes[place.position] = Node { function: chain.function, depth: place.depth, own }
  }

  CallTree(names, nodes, @samples)
}

// Where a chain goes in the outline, and where its next callee will.
type Place { position: u32 = 0, depth: u32 = 0, next_callee: u32 = 0 }

// The size and the samples of a chain together with everything below it.
type Subtree { node_count: u32, samples: Int }

// Finds each chain's place in an outline that has the busiest callees first.
fn lay_out(chains: [Chain]) -> List<Place> {
  var subtrees = chains.map(chain => Subtree { node_count: 1, samples: chain.own })
  for id, chain in reverse chains {
    if chain.caller == no_caller { continue }
    subtrees[chain.caller].node_count += subtrees[id].node_count
    subtrees[chain.caller].samples += subtrees[id].samples
  }

  // A caller has at least its callee's samples and the sort is stable, so callers still come first.
  var order = List.filled_by(chains.size, id => u32(id))
  order.sort_by_int(id => -subtrees[id].samples)

  var places = List.filled(chains.size, Place {}), next_root: u32 = 0
  for id in order {
    caller = chains[id].caller
    depth: u32 = if caller == no_caller { 0 } else { places[caller].depth + 1 }
    edit next = if caller == no_caller { next_root } else { places[caller].next_callee }
    position = next
    next += subtrees[id].node_count
    places[id] = Place { position, depth, next_callee: position + 1 }
  }

  places
}
