// Puts the recorder's chains in the order of a CallTree, where each is followed by its callees.
part of recorder

// The size and the samples of a chain together with everything below it.
type Subtree { node_count: u32, samples: Size }

// The nodes in the subtrees of those of these chains that have this caller.
spec fn callee_nodes(chains: [Chain], subtrees: [Subtree], ids: [Int], caller: Int) -> Int {
  ids.sum(id => if chains.get(id)?.caller == caller {
    subtrees.get(id)?.node_count else 0
  } else {
    0
  })
}

fn subtrees_of(chains: [Chain]) -> List<Subtree> {
  proved require chains.size > 0, every id in 1..chains.size { chains[id].caller < id }
  claim result.size == chains.size and result[root].node_count == chains.size
  claim every id, subtree in result {
    subtree.node_count == 1 + callee_nodes(chains, result, range_list(1, chains.size), id)
  }

  claim every id in 1..chains.size { result[chains[id].caller].samples >= result[id].samples }

  var subtrees = chains.map(chain => Subtree { node_count: 1, samples: chain.own })
  for id in reverse 1..chains.size {
    invariant subtrees[..id].sum(subtree => subtree.node_count) == chains.size
    invariant every at, subtree in subtrees {
      subtree.node_count == 1 + callee_nodes(chains, subtrees, range_list(id, chains.size), at)
    }

    spec before = subtrees
    caller = chains[id].caller
    subtrees[caller].node_count += subtrees[id].node_count
    subtrees[caller].samples += subtrees[id].samples

    prove every at in 0..chains.size {
      callee_nodes(chains, subtrees, range_list(id, chains.size), at)
        == callee_nodes(chains, before, range_list(id + 1, chains.size), at)
          + if at == caller { before[id].node_count } else { 0 }
    } by {
      one_more_callee(chains, before, subtrees, id, at)
    }
  }

  subtrees
}

// Returns every chain but the root, with the busiest first. A caller has at least its callee's
// samples and the sort is stable, so callers still come before their callees.
fn busiest_first(chains: [Chain], subtrees: [Subtree]) -> List<ChainId> {
  proved require chains.size > 0, subtrees.size == chains.size
  proved require every id in 1..chains.size {
    chains[id].caller < id and subtrees[chains[id].caller].samples >= subtrees[id].samples
  }

  claim is_permutation(result.map(id => Int(id)), range_list(1, chains.size))
  claim result.all_distinct(id => id)
  claim every id in result { root < id < chains.size }
  claim every id in 1..chains.size {
    any each in result { each == id }
  }

  claim every at, id in result {
    chains[id].caller == root or result[..at].has(chains[id].caller)
  }

  var order = List.filled_by(chains.size - 1, at => u32(at + 1))
  spec unsorted = order
  prove unsorted.map(id => Int(id)) == range_list(1, chains.size)
  order.sort_by_int(id => -subtrees[id].samples)

  prove every id in 1..chains.size { unsorted[id - 1] == id and order.has(unsorted[id - 1]) }

  // A caller that ties with its callee still comes first, since it has the lower id.
  prove every later in 0..order.size {
    every at in 0..later {
      if subtrees[order[at]].samples == subtrees[order[later]].samples { order[at] < order[later] }
    }
  }

  order
}

// Where a chain goes in the outline, and where its next callee will. The root is at position 0.
type Place { position: u32 = 0, stack_size: u32 = 0, next_callee: u32 = 1 }

// Each chain's place, and for proofs, the chain at each position.
type Layout { places: List<Place>, owners: ProofOnly<List<ChainId>> }

// Each chain has one position, and the chain just before it is its caller or is below its caller.
spec fn Layout.is_outline_of(self, chains: [Chain], stacks: [Stack]) -> Bool {
  @places.size == chains.size
    and @owners.size == chains.size
    and stacks.size == chains.size
    and @owners.first() == root
    and every id, place in @places {
      @owners.get(place.position) == id and place.stack_size == stacks[id].size
    }
    and every position, id in @owners { @places.get(id)?.position == position }
    and every position in 1..@owners.size {
      stack = stacks[@owners[position]]
      stack.first_items(max(stack.size - 1, 0)).is_prefix_of(stacks[@owners[position - 1]])
    }
}

// Finds each chain's place in an outline that has the busiest callees first.
fn lay_out(chains: [Chain], stacks: ProofOnly<List<Stack>>) -> Layout {
  proved require are_stacks_of(chains, stacks)
  claim result.is_outline_of(chains, stacks)

  subtrees = subtrees_of(chains)
  order = busiest_first(chains, subtrees)
  spec ids = order.map(id => Int(id))

  var places = List.filled(chains.size, Place {})
  spec var owners = chains.map(_ => root)
  for at, id in order {
    invariant places.size == chains.size and owners.size == chains.size
    invariant is_partly_laid_out(chains, stacks, subtrees, places, owners)
    invariant every done in order[..at] { is_placed(places, done) }
    invariant every i in at..order.size { not is_placed(places, order[i]) }
    invariant every other in 0..chains.size {
      room(places, subtrees, other) == callee_nodes(chains, subtrees, ids[at..], other)
    }

    spec before = places
    spec caller_id = chains[id].caller

    // Callers come first in the order.
    prove is_placed(places, caller_id)
    prove ids[at..] == [Int(id)] + ids[at + 1..]
    prove every other in 0..chains.size {
      callee_nodes(chains, subtrees, ids[at..], other)
        == callee_nodes(chains, subtrees, ids[at + 1..], other)
          + if other == caller_id { subtrees[id].node_count } else { 0 }
    }

    // The caller has just enough room left for its callees that are still to come.
    prove room(places, subtrees, caller_id) >= subtrees[id].node_count
    edit caller = places[chains[id].caller]
    (position, stack_size) = (caller.next_callee, caller.stack_size + 1)
    caller.next_callee += subtrees[id].node_count
    places[id] = Place { position, stack_size, next_callee: position + 1 }

    spec claimed = range_list(0, owners.size).map(slot => {
      if position <= slot < position + subtrees[id].node_count { id } else { owners[slot] }
    })

    proof placing_keeps_layout(chains, stacks, subtrees, before, owners, id, places, claimed)
    spec owners = claimed
  }

  prove every id in 0..chains.size { is_placed(places, id) and room(places, subtrees, id) == 0 }
  Layout { places, owners: proof_only(owners) }
}
