// Why the layout puts each chain on a node that stands for the same stack.
part of recorder

proof fn one_more_callee(
  chains: [Chain],
  before: [Subtree],
  after: [Subtree],
  id: Int,
  caller: Int,
) {
  require 0 <= id < chains.size, before.size == chains.size, after.size == chains.size
  require every done in id..chains.size { after[done].node_count == before[done].node_count }
  claim callee_nodes(chains, after, range_list(id, chains.size), caller)
    == callee_nodes(chains, before, range_list(id + 1, chains.size), caller)
      + if chains[id].caller == caller { before[id].node_count } else { 0 }

  prove range_list(id, chains.size) == [id] + range_list(id + 1, chains.size)
}

spec fn is_placed(places: [Place], id: Int) -> Bool {
  places.get(id) is some(place) and (id == root or place.position > 0)
}

// The positions in a chain's subtree that haven't been given to a callee yet.
spec fn room(places: [Place], subtrees: [Subtree], id: Int) -> Int {
  place = places.get(id) else return 0
  subtree = subtrees.get(id) else return 0
  place.position + subtree.node_count - place.next_callee
}

// A chain that has been placed owns its position, and the room that's left for its callees. Nobody
// else does, so no two chains can be given one position.
spec fn is_partly_laid_out(
  chains: [Chain],
  stacks: [Stack],
  subtrees: [Subtree],
  places: [Place],
  owners: [ChainId],
) -> Bool {
  size = chains.size
  are_stacks_of(chains, stacks)
    and subtrees.size == size
    and places.size == size
    and owners.size == size
    and places[root].position == 0
    and every id in owners { id < size and is_placed(places, id) }
    and every slot, id in owners {
      slot == places[id].position
        or places[id].next_callee <= slot < places[id].position + subtrees[id].node_count
    }
    and every id, place in places {
      if is_placed(places, id) {
        end = place.position + subtrees[id].node_count
        place.position < place.next_callee <= end <= size
          and place.stack_size == stacks[id].size
          and owners[place.position] == id
          and every slot in place.next_callee..end { owners[slot] == id }
          and stacks[id].is_prefix_of(stacks[owners[place.next_callee - 1]])
          and (id == root
            or stacks[chains[id].caller].is_prefix_of(stacks[owners[place.position - 1]]))
      } else {
        place.next_callee == 1
      }
    }
}

// A chain takes the start of its caller's room. So a position only passes from a chain to its
// callee, and what comes just before a placed chain stays below that chain's caller.
proof fn placing_keeps_layout(
  chains: [Chain],
  stacks: [Stack],
  subtrees: [Subtree],
  places: [Place],
  owners: [ChainId],
  id: ChainId,
  new_places: [Place],
  new_owners: [ChainId],
) {
  require is_partly_laid_out(chains, stacks, subtrees, places, owners)
  require root < id < chains.size, not is_placed(places, id), is_placed(places, chains[id].caller)
  require 1 <= subtrees[id].node_count <= room(places, subtrees, chains[id].caller)
  require new_places.size == places.size, new_owners.size == owners.size

  spec caller = chains[id].caller
  spec start = places[caller].next_callee
  spec end = start + subtrees[id].node_count

  require every other, place in new_places {
    if other == id {
      place.position == start
        and place.next_callee == start + 1
        and place.stack_size == places[caller].stack_size + 1
    } else {
      place.position == places[other].position
        and place.stack_size == places[other].stack_size
        and place.next_callee == if other == caller { end } else { places[other].next_callee }
    }
  }

  require every slot, owner in new_owners {
    owner == if start <= slot < end { id } else { owners[slot] }
  }

  claim is_partly_laid_out(chains, stacks, subtrees, new_places, new_owners)

  prove every slot in start..end { owners[slot] == caller }
}

spec fn is_node_for(node: Node, chain: Chain, stack: Stack) -> Bool {
  node.function == chain.function and node.depth == stack.size - 1 and node.own == chain.own
}

// A node's stack is read from the depths of the nodes before it, and that gives its chain's stack.
proof fn node_has_its_stack(
  chains: [Chain],
  stacks: [Stack],
  layout: Layout,
  nodes: [Node],
  position: Int,
) {
  require are_stacks_of(chains, stacks), layout.is_outline_of(chains, stacks)
  require nodes.size == chains.size - 1, 0 <= position <= nodes.size
  require every at, node in nodes {
    is_node_for(node, chains[layout.owners[at + 1]], stacks[layout.owners[at + 1]])
  }

  claim last_stack(nodes[..position]) == stacks[layout.owners[position]]

  if position > 0 {
    node_has_its_stack(chains, stacks, layout, nodes, position - 1)
  }
}
