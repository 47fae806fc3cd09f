// The calls that are in progress in a sample, each known by the address of its `call` instruction.
// There may be 100,000 of them, so nothing here searches the stack.
import ./address_set { AddressSet }
import ./loop_sums { has_span }
import ./program { Loop }

// `addresses` has the calls. The rest are indexes of it, which are only there for speed.
pub type OpenCalls {
  pub readonly loops: [Loop],

  // The outermost call comes first.
  pub readonly addresses: List<Int> = [],

  // How many of the calls are at each address. Without this, a call that ends would have to search
  // the stack to know whether its line is still calling.
  count_at: List<u32>,

  // The addresses that have a call. Without this, finding the nearest would take a step for each
  // instruction on the way.
  occupied: AddressSet,

  // The nest of each address, and how many of the calls are in each nest. Without these, every call
  // would look for its nearest neighbors, though only in a recursion can one share a loop with it.
  nest_of: List<u32>,
  count_in_nest: List<u32>,
}
  claim every address, count in @count_at { count == @addresses.count_of(address) }
  claim every address: Int { @occupied.has(address) == @addresses.has(address) }
  claim are_nests_of(@nest_of, @loops)
  claim every nest, count in @count_in_nest {
    count == @addresses.count(address => @nest_of.get(address) == nest)
  }

// Whether no loop reaches from one nest into another.
spec fn are_nests_of(nests: [u32], loops: [Loop]) -> Bool {
  every each in loops {
    each.last < nests.size
      and every address in each.first..each.last + 1 { nests[address] == nests[each.first] }
  }
}

// Returns, for each address, where its nest starts. A nest is a stretch of code that's held
// together by loops, or else a single instruction.
fn find_nests(loops: [Loop], code_size: Size) -> List<u32> {
  claim are_nests_of(result, loops)

  reach = loop_sums.reach_of(loops, code_size)
  var nests = List<u32>()
  for address in 0..code_size {
    invariant every each in loops {
      every inside in each.first..min(each.last + 1, address) { nests[inside] == nests[each.first] }
    }

    is_held_to_previous = address > 0 and address < reach[address - 1]
    nests.push(if is_held_to_previous { nests[address - 1] } else { u32(address) })
  }

  nests
}

pub fn OpenCalls.new(loops: [Loop], code_size: Size) -> OpenCalls {
  claim result.loops == loops and result.addresses.is_empty()

  OpenCalls {
    loops,
    count_at: List.filled(code_size, u32(0)),
    occupied: AddressSet(code_size),
    nest_of: find_nests(loops, code_size),
    count_in_nest: List.filled(code_size, u32(0)),
  }
}

pub inline fn OpenCalls.push(edit self, address: Int) {
  claim @loops == old @loops and @addresses == old @addresses + [address]

  @occupied.put(address, true)
  @addresses.push(address)
  @count_at[address] += 1
  @count_in_nest[@nest_of[address]] += 1
}

// Ends the innermost call, and returns its address.
pub inline fn OpenCalls.pop(edit self) -> Int {
  proved require not @addresses.is_empty()
  claim @loops == old @loops and old @addresses == @addresses + [result]

  address = @addresses[@addresses.size - 1]
  if @count_at[address] == 1 { @occupied.put(address, false) }
  _ = @addresses.pop()
  @count_at[address] -= 1
  @count_in_nest[@nest_of[address]] -= 1
  address
}

pub inline fn OpenCalls.has(self, address: Int) -> Bool {
  claim result == @addresses.has(address)

  @count_at[address] > 0
}

// If this returns false, no loop has both this address and a call.
pub inline fn OpenCalls.may_share_loop_with(self, address: Int) -> Bool {
  claim result or every each in @loops {
    every call in @addresses {
      not (has_span(each, address, address) and has_span(each, call, call))
    }
  }

  @count_in_nest[@nest_of[address]] > 0
}

// Returns the nearest call at a lower address, and the nearest at a higher one.
pub inline fn OpenCalls.neighbors_of(self, address: Size) -> (Size?, Size?) {
  claim if result.0 is some(lower) { lower < address and @addresses.has(lower) }
  claim if result.1 is some(higher) { higher > address and @addresses.has(higher) }
  claim every call in @addresses {
    if call < address { result.0 is some(lower) and call <= lower }
  }

  claim every call in @addresses {
    if call > address { result.1 is some(higher) and call >= higher }
  }

  (@occupied.last_before(address), @occupied.first_after(address))
}
