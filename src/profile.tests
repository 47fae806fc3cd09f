import ./assembler { assemble }
import ./generated_programs { Body, Function, SmallInterval, program_text }

// A plain account of that program's run, from the costs in README.md: the stack in every cycle.
type Trace { stacks: List<List<Int>> = [], calls: Int = 0 }

fn Trace.spend(edit self, stack: List<Int>, cycles: Int) {
  for _ in 0..cycles { @stacks.push(stack) }
}

fn Trace.follow(edit self, bodies: [Body; 4], callers: List<Int>, id: Function) {
  @calls += 1
  stack = callers + [id]
  @spend(stack, 1)
  if callers.size <= 3 {
    @spend(stack, 1)
    for action in bodies[id] {
      match action {
        :work(cycles) => @spend(stack, cycles)
        :call(callee) => {
          @spend(stack, 3)
          @follow(bodies, stack, callee)
        }
        :label => {}
        :jump_back(_) => @spend(stack, 1)
      }
    }

    @spend(stack, 1)
  }

  @spend(stack, 1 + 2)
}

test "each sample is the stack of its cycle, and sampling doesn't change the run" (
  bodies: [Body; 4],
  interval: SmallInterval,
  seed: Int,
) {
  main_id = 1
  var plain = Trace {}
  plain.follow(bodies, [], main_id)

  var schedule = Schedule(interval, seed), sampled = List<List<Int>>()
  loop {
    sampled.push(plain.stacks.get(schedule.next_cycle()) else break)
  }

  found = measure(assemble(program_text(bodies)), interval, seed)
  expect found.cycles == plain.stacks.size and found.answer == plain.calls
  expect found.tree.samples == sampled.size
  for id in 0..bodies.size {
    expect found.tree.own_samples()[id] == sampled.count(stack => stack.last() == id)
    expect found.tree.total_samples()[id] == sampled.count(stack => stack.has(id))
  }
}

// tick takes 10 cycles in each 100. A sampler with a fixed wait would always see it, or never.
test "periodic work shows its true share, even if its period matches the interval" {
  program = assemble("""
    fn main
    frame:
      work 85
      call tick
      add r1, r1, 1
      jlt r1, 20000, frame
      ret
    fn tick
      work 8
      ret
    """)
  tree = measure(program, each(50, 100, 200), each(1..4)).tree
  share = F64(tree.own_samples()[1]) / F64(tree.samples)
  expect 0.09 < share < 0.11
}

// A round takes 100 cycles, like the interval, and nest recurses three levels deep in each.
test "over many runs, at least 99 figures in 100 are within their margins of the truth" {
  program = assemble("""
    fn main
    round:
      set r2, 3
      call nest
      work 28
      add r1, r1, 1
      jlt r1, 500, round
      ret
    fn nest
      jeq r2, 0, end
      sub r2, r2, 1
      call tiny
      work 9
      call nest
    end:
      ret
    fn tiny
      ret
    """)
  truths = [500 * 34 + 2, 500 * 60, 500 * 6]
  var misses = [0; 3]
  for seed in 0..1000 {
    found = measure(program, 100, seed)
    expect found.cycles == 500 * 100 + 2
    for id, hits in found.tree.own_samples() {
      time = found.estimate(hits)
      if (time.cycles - truths[id]).abs() > time.margin { misses[id] += 1 }
    }
  }

  for count in misses { expect count <= 10 }
}

// A plain account of the lines that are calling or running in every cycle. It reads the text for
// itself, and knows just the instructions that program_text writes.
fn lines_by_cycle(text: Str) -> List<List<Int>> {
  lines = text.lines().map(line => line.trim())
  var trails = List<List<Int>>(), calls = List<Int>(), levels = 0
  var number = (lines.find("fn main") else panic("there's a main")) + 1
  loop {
    line = lines[number - 1]
    words = line.words().list()
    var cycles = 1, next = number + 1
    match words[0] {
      "work" => cycles = words[1].to_int() else panic("work has a number")
      "call" => cycles = 3
      "ret" => cycles = 2
      "jne" => {}
      "sub" => levels -= 1
      "add" => if words[1] == "r1," { levels += 1 }
      "jeq" => if levels == 4 {
        next += lines[number..].find("end:") else panic("there's an end")
      }
      else => cycles = 0
    }

    for _ in 0..cycles { trails.push(calls + [number]) }
    if words[0] == "call" {
      calls.push(number)
      next = (lines.find("fn {words[1]}") else panic("the function exists")) + 1
    }

    if words[0] == "ret" { next = (calls.pop() else return trails) + 1 }
    number = next
  }
}

test "each line has the samples of its cycles, and counting them changes nothing else" (
  bodies: [Body; 4],
  interval: SmallInterval,
  seed: Int,
) {
  text = program_text(bodies)
  trails = lines_by_cycle(text)
  var schedule = Schedule(interval, seed), sampled = List<List<Int>>()
  loop { sampled.push(trails.get(schedule.next_cycle()) else break) }

  found = measure(assemble(text), interval, seed, with_lines: true)
  expect Profile { ..found, listing: none } == measure(assemble(text), interval, seed)

  listing = found.listing else panic("lines were asked for")
  expect listing.lines.map(line => line.number) == Set.of(sampled.join([])).keys().sorted()
  expect listing.lines.size + listing.unsampled_lines == text.count("\n ")
  for line in listing.lines {
    expect line.text == text.lines()[line.number - 1].trim()
    expect line.own == sampled.count(trail => trail.last() == line.number)
    expect line.total == sampled.count(trail => trail.has(line.number))
  }
}

test "a line's text has no comment, and one space for each run of white space" {
  program = assemble("fn main\r\n\t add \t r1,r2 ,\u{c}\r 3  # 4\r\nret#\r\n")
  expect measure(program, 1, 1, with_lines: true).listing?.lines.map(line => line.text)
    == ["add r1,r2 , 3", "ret"]
}
