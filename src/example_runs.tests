// Makes profiles for the tests of reports and comparisons, and reads the tables that they print.
import ./assembler { assemble }
import ./call_tree { CallTree, Node }
import ./profile { Profile, measure }
import ./schedule { Interval }

pub type FewSamples = Int where 0 <= it <= 2

// Makes a run of a million cycles from each node's function, depth and own samples.
pub fn run_of(rows: [(u32, u32, Size)]) -> Profile {
  nodes = rows.map(((function, depth, own)) => Node { function, depth, own })
  tree = CallTree(["main", "a", "b", "c", "d"], nodes, nodes.sum(node => node.own))
  Profile { interval: 1000, seed: 1, answer: 0, cycles: 1_000_000, tree }
}

// Profiles a program whose main calls each of these functions, which works for that many cycles.
pub fn profile_of(work: [(Str, Int)], interval: Interval, seed: Int) -> Profile {
  calls = work.map(((name, _)) => "call {name}\n").join("")
  bodies = work.map(((name, cycles)) => "fn {name}\nwork {cycles}\nret\n").join("")
  measure(assemble("fn main\n{calls}ret\n{bodies}"), interval, seed)
}

// The first word of each row below a table's headings.
pub fn labels(text: Str) -> List<Text> {
  rows = text.cut_text("\n\n").0.lines()
  rows[1..].map(row => "{row.words().first() else ""}")
}

pub fn number_in(cell: Str) -> Int {
  cell.replace(",", "").trim_prefix("±").to_int() else panic("'{cell}' isn't a number")
}
