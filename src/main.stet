// The command line, and all of the program's input and output.
import cli
import io
import system
import ./assembler
import ./profile { Profile }
import ./report
import ./schedule { Interval }

// Samples a program for an invented machine at random moments, and reports where its cycles go.
type Command =
  | run(program: cli.File, RunOptions)  // run a program and print its profile

data RunOptions {
  interval: Interval = 1000,  // the average number of cycles between samples
  seed: Int?,                 // take the same samples as an earlier run
}

Command is cli.Cli
RunOptions is cli.Cli { interval as "-i --interval CYCLES" }

table Trouble | exit_code: u8 {
  bad_program | 1
  bad_input   | 2
  lost_output | 3
}

data Failure { trouble: Trouble, message: Text }

fn measure_file(file: cli.File, options: RunOptions) -> Profile {
  text = io.read_text(file.path()) catch e { fail Failure { trouble: :bad_input, message: "{e}" } }
  program = assembler.assemble(text) catch mistake {
    line = if mistake.line_number is some(number) { ":{number}" } else { "" }
    fail Failure { trouble: :bad_program, message: "{file.text()}{line}: {mistake.message}" }
  }

  seed = options.seed else Random.below(1_000_000_000)
  profile.measure(program, options.interval, seed) catch fault {
    message = "{file.text()}:{fault.line_number}: {fault.cause.message}"
    fail Failure { trouble: :bad_program, message }
  }
}

fn print(text: Str) {
  io.with_stdout(add => add(text)) catch e {
    fail Failure { trouble: :lost_output, message: "the output is incomplete: {e}" }
  }
}

fn perform(command: Command) {
  match command {
    :run(file, options) => print(report.functions(measure_file(file, options)))
  }
}

fn main() -> u8 {
  command = cli.read<Command>("jitter") catch e { return cli.report(e) }
  perform(command) catch failure {
    return io.report(failure.trouble.exit_code, "jitter: {system.unquoted_line(failure.message)}")
  }

  0
}
