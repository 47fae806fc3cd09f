// The command line, and what each command does and prints.
import cli
import io
import system
import ./assembler
import ./comparison_report
import ./fail_over { Percent }
import ./failure { Failure, Trouble }
import ./profile { Profile }
import ./report
import ./schedule { Interval }
import ./storage { load, reason_not_to_save, save }

// Samples a program for an invented machine at random moments, and reports where its cycles go.
type Command =
  | run(program: cli.File, RunOptions)        // run a program and print its profile
  | report(profile: cli.File, ReportOptions)  // print a saved profile
  // mark the differences between two saved profiles
  | compare(before: cli.File, after: cli.File, CompareOptions)

data RunOptions {
  interval: Interval = 1000,  // the average number of cycles between samples
  seed: Int?,                 // take the same samples as an earlier run
  save: cli.File?,            // also write the profile to this file
  tree: Bool,                 // also print the call tree
  lines: Bool,                // also print the lines and loops
}

data ReportOptions {
  tree: Bool,   // also print the call tree
  lines: Bool,  // also print the lines and loops
}

data CompareOptions {
  fail_over: Percent?,  // exit with 4 if anything is slower by more than this
}

Command is cli.Cli
RunOptions is cli.Cli { interval as "-i --interval CYCLES" }
CompareOptions is cli.Cli { fail_over as "--fail-over PERCENT" }

fn measure_file(file: cli.File, options: RunOptions) -> Profile {
  claim if succeeds and (options.lines or options.save is not none) { result.listing is not none }

  text = storage.read_program(file)
  program = assembler.assemble(text) catch mistake {
    line = if mistake.line_number is some(number) { ":{number}" } else { "" }
    fail Failure { trouble: :bad_program, message: "{file.text()}{line}: {mistake.message}" }
  }

  seed = options.seed else Random.below(1_000_000_000)
  with_lines = options.lines or options.save is not none
  profile.measure(program, options.interval, seed, with_lines) catch fault {
    message = "{file.text()}:{fault.line_number}: {fault.cause.message}"
    fail Failure { trouble: :bad_program, message }
  }
}

// Returns the exit code.
fn run(file: cli.File, options: RunOptions) -> u8 {
  // `save` protects whichever program it's told of. That's the one that was run, and nothing else
  // here writes a file.
  claim before save(protected, _, _) { identical(protected, file.path()) }
  claim never uses files except [files.read, save]

  // A save doesn't begin, and so doesn't look at its path, until the run is over.
  claim before save(_, _, _) { measure_file returned _ }

  // What's saved always has its lines, and a new run is never said to have been saved without them.
  claim before save(_, _, saved) { saved.listing is not none }
  claim before report.single_run(reported, _, with_lines) {
    not with_lines or reported.listing is not none
  }

  // A run that finishes is never thrown away. Its report is printed, whatever else goes wrong.
  claim after measure_file returned finished {
    any report.single_run(reported, with_tree, with_lines) returned text {
      reported == finished
        and with_tree == options.tree
        and with_lines == options.lines
        and (print(text) called or io.write_stdout(text.bytes) called)
    }
  }

  if options.save is some(out) and reason_not_to_save(file.path(), out.path()) is some(message) {
    fail Failure { trouble: :bad_input, message }
  }

  measured = measure_file(file, options)
  text = report.single_run(measured, options.tree, options.lines)

  // The profile is saved first, since a reader that goes away ends the tool as it prints.
  if options.save is some(out) {
    save(file.path(), out.path(), measured) catch failure {
      // The complaint doesn't wait for the report's reader, who may be slow or gone.
      exit_code = complain(failure)
      print_if_still_read(text)
      return exit_code
    }
  }

  print(text)
  0
}

// Returns the exit code.
fn print_report(saved: Profile, options: ReportOptions) -> u8 {
  print(report.single_run(saved, options.tree, options.lines))
  0
}

// Returns the exit code.
fn compare(before: Profile, after: Profile, options: CompareOptions) -> u8 {
  claim if succeeds and options.fail_over is none {
    result == 0 and io.printed() == comparison_report.text_of(before, after).bytes
  }

  // The exit code goes by the very comparison that was printed.
  claim if succeeds and options.fail_over is some(percent) {
    expected = fail_over.judge(before, after, percent)
    io.printed() == expected.text.bytes
      and result == if expected.too_slow.is_empty() { 0 } else { 4 }
  }

  limit = options.fail_over else {
    print(comparison_report.text_of(before, after))
    return 0
  }

  judged = fail_over.judge(before, after, limit)
  print(judged.text)
  if judged.too_slow.is_empty() { 0 } else { Trouble.too_slow.exit_code }
}

fn incomplete_output(cause: io.Error) -> Failure {
  Failure { trouble: :lost_output, message: "the output is incomplete: {cause}" }
}

// If the reader has gone away, this ends the tool with 141.
fn print(text: Str) {
  io.with_stdout(add => add(text)) catch e { fail incomplete_output(e) }
}

// Like print, but carries on if the reader has gone away.
fn print_if_still_read(text: Str) {
  io.write_stdout(text) catch e {
    if e.reason is not :closed { fail incomplete_output(e) }
  }
}

// Returns the exit code.
fn complain(failure: Failure) -> u8 {
  io.report(failure.trouble.exit_code, "jitter: {system.unquoted_line(failure.message)}")
}

// Returns the exit code.
fn perform(command: Command) -> u8 {
  match command {
    :run(file, options) => run(file, options)
    :report(file, options) => print_report(load(file), options)
    :compare(before, after, options) => compare(load(before), load(after), options)
  }
}

fn main() -> u8 {
  // A failed save is never passed over, whatever else goes wrong.
  claim after save failed _ { io.report called }
  claim if save failed _ { result == 3 }

  // Only a comparison that was printed gives 4, and nothing hides that it did.
  claim (result == 4) == (compare returned 4)

  command = cli.read<Command>("jitter", reject_repeats: true) catch e { return cli.report(e) }
  perform(command) catch failure { complain(failure) }
}
