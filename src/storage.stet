// Reads programs, and loads and saves profiles. No other module may use files.
import cli
import io
import ./failure { Failure }
import ./profile { Profile }
import ./saved_profile

pub fn read_program(file: cli.File) -> Text {
  io.read_text(file.path()) catch e { fail unreadable(e) }
}

pub fn load(file: cli.File) -> Profile {
  saved = io.read(file.path()) catch e { fail unreadable(e) }
  saved_profile.decode(saved) catch unsound {
    message = "{file.text()} isn't a saved profile: {unsound.reason}"
    fail Failure { trouble: :bad_input, message }
  }
}

fn unreadable(cause: io.Error) -> Failure { Failure { trouble: :bad_input, message: "{cause}" } }

// Saves a profile to `out`, unless that would cost the program or the report.
pub fn save(program: Path, out: Path, measured: Profile) {
  // A profile is only saved to a file that was found not to be the program. Paths can change
  // during a run, so a save goes only by what it has found out for itself.
  claim before io.save_or_print(written, _) {
    any io.is_same_file(kept, checked) returned is_same {
      not is_same and identical(kept, program) and identical(written, some(checked))
    }
  }

  claim never uses files except [files.read, io.save_or_print]

  claim if fails failure { failure.trouble == :lost_output }
  claim if succeeds {
    io.save_or_print never failed and io.write_stdout never failed
  }

  if reason_not_to_save(program, out) is some(reason) { fail failed_save(reason) }
  write(out, saved_profile.encode(measured)) catch e { fail failed_save("{e}") }
}

fn failed_save(reason: Str) -> Failure {
  Failure { trouble: :lost_output, message: "the profile wasn't saved: {reason}" }
}

// Says what a save to `out` would destroy just now, or why the system can't tell.
pub fn reason_not_to_save(program: Path, out: Path) -> Text? {
  {
    if io.is_same_file(program, out) { return "--save would overwrite the program" }
    if is_replaced_by_saving(out) and is_where_the_report_goes(out) {
      return "--save would overwrite the file that standard output goes to"
    }
  } catch e {
    return "{e}"
  }

  none
}

// A pipe or a device isn't replaced. Nor is standard output's file if it's named by a symbolic
// link, since save_or_print then writes to the stream.
fn is_replaced_by_saving(out: Path) -> Bool {
  io.exists(out) and io.stat_no_follow(out)?.kind == :file
}

// This goes by which file it is, however it's named. /dev/stdout is just the way to find that file.
fn is_where_the_report_goes(out: Path) -> Bool { io.is_same_file(out, "/dev/stdout") }

// Writes a file, a pipe or a device, and fails if it can't.
fn write(out: Path, contents: Str) {
  // This goes only by the name. For these two, save_or_print would end the tool without a word if
  // the pipe were closed, and a failed save has to be reported.
  if out.display() is "/dev/stdout" | "/dev/fd/1" {
    io.write_stdout(contents)
  } else {
    io.save_or_print(out, add => add(contents))
  }
}
