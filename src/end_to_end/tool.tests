// The tests in this folder run the real main on a simulated machine. These are their helpers.
import server/scenarios { CommandResult, main_host, run_command, write_file }
import ../main
import ./fixtures { recursive }

// Runs a scene on a machine whose only file is in.asm.
pub fn with_tool(scene: fn()) {
  scenarios.run(main.main, autostart: false, files: [("in.asm", recursive)], scene)
}

pub fn file_names() -> List<Text> { main_host().edit_disk(disk => disk.files.keys().sorted()) }

// Writes the program to p.asm, and saves its profile, which by default is exact.
pub fn save_profile(file: Str, program: Str, options: Str = "-i 1 --seed 1") {
  write_file("p.asm", program)
  expect run_command("run p.asm {options} --save {file}").exit_code == 0
}

// A main that does this much work, and then takes 2 cycles to return.
pub fn working_for(cycles: Int) -> Text { "fn main\nwork {cycles}\nret" }

pub fn printed(text: Str) -> CommandResult { CommandResult { stdout: "{text}\n" } }

pub fn refused(exit_code: u8, message: Str) -> CommandResult {
  CommandResult { exit_code, stderr: "jitter: {message}\n" }
}

pub fn unsaved(reason: Str, text: Str) -> CommandResult {
  CommandResult { ..refused(3, "the profile wasn't saved: {reason}"), stdout: "{text}\n" }
}

pub const no_folder = `"missing/p.json": no such file or folder`
