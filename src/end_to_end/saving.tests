// What `--save` writes and refuses, and what happens when it fails. test/saving.sh has the cases
// that need real links, pipes and redirections.
import server/scenarios {
  CommandResult, DiskFault, main_host, read_file, run_command, start_command, write_file,
}
import ./fixtures { recursive, saved_recursive, shared_callee, shared_callee_report }
import ./tool { file_names, no_folder, refused, unsaved, with_tool }

test "the profile is saved even if the reader goes away" with scenarios {
  with_tool(() => {
    process = start_command("run in.asm -i 1 --seed 5 --save out.json")
    process.close_output()
    expect process.wait_for_exit(1m) == 141
    expect read_file("out.json") == "{saved_recursive}\n"
  })
}

test "saving never overwrites the program, and a fault keeps the old profile" with scenarios {
  with_tool(() => {
    expect run_command("run in.asm --save ./in.asm")
      == refused(2, "--save would overwrite the program")
    expect read_file("in.asm") == recursive

    write_file("out.json", saved_recursive)
    write_file("bad", "fn main\npop r0\nret")
    expect run_command("run bad --save out.json") == refused(1, "bad:2: the value stack is empty")
    expect read_file("out.json") == saved_recursive
  })
}

test "a profile that can't be saved exits with 3, and is still reported" with scenarios {
  with_tool(() => {
    write_file("p.asm", shared_callee)
    expect run_command("run p.asm --interval 1 --seed 1 --save missing/p.json")
      == unsaved(no_folder, shared_callee_report)
    expect run_command("run p.asm --interval 1000000000000000 --seed 1 --save missing/p.json")
      == unsaved(no_folder, """
        67 cycles, 0 samples, answer 0 (--interval 1000000000000000 --seed 1)

        The run ended before its first sample. Try a smaller --interval.
        """)
    expect not main_host().edit_disk(disk => disk.is_folder("missing"))

    write_file("out/keep.txt", "kept\n")
    expect run_command("run p.asm --interval 1 --seed 1 --tree --save out") == unsaved(
      `"out": it's a folder`,
      """
        {shared_callee_report}

        call tree    own  cycles  margin  samples   total  cycles  margin  samples
        main       11.9%       8      ±0        8  100.0%      67      ±0       67
          a        22.4%      15      ±0       15   55.2%      37      ±0       37
            b      32.8%      22      ±0       22   32.8%      22      ±0       22
          b        32.8%      22      ±0       22   32.8%      22      ±0       22
        """,
    )
    expect read_file("out/keep.txt") == "kept\n"
  })
}

test "a failed save is reported with 3 even if the reader goes away" with scenarios {
  with_tool(() => {
    process = start_command("run in.asm --save missing/p.json")
    process.close_output()
    expect process.wait_for_exit(1m) == 3
    expect process.stderr() == "jitter: the profile wasn't saved: {no_folder}\n"
  })
}

test "a save to standard output is reported too, if the reader goes away" with scenarios {
  with_tool(() => {
    command = "run in.asm -i 1 --seed 5"
    saving = "{command} --save {each("/dev/stdout", "/dev/fd/1")}"
    expect run_command(saving)
      == CommandResult { stdout: "{saved_recursive}\n{run_command(command).stdout}" }

    process = start_command(saving)
    process.close_output()
    expect process.wait_for_exit(1m) == 3
    expect process.stderr()
      == "jitter: the profile wasn't saved: \"standard output\": it's closed\n"
  })
}

test "a fault gives no report, even if the save would have failed too" with scenarios {
  with_tool(() => {
    write_file("z.asm", "fn main\n  div r0, r0, 0\n  ret\n")
    expect run_command("run z.asm --save missing/z.json") == refused(1, "z.asm:2: division by zero")
  })
}

// A save makes six changes to the disk, so in the last cases nothing fails.
test "whichever step of a save fails, the report is the same and nothing is left" with scenarios {
  with_tool(() => {
    command = "run in.asm -i 1 --seed 5 {each("", "--tree", "--lines")}"
    plain = run_command(command)
    write_file("out.json", "old")
    step = each(0..8)
    main_host().edit_disk(disk => { disk.failing_changes = [step] })

    outcome = run_command("{command} --save out.json")
    expect outcome.stdout == plain.stdout and file_names() == ["in.asm", "out.json"]
    if outcome.exit_code == 0 {
      expect outcome.stderr == "" and read_file("out.json") == "{saved_recursive}\n"
    } else {
      expect outcome.exit_code == 3
      expect outcome.stderr.starts_with("jitter: the profile wasn't saved: ")
    }
  })
}

test "a failed save keeps the old file, unless only the folder's last sync fails" with scenarios {
  with_tool(() => {
    (fault, kept) = each(
      (DiskFault.full, "old"),
      (DiskFault.error, "old"),
      (DiskFault.error_after(1), "{saved_recursive}\n"),
    )
    write_file("out.json", "old")
    scenarios.set_disk_fault(fault)
    expect run_command("run in.asm -i 1 --seed 5 --save out.json").exit_code == 3
    expect read_file("out.json") == kept and file_names() == ["in.asm", "out.json"]
  })
}

test "whatever fails, the saved profile is the old one or the new one" with scenarios {
  with_tool(() => {
    write_file("out.json", saved_recursive)
    scenarios.check_all_or_nothing("run in.asm -i 2 --seed 1 --save out.json", reads: [
      "report out.json",
    ])
  })
}
