# Notes

## Open questions about the spec
None.

## Rules that must always hold
1. The functions' own sample counts add up to the samples taken.
2. A recursive function counts only once per sample in its total.
3. A difference that exceeds its stated margin is always marked, and no other is, not even one that
   equals it. So a smaller one is never called a slowdown, and `--fail-over` names only what's
   marked.
4. Periodic work can't hide: every cycle is as likely to be sampled as any other.
5. A sample is charged to the calls that were really running in its cycle, and being sampled
   doesn't change what a program does.
6. The margins are honest: a function's true time is within its margin at least 99 times in 100.
7. A run that finishes prints the same report whether its save succeeds, fails or wasn't asked for.
8. A failed save is always reported, and never ends with exit code 0.
9. The own samples of a function's lines add up to that function's own samples.
10. However a program recurses, a sample counts at most once in a line's or a loop's total. Such a
    total is never less than its own samples, or more than its function's total.
11. `--lines` only adds to the end of a report. Everything above it is the same with or without it.
12. A sample takes a step for each call on its stack that began since the previous sample. With
    lines and loops, it also takes one for each call on that sample's stack that has since returned.
    Calls that last through both, or that come and go between them, add nothing. What lines and
    loops add to memory and to a saved profile doesn't keep growing with the number of samples.
13. `--fail-over` only adds to the end of a comparison. Everything above is the same with or without
    it.
14. Once a comparison has been printed, the exit code is 4 exactly when its last line names
    something.
15. A save never silently costs the program or the report, within the limits that README.md gives.
16. Every profile that jitter has saved still opens, about as fast, with the same report.

## Other rules that a user would notice
- Giving an option that takes a value twice is a wrong command line, by either spelling and even
  with equal values. `--tree` and `--lines` may be repeated.
- Without `--seed`, each run gets a new seed, which its report shows.
- The interval stays the same for a whole run, however long that is.
- Programs are UTF-8, comments included, and a lone CR doesn't end a line.
- A program that faults gives no profile, and one that never ends runs until it's interrupted.
- An instruction that would take a run beyond 10^15 cycles faults as it begins, unsampled.
- `main` is one of the 100,000 calls that may be in progress.
- `--save` replaces its file whole or not at all, and refuses to overwrite the program. If the
  system can't say whether the path is the program, as with a loop of links, that's refused too,
  before the run and with 2.
- `--save` refuses the regular file that standard output goes to, or a hard link to it, in the same
  way. A symbolic link to it acts like `/dev/stdout`, so the profile is printed before the report.
- A save checks its path again once the run has finished. What would have been refused before the
  run is then a failed save, which writes nothing.
- If a disk refuses only a save's very last step, the folder's sync, the whole new profile may stay.
  The failure is still reported.
- A failed save makes no folder and leaves nothing behind. Its complaint comes before the report,
  and is followed by a second if the report can't be written either.
- An interrupted save may leave a hidden file, until the next save to that name.
- A report lists the functions with the most own time first, and only counts those never sampled.
- The tree keeps every sampled chain of calls whole, and doesn't fold recursion.
- `--tree` lists the busiest callees first, leaves out chains with under 1% of the samples, and
  numbers the levels below the 16th instead of indenting them.
- `--lines` lists the lines in the order of the function table, and then by number, and only counts
  those never sampled. It shows an instruction as written, without its comment or extra white space.
- Each label that's jumped back to is a loop of its own, even if another names the same instruction.
- `--lines` lists the loops with the largest total first, and on a tie the earlier label. It leaves
  out those never sampled, and the whole table if that's all of them.
- `--save` always keeps the lines and loops, so `report --lines` never needs the program. For a
  profile from before they were kept, it says so in place of both tables, and exits with 0.
- A run with no samples prints the same with or without `--lines`, even from such an older profile.
- A profile whose counts break rule 9 or the bounds in rule 10 is refused with 2, even by `compare`
  or without `--lines`. So is one with any of the damage that README.md lists. There, a loop's lines
  are those of its function from its first line to its last, and neither of those may be below 1.
- A slowdown is more cycles, and not a larger share of the run.
- Each row of a comparison is judged alone, however many rows there are, even by `--fail-over`.
- A comparison matches functions by name, and lists the largest changes first. One that's missing
  from a program took exactly 0 cycles there.
- If neither run has a sample, a comparison says so after the whole run's row, in place of the two
  tables of functions.
- The whole run's cycles are counted exactly, so any change in them is marked.
- Runs with different intervals or answers can be compared. Different answers are pointed out.
- Without `--fail-over`, `compare` exits with 0 whether or not anything got slower.
- `--fail-over` takes a whole percentage from 0 to 999. It judges the whole run, even if neither run
  has a sample, and the total cycles of each function that's in both programs, sampled or not.
- Something is too slow if it's marked `SLOWER` and grew by more than that percentage, unrounded, of
  its cycles before. Growth from 0 is more than any percentage. The cycles are those in the table,
  and the margin isn't taken off the growth, even from 0. Growth within its margin passes.
- `--fail-over` adds an empty line, and one that names what's too slow or says that nothing is. The
  whole run comes first, and then the functions in the order of the table of total cycles.
- A profile that can't be read, lost output and a closed pipe give 2, 3 and 141, and never 4.
