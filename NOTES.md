# Notes

## Open questions about the spec
None.

## Rules that must always hold
1. The functions' own samples add up to the samples taken, and the own samples of a function's lines
   add up to that function's.
2. However a program recurses, a sample counts at most once in the total of a function, a line or a
   loop. A total is never less than its own samples, and a line's or a loop's is never more than its
   function's.
3. A difference that exceeds its stated margin is always marked, and no other is, not even one that
   equals it. So a smaller one is never called a slowdown, and `--fail-over` names only what's
   marked.
4. Periodic work can't hide: every cycle is as likely to be sampled as any other.
5. A sample is charged to the calls that were really running in its cycle, and being sampled
   doesn't change what a program does.
6. The margins are honest: a function's true time is within its margin at least 99 times in 100.
7. `--lines` only adds to the end of a report, and `--fail-over` to the end of a comparison.
   Everything above is the same with or without them.
8. Once a comparison has been printed, the exit code is 4 exactly when its last line names
   something.
9. A run that finishes prints the same report whether its save succeeds, fails or wasn't asked for.
   A failed save is always reported, and never ends with exit code 0.
10. A save never silently costs the program or the report, within the limits that README.md gives.
11. A sample takes a step for each call on its stack that began since the previous sample. With
    lines and loops, it also takes one for each call on that sample's stack that has since returned.
    Calls that last through both, or that come and go between them, add nothing. What lines and
    loops add to memory and to a saved profile doesn't keep growing with the number of samples.
12. Every profile that jitter has saved still opens, about as fast, with the same report.

## Other rules that a user would notice
These are the ones that neither SPEC.md nor README.md gives.

### Running
- An option that takes a value can't be repeated by its other spelling, or with an equal value.
  `--tree` and `--lines` may be repeated.
- A program that faults gives no profile, and one that never ends runs until it's interrupted.
- An instruction that would take a run beyond 10^15 cycles faults as it begins, unsampled.
- `main` is one of the 100,000 calls that may be in progress.

### Reports
- A report lists the functions with the most own time first. `--lines` lists their lines in that
  order, and then by number. Functions and lines that were never sampled are only counted.
- The tree keeps every sampled chain of calls whole, and doesn't fold recursion. `--tree` lists the
  busiest callees first, leaves out chains with under 1% of the samples, and numbers the levels
  below the 16th instead of indenting them.
- `--lines` shows an instruction as written, without its comment or extra white space.
- Each label that's jumped back to is a loop of its own, even if another names the same instruction.
  `--lines` lists the loops with the largest total first, and on a tie the earlier label. It leaves
  out those never sampled, and the whole table if that's all of them.
- For a profile from before lines and loops were saved, `report --lines` says so in place of both
  tables, and exits with 0. If that run has no samples, it adds nothing, as for any other.

### Comparing
- A slowdown is more cycles, and not a larger share of the run.
- A comparison matches functions by name, and lists the largest changes first.
- If neither run has a sample, a comparison says so after the whole run's row, in place of the two
  tables of functions. `--fail-over` still judges the whole run.
- Runs with different answers can be compared, and the difference is pointed out.
- `--fail-over` adds an empty line, and one that names what's too slow or says that nothing is. The
  whole run comes first, and then the functions in the order of the table of total cycles.

### Saving and loading
- `--save` refuses a hard link to the regular file that standard output goes to. A symbolic link to
  it acts like `/dev/stdout`, so the profile is printed before the report.
- If a disk refuses only a save's very last step, the folder's sync, the whole new profile may stay.
  The failure is still reported.
- A save makes no folder. If it fails, its complaint comes before the report, and is followed by a
  second if the report can't be written either.
- When a profile is checked for damage, a loop's lines are those of its function from its first line
  to its last, and neither of those may be below 1.
