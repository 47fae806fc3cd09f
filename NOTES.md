# Notes

## Open questions about the spec
- **Is a "slowdown" more cycles, or a larger share of the run?** We compare cycles. A share grows
  when some other function gets faster, and that would blame a function that hasn't changed.
- **Is a difference that equals its margin a slowdown?** The spec only rules out smaller ones, and
  marks those that "exceed the noise". We leave a tie unmarked.
- **How sure is a margin?** The spec gives no level. A margin here is three standard deviations, so
  at least 99 figures in 100 are within theirs.
- **Should a comparison's margins allow for the number of functions?** Each row is judged alone. An
  exact run of 1,000 equal functions, compared with 20 sampled runs of the same program, got false
  marks in 12 of them, and a sampled run got none. Wider margins would miss more real changes.
- **How compact does the tree have to be?** It keeps every sampled chain whole. A recursion that
  takes a new path 2,000 calls deep each time needed 1.5 GB, and saved 660 MB, for a run of 170
  million cycles. Folding recursion would bound that, but `--tree` couldn't show its levels.
- **Should the interval grow in a very long run?** It's fixed, so `work 1000000000000` takes a
  billion samples and about 12 seconds by default, and the longest legal run takes hours, even if
  it faults afterward.
- **Should a failed `--save` still print the report?** It doesn't, and a missing folder is only
  noticed once the run is over, so a typo costs the whole run.

## Rules that must always hold
1. The functions' own sample counts add up to the samples taken.
2. A recursive function counts only once per sample in its total.
3. A difference smaller than the stated margin is never called a slowdown, and one that exceeds it
   is always marked.
4. Periodic work can't hide: every cycle is as likely to be sampled as any other.
5. A sample is charged to the calls that were really running in its cycle, and being sampled
   doesn't change what a program does.
6. The margins are honest: a function's true time is within its margin at least 99 times in 100.

## Other rules that a user would notice
- Without `--seed`, each run gets a new seed, which its report shows.
- A program that faults gives no profile, and one that never ends runs until it's interrupted.
- An instruction that would take a run beyond 10^15 cycles faults as it begins, unsampled.
- `main` is one of the 100,000 calls that may be in progress.
- `--save` replaces its file whole or not at all, and refuses to overwrite the program.
- A report lists the functions with the most own time first, and only counts those never sampled.
- `--tree` lists the busiest callees first, leaves out chains with under 1% of the samples, and
  numbers the levels below the 16th instead of indenting them.
- A comparison matches functions by name, and lists the largest changes first. One that's missing
  from a program took exactly 0 cycles there.
- The whole run's cycles are counted exactly, so any change in them is marked.
- Runs with different intervals or answers can be compared. Different answers are pointed out.
- `compare` exits with 0 whether or not anything got slower.
