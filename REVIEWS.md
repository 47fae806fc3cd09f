# Reviews

The bugs below have since been fixed, and the owner has decided the other points. NOTES.md and
README.md say what holds today.

## 2027-01-06, at b5c465c

One bug, which is about time. No wrong count, mark or exit code was found, and no panic.

### Bug: a deep sample costs far more than a shallow one, if the stack keeps changing

Input: a chain of functions that each call the next, which `main` goes down again and again.

    chain() {
      awk -v depth="$1" -v times="$2" 'BEGIN {
        print "fn main\nagain:\ncall f0\nadd r1, r1, 1\njlt r1, " times ", again\nret"
        for (i = 0; i < depth; i++) print "fn f" i "\ntop:\ncall f" i + 1 "\njne r0, 0, top\nret"
        print "fn f" depth "\nret"
      }'
    }
    chain 99998 5000 > deep.asm
    chain 3 120000000 > shallow.asm
    tmp/jitter run deep.asm --seed 1 --save deep.json > deep.txt

Right answer: the two take about as long, since each has 3 billion cycles and 3 million samples.
Rule 12 in NOTES.md says that a sample 100,000 calls deep costs about as much as a shallow one.
README.md says that `--lines` or `--save` makes a sample take two or three times as long.

What it did: minutes in place of seconds, and `--save` made each sample take over seven times as
long.

| | No samples (`-i 1000000000000`) | Default interval | With `--save` |
|-|-|-|-|
| shallow.asm | 7 s | 5 s | 6 s |
| deep.asm | 6 s | 27 s | 167 s |

It shows, less strongly, in more ordinary programs. One function that recurses 99,998 deep, 1,000
times over, takes 1.5 s with no samples, 4.6 s at the default interval and 6.2 s with `--save`.
`chain 300 170000` takes 0.6 s with no samples, and 3.0 s with `--lines`. In test/large.sh the stack
goes down just once.

### For the owner to decide

The first three were tried with `--fail-over 10`, and README.md warns of each.

- **It can pass a function that's ten times as slow.** `main` does `work 1000000` and calls `f`,
  whose `work 2000` becomes `work 20000`. With seeds 1 and 2, `f` is +14,655 ±29,171, and it exits
  with 0. This is the first open question in NOTES.md. The last line doesn't hint that `f` was too
  small to judge.
- **It can name a function that grew by less than the percentage.** `main` does `work 100000000`,
  and `f` goes from `work 10000000` to `work 10900000`, which is 9%. That failed for 28 of 100 pairs
  of seeds. This is the second open question.
- **It can fail an unchanged program, if the intervals differ.** `main` calls 1,000 functions that
  each do `work 100000`. Of 100 runs at the default interval, 6 failed against one at `-i 1`, 5 at
  `-i 2` and 3 at `-i 10`. None did at `-i 100` or `-i 1000`. Judging each row alone was settled
  before a mark could stop a build, and README.md's warning only mentions an exact run.
- **`run p.asm --save out > out` loses the report, and exits with 0.** The profile replaces the file
  that the report then goes to. Should that be refused, as saving over the program is?
- **Ctrl-C during a save leaves a hidden file,** `.NAME.….saving~`, until the next save to that
  name. The old profile is kept. NOTES.md says that a failed save leaves nothing behind.
- **A varied recursion takes a lot of room,** as README.md warns and the owner has accepted. With
  two functions that call each other at random, 1,000 deep, 1.7 billion cycles at the default
  interval took 10 GB of memory and saved a 4.4 GB profile. It read back the same.
- **A name in a hand-edited profile isn't checked.** The tables hide a newline in it, but the last
  line of `--fail-over` prints it, and so becomes two lines. jitter never saves such a name.

### What else was tried

- 4,000 random programs against a separate model in Python, with recursion, overlapping loops, names
  like `ret` and `r1`, CR LF and a byte-order mark. Every exact count for functions, chains, lines
  and loops agreed, as did answers and the lines of faults. Saved profiles gave the same reports.
  In some 14,000 comparisons of them, exact and sampled, the marks, last line and exit code were
  right.
- Margins, by working out the formula's chance of a miss at intervals from 2 to 1,000. The worst was
  0.22%. Work whose period equals the interval was within its margin for all of 3,000 seeds.
- A profile cut short at every byte, each field replaced by 12 odd values or left out, sums that
  overflow, one profile twice in a file, and an older one without lines.
- Saves through links, to pipes, to closed streams, to odd names and past a file size limit, and
  four at once while the file was being read. Reading a program or a profile from a pipe.
- A run of 10^15 cycles and one of a cycle more, a program with a million loops, malformed programs,
  and odd values for each option.

## 2027-01-06, a second review, at e48976f

This looked where the review above didn't, and its findings still stand. It found one more bug,
which loses data but takes an unlikely step. No wrong count or mark was found, and no panic.

### Bug: `--save` overwrites the program, if its path becomes a link to it during the run

Input: the run takes over a second, and the link is made while it's going.

    printf 'fn main\nwork 50000000000\nret\n' > slow.asm
    tmp/jitter run slow.asm --save out.json &
    sleep 0.3
    ln -s slow.asm out.json
    wait $!

Right answer: slow.asm is unchanged, since NOTES.md says that `--save` refuses to overwrite the
program. The run has finished, so by rules 7 and 8 there's a complaint, the report and exit code 3.
With the same link made before the run, it's refused with 2.

What it did: it replaced slow.asm with the profile, said nothing of it, and exited with 0. The
program's text is lost. What README.md calls proved, that `run` only writes "after the system has
said that it isn't the program", is true, but allows this.

### For the owner to decide

- **If an option is given twice, the last wins, and the first isn't checked.** For a program that
  got twice as slow, `--fail-over 10 --fail-over 999` exits with 0. So does
  `--fail-over abc --fail-over 999`, though the ticket calls `abc` a wrong command line.
  `--save a --save b` writes only b. Neither README.md nor NOTES.md gives this rule.
- **A damaged count of cycles can pass a build.** Save `work 100000` and `work 200000` at `-i 1`,
  and change `"cycles":100002` to `300002` in the first, which is one bit. `--fail-over 10` then
  calls the second faster, and exits with 0. Not all damage can be seen, but this profile
  contradicts itself, since at `-i 1` every cycle is a sample. Should it be refused?
- **`--save .` can be blamed on the program.** If p.asm is a link to a file outside the current
  folder, `run p.asm --save .` says `"p.asm": access is denied`, advises editing package.stet, and
  exits with 2. It runs without `--save`. Named by its real path, the program gets its report, a
  complaint about the save, and 3.
- **Comments aren't quite free text.** One Latin-1 letter in a comment gets the program refused with
  2 and no line number. A lone CR doesn't end a comment, so `# c`, CR, `work 500` does no work.
- **One long name widens every row of its table.** A 5,000-letter function name in a program of
  50,000 lines made `-i 1 --lines` print 254 MB, though in under a second.

### What else was tried

- Changes during a run: replacing the program, making, moving or remaking the save's folder, and
  pointing a link to that folder elsewhere. SIGINT, SIGTERM and SIGHUP each ended a run at once, and
  kept the old profile.
- The tables' layout, for 600 random programs with many ties: the order of functions, lines, loops
  and callees, the percentages, the tree's 1% cut and its numbered levels. Each seed gave the same
  report with and without `--lines --save`, apart from the added tables.
- Margins in runs of about 1 to 1,000 samples, at intervals up to 10^15, with the seeds from -1,000
  to 999. At worst, 2 of 2,000 printed figures missed. Neighboring seeds' sample counts were
  unrelated. A run of 2 cycles compared rightly with one of 10^15.
- Each of a small profile's 2,616 bits flipped in turn. 2,452 were refused, 161 failed the build as
  before, and 3 passed it.
- 500,000 functions that all get slower, 500,000 labels on one instruction, 2 million lines, and a
  recursion from 3,000 lines inside 3,000 loops. None took over 4 s.
- A hard link to the program, `..` after a link, a deleted working folder, file names that aren't
  UTF-8 or look like options, and a save to standard output that's appended to a log.
- A non-blocking pipe left unread for 35 s, and a comparison printed past a file size limit.
