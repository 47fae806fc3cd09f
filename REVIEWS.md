# Reviews

## 2027-01-06, at b5c465c

One bug, which is about time. No wrong count, mark or exit code was found, and no panic.

### Bug: a deep sample costs far more than a shallow one, if the stack keeps changing

Input: a chain of functions that each call the next, which `main` goes down again and again.

    chain() {
      awk -v depth="$1" -v times="$2" 'BEGIN {
        print "fn main\nagain:\ncall f0\nadd r1, r1, 1\njlt r1, " times ", again\nret"
        for (i = 0; i < depth; i++) print "fn f" i "\ntop:\ncall f" i + 1 "\njne r0, 0, top\nret"
        print "fn f" depth "\nret"
      }'
    }
    chain 99998 5000 > deep.asm
    chain 3 120000000 > shallow.asm
    tmp/jitter run deep.asm --seed 1 --save deep.json > deep.txt

Right answer: the two take about as long, since each has 3 billion cycles and 3 million samples.
Rule 12 in NOTES.md says that a sample 100,000 calls deep costs about as much as a shallow one.
README.md says that `--lines` or `--save` makes a sample take two or three times as long.

What it did: minutes in place of seconds, and `--save` made each sample take over seven times as
long.

| | No samples (`-i 1000000000000`) | Default interval | With `--save` |
|-|-|-|-|
| shallow.asm | 7 s | 5 s | 6 s |
| deep.asm | 6 s | 27 s | 167 s |

It shows, less strongly, in more ordinary programs. One function that recurses 99,998 deep, 1,000
times over, takes 1.5 s with no samples, 4.6 s at the default interval and 6.2 s with `--save`.
`chain 300 170000` takes 0.6 s with no samples, and 3.0 s with `--lines`. In test/large.sh the stack
goes down just once.

### For the owner to decide

The first three were tried with `--fail-over 10`, and README.md warns of each.

- **It can pass a function that's ten times as slow.** `main` does `work 1000000` and calls `f`,
  whose `work 2000` becomes `work 20000`. With seeds 1 and 2, `f` is +14,655 ±29,171, and it exits
  with 0. This is the first open question in NOTES.md. The last line doesn't hint that `f` was too
  small to judge.
- **It can name a function that grew by less than the percentage.** `main` does `work 100000000`,
  and `f` goes from `work 10000000` to `work 10900000`, which is 9%. That failed for 28 of 100 pairs
  of seeds. This is the second open question.
- **It can fail an unchanged program, if the intervals differ.** `main` calls 1,000 functions that
  each do `work 100000`. Of 100 runs at the default interval, 6 failed against one at `-i 1`, 5 at
  `-i 2` and 3 at `-i 10`. None did at `-i 100` or `-i 1000`. Judging each row alone was settled
  before a mark could stop a build, and README.md's warning only mentions an exact run.
- **`run p.asm --save out > out` loses the report, and exits with 0.** The profile replaces the file
  that the report then goes to. Should that be refused, as saving over the program is?
- **Ctrl-C during a save leaves a hidden file,** `.NAME.….saving~`, until the next save to that
  name. The old profile is kept. NOTES.md says that a failed save leaves nothing behind.
- **A varied recursion takes a lot of room,** as README.md warns and the owner has accepted. With
  two functions that call each other at random, 1,000 deep, 1.7 billion cycles at the default
  interval took 10 GB of memory and saved a 4.4 GB profile. It read back the same.
- **A name in a hand-edited profile isn't checked.** The tables hide a newline in it, but the last
  line of `--fail-over` prints it, and so becomes two lines. jitter never saves such a name.

### What else was tried

- 4,000 random programs against a separate model in Python, with recursion, overlapping loops, names
  like `ret` and `r1`, CR LF and a byte-order mark. Every exact count for functions, chains, lines
  and loops agreed, as did answers and the lines of faults. Saved profiles gave the same reports.
  In some 14,000 comparisons of them, exact and sampled, the marks, last line and exit code were
  right.
- Margins, by working out the formula's chance of a miss at intervals from 2 to 1,000. The worst was
  0.22%. Work whose period equals the interval was within its margin for all of 3,000 seeds.
- A profile cut short at every byte, each field replaced by 12 odd values or left out, sums that
  overflow, one profile twice in a file, and an older one without lines.
- Saves through links, to pipes, to closed streams, to odd names and past a file size limit, and
  four at once while the file was being read. Reading a program or a profile from a pipe.
- A run of 10^15 cycles and one of a cycle more, a program with a million loops, malformed programs,
  and odd values for each option.
