# nightly
`nightly` is for a group that has more regression tests than it can run in a night. It picks a cheap
subset of the tests that covers all that the full suite does, and says why each one stays. On
200,000 tests, that usually takes a few seconds or less.

Coverage is counted in checkpoints. A *checkpoint* is anything that you want some test to exercise,
such as a branch of the code or a state of a design, and you give each one a number. A test
*reaches* the checkpoints that it exercises. You tell `nightly` how long each test takes, which
checkpoints it reaches, and whether it's *required*, which means that it has to stay. `nightly` runs
no tests itself.

It starts with the required tests. Then it repeatedly picks the test that adds the most new
checkpoints per second, and the earlier test in the input wins a tie. This is called greedy
selection. Once every checkpoint is reached, a final pass goes through the picks, longest first, and
removes those that the others have made redundant.

## Running it
Build it, and run it on the sample, from the top of this project:

    $ stet build -o tmp/nightly
    $ cat sample.txt
    # name  seconds  checkpoints
    boot    30       required 1 2
    smoke   0.5      2 3 4
    alu     4        3 5 6
    cache   6        4 7 8 900
    soak    3600     1 2 3 4 5 6 7 8 900
    $ tmp/nightly sample.txt
    boot	30	required
    alu	4	pick 2 added 2; only it reaches checkpoint 3 and 2 more
    cache	6	pick 3 added 3; only it reaches checkpoint 4 and 3 more
    nightly: kept 3 of 5 tests, 40 of 3640.5 seconds, reaching 9 checkpoints; removed 1 redundant pick

This is the *list*. It has a line for each test that stays, with its name, its seconds and its
reason, and tabs between them. The last line is a summary, which goes to standard error.

`pick 2 added 2` means that `alu` was the second pick, and reached 2 new checkpoints then. The rest
of its reason names the lowest checkpoint that no other test in the list reaches, and counts the
others. `smoke` was pick 1, but it was removed, since the other three reach all that it does.

### Options
The command is `nightly [OPTIONS] [FILE]`. With no file, or with `-`, it reads standard input.

| Option | What it does | Default |
|-|-|-|
| `-j N`, `--threads N` | It uses at most N threads. The answer is the same for any N. | One for each core |
| `--max-seconds SECONDS` | It passes over longer tests, unless they're required or a checkpoint needs them. | No limit |
| `--machines M` | It shares the list among M machines, and prints that timetable in place of the list. | 1 |
| `--night SECONDS` | It spreads the list over nights of this length, and prints that timetable in place of the list. | One night, of any length |
| `-h`, `--help` | It prints a summary of the options. | |

SECONDS is above 0, and is written as a test's seconds are.

### The input
The input has a line for each test, `NAME SECONDS [required] CHECKPOINT...`, with spaces or tabs
between the fields. Blank lines, and lines that begin with `#`, are skipped. A suite with a mistake
in it gets no list.
- There has to be at least one test.
- A name is printable UTF-8 with no spaces, and no two tests may share one.
- Seconds are a decimal number, which may be 0.
- Checkpoints are whole numbers, in any order. They needn't be close together.
- Every line ends in LF or CR LF, the last one too. Otherwise the input may have been cut short, and
  is refused.
- A zero byte is a mistake, even in a comment, since a crash can leave zeros where tests were.
- Two or more tabs between a name and the next field are an empty duration, which is a mistake, even
  with spaces among them. To line durations up, use one tab or spaces.

NOTES.md has the finer rules, for the input and for all that follows.

### Exit codes
| Code | What it means |
|-|-|
| 0 | The whole list or timetable was printed. |
| 1 | The suite has a mistake, was cut short or has no tests. |
| 2 | An option is wrong, the input couldn't be read, or the file changed while it was being read. |
| 3 | The list or the timetable couldn't be written. |
| 4 | The tests don't fit in a timetable. |
| 141 | The output's reader went away. |

## Passing over long tests
`--max-seconds SECONDS` passes over the tests that take longer than that. A test of exactly that
length is within the limit. A test that's passed over takes no pick number, and isn't a removed
pick, but the summary's totals still count it.

    $ printf 'soak 12 1 2 3 4 5\nalu 5 1 2\ncache 8 3 4 5\n' | tmp/nightly --max-seconds 10
    alu	5	pick 1 added 2; only it reaches checkpoint 1 and 1 more
    cache	8	pick 2 added 3; only it reaches checkpoint 3 and 2 more
    nightly: kept 2 of 3 tests, 13 of 25 seconds, reaching 5 checkpoints; removed 0 redundant picks

Without the limit, `soak` alone would stay.

**The limit never costs a required test or a checkpoint,** so the list can still have a longer test.
A required one always stays. And if checkpoints are still unreached once no test within the limit
adds anything, the limit is raised, once, to the least length at which the tests within it reach
them all. Picking and its numbering go on among those tests, and longer ones are still passed over.
A required test's length doesn't raise the limit.

A long test's row looks like any other. But if the list has a test over the limit that you gave, a
line on standard error says so, straight after the summary. The exit code is still 0.

    $ printf 'boot 30 required 1\nalu 5 2\nsoak 99 3\n' | tmp/nightly --max-seconds 10 > list.tsv
    nightly: kept 3 of 3 tests, 134 of 134 seconds, reaching 3 checkpoints; removed 0 redundant picks
    nightly: over --max-seconds: 1 required test and 1 pick; the longest takes 99 seconds

That line leaves out removed picks, and a run that fails has no such line.

## Timetables
Even the list may be too much for one machine in one night. A *timetable* says on which night, on
which machine and at what time to run each of the list's tests. You get one, in place of the list,
if you give `--machines`, `--night` or both. Each machine runs one test at a time.

The required tests run every night, and each pick on one night, the most valuable soonest. The
timetable stops as soon as no pick waits. NOTES.md says just how they're placed.

    $ tmp/nightly --night 36 sample.txt > timetable.tsv
    nightly: kept 3 of 5 tests, 40 of 3640.5 seconds, reaching 9 checkpoints; removed 1 redundant pick
    nightly: night 1: 2 tests, ends at 34 seconds, reaches 5 checkpoints, 4 still unreached
    nightly: night 2: 2 tests, ends at 36 seconds, reaches 6 checkpoints, 0 still unreached
    $ cat timetable.tsv
    1	1	0	boot	30	required
    1	1	30	alu	4	pick 2 added 2; only it reaches checkpoint 3 and 2 more
    2	1	0	boot	30	required
    2	1	30	cache	6	pick 3 added 3; only it reaches checkpoint 4 and 3 more

A row has a test's night, its machine and its start in seconds, and then the list's three fields.
Rows go by night, then machine, then the order of running. A night's line counts the checkpoints
that its tests reach, and those that neither it nor an earlier night does.

**To get one machine's tests for one night,** here machine 1's for night 2, in the order to run
them:

    $ awk -F '\t' '$1 == 2 && $2 == 1 { print $4 }' timetable.tsv
    boot
    cache

There's no timetable if the required tests don't fit in a night, if a pick doesn't fit straight
after them, or if it would take more than 365 nights. Nothing is printed on standard output then.

With `--max-seconds`, the timetable is planned from the limited list, and the line about long tests
counts each once, however many nights it runs. `--night` doesn't set that limit by itself.

## Limits
**Sizes**
- Seconds go from 0 to 9.2e9, with up to 9 decimal places. Checkpoints go from 0 to 2^64 - 1.
- A timetable has from 1 to 1,000,000 machines, and takes at most 365 nights.

**The answer**
- Greedy selection finds a cheap subset, which may not be the cheapest.
- With `--max-seconds`, the list can still have a longer test, and it may take longer in total than
  it would with no limit.
- The way that tests are placed can fail to find a timetable where another way would fit them.

**Damage to the input that goes unnoticed**
- Input that's cut just after a line's ending can't be told from a smaller suite, and gets that
  suite's list. So check that whatever wrote it finished. In a pipeline, use `set -o pipefail`.
- An empty duration between spaces can't be seen, so the first checkpoint is taken for the seconds.
- An empty name cell can't be told from an indented line, so `<TAB>4<TAB>3<TAB>5` is a test named
  "4".
- If a file ends in a comment with no line ending, joining another to it hides that one's first
  line.

**Reading and writing**
- If a read of a file stalls for about 30 seconds, the run exits with 2, and prints no list.
- If the output's reader goes away before it's all written, as `head` may, the exit code is 141.

**Time**
- Equally long tests can take minutes. "Speed" has a table for 200,000 of them that each reach 2,000
  checkpoints, and they can be slower than it says. Such a suite took 234 s with its checkpoints
  drawn from 200 million, and 145 s and 10.7 GB with them drawn from 9 million that are numbered by
  hashes.

## Speed
These are whole runs on 200,000 tests, with the file already in the system's cache, on a shared Xeon
with four cores and AVX-512. Each is the best of a few runs, and a busy moment adds up to half. To
make the first suite, run `python3 test/suites.py modules 200000 2000`.

| Checkpoints in a typical test | Input | 1 thread | 4 threads | Memory |
|-|-|-|-|-|
| 2,000, rising within each module (`modules`) | 2.5 GB | 1.8 s | 0.56 s | 0.21 GB |
| The same in no order (`shuffled`) | 2.5 GB | 1.9 s | 0.60 s | 0.21 GB |
| 1,000, in runs (`clustered`) | 1.2 GB | 1.1 s | 0.39 s | 0.19 GB |
| 300, at random (`scattered`) | 0.4 GB | 1.8 s | 0.67 s | 0.48 GB |
| 300, numbered by 64-bit hashes (`hashed`) | 1.3 GB | 13 s | 4.3 s | 1.6 GB |

With only AVX2, the first two take about 3.1 s and 1.0 s. A pipe has to be read in order, so the
first takes about 2 s through one, even on four threads.

A timetable adds a few tenths of a second at most, besides the time to write it. The longest, with
nearly 200,000 required tests on each of 365 nights, has 73 million rows and takes 2 s into a pipe.

`--max-seconds` makes little difference to the times. If most tests are over it, finding how far to
raise it adds a tenth to a quarter.

Numbering related checkpoints together saves time and memory, and numbers of up to 7 digits are read
fastest. A test takes a byte for each 8 neighboring checkpoints that it reaches any of, and 13 more
for each 512. What an earlier required test reaches mostly isn't stored at all.

Selection is lazy: it only counts a test's new checkpoints again when that test might be the next
pick. That's little help if each pick lowers many scores that are close together. These suites have
200,000 tests that all take the same time, and each reaches 2,000 checkpoints at random. "Limits"
has two slower ones.

| Checkpoints to draw from | Input | 4 threads | Memory |
|-|-|-|-|
| 1 million | 2.8 GB | 13 s | 2.5 GB |
| 9 million | 3.2 GB | 29 s | 2.8 GB |
| 50 million | 3.5 GB | 89 s | 6.8 GB |

## What's proved, checked and tested
What's *proved* holds for every input, and `stet prove --thorough` checks the proofs. What's only
*tested* has been tried on many inputs, by `stet test --thorough --scripts`.

The proofs start from the tests as they were read, and end at the list or timetable that's ready to
print. Printing is only tested, and so is most of reading. The proofs are about runs that finish.
They take the library's claims as given, and that a parallel loop gives a plain loop's result.
src/rules.stet states the rules for a list, and src/timetable.stet those for a timetable.

**Proved of a list:**
- It reaches every checkpoint that any test's line lists. It has every required test, in the input's
  order, and no test twice.
- Each pick is the one that plain sequential greedy selection would make, with ratios compared
  exactly and the earlier test winning a tie. Picking goes on until no test adds anything.
- With `--max-seconds`, the tests within the limit are picked first. A longer test is picked only if
  it reaches a checkpoint that none of those does, nor any required test. A limit that no test
  exceeds changes nothing.
- The limit is raised to just the least length that reaches everything. So a pick is over the limit
  only if some checkpoint can't be reached by any required test or any shorter test. That checkpoint
  needn't be one of its own.
- The final pass goes through the picks longest first, and removes one just when the tests that are
  left reach all that it does. Each pick that stays reaches a checkpoint that no other test in the
  list does.
- Each reason's numbers are true, and so are the summary's counts of checkpoints and removed picks.
- The same tests, in the same order and with the same limit, get the same list on any number of
  threads.
- No list or timetable is made if reading reported a mistake, or found no test.
- A line with no ending is never taken for a test. That the whole suite is then refused is only
  tested.

**Proved of a timetable:**
- It has the list's tests. Each required test runs once every night, and each pick once in all.
- No machine runs two tests at once, each test gets its whole duration, and none ends after the
  night does. It uses no more machines than there are. That the night's length and the number of
  machines are the ones that you gave is only tested.
- It takes from 1 to 365 nights, and the last of several nights always runs a pick.
- Each night's counts of checkpoints, reached and still unreached, are true, and none is unreached
  after the last night.
- With no limit on a night, there's always a timetable, of one night. With a limit, it's only tested
  that you get one whenever its rules say so.

**Checked on every run:** the program panics, before it prints anything, if either of these fails.
- To save memory, a test is stored without the checkpoints that required tests are already known to
  reach. It's checked that a required test does reach each of those. The proofs above rest on this
  check.
- The list reaches every stored checkpoint, and each pick that stays has one of its own. Both are
  proved too, without the check.

**Only tested:**
- Every line of the input is read once, in order, though a file or a pipe is cut into pieces for the
  threads. Tests vary the threads' turns, and the scripts in test/ compare the built program with a
  reference in Python, on 1 to 16 threads, and on 200,000 tests with 1 to 7.
- A line's name, its seconds, the word `required` and the start of its checkpoints are read rightly,
  and each name stays with its test.
- A valid suite is accepted, one with a mistake is refused, and the first mistake is the one
  reported. Tests cut a small suite at every byte, and a script cuts one of 200,000 tests, and
  passes it by name, by a redirect and by a pipe. Tests also put zeros at every byte of a suite.
- The options' values are read rightly. test/max_seconds.py compares a limited list for 200,000
  tests with the reference, on 1 to 7 threads.
- A file that changes while it's being read is refused.
- What's printed says what was chosen. That covers each row's name, seconds and reason, that the
  whole list is written, the summary with its totals of seconds, the line about tests over the limit
  with its counts, and the exit codes. The whole list and that line are compared with a plain
  version in src/model.tests, which shares nothing with src/rules.stet.
- A timetable is the one that this page and NOTES.md describe. That covers which machine and night
  each test gets, when there's none and which test is named then, the rows and their order, and each
  night's count of tests and its end. These are compared with the plain version, and
  test/timetable.py compares timetables of 200,000 tests with a reference, on 1 and 4 threads.
- A run finishes with no panic, and takes seconds on 200,000 small tests. Some suites take longer,
  as "Limits" says.

## Where things are
| File in src/ | What it has |
|-|-|
| input.stet, ranges.stet, pool.stet | Reading the input in pieces, on all cores |
| batch.stet, line.stet, names.stet | Parsing a piece's lines, and keeping their names |
| seconds.stet | Reading and printing seconds, and how far they go |
| scan.stet, bundles.stet, marks.stet | The fast way from a line's digits to its bitmap |
| packed.stet, squeeze.stet, row.stet | A test's bitmap without its zero bytes, 64 bytes at a time |
| bitmap.stet, words.stet, numbering.stet | Whole bitmaps, and checkpoints of any size |
| draft.stet, suite.stet | Joining the pieces, and the suite that selection works on |
| score.stet, tier.stet | The exact order of scores, and a rough one |
| greedy.stet, progress.stet, contenders.stet | Lazy greedy selection, its picks so far, and its heap |
| max_seconds.stet | The limit from `--max-seconds`, and raising it |
| redundant.stet | The final pass |
| plan.stet | The reasons and checks |
| machines.stet, timetable.stet, coverage.stet | Placing a test, planning the nights, and what each reaches |
| report.stet, main.stet | The text that's printed, and the command |
| rules.stet, digits.stet, bits.stet | The rules, and the other words that claims use |
| proofs/ | Each module's lemmas |
| main.tests, main_*.tests, command.tests | Tests of the whole command, by subject, and their helpers |
| model.tests | The plain version that tests compare the program with |
| generators.tests, samples.tests | Random suites, and building the program's own from them |

Each other .tests file tests the module of its name. The scripts in test/ try the built program, and
those in Python share program.py to start it, suites.py to make suites, and reference.py for
answers.

A test's place is its `test_index` in the input, its `pick_index` among the picks, and its
`list_index` in the list. A `position` is always a bit in a bitmap, and stands for a checkpoint.
