# Reviews
Points 1 and 2 of the first two reviews have since been settled, as README.md describes.

## 2027-01-07, at 0f53585
**No bug found.**

### For the owner to decide
The program does what NOTES.md says in each of these, but they could hurt. The worst is first.

1. **`--max-seconds` can bring in a longer test, and cost a timetable that worked without it.**

       quick 10 1 2
       a     11 1 3 4
       b     11 2 5 6
       soak  21 3 4 5 6

   `--night 20` runs `a` and `b`, on two nights. Add `--max-seconds 10`, and it exits with 4:
   `"soak" does not fit in a night`. The list is then `quick` and `soak`, 31 seconds in place of 22,
   though no checkpoint needs `soak` itself. That's the loss that the option was meant to prevent.
   When a test over the limit has to stay, should a shorter one go ahead of a longer one?
2. **Nothing says that the limit was exceeded** (the open question in NOTES.md). On the suite from
   `python3 test/suites.py modules 200000 2000`, `--max-seconds 600` keeps 337 picks and 135 required
   tests that are over it, and exits with 0. The longest pick takes 10,588 seconds, as it does with
   no limit. Should the summary count them?
3. **The two slow cases in README.md's "Speed" multiply.** Take its 200,000 equally long tests that
   each reach 2,000 of 9 million checkpoints, and number those by 64-bit hashes (7.7 GB). On four
   cores that took 128 s and 10.7 GB, against 20 s and 2.8 GB with plain numbers. That's past the
   minute and a half that was accepted. With varied durations it took 42 s, and `modules` with hashes
   took 20 s and 7.7 GB. Is that acceptable too?
4. **"Does not fit" doesn't mean that no timetable could work.** With `--machines 2 --night 6`,
   required tests of 3, 3, 2, 2 and 2 seconds exit with 4, though 3 + 3 and 2 + 2 + 2 would fit. So do
   two required tests of 1 second and a pick of 10, with `--machines 2 --night 10`. The timetable's
   ticket asked for this placing.
5. **Some damaged input is still a valid suite,** and gets a list and exit code 0. That's so for a
   file of 200,000 tests that's cut after line 100,000, which has already been accepted. It's also so
   where a file that ends in `# end`, with no line ending, is joined to one that starts with
   `boot 30 required 2`: `boot` becomes part of the comment, and is lost.

### What was tried
- About 51,000 random suites, each as a file and through a pipe, on 1 to 8 threads, against a new
  model written from NOTES.md. Every list, timetable, summary, refusal and exit code matched. They
  mixed the options, ties, durations from 0 to 9.2e9, checkpoints around 10^7, 2^24, 2^32 and 2^64,
  repeats, leading zeros, tabs, CR LF, byte order marks, and lines and comments of megabytes.
- Odd durations, checkpoints, names and option values, 365 and 366 nights, and a million machines.
- A link, a named pipe, a redirect that was partly read, a suite twice over, the program piped into
  itself, and a full or closed output. Also a file that was cut, added to, written over, replaced or
  removed during the run.
- 200,000 tests that are identical, nested, overlapping, all needed or all of 0 seconds.
  Also 5 million tests, and one line of 50 million checkpoints. Each of those took 5 s at most.

## 2027-01-07, at b968081
**No bug found.** This review looked where the one above didn't, and its five points are still open.

### For the owner to decide
Neither README.md nor NOTES.md rules these out, but they could hurt. The worst is first.

1. **A test with an empty duration loses a checkpoint, with no warning.** A table that's exported
   with tabs could have one, for a new test that hasn't been timed yet:

       printf 'alu\t\t3\t5\t6\ncache\t6\t5\t6\n' | tmp/main

   It exits with 0. `alu` is taken to last 3 seconds, so checkpoint 3 is gone and `cache` is dropped.
   A name that ends in a space and a number slips likewise: `alu 7 3600 1 2` is a test of 7 seconds
   that reaches checkpoint 3600. The second can't be seen. Should two tabs after a name be refused?
2. **A comment can hide a damaged stretch of the file.** A crash can leave a block of zero bytes.
   Write `# test N` and `tN 5 required N` on two lines, for N from 0 to 999, and zero the 4,096 bytes
   from offset 12,288. That starts in a comment, so it exits with 0 and says `kept 868 of 868 tests`.
   132 required tests are lost. Zeros that start in a test's line are refused. Should a zero byte in
   a comment be a mistake, as a lone CR is?
3. **The slow suites go on getting slower past the end of README.md's table.** Each of these has
   200,000 tests with about 2,000 checkpoints each, and is under 4 GB. The last column is a short C
   program that keeps every gain up to date through an index from checkpoints to tests.

   | Checkpoints | Seconds for a test | 4 threads | Index, 1 thread |
   |-|-|-|-|
   | At random from 50 million (the table's 89 s) | 60 | 59 s | not run |
   | At random from 200 million | 60 | 196 s and 229 s | 49 s |
   | The same | 60 to 64 | 134 s | 42 s |
   | The same | 60 to 659 | 52 s | 45 s |
   | Each pair of 64 random settings, of 256 values each | 60 | 146 s | 43 s |

   The two programs printed the same lists. It isn't counted as a bug, since you chose to keep lazy
   selection and the index isn't quick either. But the worst is over three times the slowest suite
   that you accepted, and the durations needn't be quite equal. Is that acceptable too?
4. **One stalled read ends the run.** If a read of the suite's file takes over about 30 seconds, as
   it might on a network disk, it exits with 2 and says only `it's busy`. With `strace` holding up a
   read, 28 s got the list and 35 s didn't. A pipe that paused for 70 s was waited for. Should a file
   be too?

### What was tried
- Each shape in test/suites.py, at 6,000 tests, as a file and through a pipe, against
  test/reference.py: under valgrind, which has no AVX-512, and with `STET_CORES` at 64, 256 and 1,000.
- Input from `<(…)`, /dev/stdin, a removed file, a socket, a terminal, tmpfs, and a file that's only
  partly in the system's cache. Odd paths, other spellings of the options, and closed or nonblocking
  standard streams. A writer that sends a line at a time, and a writer or reader that pauses.
- 14 signals in the middle of reading, and 4 in the middle of writing. A connection that's reset, a
  terminal that hangs up, a limit on the output's size, and errors injected into reads, writes and
  the starting of threads. No run exited with 0 unless it had printed the whole, right list.
- 200,000 tests with checkpoints that are multiples of 2^16, 2^32 or 2^48, in sliding windows, in
  pairs of settings, or very unevenly shared. A timetable of 365 nights on 199,636 machines.
