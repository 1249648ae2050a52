# Reviews

## 2027-01-07, at 0f53585
**No bug found.**

### For the owner to decide
The program does what NOTES.md says in each of these, but they could hurt. The worst is first.

1. **`--max-seconds` can bring in a longer test, and cost a timetable that worked without it.**

       quick 10 1 2
       a     11 1 3 4
       b     11 2 5 6
       soak  21 3 4 5 6

   `--night 20` runs `a` and `b`, on two nights. Add `--max-seconds 10`, and it exits with 4:
   `"soak" does not fit in a night`. The list is then `quick` and `soak`, 31 seconds in place of 22,
   though no checkpoint needs `soak` itself. That's the loss that the option was meant to prevent.
   When a test over the limit has to stay, should a shorter one go ahead of a longer one?
2. **Nothing says that the limit was exceeded** (the open question in NOTES.md). On the suite from
   `python3 test/suites.py modules 200000 2000`, `--max-seconds 600` keeps 337 picks and 135 required
   tests that are over it, and exits with 0. The longest pick takes 10,588 seconds, as it does with
   no limit. Should the summary count them?
3. **The two slow cases in README.md's "Speed" multiply.** Take its 200,000 equally long tests that
   each reach 2,000 of 9 million checkpoints, and number those by 64-bit hashes (7.7 GB). On four
   cores that took 128 s and 10.7 GB, against 20 s and 2.8 GB with plain numbers. That's past the
   minute and a half that was accepted. With varied durations it took 42 s, and `modules` with hashes
   took 20 s and 7.7 GB. Is that acceptable too?
4. **"Does not fit" doesn't mean that no timetable could work.** With `--machines 2 --night 6`,
   required tests of 3, 3, 2, 2 and 2 seconds exit with 4, though 3 + 3 and 2 + 2 + 2 would fit. So do
   two required tests of 1 second and a pick of 10, with `--machines 2 --night 10`. The timetable's
   ticket asked for this placing.
5. **Some damaged input is still a valid suite,** and gets a list and exit code 0. That's so for a
   file of 200,000 tests that's cut after line 100,000, which has already been accepted. It's also so
   where a file that ends in `# end`, with no line ending, is joined to one that starts with
   `boot 30 required 2`: `boot` becomes part of the comment, and is lost.

### What was tried
- About 51,000 random suites, each as a file and through a pipe, on 1 to 8 threads, against a new
  model written from NOTES.md. Every list, timetable, summary, refusal and exit code matched. They
  mixed the options, ties, durations from 0 to 9.2e9, checkpoints around 10^7, 2^24, 2^32 and 2^64,
  repeats, leading zeros, tabs, CR LF, byte order marks, and lines and comments of megabytes.
- Odd durations, checkpoints, names and option values, 365 and 366 nights, and a million machines.
- A link, a named pipe, a redirect that was partly read, a suite twice over, the program piped into
  itself, and a full or closed output. Also a file that was cut, added to, written over, replaced or
  removed during the run.
- 200,000 tests that are identical, nested, overlapping, all needed or all of 0 seconds.
  Also 5 million tests, and one line of 50 million checkpoints. Each of those took 5 s at most.
