# Notes

## Open questions
None.

## Rules that must always hold
1. The chosen tests reach every checkpoint that the full suite reaches.
2. A required test always stays.
3. Each pick is the one that plain sequential greedy selection would make, with ratios compared
   exactly. With `--max-seconds`, that's among the tests within the limit, while any adds something,
   and then among those within the raised limit.
4. The output is the same at any thread count, whether it's a list or a timetable.
5. No test stays without need. Unless it's required, it reaches a checkpoint that no other chosen
   test does, and its reason names one.
6. A suite with a mistake in it is refused whole. No list is ever made from a part of the input.
7. No list is ever made from an input that stops in the middle of a line, or that has no tests.
8. In a timetable, no machine runs two tests at once, or runs past the night's end.
9. Each required test runs once every night, and each other test in the list on exactly one night.
   So the nights together reach every checkpoint.
10. Each night's numbers are true.
11. A test over `--max-seconds` is picked only if it reaches a checkpoint that no required test does,
    nor any test within the limit. And it's picked only if some checkpoint can't be reached by any
    required test or any shorter test. A limit that no test exceeds changes nothing.
12. A suite with a zero byte anywhere is refused.

## Other rules
- The test that comes first in the input wins a tie.
- Required tests count before the picking starts, so a checkpoint that one reaches is never new.
- A duration may be 0. Such a test beats every test that takes time, as long as it adds a
  checkpoint. All such tests tie.
- If either of two tests could be removed, but not both, the longer one goes, or the one that was
  picked later if they take the same time.
- The final pass takes the picks from before and after `--max-seconds` was raised together, so it
  removes a short one that a long one has made redundant.
- Selection stays lazy, though that takes up to a minute and a half on the slow suites in README.md.
- Required tests are listed in the input's order, and the picks in the order of picking.
- Only the first mistake in a suite is reported, with its line number.
- A test may reach no checkpoints, and then stays only if it's required. A suite whose tests
  all reach none is valid, and may get an empty list.
- An input with no bytes, only a byte order mark, or only comments and blank lines is refused as
  having no tests. Any other mistake, including a last line with no ending, is reported instead.
- A checkpoint that's repeated on a line counts once.
- A `#` starts a comment only ahead of a line's first field, so a name can't begin with one.
- A duration may have an exponent, as in `2.5e-3`. It's printed without one, and without trailing
  zeros.
- A duration that's finer than a nanosecond is refused, because rounding it could change a pick.
  That includes a float that's printed in full, such as 0.30000000000000004.
- A value of `--night` or `--max-seconds` that's too large, too fine or not a number gets one message,
  which gives both limits. "9.2e9" is rounded there, as for a test: the most is 9223372036.854775807.
- A name has only letters, marks, numbers, punctuation and symbols, as Unicode has them. So a
  no-break space, a zero-width space or a joiner in one is a mistake.
- A forbidden character in a name is reported ahead of an empty duration. A name with only blanks
  after it has no duration, however many of them are tabs.
- A last line with no ending is reported as cut short, whatever it holds, even if that's a comment,
  only blanks or a CR at its end. That replaces any other mistake on the line, but not an
  earlier one.
- A suite needs no closing line, so a cut just after a line's ending goes unnoticed.
- A byte order mark is skipped at the start of the input, but not where files have been joined.
- A CR with no LF after it is a mistake, even in a comment. In a comment, it's reported ahead of a
  zero byte.
- A file whose size or modification time changes while it's being read is refused, as unreadable
  input is. Renaming another file over it does no harm, and the list is the old one's. Standard
  input is checked only after a plain `< FILE`, with none of it read yet.
- A timetable has the list's tests and reasons. A reason speaks of the whole list, not of its night.
- To place a test is to start it on the machine that's free first, the lowest-numbered on a tie, as
  soon as that's free. It fits if it ends at or before the night's end. Times are exact.
- Each night starts with every machine free at 0, and the required tests are placed longest first.
  If the picks that wait then all fit longest first, or none waits, that's the last night. Otherwise
  they're tried in the list's order, and each that doesn't fit waits for the next night. If they all
  fit, that's the last night too, and it keeps that order.
- In "longest first", equal tests keep the list's order.
- A test of 0 seconds leaves its machine free, so the next test goes to the same one.
- There's no timetable if a required test doesn't fit, or a pick wouldn't straight after the required
  tests. The first such test in the list is named, with the time when it would end. For that time,
  every required test is placed, even one that doesn't fit.
- There's no timetable of more than 365 nights. A test that doesn't fit is reported ahead of that,
  and a mistake in the suite ahead of both.
- An empty list gets one night, which ends at 0.
- A night's line says "seconds" even for 1, and puts commas only in counts, as the summary does. So
  does the line about tests over `--max-seconds`.
