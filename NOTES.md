# Notes

## Rules that must always hold
1. The chosen tests reach every checkpoint that the full suite reaches.
2. A required test always stays.
3. Each pick is the one that plain sequential greedy selection would make, with ratios compared
   exactly. With `--max-seconds`, that's among the tests within the limit, while any adds something,
   and then among those within the raised limit.
4. The output is the same at any thread count, whether it's a list or a timetable.
5. No test stays without need. Unless it's required, it reaches a checkpoint that no other chosen
   test does, and its reason names one.
6. No list is ever made from a part of the input. A suite is refused whole if it has a mistake, has
   a zero byte anywhere, stops in the middle of a line, or has no tests.
7. A test over `--max-seconds` is picked only if it reaches a checkpoint that no required test does,
   nor any test within the limit. And it's picked only if some checkpoint can't be reached by any
   required test or any shorter test. A limit that no test exceeds changes nothing.
8. In a timetable, no machine runs two tests at once, or runs past the night's end.
9. Each required test runs once every night, and each other test in the list on exactly one night.
   So the nights together reach every checkpoint.
10. Each night's numbers are true.

## Other rules

### Reading
- A `#` starts a comment only ahead of a line's first field, so a name can't begin with one.
- A name has only letters, marks, numbers, punctuation and symbols, as Unicode has them. So a
  no-break space, a zero-width space or a joiner in one is a mistake.
- A duration may have an exponent, as in `2.5e-3`. One that's finer than a nanosecond is refused,
  because rounding it could change a pick. That includes a float that's printed in full, such as
  0.30000000000000004.
- "9.2e9" is rounded wherever it appears. The most seconds that a test, `--night` or `--max-seconds`
  can have is 9223372036.854775807.
- A checkpoint that's repeated on a line counts once.
- A byte order mark is skipped at the start of the input, but not where files have been joined.
- A CR with no LF after it is a mistake, even in a comment.
- A file has changed if its size or its modification time has. Renaming another file over it does
  no harm, and the list is the old one's. Standard input is checked only after a plain `< FILE`,
  with none of it read yet.

### Which message is given
- A run reports just one reason for refusing, which is the first of these that applies:
  1. The suite's first mistake, with its line number. A last line with no ending is reported as cut
     short whatever it holds, even if that's a comment, only blanks or a CR at its end. On any other
     line, a forbidden character in a name comes ahead of an empty duration, and a comment's lone CR
     ahead of its zero byte.
  2. That the suite has no tests, if it has no bytes, only a byte order mark, or only comments and
     blank lines.
  3. The first test in the list that doesn't fit in a night, with the time when it would end. For
     that time, every required test is placed, even one that doesn't fit.
  4. That the timetable would take more than 365 nights.
- A name with only blanks after it has no duration, and not an empty one, however many are tabs.
- A value of `--night` or `--max-seconds` that's too large, too fine or not a number gets one
  message, which gives both the most seconds and the most decimal places.

### Picking
- Required tests count before the picking starts, so a checkpoint that one reaches is never new.
- A test of 0 seconds beats every test that takes time, as long as it adds a checkpoint. All such
  tests tie.
- A test may reach no checkpoints, and then stays only if it's required. A suite whose tests all
  reach none is valid, and may get an empty list.
- Of two picks that take the same time, the later one has its turn in the final pass first.
- The final pass takes the picks from before and after `--max-seconds` was raised together, so it
  removes a short one that a long one has made redundant.

### Timetables
- To place a test is to start it on the machine that's free first, the lowest-numbered on a tie, as
  soon as that's free. It fits if it ends at or before the night's end. Times are exact. A test of 0
  seconds leaves its machine free, so the next test goes to the same one.
- Each night starts with every machine free at 0, and the required tests are placed longest first.
  If the picks that wait then all fit longest first, or none waits, that's the last night. Otherwise
  they're tried in the list's order, and each that doesn't fit waits for the next night. If they all
  fit, that's the last night too, and it keeps that order. In "longest first", equal tests keep the
  list's order.
- An empty list gets one night, which ends at 0.

### Printing
- The list has the picks in the order of picking.
- In a timetable, a reason speaks of the whole list, and not of its night.
- Seconds are printed with no exponent and no trailing zeros.
- The summary, a night's line and the line about tests over `--max-seconds` say "seconds" even for
  1, and put commas only in counts.
