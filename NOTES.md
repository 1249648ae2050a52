# Notes

## Open questions
None.

## Rules that must always hold
1. The chosen tests reach every checkpoint that the full suite reaches.
2. A required test always stays.
3. Each pick is the one that plain sequential greedy selection would make, with ratios compared
   exactly.
4. The output is the same at any thread count.
5. No test stays without need. Unless it's required, it reaches a checkpoint that no other chosen
   test does, and its reason names one.
6. A suite with a mistake in it is refused whole. No list is ever made from a part of the input.
7. No list is ever made from an input that stops in the middle of a line, or that has no tests.

## Other rules
- The test that comes first in the input wins a tie.
- Required tests count before the picking starts, so a checkpoint that one reaches is never new.
- A duration may be 0. Such a test beats every test that takes time, as long as it adds a
  checkpoint. All such tests tie.
- If either of two tests could be removed, but not both, the longer one goes, or the one that was
  picked later if they take the same time.
- Selection stays lazy, though that takes up to a minute and a half on the slow suites in README.md.
- Required tests are listed in the input's order, and the picks in the order of picking.
- Only the first mistake in a suite is reported, with its line number.
- A test may reach no checkpoints, and then stays only if it's required. A suite whose tests
  all reach none is valid, and may get an empty list.
- An input with no bytes, only a byte order mark, or only comments and blank lines is refused as
  having no tests. Any other mistake, including a last line with no ending, is reported instead.
- A checkpoint that's repeated on a line counts once.
- A `#` starts a comment only ahead of a line's first field, so a name can't begin with one.
- A duration may have an exponent, as in `2.5e-3`. It's printed without one, and without trailing
  zeros.
- A duration that's finer than a nanosecond is refused, because rounding it could change a pick.
  That includes a float that's printed in full, such as 0.30000000000000004.
- A name has only letters, marks, numbers, punctuation and symbols, as Unicode has them. So a
  no-break space, a zero-width space or a joiner in one is a mistake.
- A last line with no ending is reported as cut short, whatever it holds, even if that's a comment,
  only blanks or a CR at its end. That replaces any other mistake on the line, but not an
  earlier one.
- A suite needs no closing line, so a cut just after a line's ending goes unnoticed.
- A byte order mark is skipped at the start of the input, but not where files have been joined.
- A CR with no LF after it is a mistake, even in a comment.
- A file whose size or modification time changes while it's being read is refused, as unreadable
  input is. Renaming another file over it does no harm, and the list is the old one's. Standard
  input is checked only after a plain `< FILE`, with none of it read yet.
