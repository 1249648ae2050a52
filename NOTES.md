# Notes

## Open questions
SPEC.md leaves these open. Each has the answer that the program gives today.

- **Which test wins a tie?** The one that comes first in the input.
- **Do required tests count before the picking starts?** Yes. They run anyway, so a checkpoint that
  one of them reaches is never new.
- **Is a duration of 0 allowed?** Yes, since a coarse timer gives it. Such a test beats every test
  that takes time, as long as it adds a checkpoint. All such tests tie.
- **If either of two tests could be removed, but not both, which goes?** The longer one, or the one
  that was picked later if they take the same time.
- **How fine is a duration?** A nanosecond. A finer one is refused, because rounding it could
  change a pick. That includes a float that's printed in full, such as 0.30000000000000004.
- **Must selection take seconds on every suite?** It takes up to a minute and a half on the slow
  suites in README.md, where nearly all the time goes on refreshing scores. An index from each
  checkpoint to its tests would avoid that, but takes more memory, and isn't the lazy selection that
  SPEC.md asks for.

## Rules that must always hold
1. The chosen tests reach every checkpoint that the full suite reaches.
2. A required test always stays.
3. Each pick is the one that plain sequential greedy selection would make, with ratios compared
   exactly.
4. The output is the same at any thread count.
5. No test stays without need. Unless it's required, it reaches a checkpoint that no other chosen
   test does, and its reason names one.
6. A suite with a mistake in it is refused whole. No list is ever made from a part of the input.
7. No list is ever made from an input that stops in the middle of a line, or that has no tests.

## Other rules
- Required tests are listed in the input's order, and the picks in the order of picking.
- Only the first mistake in a suite is reported, with its line number.
- A test may reach no checkpoints, and then stays only if it's required. A suite whose tests
  all reach none is valid, and may get an empty list.
- An input with no bytes, only a byte order mark, or only comments and blank lines is refused as
  having no tests. Any other mistake, including a last line with no ending, is reported instead.
- A checkpoint that's repeated on a line counts once.
- A `#` starts a comment only ahead of a line's first field, so a name can't begin with one.
- A duration may have an exponent, as in `2.5e-3`. It's printed without one, and without trailing
  zeros.
- A name has only letters, marks, numbers, punctuation and symbols, as Unicode has them. So a
  no-break space, a zero-width space or a joiner in one is a mistake.
- A last line with no ending is reported as cut short, whatever it holds, even if that's a comment,
  only blanks or a CR at its end. That replaces any other mistake on the line, but not an
  earlier one.
- A suite needs no closing line, so a cut just after a line's ending goes unnoticed.
- A byte order mark is skipped at the start of the input, but not where files have been joined.
- A CR with no LF after it is a mistake, even in a comment.
- A file whose size or modification time changes while it's being read is refused, as unreadable
  input is. Renaming another file over it does no harm, and the list is the old one's. Standard
  input is checked only after a plain `< FILE`, with none of it read yet.
