# nightly
Picks a cheap subset of a huge regression suite that reaches the same checkpoints.

Required tests go first. Then it repeatedly picks the test that adds the most new checkpoints per
second, and a final pass removes the picks that later ones made redundant. Greedy selection finds a
cheap subset, which may not be the cheapest. NOTES.md says how ties are settled.

## Running it
`stet build -o tmp/nightly` builds it.

    $ cat sample.txt
    # name  seconds  checkpoints
    boot    30       required 1 2
    smoke   0.5      2 3 4
    alu     4        3 5 6
    cache   6        4 7 8 900
    soak    3600     1 2 3 4 5 6 7 8 900
    $ tmp/nightly sample.txt
    boot	30	required
    alu	4	pick 2 added 2; only it reaches checkpoint 3 and 2 more
    cache	6	pick 3 added 3; only it reaches checkpoint 4 and 3 more
    nightly: kept 3 of 5 tests, 40 of 3640.5 seconds, reaching 9 checkpoints; removed 1 redundant pick

With no file, it reads standard input. It uses every core, or at most N with `--threads N`.

**The input** has a line for each test, `NAME SECONDS [required] CHECKPOINT...`, with spaces or tabs
between the fields. Blank lines, and lines that begin with `#`, are skipped.
- A name is printable UTF-8 with no spaces, and no two tests may share one.
- Seconds go from 0 to 9.2e9, with up to 9 decimal places.
- Checkpoints are whole numbers from 0 to 2^64 - 1, in any order. They needn't be close together.

**The output** has a line for each test that stays: its name, its seconds and its reason, with tabs
between them. `pick 2 added 2` means that it was the second pick, and reached 2 new checkpoints
then. The rest names the lowest checkpoint that no other test in the list reaches, and counts the
others. Above, `smoke` was pick 1, and was removed. The summary goes to standard error.

**The exit code** is 1 for a mistake in the suite, 2 for a wrong option or unreadable input, and 3
if the list couldn't be written.

## Speed
These are whole runs on 200,000 tests, with the file already in the system's cache, on a shared Xeon
with four cores and AVX-512. Each is the best of a few runs, and a busy moment adds up to half. To
make the first suite, run `python3 test/suites.py modules 200000 2000`.

| Checkpoints in a typical test | Input | 1 thread | 4 threads | Memory |
|-|-|-|-|-|
| 2,000, rising within each module (`modules`) | 2.5 GB | 1.8 s | 0.56 s | 0.21 GB |
| The same in no order (`shuffled`) | 2.5 GB | 1.9 s | 0.60 s | 0.21 GB |
| 1,000, in runs (`clustered`) | 1.2 GB | 1.1 s | 0.39 s | 0.19 GB |
| 300, at random (`scattered`) | 0.4 GB | 1.8 s | 0.67 s | 0.48 GB |
| 300, numbered by 64-bit hashes (`hashed`) | 1.3 GB | 13 s | 4.3 s | 1.6 GB |

With only AVX2, the first two take about 3.1 s and 1.0 s. A pipe has to be read in order, so the
first takes about 2 s through one, even on four threads.

Numbering related checkpoints together saves time and memory, and numbers of up to 7 digits are read
fastest. A test takes a byte for each 8 neighboring checkpoints that it reaches any of, and 13 more
for each 512. What an earlier required test reaches mostly isn't stored at all. Laziness is no help
if every pick lowers every score, which makes selection much slower.

## What's proved, checked and tested
**Proved:**
- Two tests' ratios are compared exactly, with no overflow, and the earlier test wins a tie. Any set
  of tests has just one best.
- A score that beats a stale score also beats any lower one that it could be refreshed to, and the
  rough sorting into tiers never puts a better score below a worse one.
- The plan has every test that was read as required.

**Checked on every run,** before anything is printed: the plan reaches every checkpoint that was
stored, and each pick that stays has a checkpoint of its own. The program panics otherwise.

**Only tested:**
- That each pick is the one plain sequential greedy selection would make, that the final pass
  removes the right ones, and that the reasons are true. Generated suites are compared with a plain
  version in src/model.tests.
- That the list is the same at any thread count. The scripts in test/ compare the built program with
  a reference in Python, on 1 to 16 threads, and on 200,000 tests with 1 to 7.
- That the check of coverage can't pass a plan with a gap, and the adding and counting of bitmaps
  that it rests on. These are the five claims marked `tested`, in bitmap.stet and plan.stet.
- That a checkpoint is left out of a test only if a required test reaches it. The check of coverage
  doesn't see those.
- Reading the input, packing it, renumbering far checkpoints and printing the list.

## Where things are
| File in src/ | What it has |
|-|-|
| input.stet, ranges.stet, pool.stet | Reading the input in pieces, on all cores |
| batch.stet, line.stet, names.stet | Parsing a piece's lines, and keeping their names |
| scan.stet, bundles.stet, marks.stet | The fast way from a line's digits to its bitmap |
| packed.stet, squeeze.stet, row.stet | A test's bitmap without its zero bytes, 64 bytes at a time |
| bitmap.stet, words.stet, suite.stet | Whole bitmaps, checkpoints of any size, and the suite |
| score.stet, tier.stet | The exact order of scores, and a rough one |
| greedy.stet, redundant.stet | Lazy greedy selection, and the final pass |
| plan.stet, report.stet, main.stet | The reasons and checks, their text, and the command |
