// Lazy greedy selection.
//
// A test's gain only falls as others are picked, so a score that was counted earlier is an upper
// bound. If the best score of all is fresh, its test is the one that plain greedy selection would
// pick, and the others needn't be counted again. If it's stale, a batch of the best scores is
// refreshed, on all cores.
import parallel
import ./bitmap { Bitmap }
import ./score { Gain, Score }
import ./suite { Suite }

pub data Pick { test_index: Size, gain: Gain }

// The score is fresh if no test has been picked since it was counted.
data Candidate { score: Score, picks_when_counted: Size }

// Batches start with one score after each pick and then double, so that about half of the counting
// at most is wasted on scores that could have stayed stale.
const max_batch_size = 4096

// Returns the picks in order. The required tests aren't among them, and count as already picked.
pub fn pick_tests(suite: Suite) -> List<Pick> {
  var reached = suite.reached_by_required(), picks = List<Pick>()
  everyone = List.filled_by(suite.tests.size, test_index => test_index)
  var queue = Heap.of(count_scores(suite, reached, everyone, 0), is_ahead)
  var batch = List<Int>(), batch_size = 1

  while queue.pop(is_ahead) is some(best) {
    if best.picks_when_counted == picks.size {
      reached.add(suite.tests[best.score.test_index].words)
      picks.push(Pick { test_index: best.score.test_index, gain: best.score.gain })
      batch_size = 1
      continue
    }

    // No score behind a fresh one can win this pick, so the batch ends there.
    batch.clear()
    batch.push(best.score.test_index)
    while batch.size < batch_size
        and queue.peek() is some(next)
        and next.picks_when_counted < picks.size {
      batch.push(next.score.test_index)
      queue.pop(is_ahead)
    }

    for candidate in count_scores(suite, reached, batch, picks.size) {
      queue.push(candidate, is_ahead)
    }

    batch_size = min(2 * batch_size, max_batch_size)
  }

  picks
}

inline fn is_ahead(a: Candidate, b: Candidate) -> Bool { score.beats(a.score, b.score) }

// Leaves out the tests that have nothing to add.
fn count_scores(suite: Suite, reached: Bitmap, batch: [Int], pick_count: Size) -> List<Candidate> {
  parallel
    .map(batch, test_index => {
      each = suite.tests[test_index]
      gain = try Gain.of(reached.count_missing(each.words))
      some(Candidate {
        score: Score { gain, duration: each.duration, test_index },
        picks_when_counted: pick_count,
      })
    })
    .filter_map(candidate => candidate)
}
