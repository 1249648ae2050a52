// Lazy greedy selection.
//
// A test's gain only falls as others are picked, so a score that was counted earlier is an upper
// bound. If the best score of all is fresh, its test is the one that plain greedy selection would
// pick, and the others needn't be counted again. If it's stale, a batch of the best scores is
// refreshed, on all cores.
//
// Keeping every score in exact order would take one thread longer than the counting takes the rest.
// So only the highest tier is in a heap, and each lower one is an unsorted list. When the heap runs
// out, the whole of the next tier is refreshed as one batch.
import ./bitmap { Bitmap }
import ./score { Gain, Score }
import ./suite { Suite }
import ./tier { Tier, tier_count, tier_of }

pub data Pick { test_index: Size, gain: Gain }

// The score is fresh if no test has been picked since it was counted.
data Candidate { score: Score, picks_when_counted: Size }

type Selection {
  suite: read Suite,
  reached: Bitmap,
  picks: List<Pick> = [],
  current_tier: Tier = tier_count - 1,
  contenders: Heap<Candidate> = Heap(),  // The tests of the current tier.
  waiting: List<List<Int>>,              // The other tests' positions, by their last known tier.
}

// Within a tier, batches start with one score after each pick and then double, so that little is
// counted that could have stayed stale. Once a batch is over 1/32 of the heap, all of the heap is
// taken, which needs no comparisons. That matters when each pick lowers nearly every score.
const whole_heap_divisor = 32

// A thread takes this many scores at a time, so a smaller batch stays on one thread.
const scores_per_job = 16

// Returns the picks in order. The required tests aren't among them, and count as already picked.
pub fn pick_tests(suite: Suite) -> List<Pick> {
  // Until a test is counted, it could be the best.
  var waiting = List.filled(tier_count, List<Int>())
  waiting[tier_count - 1] = List.filled_by(suite.tests.size, test_index => test_index)

  var selection = Selection { suite, reached: suite.reached_by_required(), waiting }
  for current in reverse 0..tier_count { selection.pick_from_tier(current) }
  selection.picks
}

// Every higher tier has to be empty. Afterward this one is too.
fn Selection.pick_from_tier(edit self, current: Tier) {
  @current_tier = current
  @refresh(replace(edit @waiting[current], []))

  var batch_size = 1
  while @contenders.peek() is some(best) {
    if best.picks_when_counted == @picks.size {
      @pick(best.score)
      @contenders.pop(is_ahead)
      batch_size = 1
    } else {
      takes_all = batch_size > @contenders.size / whole_heap_divisor
      @refresh(if takes_all { @take_all() } else { @take_stale(batch_size) })
      batch_size *= 2
    }
  }
}

fn Selection.pick(edit self, best: Score) {
  @reached.add(@suite.checkpoints(best.test_index))
  @picks.push(Pick { test_index: best.test_index, gain: best.gain })
}

fn Selection.take_all(edit self) -> List<Int> {
  batch = @contenders.unordered().map(candidate => Int(candidate.score.test_index))
  @contenders.clear()
  batch
}

// It stops at a fresh score, since nothing behind one can win this pick.
fn Selection.take_stale(edit self, limit: Size) -> List<Int> {
  var batch = List<Int>()
  while batch.size < limit
      and @contenders.peek() is some(best)
      and best.picks_when_counted < @picks.size {
    batch.push(best.score.test_index)
    @contenders.pop(is_ahead)
  }

  batch
}

// Counts these tests' gains, and files each by its new score. One that adds nothing is dropped.
fn Selection.refresh(edit self, batch: [Int]) {
  for counted in count_scores(@suite, @reached, batch) {
    some((score, new_tier)) = counted else continue
    if new_tier == @current_tier {
      @contenders.push(Candidate { score, picks_when_counted: @picks.size }, is_ahead)
    } else {
      @waiting[new_tier].push(score.test_index)
    }
  }
}

// This is all that the threads do. They only read what they share, and each score has its own place
// in the result, so neither their number nor their timing can change it.
fn count_scores(suite: Suite, reached: Bitmap, batch: [Int]) -> List<(Score, Tier)?> {
  var counted = List<(Score, Tier)?>.filled(batch.size, none)
  counted.parallel_chunks(scores_per_job, (start, edit job) => {
    own = batch[start..start + job.size]
    suite.each_set(own, (i, checkpoints) => {
      gain = Gain.of(reached.count_missing(checkpoints)) else return
      score = Score { gain, duration: suite.tests[own[i]].duration, test_index: own[i] }
      job[i] = (score, tier_of(score))
    })
  })

  counted
}

inline fn is_ahead(a: Candidate, b: Candidate) -> Bool { score.beats(a.score, b.score) }
