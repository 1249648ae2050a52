// Lazy greedy selection.
//
// A test's gain only falls as others are picked, so a score that was counted earlier is an upper
// bound. If the best score of all is fresh, its test is the one that plain greedy selection would
// pick, and the others needn't be counted again. If it's stale, it has to be refreshed.
//
// Keeping every score in exact order would take one thread longer than the counting takes the rest.
// So only the highest tier is in a heap, and each lower one is an unsorted list. When the heap runs
// out, the whole of the next tier is refreshed as one batch, on all cores.
import parallel
import ./bitmap { Bitmap, Patches }
import ./score { Gain, Score }
import ./suite { Suite }
import ./tier { Tier, tier_count, tier_of }

pub data Pick { test_index: Size, gain: Gain }

// A test of the current tier. Its score is fresh if no test has been picked since it was counted.
data Candidate {
  score: Score,
  picks_when_counted: Size,

  // The checkpoints that were new when it joined the tier, unless they'd take more memory than the
  // whole test does. Counting just these is what keeps one thread's share of the work small.
  remainder: Patches? = none,
}

type Selection {
  suite: read Suite,
  reached: Bitmap,
  picks: List<Pick> = [],
  current_tier: Tier = tier_count - 1,
  contenders: Heap<Candidate> = Heap(),  // The tests of the current tier.
  waiting: List<List<Int>>,              // The other tests' positions, by their last known tier.
}

// Within a tier, stale scores are refreshed one at a time, as they come to the top of the heap.
// Once that's been done this often for one pick, all of the heap is refreshed as a batch. That
// matters when each pick lowers nearly every score.
fn most_single_refreshes(heap_size: Size) -> Size { 16 + heap_size / 32 }

// A thread takes this many scores at a time, so a smaller batch stays on one thread.
const scores_per_job = 32

const patch_bytes = 16

// Returns the picks in order. The required tests aren't among them, and count as already picked.
pub fn pick_tests(suite: Suite) -> List<Pick> {
  // Until a test is counted, it could be the best.
  var waiting = List.filled(tier_count, List<Int>())
  waiting[tier_count - 1] = List.filled_by(suite.tests.size, test_index => test_index)

  var selection = Selection { suite, reached: suite.reached_by_required, waiting }
  for current in reverse 0..tier_count { selection.pick_from_tier(current) }
  selection.picks
}

// Every higher tier has to be empty. Afterward this one is too.
fn Selection.pick_from_tier(edit self, current: Tier) {
  @current_tier = current
  @refresh_waiting(replace(edit @waiting[current], []))

  var refresh_count = 0
  loop {
    best = @contenders.pop(is_ahead) else return
    if best.picks_when_counted == @picks.size {
      @pick(best)
      refresh_count = 0
    } else {
      gain = @gain_of(best)
      @file(best, gain)
      refresh_count += 1
      if refresh_count > most_single_refreshes(@contenders.size) { @refresh_contenders() }
    }
  }
}

fn Selection.pick(edit self, best: Candidate) {
  match best.remainder {
    some(patches) => @reached.add_patches(patches)
    none => @reached.add(@suite.checkpoints(best.score.test_index))
  }

  @picks.push(Pick { test_index: best.score.test_index, gain: best.score.gain })
}

// The threads only read what they share, and each job has its own place in the result. So neither
// their number nor their timing can change it, here or in `refresh_contenders`.
fn Selection.refresh_waiting(edit self, batch: [Int]) {
  jobs = parallel.map(batch.chunks(scores_per_job).list(), job => @count_job(job))
  for CountedJob { contenders, lowered } in take jobs {
    for candidate in take contenders { @contenders.push(candidate, is_ahead) }
    for (lower_tier, test_index) in lowered { @waiting[lower_tier].push(test_index) }
  }
}

// A test that adds nothing is in neither list.
data CountedJob { contenders: List<Candidate> = [], lowered: List<(Tier, Size)> = [] }

fn Selection.count_job(self, job: [Int]) -> CountedJob {
  var counted = CountedJob {}
  counted.lowered.reserve(job.size)
  @suite.each_set(job, (i, checkpoints) => {
    gain = Gain.of(@reached.count_missing(checkpoints)) else return
    score = Score { gain, duration: @suite.tests[job[i]].duration, test_index: job[i] }
    new_tier = tier_of(score)
    if new_tier != @current_tier {
      counted.lowered.push((new_tier, score.test_index))
      return
    }

    var candidate = Candidate { score, picks_when_counted: @picks.size }
    if gain <= checkpoints.size / patch_bytes {
      candidate.remainder = @reached.missing(checkpoints)
    }

    counted.contenders.push(candidate)
  })

  counted
}

fn Selection.refresh_contenders(edit self) {
  batch = replace(edit @contenders, Heap()).into_list()
  var gains = List.filled(batch.size, Size(0))
  gains.parallel_chunks(scores_per_job, (start, edit job) => {
    for i, edit gain in job { gain = @gain_of(batch[start + i]) }
  })

  for i, candidate in take batch { @file(candidate, gains[i]) }
}

fn Selection.gain_of(self, candidate: Candidate) -> Size {
  match candidate.remainder {
    some(patches) => @reached.count_missing_in_patches(patches)
    none => @reached.count_missing(@suite.checkpoints(candidate.score.test_index))
  }
}

// Files a test by the gain that it has now. One that adds nothing is dropped.
fn Selection.file(edit self, take candidate: Candidate, gain: Size) {
  if gain != candidate.score.gain {
    candidate.score.gain = Gain.of(gain) else return
    new_tier = tier_of(candidate.score)
    if new_tier != @current_tier { return @waiting[new_tier].push(candidate.score.test_index) }
  }

  candidate.picks_when_counted = @picks.size
  @contenders.push(candidate, is_ahead)
}

inline fn is_ahead(a: Candidate, b: Candidate) -> Bool { score.beats(a.score, b.score) }
