// Lazy greedy selection.
//
// A test's gain only falls as others are picked, so a score that was counted earlier is an upper
// bound. If the best score of all is fresh, its test is the one that plain greedy selection would
// pick, and the others needn't be counted again. If it's stale, it has to be refreshed.
//
// Keeping every score in exact order would take one thread longer than the counting takes the rest.
// So only the highest tier is in a heap, and each lower one is an unsorted list. When the heap runs
// out, the whole of the next tier is refreshed as one batch, on all cores.
part proofs/greedy

import parallel
import ./contenders { Contenders }
import ./max_seconds
import ./progress { Candidate, Pick, Progress, tests_of }
import ./rules
import ./score { Gain, Score }
import ./seconds { Seconds }
import ./suite { Suite }
import ./tier { Tier, tier_count, tier_of }

type Selection {
  progress: Progress,
  current_tier: Tier = tier_count - 1,
  contenders: Contenders,    // The tests of the current tier.
  waiting: List<List<Int>>,  // The other tests' indexes, by their last known tier.
}

// Within a tier, stale scores are refreshed one at a time, as they come to the top of the heap.
// Once that's been done this often for one pick, all of the heap is refreshed as a batch. That
// matters when each pick lowers nearly every score.
fn most_single_refreshes(heap_size: Size) -> Size { 16 + heap_size / 32 }

// A thread takes this many scores at a time, so a smaller batch stays on one thread.
const scores_per_job = 32

// Returns the picks in order. The required tests aren't among them, and count as already picked.
pub fn pick_tests(suite: Suite, limit: Seconds? = none) -> List<Pick> {
  // They're the picks that plain sequential greedy selection would make, with their true gains.
  claim rules.are_greedy_picks(suite.entries(), limit, tests_of(result))
  claim every i, pick in result {
    pick.gain == rules.gain(suite.entries(), tests_of(result)[..i], pick.test_index)
  }

  var so_far = pick_all(Progress.new(suite, limit))

  // No checkpoint may be lost, so the limit is raised if some are still unreached.
  if so_far.raise_limit() {
    so_far = pick_all(so_far)
    proof max_seconds.raised_limit_is_enough(suite.entries(), so_far.limit, tests_of(so_far.picks))
  }

  so_far.into_picks()
}

// Goes on picking until no test within the limit that's in force adds anything.
fn pick_all(take so_far: Progress) -> Progress {
  claim result.has_same_choice(old so_far)
  claim every test_index in 0..result.suite.tests.size { result.gain_within_limit(test_index) == 0 }

  // Until a test is counted, it could be the best.
  test_count = so_far.suite.tests.size
  var waiting = List.filled(tier_count, List<Int>())
  waiting[tier_count - 1] = List.filled_by(test_count, test_index => test_index)

  var selection = Selection { progress: so_far, contenders: Contenders.new(), waiting }
  for current in reverse 0..tier_count {
    // Each test that still adds anything waits in a tier that's to come.
    invariant selection.progress.has_same_choice(old so_far) and selection.all_wait(current)

    selection.pick_from_tier(current)
  }

  selection.progress
}

// Every higher tier has to be empty. Afterward this one is too.
fn Selection.pick_from_tier(edit self, current: Tier) {
  proved require @all_wait(current + 1)
  claim @progress.has_same_choice(old @progress) and @all_wait(current)

  @current_tier = current
  batch = replace(edit @waiting[current], [])
  prove every test_index in 0..@progress.suite.tests.size {
    @has_filed(test_index)
      or batch.has(test_index) and is_in_or_below(@progress, test_index, current)
  }

  @refresh_waiting(batch)
  var refresh_count = 0
  loop {
    // Every contender's score is a bound on its true one, and no test has been forgotten.
    invariant @is_sound() and @has_filed_all()

    best = @take_best() else return
    if best.picks_when_counted == @progress.picks.size {
      spec before = self
      proof best_is_next_pick(self, best)
      @progress.pick(best)
      proof pick_keeps_the_rest(before, self, best.score.test_index)
      refresh_count = 0
    } else {
      gain = @progress.gain_of(best)
      @file(best, gain)
      refresh_count += 1
      if refresh_count > most_single_refreshes(@contenders.count()) { @refresh_contenders() }
    }
  }
}

inline fn Selection.take_best(edit self) -> Candidate? {
  proved require @is_sound() and @has_filed_all()
  claim identical(@progress, old @progress) and @current_tier == old @current_tier and @is_sound()
  claim match result {
    some(best) => can_contend(@progress, @current_tier, best)
      and (every other in @contenders.all() { not score.beats(other.score, best.score) })
      and every other in 0..@progress.suite.tests.size {
        other == best.score.test_index or @has_filed(other)
      }
    none => @all_wait(@current_tier)
  }

  @contenders.pop()
}

// The threads only read what they share, and each job has its own place in the result. So neither
// their number nor their timing can change it, here or in `refresh_contenders`.
fn Selection.refresh_waiting(edit self, batch: [Int]) {
  proved require @is_sound()
  claim @is_sound() and @keeps(old self) and @has_filed_batch(batch)

  jobs = parallel.filled_by(
    batch.size.ceil_div(scores_per_job),
    j => count_job(@progress, @current_tier, job_in(batch, j)),
  )

  for j, job in take jobs {
    invariant @has_filed_batch(batch[..min(j * scores_per_job, batch.size)])

    @file_job(job, proof_only(jobs_part(batch, j)))
  }
}

spec fn jobs_part(batch: [Int], j: Int) -> [Int] {
  batch[(j * scores_per_job).clamp(0, batch.size)..((j + 1) * scores_per_job).clamp(0, batch.size)]
}

inline fn job_in(batch: [Int], j: Int) -> [Int] {
  batch[j * scores_per_job..min((j + 1) * scores_per_job, batch.size)]
}

// A test that adds nothing is in neither list.
data CountedJob { contenders: List<Candidate> = [], lowered: List<(Tier, Size)> = [] }

fn count_job(so_far: Progress, current: Tier, job: [Int]) -> CountedJob {
  claim result.has_counted(so_far, current, job)

  var counted = CountedJob {}
  counted.lowered.reserve(job.size)
  so_far.suite.each_set(job, (i, _) => {
    fresh = so_far.score_of(job[i]) else return
    new_tier = tier_of(fresh)
    proof fresh_score_gives_tier(so_far, fresh, current)
    proof fresh_score_gives_tier(so_far, fresh, new_tier)
    if new_tier == current {
      counted.contenders.push(so_far.candidate(fresh))
    } else {
      counted.lowered.push((new_tier, fresh.test_index))
    }
  })

  counted
}

fn Selection.file_job(edit self, take counted: CountedJob, job: ProofOnly<List<Int>>) {
  proved require @is_sound() and counted.has_counted(@progress, @current_tier, job)
  claim @is_sound() and @keeps(old self) and @has_filed_batch(job)

  CountedJob { contenders, lowered } = take counted
  spec candidates = contenders
  for candidate in take contenders { @contend(candidate) }

  for i, (lower_tier, test_index) in lowered {
    invariant @is_sound()
      and @keeps(old self)
      and every each in candidates { @has_filed(each.score.test_index) }
    invariant every j in 0..i { lowered[j].0 >= @current_tier or @has_filed(lowered[j].1) }

    @put_off(test_index, lower_tier)
  }
}

fn Selection.refresh_contenders(edit self) {
  proved require @is_sound() and @has_filed_all()
  claim identical(@progress, old @progress) and @current_tier == old @current_tier
  claim @is_sound() and @has_filed_all()

  batch = @contenders.take_all()
  prove every test_index in 0..@progress.suite.tests.size {
    @has_filed(test_index) or has_test(batch, test_index)
  }

  gains = gains_of(@progress, batch)
  for i, candidate in take batch { @file(candidate, gains[i]) }
}

fn gains_of(so_far: Progress, batch: [Candidate]) -> List<Size> {
  proved require every candidate in batch { so_far.is_sound(candidate) }
  claim result.size == batch.size
    and every i, gain in result { gain == so_far.gain_within_limit(batch[i].score.test_index) }

  var gains = List.filled(batch.size, Size(0))
  gains.parallel_chunks(scores_per_job, (start, edit job) => {
    for i, edit gain in job { gain = so_far.gain_of(batch[start + i]) }
  })

  gains
}

// Files a test by the gain that it has now. One that adds nothing is dropped.
fn Selection.file(edit self, take candidate: Candidate, gain: Size) {
  proved require @is_sound() and can_contend(@progress, @current_tier, candidate)
  proved require gain == @progress.gain_within_limit(candidate.score.test_index)
  claim @is_sound() and @keeps(old self) and @has_filed(candidate.score.test_index)

  if gain != candidate.score.gain {
    proof bound_caps_tier(@progress, candidate.score)
    candidate.score.gain = Gain.of(gain) else return
    new_tier = tier_of(candidate.score)
    proof fresh_score_gives_tier(@progress, candidate.score, @current_tier)
    if new_tier != @current_tier { return @put_off(candidate.score.test_index, new_tier) }
  }

  candidate.picks_when_counted = @progress.picks.size
  @contend(candidate)
}

inline fn Selection.contend(edit self, take candidate: Candidate) {
  proved require @is_sound() and can_contend(@progress, @current_tier, candidate)
  claim @is_sound() and @keeps(old self) and @has_filed(candidate.score.test_index)

  @contenders.push(candidate)
}

inline fn Selection.put_off(edit self, test_index: Size, lower_tier: Tier) {
  proved require @is_sound() and is_in_or_below(@progress, test_index, lower_tier)
  claim @is_sound()
    and @keeps(old self)
    and if lower_tier < @current_tier { @has_filed(test_index) }

  @waiting[lower_tier].push(test_index)
}
