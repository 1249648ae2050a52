// The candidates of one tier, in the exact order of their scores.
import ./progress { Candidate }
import ./score

pub type Contenders { heap: Heap<Candidate> }
  claim is_heap(@heap.items(), is_ahead)

pub spec fn Contenders.all(self) -> [Candidate] { @heap.items() }

pub fn Contenders.new() -> Contenders {
  claim result.all().is_empty()

  Contenders { heap: Heap() }
}

pub inline fn Contenders.count(self) -> Size { @heap.size }

pub fn Contenders.push(edit self, take candidate: Candidate) {
  claim are_joined(@all(), (old self).all(), candidate)

  @heap.push(candidate, is_ahead)
}

// Removes the one whose score no other beats.
pub fn Contenders.pop(edit self) -> Candidate? {
  claim match result {
    some(best) => are_joined((old self).all(), @all(), best)
      and every other in @all() { not score.beats(other.score, best.score) }
    none => @all().is_empty() and (old self).all().is_empty()
  }

  @heap.pop(is_ahead)
}

pub fn Contenders.take_all(edit self) -> List<Candidate> {
  claim result == (old self).all() and @all().is_empty()

  replace(edit @heap, Heap()).into_list()
}

// `all` has `one`, and those of `rest`, and no others.
pub spec fn are_joined(all: [Candidate], rest: [Candidate], one: Candidate) -> Bool {
  all.has(one)
    and (every each in rest { all.has(each) })
    and every each in all { each == one or rest.has(each) }
}

inline fn is_ahead(a: Candidate, b: Candidate) -> Bool { score.beats(a.score, b.score) }
