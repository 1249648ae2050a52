// The plain version, written from SPEC.md and NOTES.md. It uses Sets and one thread, counts every
// test again for each pick, and calls none of the program's code.

pub data PlainTest { nanoseconds: Size, is_required: Bool, checkpoints: List<u64> }

// Returns every checkpoint that any of the tests reaches.
pub fn plain_union(tests: [PlainTest]) -> Set<u64> {
  Set.of(tests.flat_map(each => each.checkpoints))
}

// Returns the index and the gain of each pick, in order.
pub fn plain_picks(tests: [PlainTest], limit: Int? = none) -> List<(Int, Int)> {
  var reached = Set<u64>(), picks = List<(Int, Int)>()
  for each in tests {
    if each.is_required { reached.extend(each.checkpoints) }
  }

  for longest in [limit, limit.map(given => plain_raised_limit(tests, given))] {
    while plain_best(tests, reached, longest) is some((best, gain)) {
      picks.push((best, gain))
      reached.extend(tests[best].checkpoints)
    }
  }

  picks
}

// Returns the least length, from the limit up, at which the required tests and those within it
// reach every checkpoint.
fn plain_raised_limit(tests: [PlainTest], limit: Int) -> Int {
  total = plain_union(tests).size
  lengths = tests.map(each => Int(each.nanoseconds)).filter(length => length > limit)
  for length in [limit] + lengths.sorted() {
    allowed = tests.filter(each => each.is_required or each.nanoseconds <= length)
    if plain_union(allowed).size == total { return length }
  }

  panic("the whole suite reaches every checkpoint")
}

// Returns the next pick among the tests within the limit, and its gain.
fn plain_best(tests: [PlainTest], reached: Set<u64>, limit: Int?) -> (Int, Int)? {
  var best = 0, best_gain = 0
  for index, each in tests {
    if limit is some(longest) and each.nanoseconds > longest { continue }
    gain = Set.of(each.checkpoints.filter(checkpoint => not reached.has(checkpoint))).size
    is_better = i128(gain) * tests[best].nanoseconds > i128(best_gain) * each.nanoseconds
    if gain > 0 and (best_gain == 0 or is_better) { (best, best_gain) = (index, gain) }
  }

  if best_gain > 0 { (best, best_gain) } else { none }
}

// Returns the indexes of the picked tests that survive the final pass, in the order of picking.
pub fn plain_survivors(tests: [PlainTest], limit: Int? = none) -> List<Int> {
  var survivors = plain_picks(tests, limit).map(pick => pick.0)
  for index in survivors.reversed().sorted_by(index => -tests[index].nanoseconds) {
    if plain_only_by(tests, survivors, index).is_empty() {
      survivors.retain(other => other != index)
    }
  }

  survivors
}

// Returns the checkpoints of one test that no required test reaches, nor any other of `chosen`.
pub fn plain_only_by(tests: [PlainTest], chosen: [Int], index: Int) -> List<u64> {
  var own = Set.of(tests[index].checkpoints)
  for other, each in tests {
    if other != index and (each.is_required or chosen.has(other)) {
      for checkpoint in each.checkpoints { own.swap_remove(checkpoint) }
    }
  }

  own.keys().sorted()
}

// Returns the whole list that should be printed, if each test is named for its index.
pub fn plain_list(tests: [PlainTest], limit: Int? = none) -> Text {
  var text = ""
  for index, each in tests {
    if each.is_required {
      text.add("t{index}\t{plain_seconds(each.nanoseconds)}\trequired\n")
    }
  }

  survivors = plain_survivors(tests, limit)
  for i, (index, gain) in plain_picks(tests, limit) {
    if not survivors.has(index) { continue }
    own = plain_only_by(tests, survivors, index)
    text.add("t{index}\t{plain_seconds(tests[index].nanoseconds)}\tpick {i + 1} added {gain}; ")
    text.add("only it reaches checkpoint {own[0]}")
    text.add(if own.size == 1 { "\n" } else { " and {own.size - 1} more\n" })
  }

  text
}

// Returns the line about the list's tests that are over the limit, which is empty if there are
// none.
pub fn plain_over_line(tests: [PlainTest], limit: Int) -> Text {
  survivors = plain_survivors(tests, limit)
  var required = 0, picks = 0, longest = 0
  for index, each in tests {
    if each.nanoseconds <= limit or not (each.is_required or survivors.has(index)) { continue }
    if each.is_required { required += 1 } else { picks += 1 }
    longest = max(longest, each.nanoseconds)
  }

  if longest == 0 { return "" }
  "nightly: over --max-seconds: {required.with_noun("required test")} and "
    + "{picks.with_noun("pick")}; the longest takes {plain_seconds(longest)} seconds\n"
}

fn plain_seconds(nanoseconds: i128) -> Text {
  var text = "{nanoseconds / 1_000_000_000}.{Int(nanoseconds % 1_000_000_000).zero_pad(9)}"
  while text.ends_with("0") { _ = text.pop() }
  text.trim_suffix(".")
}

pub data PlainSlot { list_index: Int, machine: Int, start: i128, end: i128 }

// Each night has all of its tests, in the order of placing.
pub type PlainTimetable = nights(List<List<PlainSlot>>) | misfit(Int, i128) | too_long

// Plans a list whose tests take these nanoseconds, and whose first `required` are required. It
// starts each night afresh, and looks at every machine for each test.
pub fn plain_timetable(list: [Int], required: Int, machines: Int, length: Int?) -> PlainTimetable {
  night_end: i128 = if length is some(nanoseconds) { nanoseconds } else { i128.max_value() }
  all = List.filled_by(list.size, list_index => list_index)
  var waiting = copy all[required..], nights = List<List<PlainSlot>>()
  loop {
    var night = List<PlainSlot>()
    for list_index in all[..required].sorted_by(list_index => (-list[list_index], list_index)) {
      night.push(plain_place(list, machines, night, list_index))
    }

    for list_index in all {
      slot = night.first_where(each => each.list_index == list_index)
        else plain_place(list, machines, night, list_index)
      if slot.end > night_end { return :misfit(list_index, slot.end) }
    }

    var trial = copy night
    for list_index in waiting.sorted_by(list_index => (-list[list_index], list_index)) {
      trial.push(plain_place(list, machines, trial, list_index))
    }

    if trial.all(slot => slot.end <= night_end) {
      nights.push(trial)
      return if nights.size > 365 { :too_long } else { :nights(nights) }
    }

    for list_index in waiting {
      slot = plain_place(list, machines, night, list_index)
      if slot.end <= night_end { night.push(slot) }
    }

    waiting.retain(list_index => night.all(slot => slot.list_index != list_index))
    nights.push(night)
    if waiting.is_empty() {
      return if nights.size > 365 { :too_long } else { :nights(nights) }
    }
  }
}

fn plain_place(list: [Int], machines: Int, night: [PlainSlot], list_index: Int) -> PlainSlot {
  var free_at = List.filled(machines, i128(0))
  for slot in night { free_at[slot.machine - 1] += list[slot.list_index] }

  var best = 0
  for machine, time in free_at {
    if time < free_at[best] { best = machine }
  }

  start = free_at[best]
  PlainSlot { list_index, machine: best + 1, start, end: start + list[list_index] }
}

// Returns what the required tests and those of `chosen` reach.
pub fn plain_reach(tests: [PlainTest], chosen: [Int]) -> Set<u64> {
  var reached = Set<u64>()
  for index, each in tests {
    if each.is_required or chosen.has(index) { reached.extend(each.checkpoints) }
  }

  reached
}

// Returns a timetable's rows and its nights' lines, as they should be printed, or none if there's
// no timetable.
pub fn plain_timetable_text(
  tests: [PlainTest],
  machines: Int,
  length: Int?,
  limit: Int? = none,
) -> (Text, Text)? {
  required = List.filled_by(tests.size, index => index).filter(index => tests[index].is_required)
  listed = required + plain_survivors(tests, limit)
  list = listed.map(index => Int(tests[index].nanoseconds))
  :nights(nights) = plain_timetable(list, required.size, machines, length) else return none

  list_text = plain_list(tests, limit)
  list_rows = list_text.lines()
  total = plain_union(tests).size
  var rows = "", lines = "", have_run = List<Int>()
  for n, night in nights {
    var end = i128(0)
    for machine in 1..=machines {
      for slot in night.filter(each => each.machine == machine) {
        rows.add("{n + 1}\t{machine}\t{plain_seconds(slot.start)}\t{list_rows[slot.list_index]}\n")
        end = max(end, slot.end)
      }
    }

    tonight = night.map(slot => listed[slot.list_index])
    have_run.extend(tonight)
    reached = plain_reach(tests, tonight).size
    lines.add("nightly: night {n + 1}: {night.size.with_noun("test")}, ")
    lines.add("ends at {plain_seconds(end)} seconds, reaches {reached.with_noun("checkpoint")}, ")
    lines.add("{total - plain_reach(tests, have_run).size} still unreached\n")
  }

  (rows, lines)
}
