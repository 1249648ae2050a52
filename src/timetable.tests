import random
import ./model { PlainSlot, PlainTimetable, plain_timetable }

fn planned(list: [Int], required: Size, machines: MachineCount, length: Int?) -> PlainTimetable {
  work = Workload { durations: list.map(each => Seconds.units(each)), required_count: required }
  capacity = Capacity {
    machine_count: machines,
    night_length: length.map(each => Seconds.units(each)),
  }

  timetable = make_timetable(work, capacity) catch e {
    return match e {
      :does_not_fit(list_index, end) => :misfit(list_index, end)
      :too_many_nights => :too_long
    }
  }

  :nights(timetable.nights.map(picks => (timetable.required + picks).map(slot => plain(slot))))
}

fn plain(slot: Slot) -> PlainSlot {
  PlainSlot { list_index: slot.list_index, machine: slot.machine, start: slot.start, end: slot.end }
}

// Returns each night's tests, in the order of placing.
fn tests_by_night(timetable: PlainTimetable) -> List<List<Int>> {
  :nights(nights) = timetable else panic("there's no timetable")
  nights.map(night => night.map(slot => slot.list_index))
}

test "required tests go first, then the picks, each longest first with ties in the list's order" {
  expect tests_by_night(planned([1, 3, 1, 2, 5, 2], 3, 2, none)) == [[1, 0, 2, 4, 3, 5]]
}

test "a pick that doesn't fit waits, and those after it are still tried" {
  expect tests_by_night(planned([1, 2, 4, 3, 1], 1, 1, 6)) == [[0, 1, 3], [0, 2, 4]]
}

test "a list with no picks gets one night" {
  expect tests_by_night(planned([], 0, 3, each(1, none))) == [[]]
  expect tests_by_night(planned([4], 1, 3, 4)) == [[0]]
}

test "a night that takes every waiting pick in the list's order is the last" {
  expect tests_by_night(planned([3, 2, 2, 3, 2], 0, 2, 6)) == [[0, 1, 2, 3, 4]]
}

test "the 365th night may be one that's filled in the list's order" {
  nights = tests_by_night(planned(List.filled(2 * 364, 6) + [3, 2, 2, 3, 2], 0, 2, 6))
  expect nights.size == 365 and nights[364] == [728, 729, 730, 731, 732]
  expect planned(List.filled(2 * 365, 6) + [3, 2, 2, 3, 2], 0, 2, 6) == :too_long
}

test "the test that's refused is the first in the list, and not the first to be placed" {
  expect planned([1, 9, 4, 20], 3, 1, 5) == :misfit(0, 14)
  expect planned([3, 2, 4, 9], 1, 1, 6) == :misfit(2, 7)
}

test "there may be 365 nights but no more, and a test that doesn't fit comes first" {
  expect tests_by_night(planned(List.filled(365, 1), 0, 1, 1)).size == 365
  expect planned(List.filled(366, 1), 0, 1, 1) == :too_long
  expect planned(List.filled(366, 1) + [2], 0, 1, 1) == :misfit(366, 2)
}

test "the longest night holds the longest test, and not a nanosecond more" {
  longest = Int.max_value()
  expect tests_by_night(planned([longest, longest], 0, 1, longest)) == [[0], [1]]
  expect planned([longest, 1], 1, 1, longest) == :misfit(1, i128(longest) + 1)
}

test "every timetable and refusal is the plain version's" (seed: u64) {
  var rng = random.new(seed)
  for _ in 0..20 {
    longest = [1, 4, 30, 1 << 61][rng.below(4)]
    list = List.filled_by(rng.below(25), _ => rng.below(longest + 1))
    required = rng.below(min(list.size, 6) + 1)
    machines = 1 + rng.below(7)
    length: Int? = if rng.below(8) == 0 { none } else { 1 + rng.below(3 * longest) }
    expect planned(list, required, machines, length)
      == plain_timetable(list, required, machines, length)
  }
}
