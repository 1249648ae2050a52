// Returns each test's machine and start.
fn placed(count: MachineCount, durations: [Int]) -> List<(Int, Time)> {
  var machines = Machines.new(count), places = List<(Int, Time)>()
  for list_index, nanoseconds in durations {
    end = machines.end_of(Seconds.units(nanoseconds))
    slot = machines.place(list_index, Seconds.units(nanoseconds))
    expect slot.list_index == list_index and slot.end == end and end == slot.start + nanoseconds
    places.push((slot.machine, slot.start))
  }

  places
}

test "a test goes to the machine that's free first, and the lowest-numbered wins a tie" {
  expect placed(3, [5, 2, 2, 3, 1, 4, 1])
    == [(1, 0), (2, 0), (3, 0), (2, 2), (3, 2), (3, 3), (1, 5)]
}

test "a test that takes no time leaves its machine free" {
  expect placed(1_000_000, [0, 0, 1, 0, 1]) == [(1, 0), (1, 0), (1, 0), (2, 0), (2, 0)]
}

test "times are exact beyond the longest duration" {
  longest = Int.max_value()
  expect placed(1, [longest, longest, 1]) == [(1, 0), (1, longest), (1, 2 * i128(longest))]
}
