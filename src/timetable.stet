// Shares the list among machines and nights.
import ./machines { MachineCount, Machines, Slot, Time, never_clash }
import ./plan { Plan }
import ./rules
import ./seconds { Seconds }
import ./suite { Suite }

pub const max_nights = 365

// The list, as far as planning needs it. A test is named by its index there.
pub data Workload {
  durations: List<Seconds>,
  required_count: Size,  // The required tests come first, and the rest are the picks.
} where required_count <= durations.size

pub fn Workload.of(suite: Suite, plan: Plan) -> Workload {
  claim result.required_count == plan.required.size
  claim result.durations.size == plan.required.size + plan.picked.size
  claim every list_index, test_index in plan.required + plan.kept() {
    result.durations[list_index].units == rules.nanoseconds(suite.entries(), test_index)
  }

  Workload {
    durations: plan.test_indexes().map(test_index => suite.tests[test_index].duration),
    required_count: plan.required.size,
  }
}

// With no length, a night has no limit.
pub data Capacity { machine_count: MachineCount, night_length: Seconds? }

// A night runs the required tests and then its own picks. Slots are in the order of placing.
pub data Timetable {
  required: List<Slot>,  // They're the same every night, so they're kept just once.
  nights: List<List<Slot>>,
}

pub type Refusal = does_not_fit(list_index: Size, end: Time) | too_many_nights

// Each test has its whole duration, and ends within the night.
pub spec fn are_in_time(slots: [Slot], work: Workload, capacity: Capacity) -> Bool {
  every slot in slots {
    slot.list_index < work.durations.size
      and slot.end == slot.start + work.durations[slot.list_index].units
      and if capacity.night_length is some(length) { slot.end <= length.units }
  }
}

// No machine runs two tests at once, or runs past the night's end.
pub spec fn can_run(night: [Slot], work: Workload, capacity: Capacity) -> Bool {
  never_clash(night, capacity.machine_count) and are_in_time(night, work, capacity)
}

pub spec fn times_run(slots: [Slot], list_index: Int) -> Int {
  slots.count(slot => slot.list_index == list_index)
}

pub spec fn times_run_in(nights: [List<Slot>], list_index: Int) -> Int {
  nights.sum(slots => times_run(slots, list_index))
}

// Every night can be run. Each required test runs once every night, and each pick once in all.
pub spec fn Timetable.is_sound_for(self, work: Workload, capacity: Capacity) -> Bool {
  1 <= @nights.size <= 365
    and (every picks in @nights { can_run(@required + picks, work, capacity) })
    and every list_index in 0..work.durations.size {
      times_run(@required, list_index) == Int(list_index < work.required_count)
        and times_run_in(@nights, list_index) == Int(list_index >= work.required_count)
    }
}

// The last of several nights runs a pick.
pub spec fn has_no_spare_night(nights: [List<Slot>]) -> Bool {
  nights.size <= 1 or not nights[nights.size - 1].is_empty()
}

pub fn make_timetable(work: Workload, capacity: Capacity) -> Timetable {
  claim if succeeds {
    result.is_sound_for(work, capacity) and has_no_spare_night(result.nights)
  }

  claim if capacity.night_length is none { succeeds and result.nights.size == 1 }

  var after_required = Machines.new(capacity.machine_count)
  required = place_required(work, edit after_required)
  if required.filter(slot => not capacity.fits(slot.end)).min_by(slot => slot.list_index)
      is some(slot) {
    fail Refusal.does_not_fit(slot.list_index, slot.end)
  }

  for list_index in work.required_count..work.durations.size {
    end = after_required.end_of(work.durations[list_index])
    if not capacity.fits(end) { fail Refusal.does_not_fit(list_index, end) }
  }

  Timetable { required, nights: plan_nights(work, capacity, after_required) }
}

fn place_required(work: Workload, edit machines: Machines) -> List<Slot> {
  claim machines.placed == old machines.placed + result
    and machines.count() == (old machines).count()
  claim every slot in result {
    slot.list_index < work.required_count
      and slot.end == slot.start + work.durations[slot.list_index].units
  }

  claim every list_index: Int {
    times_run(result, list_index) == Int(0 <= list_index < work.required_count)
  }

  order = longest_first(work, 0, work.required_count)
  var slots = List<Slot>()
  for i, list_index in order {
    invariant every other: Int { times_run(slots, other) == order[..i].count_of(other) }

    slots.push(machines.place(list_index, work.durations[list_index]))
  }

  slots
}

inline fn Capacity.fits(self, end: Time) -> Bool {
  some(length) = @night_length else return true
  end <= length.units
}

// Returns the list's indexes in from..to. Equal tests keep the list's order.
fn longest_first(work: Workload, from: Size, to: Size) -> List<Int> {
  claim every list_index in result { from <= list_index < to }
  claim every list_index: Int { result.count_of(list_index) == Int(from <= list_index < to) }

  var order = List.filled_by(to - from, i => from + i)
  order.sort_by_int(list_index => -work.durations[list_index].units)
  order
}

fn plan_nights(work: Workload, capacity: Capacity, after_required: Machines) -> List<List<Slot>> {
  claim if capacity.night_length is none { succeeds and result.size == 1 }
  claim if succeeds {
    1 <= result.size <= max_nights and has_no_spare_night(result)
  }

  claim if succeeds {
    every slots in result { can_follow(after_required, slots, work, capacity) }
  }

  claim if succeeds {
    every list_index in 0..work.durations.size {
      times_run_in(result, list_index) == Int(list_index >= work.required_count)
    }
  }

  picks = longest_first(work, work.required_count, work.durations.size)
  var is_waiting =
    List.filled_by(work.durations.size, list_index => list_index >= work.required_count)
  var nights = List<List<Slot>>()
  for _ in 0..max_nights {
    invariant is_waiting.size == work.durations.size and every list_index, waits in is_waiting {
      times_run_in(nights, list_index) + Int(waits) == Int(list_index >= work.required_count)
        and times_run_in(nights, list_index) >= 0
    }

    invariant nights.is_empty() or is_waiting.has(true)

    if place_all(work, capacity, copy after_required, picks, is_waiting) is some(last_night) {
      nights.push(last_night)
      return nights
    }

    nights.push(place_those_that_fit(work, capacity, copy after_required, edit is_waiting))
    if not is_waiting.has(true) { return nights }
  }

  fail Refusal.too_many_nights
}

spec fn can_follow(machines: Machines, slots: [Slot], work: Workload, capacity: Capacity) -> Bool {
  never_clash(machines.placed + slots, machines.count()) and are_in_time(slots, work, capacity)
}

// Places the picks that wait, in the order given. Returns none if one of them doesn't fit.
fn place_all(
  work: Workload,
  capacity: Capacity,
  take machines: Machines,
  order: [Int],
  is_waiting: [Bool],
) -> List<Slot>? {
  claim if capacity.night_length is none { result is not none }
  claim if result is some(slots) { can_follow(old machines, slots, work, capacity) }
  claim if result is some(slots) {
    every list_index, waits in is_waiting {
      times_run(slots, list_index) == if waits { order.count_of(list_index) } else { 0 }
    }
  }

  var slots = List<Slot>()
  for list_index in order {
    invariant machines.placed == (old machines).placed + slots
      and machines.count() == (old machines).count()

    if not is_waiting[list_index] { continue }
    slot = machines.place(list_index, work.durations[list_index])
    if not capacity.fits(slot.end) { return none }
    slots.push(slot)
  }

  slots
}

// Tries the picks that wait in the list's order, so that the most valuable run soonest.
fn place_those_that_fit(
  work: Workload,
  capacity: Capacity,
  take machines: Machines,
  edit is_waiting: [Bool],
) -> List<Slot> {
  claim can_follow(old machines, result, work, capacity)
  claim every list_index, waits in is_waiting {
    times_run(result, list_index) + Int(waits) == Int((old is_waiting)[list_index])
  }

  var slots = List<Slot>()
  for list_index, duration in work.durations {
    invariant machines.placed == (old machines).placed + slots
      and machines.count() == (old machines).count()

    if is_waiting[list_index] and capacity.fits(machines.end_of(duration)) {
      slots.push(machines.place(list_index, duration))
      is_waiting[list_index] = false
    }
  }

  slots
}
