// Shares the list among machines and nights.
import ./machines { MachineCount, Machines, Slot, Time }
import ./plan { Plan }
import ./score { Seconds }
import ./suite { Suite }

pub const max_nights = 365

// The list, as far as planning needs it. A test is named by its position there.
pub data Workload {
  durations: List<Seconds>,
  required_count: Size,  // The required tests come first, and the rest are the picks.
} where required_count <= durations.size

pub fn Workload.of(suite: Suite, plan: Plan) -> Workload {
  Workload {
    durations: plan.test_indexes().map(test_index => suite.tests[test_index].duration),
    required_count: plan.required.size,
  }
}

// With no length, a night has no limit.
pub data Capacity { machine_count: MachineCount, night_length: Seconds? }

// A night runs the required tests and then its own picks. Slots are in the order of placing.
pub data Timetable {
  required: List<Slot>,  // They're the same every night, so they're kept just once.
  nights: List<List<Slot>>,
}

pub type Refusal = does_not_fit(position: Size, end: Time) | too_many_nights

pub fn make_timetable(work: Workload, capacity: Capacity) -> Timetable {
  var after_required = Machines.new(capacity.machine_count)
  required = longest_first(work, 0, work.required_count)
    .map(position => after_required.place(position, work.durations[position]))

  if required.filter(slot => not capacity.fits(slot.end)).min_by(slot => slot.position)
      is some(slot) {
    fail Refusal.does_not_fit(slot.position, slot.end)
  }

  for position in work.required_count..work.durations.size {
    end = after_required.end_of(work.durations[position])
    if not capacity.fits(end) { fail Refusal.does_not_fit(position, end) }
  }

  Timetable { required, nights: plan_nights(work, capacity, after_required) }
}

inline fn Capacity.fits(self, end: Time) -> Bool {
  some(length) = @night_length else return true
  end <= length.units
}

// Returns the positions in from..to. Equal tests keep the list's order.
fn longest_first(work: Workload, from: Size, to: Size) -> List<Int> {
  var positions = List.filled_by(to - from, i => from + i)
  positions.sort_by_int(position => -work.durations[position].units)
  positions
}

fn plan_nights(work: Workload, capacity: Capacity, after_required: Machines) -> List<List<Slot>> {
  picks = longest_first(work, work.required_count, work.durations.size)
  var is_waiting = List.filled_by(work.durations.size, position => position >= work.required_count)
  var nights = List<List<Slot>>()
  for _ in 0..max_nights {
    if place_all(work, capacity, copy after_required, picks, is_waiting) is some(last_night) {
      nights.push(last_night)
      return nights
    }

    nights.push(place_those_that_fit(work, capacity, copy after_required, edit is_waiting))
  }

  fail Refusal.too_many_nights
}

// Places the picks that wait, in the order given. Returns none if one of them doesn't fit.
fn place_all(
  work: Workload,
  capacity: Capacity,
  take machines: Machines,
  order: [Int],
  is_waiting: [Bool],
) -> List<Slot>? {
  var slots = List<Slot>()
  for position in order {
    if not is_waiting[position] { continue }
    slot = machines.place(position, work.durations[position])
    if not capacity.fits(slot.end) { return none }
    slots.push(slot)
  }

  slots
}

// Tries the picks that wait in the list's order, so that the most valuable run soonest.
fn place_those_that_fit(
  work: Workload,
  capacity: Capacity,
  take machines: Machines,
  edit is_waiting: [Bool],
) -> List<Slot> {
  var slots = List<Slot>()
  for position, duration in work.durations {
    if is_waiting[position] and capacity.fits(machines.end_of(duration)) {
      slots.push(machines.place(position, duration))
      is_waiting[position] = false
    }
  }

  slots
}
