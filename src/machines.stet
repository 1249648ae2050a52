// The machines on one night, and when each is next free.
import ./score { Seconds }

pub type MachineCount = Int where 1 <= it <= 1_000_000

// Nanoseconds since the night began. A total of durations may not fit in an Int.
pub type Time = i128

// Where and when a test runs.
pub data Slot {
  position: Size,  // The test's position in the list.
  machine: Int,    // It counts from 1.
  start: Time,
  end: Time,
}

pub type Machines { heap: Heap<Machine> }

data Machine { number: Int, free_at: Time }

pub fn Machines.new(count: MachineCount) -> Machines {
  idle = List.filled_by(count, i => Machine { number: i + 1, free_at: 0 })
  Machines { heap: Heap.of(idle, is_ahead) }
}

// Returns when a test would end if it were placed next.
pub inline fn Machines.end_of(self, duration: Seconds) -> Time {
  @free_first().free_at + duration.units
}

// Gives the test to the machine that's free first, to start as soon as it's free.
pub fn Machines.place(edit self, position: Size, duration: Seconds) -> Slot {
  Machine { number, free_at } = @free_first()
  end = @end_of(duration)
  @heap.replace_first(Machine { number, free_at: end }, is_ahead)
  Slot { position, machine: number, start: free_at, end }
}

inline fn Machines.free_first(self) -> Machine { @heap.peek() else panic("there is a machine") }

inline fn is_ahead(a: Machine, b: Machine) -> Bool {
  a.free_at < b.free_at or a.free_at == b.free_at and a.number < b.number
}
