// The machines on one night, and when each is next free.
import ./seconds { Seconds }

pub type MachineCount = Int where 1 <= it <= 1_000_000

// Nanoseconds since the night began. A total of durations may not fit in an Int.
pub type Time = i128

// Where and when a test runs.
pub data Slot {
  list_index: Size,  // Where the test is in the list.
  machine: Int,      // It counts from 1.
  start: Time,
  end: Time,
}

// Each slot is on one of the machines, and starts once the earlier ones there have ended.
pub spec fn never_clash(slots: [Slot], machine_count: Int) -> Bool {
  every j, slot in slots {
    1 <= slot.machine <= machine_count and 0 <= slot.start <= slot.end and every i in 0..j {
      slots[i].machine != slot.machine or slots[i].end <= slot.start
    }
  }
}

pub type Machines { heap: Heap<Machine>, pub readonly placed: ProofOnly<List<Slot>> }
  claim never_clash(@placed, @heap.size)
  claim every j, machine in @heap.items() {
    every i in 0..j { @heap.items()[i].number != machine.number }
  }
  claim every machine in @heap.items() { machine.is_free_after(@placed, @heap.size) }

pub spec fn Machines.count(self) -> Int { @heap.size }

data Machine { number: Int, free_at: Time }

spec fn Machine.is_free_after(self, placed: [Slot], machine_count: Int) -> Bool {
  1 <= @number <= machine_count
    and @free_at >= 0
    and every slot in placed { slot.machine != @number or slot.end <= @free_at }
}

pub fn Machines.new(count: MachineCount) -> Machines {
  claim result.count() == count and result.placed.is_empty()

  idle = List.filled_by(count, i => Machine { number: i + 1, free_at: 0 })
  Machines { heap: Heap.of(idle, is_ahead), placed: proof_only([]) }
}

// Returns when a test would end if it were placed next.
pub inline fn Machines.end_of(self, duration: Seconds) -> Time {
  @free_first().free_at + duration.units
}

// Gives the test to the machine that's free first, to start as soon as it's free.
pub fn Machines.place(edit self, list_index: Size, duration: Seconds) -> Slot {
  claim @placed == old @placed + [result] and @count() == (old self).count()
  claim result.list_index == list_index and result.end == result.start + duration.units
  claim result.end == (old self).end_of(duration)

  Machine { number, free_at } = @free_first()
  end = @end_of(duration)
  @heap.replace_first(Machine { number, free_at: end }, is_ahead)
  slot = Slot { list_index, machine: number, start: free_at, end }
  @placed = proof_only(@placed + [slot])
  slot
}

inline fn Machines.free_first(self) -> Machine { @heap.peek() else panic("there is a machine") }

inline fn is_ahead(a: Machine, b: Machine) -> Bool {
  a.free_at < b.free_at or a.free_at == b.free_at and a.number < b.number
}
