// The batches that no thread is using. A batch has large buffers, so it's used again for the next
// piece of input. As batches come and go, they share what required tests are known to reach.
import ./batch { Batch }
import ./row

pub locked port Batches = Pool

pub port type Pool { idle: List<Batch> = [], known: List<u8> = [] }

pub fn Pool.new() -> Pool { Pool {} }

pub fn Pool.check_out(edit self) -> Batch {
  var batch = @idle.pop() else Batch.new()
  batch.learn(@known)
  batch
}

// Its tests have to have been taken.
pub fn Pool.check_in(edit self, take batch: Batch) {
  row.add_bits(edit @known, batch.known())
  @idle.push(batch)
}
