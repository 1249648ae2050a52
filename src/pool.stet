// The batches that no thread is using. A batch has large buffers, so it's used again for the next
// piece of input. As batches come and go, they share what required tests are known to reach.
import chip { VectorWidth }
import ./batch { Batch }
import ./row

pub locked port Batches = Pool

pub port type Pool { width: VectorWidth, idle: List<Batch> = [], known: List<u8> = [] }

pub fn Pool.new(width: VectorWidth) -> Pool { Pool { width } }

pub fn Pool.check_out(edit self) -> Batch {
  var batch = @idle.pop() else Batch.new(@width)
  batch.learn(@known)
  batch
}

// Its tests have to have been taken.
pub fn Pool.check_in(edit self, take batch: Batch) {
  row.add_bits(edit @known, batch.known())
  @idle.push(batch)
}
