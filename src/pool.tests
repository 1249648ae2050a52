import ./samples { joined, stored_checkpoints }
import ./suite { Part }

test "batches that are out together learn from each other once they've been back" {
  var pool = Pool.new(), parts = List<Part>()
  for lines in [
    ["a 1 required 1\n", "b 1 required 1 70000\n"],
    ["c 1 1 2 70000\n", "d 1 1 3 70000\n"],
  ] {
    var out = [pool.check_out(), pool.check_out()].list()
    for i, edit batch in out {
      batch.read_lines(lines[i])
      output = batch.take_output()
      expect output.line_count == 1 and output.test_lines == [0]
      parts.push(output.part)
    }

    for batch in take out { pool.check_in(batch) }
  }

  expect stored_checkpoints(joined(parts)) == [[1], [1, 70_000], [2], [3]]
}
