import codec

test "a task reads back as it was written" (task: Task) {
  expect decode(encode(:task(task), task.position), task.position) == :task(task)
}

test "a continuation reads back as it was written" (owner: Position, size: u32, at: Position) {
  expect decode(encode(:continuation(owner, size), at), at) == :continuation(owner, size)
}

// Queues that are already on disk depend on these bytes.
test "the layout stays as it is" {
  task = Task(4096, 0x05_0403_0201, 0xaabb_ccdd, attempts: 0x0102)
  expect codec.hex(encode(:task(task), 4096)[..12]) == "5402010102030405ddccbbaa"
  expect codec.hex(encode(:continuation(4096, 7), 4608)[..12]) == "2b0010000000000007000000"
}

test "a cell with a flipped bit is refused" {
  var bytes = encode(:task(Task(4096, 5, 77)), 4096)
  bit = each(0..128)
  bytes[bit / 8] ^= u8(1) << (bit % 8)
  expect decode(bytes, 4096) is none
}

test "a cell is refused at another position, and so are zeros" {
  expect decode(encode(:task(Task(4096, 5, 77)), 4096), 4112) is none
  expect decode([u8(0); 16], 4096) is none
}
