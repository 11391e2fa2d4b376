import codec

test "a task reads back as it was written" (task: Task) {
  expect decode(encode(:task(task), task.position), task.position) == :task(task)
}

test "a continuation reads back as it was written" (owner: Position, size: u32, at: Position) {
  expect decode(encode(:continuation(owner, size), at), at) == :continuation(owner, size)
}

// Queues that are already on disk depend on these bytes.
test "the layout stays as it is" {
  task = Task(4096, 0x0605_0403_0201, 0xaabb_ccdd, attempts: 9)
  expect codec.hex(encode(:task(task), 4096)[..12]) == "5509010203040506ddccbbaa"
  expect codec.hex(encode(:continuation(4096, 7), 4608)[..12]) == "0f0010000000000007000000"
}

test "a flipped bit is noticed, anywhere but in the count of attempts" {
  var bytes = encode(:task(Task(4096, 5, 77)), 4096)
  bit = each(0..128)
  bytes[bit / 8] ^= u8(1) << (bit % 8)
  found = decode(bytes, 4096)
  if bit / 8 == 1 {
    expect found == :task(Task(4096, 5, 77, attempts: bytes[1]))
  } else {
    expect found is none
  }
}

test "a cell is refused at another position, and so are zeros" {
  expect decode(encode(:task(Task(4096, 5, 77)), 4096), 4112) is none
  expect decode([u8(0); 16], 4096) is none
}

test "a change that's written only in part leaves the old task or the new one" (was: Task) {
  var now = copy was
  if was.attempts < 255 and each(false, true) { now.count_attempt() } else { now.finish() }
  (old_bytes, new_bytes) = (encode(:task(was), was.position), encode(:task(now), was.position))
  for written in 0..=cell_size {
    found = decode(concat([new_bytes[..written], old_bytes[written..]]), was.position)
    expect found == :task(was) or found == :task(now)
  }
}
