import codec

test "a task reads back as it was written" (task: Task) {
  expect decode(encode_head(task), task.position) == :task(task)
}

test "a continuation reads back as it was written" (owner: Position, size: u32, at: Position) {
  expect decode(encode(:continuation(owner, size), at), at) == :continuation(owner, size)
}

// Queues that are already on disk depend on these bytes.
test "the layout stays as it is" {
  task = Task(4096, 0x0605_0403_0201, 0xaabb_ccdd, attempts: 9)
  expect codec.hex(encode(:task(task), 4096)[..12]) == "5509010203040506ddccbbaa"
  expect codec.hex(encode(:continuation(4096, 7), 4608)[..12]) == "0f0010000000000007000000"
  expect codec.hex(encode(:padding, 4592)[..12]) == "f00000000000000000000000"

  timed = encode_head(Task(4096, 5, 77, timer: :until(Moment.from_seconds(1))))
  expect codec.hex(timed[..12]) == "33000500000000004d000000"
  expect codec.hex(timed[16..28]) == "40420f000000000054494d45"

  expect encode_head(Task(4096, 5, 77, is_kept_aside: true))[0] == 0x56
  expect encode_head(Task(4096, 5, 77, timer: some_time, is_kept_aside: true))[0] == 0x35
}

fn timed_task(timer: Timer) -> Task { Task(4096, 5, 77, timer: timer) }

const some_time = Timer.until(Moment.from_seconds(4_000_000_000))

test "a flipped bit in a time is noticed, and so are zeros, but the task is still found" {
  var bytes = encode_head(timed_task(some_time))
  bit = each(128..256)
  bytes[bit / 8] ^= u8(1) << (bit % 8)
  expect decode(bytes, 4096) == :task(timed_task(:damaged))

  bytes[16..].fill(0)
  expect decode(bytes, 4096) == :task(timed_task(:damaged))
}

test "no change to its kind gives a task a time, or takes it away" {
  timer = each(some_time, Timer.absent)
  var bytes = concat([encode_head(timed_task(timer)), [u8(0); 16]])
  bytes[0] = u8(each(0..256))
  if decode(bytes, 4096) is some(found) { expect found is :task(task) and task.timer == timer }
}

test "a task whose time is cut off is refused" {
  expect decode(encode_head(timed_task(some_time))[..16], 4096) is none
}

test "a flipped bit is noticed, anywhere but in the count of attempts" {
  is_kept_aside = each(false, true)
  var bytes = encode(:task(Task(4096, 5, 77, is_kept_aside: is_kept_aside)), 4096)
  bit = each(0..128)
  bytes[bit / 8] ^= u8(1) << (bit % 8)
  found = decode(bytes, 4096)
  if bit / 8 == 1 {
    expect found == :task(Task(4096, 5, 77, attempts: bytes[1], is_kept_aside: is_kept_aside))
  } else {
    expect found is none
  }
}

test "a cell is refused at another position, and so are zeros" {
  expect decode(encode(:task(Task(4096, 5, 77)), 4096), 4112) is none
  expect decode([u8(0); 16], 4096) is none
}

test "a change that's written only in part leaves the old task or the new one" (was: Task) {
  var now = copy was
  match each(0..3) {
    0 if was.attempts < 255 => now.count_attempt()
    1 if not was.is_done => now.keep_aside()
    else => now.finish()
  }

  (old_bytes, new_bytes) = (encode_head(was), encode_head(now))
  for written in 0..=new_bytes.size {
    found = decode(concat([new_bytes[..written], old_bytes[written..]]), was.position)
    expect found == :task(was) or found == :task(now)
  }
}
