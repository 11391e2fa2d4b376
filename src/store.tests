import system { FakeDisk }

with Fs, Disk, FileInfo, FileControl = FakeDisk.new()

fn add(payloads: [[u8]]) -> List<Position> {
  open("q").with_turn((edit turn) => turn.append(payloads))
}

fn end() -> Int { open("q").with_turn((edit turn) => Int(turn.header.end)) }

test "tasks are added one after another, and survive a power cut" {
  create("q", 3)
  expect add(["one", ""]) == [4096, 4128]

  // 448 bytes of this fit in its first sector, and the rest need 6,342 continuations.
  after_large = 4144 + (1 + 6342) * 16 + (3 << 20)
  expect add([List.filled(3 << 20, u8(7)), "two"]) == [4144, after_large]
  Disk.restart(0)
  expect end() == after_large + 32 and Fs.files["q"].size == after_large + 32
}

test "an add that fills the disk leaves nothing behind" {
  create("q", 3)
  Fs.free_bytes = 1000
  expect add(["one", List.filled(2000, u8(7))]) fails io.Error { reason: :full, .. }
  expect end() == 4096 and Fs.files["q"].size == 4096
}

test "an existing file is never made into a queue" {
  Fs.files["q"] = copy "a letter".bytes
  expect create("q", 3) fails io.Error { reason: :exists, .. }
  expect add(["one"]) fails FormatError.not_a_queue
  expect Fs.files["q"] == "a letter".bytes
}

test "a queue that has been cut short is refused" {
  create("q", 3)
  _ = add(["one"])
  io.open_to_write("q").resize(4112)
  expect add(["two"]) fails FormatError.cut_short
}
