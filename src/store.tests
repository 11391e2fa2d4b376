import system { FakeDisk }
import ./fakes { FakeHoles }

with Fs, Disk, FileInfo, FileControl = FakeDisk.new(), Holes = FakeHoles.new()

fn add(payloads: [[u8]]) -> List<Position> {
  open("q").with_turn((edit turn) => turn.append(payloads, :after(0)))
}

fn end() -> Int { open("q").with_turn((edit turn) => Int(turn.header.end)) }

test "tasks are added one after another, and survive a power cut" {
  create("q", 3)
  expect add(["one", ""]) == [4096, 4128]

  // 448 bytes of this fit in its first sector, and the rest need 6,342 continuations.
  after_large = 4144 + (1 + 6342) * 16 + (3 << 20)
  expect add([List.filled(3 << 20, u8(7)), "two"]) == [4144, after_large]
  Disk.restart(0)
  expect end() == after_large + 32 and Fs.files["q"].size == after_large + 32
}

test "a queue keeps its tasks under a name that wasn't durable when they were added" {
  create("old", 3)
  io.rename("old", "q", durable: false)
  _ = add(["one"])
  Disk.restart(0)
  expect end() == 4128
}

test "a queue that's opened through a link keeps the name that the link leads to" {
  io.make_folders("data")
  create("data/old", 3)
  file_details.make_symlink("data/new", "q")
  io.rename("data/old", "data/new", durable: false)
  _ = add(["one"])
  Disk.restart(0)
  expect end() == 4128
}

test "an add that fills the disk leaves nothing behind" {
  create("q", 3)
  Fs.free_bytes = 1000
  expect add(["one", List.filled(2000, u8(7))]) fails io.Error { reason: :full, .. }
  expect end() == 4096 and Fs.files["q"].size == 4096
}

test "an existing file is never made into a queue" {
  Fs.files["q"] = copy "a letter".bytes
  expect create("q", 3) fails io.Error { reason: :exists, .. }
  expect add(["one"]) fails FormatError.not_a_queue
  expect Fs.files["q"] == "a letter".bytes
}

test "a queue that has been cut short is refused" {
  create("q", 3)
  _ = add(["one"])
  io.open_to_write("q").resize(4112)
  expect add(["two"]) fails FormatError.cut_short
}

test "a task is found at its position, and nowhere else" {
  create("q", 3)
  _ = add(["one", "two"])
  open("q").with_turn((edit turn) => {
    expect turn.look_up(4128) is :task(task) and turn.payload(task) == copy "two".bytes
    for position in [0, 4097, 4112, 4160, 1 << 50] { expect turn.look_up(position) == :nothing }
  })
}

test "nothing past the confirmed end is read" {
  create("q", 3)
  _ = add([List.filled(3968, u8(7)), "two"])
  Fs.files["q"][..header_size].copy_from(header.encode(Header { max_attempts: 3, end: 4608 }))
  open("q").with_turn((edit turn) => {
    expect turn.look_up(8192) == :nothing
    expect turn.look_up(4096) is :task(task) and turn.payload(task) is none

    Holes.punch(Descriptor { number: 0 }, 4096, 4096)
    expect turn.next_block(4096) == Block { at: 4096, size: 512, damage: [4096] }
    expect turn.next_block(4608) is none
  })
}

test "a scan jumps over a hole" {
  create("q", 3)
  _ = add([List.filled(20_000, u8(7)), "two"])
  Holes.punch(Descriptor { number: 0 }, 4096, 5 * 4096)
  open("q").with_turn((edit turn) => {
    expect turn.look_up(4096) == :hole
    expect turn.next_block(4096) is some(found) and found.at == 6 * 4096 and found.tasks.size == 1
    expect turn.next_block(7 * 4096) is none
  })
}

test "an add whose sync failed doesn't spoil the next one" {
  create("q", 3)
  Fs.failing_syncs = 1
  expect add([List.filled(10_000, u8(1))]) fails
  expect add([List.filled(10_000, u8(2))]) == [4096]

  Disk.restart(0)
  open("q").with_turn((edit turn) => {
    expect turn.look_up(4096) is :task(task) and turn.payload(task) == List.filled(10_000, u8(2))
  })
}
