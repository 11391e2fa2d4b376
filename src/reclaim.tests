import system { FakeDisk, FakeLog }
import ./fakes { FakeHoles }
import ./holes { Holes }
import ./queue { Queue }
import ./store

with Fs, Disk, FileInfo, FileControl = FakeDisk.new(), Holes = FakeHoles.new(), Log = FakeLog.new()

fn queue_of(sizes: [Size]) -> (Queue, List<Int>) {
  store.create("q", 3)
  made = queue.open("q")
  payloads = sizes.map(size => List.filled(size, u8('x')))
  ids = made.add(payloads.map(payload => payload[..]))
  (made, ids.map(id => Int(id)))
}

// The file's blocks after the header's, with a dot for each hole.
fn picture() -> Text {
  blocks = Fs.files["q"][4096..].chunks(4096)
  blocks.map(bytes => if bytes.all(byte => byte == 0) { "." } else { "#" }).join("")
}

test "a block goes back once its last task is done, even if older tasks aren't" {
  // Each of the first four tasks fills half a block.
  (made, ids) = queue_of([1984, 1984, 1984, 1984, 5])
  var worker = made
  expect ids == [4096, 6144, 8192, 10_240, 12_288]
  for (index, expected) in [(3, "###"), (0, "###"), (2, "#.#"), (1, "..#"), (4, "..#")] {
    worker.finish(ids[index])
    expect picture() == expected
  }
}

test "a large task's first and last blocks wait for its neighbors" {
  (made, ids) = queue_of([5, 20_000, 5, 4000])
  var worker = made
  for (index, expected) in [(1, "#....##"), (0, ".....##"), (3, ".....##"), (2, "......#")] {
    worker.finish(ids[index])
    expect picture() == expected
  }

  worker.finish(ids[1])
  expect Holes.punch.calls.size == 3
}

test "a block that an unfinished task runs into is kept" {
  (made, ids) = queue_of([4000, 5, 8000])
  var worker = made
  worker.finish(ids[1])
  worker.finish(ids[2])
  expect picture() == "##.#"
  expect worker.payload(ids[0]) == List.filled(4000, u8('x'))
}

test "a punch that fails doesn't undo the task, and the next sweep makes up for it" {
  (made, ids) = queue_of([10_000])
  var worker = made
  Holes.can_punch = false
  worker.finish(ids[0])
  expect picture() == "###" and Log.lines.size == 1
  expect worker.take_next() is none

  Holes.can_punch = true
  worker.sweep()
  expect picture() == "..#"
}

test "a done mark whose sync failed is saved before its task is punched out" {
  (made, ids) = queue_of([5, 10_000])
  var worker = made
  Fs.failing_syncs = 1
  expect worker.finish(ids[1]) fails

  queue.open("q").sweep()
  _ = queue.open("q").add(["makes the hole durable"])
  Disk.restart(0)
  expect picture() == "#.#"
  expect queue.open("q").payload(ids[1]) fails queue.Refusal.already_done
}

test "a punch that is torn by a power cut never brings back a task whose sync failed" {
  (made, ids) = queue_of([3968])
  var worker = made
  Fs.failing_syncs = 1
  expect worker.finish(ids[0]) fails

  queue.open("q").sweep()
  Disk.restart(each(0..20))
  expect queue.open("q").survey().unfinished.is_empty()
}

test "a whole block of zeros counts as given back, even if it takes up space" {
  (made, ids) = queue_of([10_000])
  var worker = made
  worker.finish(ids[0])
  Holes.next_data.answer_next(4096)
  expect worker.survey() == queue.Survey {}
}

test "a block is kept if the task that runs into it can't be read" {
  (made, ids) = queue_of([10_000, 5000])
  var worker = made
  Fs.files["q"][ids[0] + 2] ^= 1
  worker.finish(ids[1])
  worker.sweep()
  expect picture() == "####"

  Fs.files["q"][ids[0] + 2] ^= 1
  expect worker.payload(ids[0]) == List.filled(10_000, u8('x'))
}

test "what an unfinished add left is never offered, and a sweep frees it" {
  (made, ids) = queue_of([3968])
  var worker = made
  worker.finish(ids[0])
  Fs.failing_syncs = 1
  expect worker.add(["x".repeat(9000)]) fails
  expect picture() == ".###"
  expect queue.open("q").survey().unfinished.is_empty()

  queue.open("q").sweep()
  expect picture() == "."
}

test "a block of finished tasks goes back when padding fills it" {
  (made, ids) = queue_of([3952])
  var worker = made
  worker.finish(ids[0])
  expect worker.add(["later"], :after(60)) == [8192] and picture() == ".#"
}

test "a task whose time is damaged gives its blocks back once it's done" {
  var worker = queue_of([]).0
  _ = worker.add(["x".repeat(10_000)], :after(60))
  Fs.files["q"][4112] ^= 1
  worker.sweep()
  expect picture() == "###"
  worker.finish(4096)
  expect picture() == "..#"
}
