// Flips bits and zeroes sectors. No task may then be handed out changed, or be lost in silence.
import system { FakeDisk, FakeLog }
import ../fakes { FakeHoles }
import ../holes { Holes }
import ../overwrite { overwrite_sector }
import ../queue
import ../store
import ./promises { Promises, max_attempts }

with Fs, Disk, FileInfo, FileControl = FakeDisk.new(), Holes = FakeHoles.new(), Log = FakeLog.new()

test "whichever bit is flipped, a task is handed out whole, or else kept and reported" (
  sizes: [u16; 4],
  pick: u16,
  bit: u8,
) {
  store.create("q", max_attempts)
  var promises = Promises(), worker = queue.open("q")
  promises.add(worker, sizes.map(size => Size(Int(size) % 6000)))
  ids = promises.added.keys()
  size = Fs.files["q"].size
  at = each(Int(pick) % size, ids[Int(pick) % 4] + Int(pick) / 4 % 16)  // anywhere, or in a cell
  Fs.files["q"][at] ^= u8(1) << (bit % 8)
  damaged = copy Fs.files["q"]

  worker.sweep()
  while worker.take_next() is some(handout) {
    expect handout.payload == promises.added[handout.id]
    promises.finish(edit worker, handout.id)
  }

  survey = worker.survey()
  for index, id in ids {
    if promises.done.has(id) { continue }
    expect survey.damage.has(id - id % 512)
      or survey.unfinished.any(entry => entry.task.position == id and entry.status == :set_aside)

    end = ids.get(index + 1) else size
    expect Fs.files["q"][id + 16..end] == damaged[id + 16..end]
  }
}

fn is_whole_block_of_zeros(file: [u8], at: Size) -> Bool {
  start = at - at % 4096
  start + 4096 <= file.size and file[start..start + 4096].all(byte => byte == 0)
}

// Zeroes sectors of the queue, from the one that has `from` in it, and checks what follows.
fn survives_zeros(edit promises: Promises, from: Size, count: Size) {
  var worker = queue.open("q"), lost = List<Size>()
  ids = promises.added.keys()
  size = Fs.files["q"].size
  first = from - from % 512
  for at in first..min(first + count * 512, size) by 512 {
    if not is_whole_block_of_zeros(Fs.files["q"], at) { lost.push(at) }
    overwrite_sector(edit Fs.files["q"], at)
  }

  damaged = copy Fs.files["q"]
  expect worker.survey().damage.map(at => Size(at)) == lost

  promises.add(worker, [5000])
  worker.sweep()
  while worker.take_next() is some(handout) {
    expect handout.payload == promises.added[handout.id]
    promises.finish(edit worker, handout.id)
  }

  survey = worker.survey()
  expect survey.damage.map(at => Size(at)) == lost
  for index, id in ids {
    if lost.has(id - id % 512) {
      expect worker.finish(id) fails queue.Refusal.damaged
      expect worker.retry(id) fails queue.Refusal.damaged
      expect worker.payload(id) fails queue.Refusal.damaged
    } else if promises.done.has(id) {
      continue
    } else {
      expect survey.unfinished.any(
        entry => entry.task.position == id and entry.status == :set_aside
      )
    }

    end = ids.get(index + 1) else size
    expect Fs.files["q"][id + 16..end] == damaged[id + 16..end]
  }
}

// Eight sectors could be a whole block, whose loss goes unnoticed.
type FewSectors = Int where 1 <= it <= 7

test "whichever sectors are zeroed, they're reported, and their tasks are kept and not done" (
  tasks: [(u16, Bool); 4],
  pick: u16,
  count: FewSectors,
) {
  store.create("q", max_attempts)
  var promises = Promises(), worker = queue.open("q")
  promises.add(worker, tasks.map(((size, _)) => Size(Int(size) % 14_000)))
  ids = promises.added.keys()
  for index, (_, is_done) in tasks {
    if is_done { promises.finish(edit worker, ids[index]) }
  }

  anywhere = 4096 + Int(pick) % (Fs.files["q"].size - 4096)
  survives_zeros(edit promises, each(anywhere, ids[Int(pick) % 4]), count)
}

test "a last block that isn't full stays damaged if it's all zeros, wherever the queue ended" {
  store.create("q", max_attempts)
  var promises = Promises()
  promises.add(queue.open("q"), [each(0, 496, 497, 3472, 3473, 3952)])
  survives_zeros(edit promises, 4096, count: 8)
}
