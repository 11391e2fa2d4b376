// Interrupts a worker at each of its changes to the disk, lets a second one carry on from whatever
// is left, and cuts the power. What they were told along the way has to stay true.
import system { FakeDisk, FakeLog }
import ./overwrite { overwrite_sector }
import ./fakes { FakeHoles }
import ./faults/interrupt { Fault, interrupt, interrupt_after }
import ./holes { Holes }
import ./queue { Queue }
import ./store
import ./task { Status }

with Fs, Disk, FileInfo, FileControl = FakeDisk.new(), Holes = FakeHoles.new(), Log = FakeLog.new()

const max_attempts = 2

type Promises {
  added: Map<Size, List<u8>> = Map(),
  handouts: Map<Size, Int> = Map(),
  maybe_done: Set<Size> = Set(),  // Finishing these was asked for.
  done: Set<Size> = Set(),        // Finishing these was confirmed.
}

fn Promises.add(edit self, worker: Queue, sizes: [Size]) {
  payloads = sizes.map(size => List.filled(size, u8(1 + size % 255)))
  for i, id in worker.add(payloads.map(payload => payload[..])) {
    expect not @added.has(id)
    @added[id] = payloads[i]
  }
}

fn Promises.next(edit self, edit worker: Queue) -> Size? {
  handout = try worker.take_next()
  @handouts.increment(handout.id)
  expect not @done.has(handout.id)
  expect @handouts[handout.id] <= handout.attempt <= max_attempts
  handout.id
}

fn Promises.finish(edit self, edit worker: Queue, id: Size) {
  @maybe_done.add(id)
  worker.finish(id)
  @done.add(id)
}

// Adds tasks, takes up to four, and finishes all but the first of those, newest first.
fn Promises.work(edit self) {
  var worker = queue.open("q"), held = List<Size>()
  worker.sweep()
  @add(worker, [30, 9000, 3000, 4000])
  for _ in 0..4 { held.push(@next(edit worker) else break) }
  for id in reverse held[1..] { @finish(edit worker, id) }
}

fn Promises.verify(self) {
  reader = queue.open("q")
  survey = reader.survey()

  // The only alarm is for a sector of a punch that a power cut tore.
  for at in survey.damage {
    expect Holes.punch.calls.any(call => call.args.at <= at < call.args.at + call.args.size)
    expect Fs.files["q"][at..at + 512].all(byte => byte == 0)
  }

  for entry in survey.unfinished {
    id = entry.task.position
    payload = reader.payload(id)  // This fails if any of it has been punched out.
    expect not @done.has(id) and entry.task.attempts >= (@handouts.get(id) else 0)
    if @added.get(id) is some(added) { expect payload == added }
  }

  for id, _ in @added {
    expect @maybe_done.has(id) or survey.unfinished.any(entry => entry.task.position == id)
  }
}

// One round of work makes fewer changes than this, which a test below checks.
const most_work_changes = 60

fn survives(fault: Fault, seed: Int) {
  store.create("q", max_attempts)
  var promises = Promises {}
  _ = interrupt(fault, most_work_changes, () => promises.work())
  if fault == :power_cut { Disk.restart(seed) }

  // This sweep trusts what it reads, even if that's only in the cache.
  queue.open("q").sweep()
  Disk.restart(seed)
  promises.verify()

  promises.work()
  Disk.restart(seed)
  promises.verify()
}

test "no promise is broken by a power cut at any point" { survives(:power_cut, seed: each(0..6)) }

test "no promise is broken by a write or a sync that fails, and a power cut after it" {
  survives(:failed_change, seed: each(0..6))
}

test "no promise is broken by several faults in a row" (faults: [(Fault, u8, u8); 5]) {
  store.create("q", max_attempts)
  var promises = Promises {}
  for (fault, pick, seed) in faults {
    _ = interrupt_after(Int(pick) % most_work_changes, fault, () => promises.work())
    if fault == :power_cut { Disk.restart(seed) }
    promises.verify()
  }

  Disk.restart(0)
  promises.verify()
}

test "the faults reach to the end of the work" {
  store.create("q", max_attempts)
  changes_before = Fs.changes_tried
  var promises = Promises {}
  promises.work()
  expect Fs.changes_tried - changes_before < most_work_changes
}

// Returns a running worker that has gone past the queue's one task, which is set aside.
fn worker_past_a_task_set_aside() -> Queue {
  store.create("q", max_attempts)
  var worker = queue.open("q")
  _ = worker.add(["poison"])
  while worker.take_next() is some(handout) { _ = worker.give_up(handout.id) }
  expect statuses() == [:set_aside]
  worker
}

fn statuses() -> List<Status> {
  queue.open("q").survey().unfinished.map(entry => entry.status)
}

// A retry makes no more changes than this, which the next two tests check.
const most_retry_changes = 9

test "a retry that was confirmed survives a power cut" {
  _ = worker_past_a_task_set_aside()
  is_confirmed = interrupt(:power_cut, most_retry_changes, () => queue.open("q").retry(4096))
  Disk.restart(each(0..6))
  expect statuses() == [:waiting] or (statuses() == [:set_aside] and not is_confirmed)
  expect queue.open("q").payload(4096) == "poison".bytes
}

test "wherever a retry stops, a running worker finds the task if it's waiting" {
  var worker = worker_past_a_task_set_aside()
  _ = interrupt(:failed_change, most_retry_changes, () => queue.open("q").retry(4096))
  is_waiting = statuses() == [:waiting]
  expect (worker.take_next() is not none) == is_waiting
}

// The requests whose answer can be that a task is done.
type Question = finish | give_up | retry | show

fn says_done(edit worker: Queue, question: Question) -> Bool {
  {
    match question {
      :finish => worker.finish(4096)
      :give_up => return worker.give_up(4096) == :done
      :retry => worker.retry(4096)
      :show => _ = worker.payload(4096)
    }
  } catch queue.Refusal(reason) {
    return reason == :already_done
  }

  question == :finish
}

// Finishing one of these tasks makes no more changes than this, which the next test checks.
const most_finish_changes = 7

test "wherever finishing a task stops, it stays done once anyone has been told that it is" {
  store.create("q", max_attempts)
  var worker = queue.open("q"), operator = queue.open("q")
  _ = worker.add(["x".repeat(each(1, 9000))])
  _ = worker.take_next()

  changes_before = Fs.changes_tried
  _ = interrupt(:failed_change, most_finish_changes, () => operator.finish(4096))
  expect Fs.changes_tried - changes_before <= most_finish_changes

  is_done = says_done(edit worker, each(Question.all))
  Disk.restart(0)
  expect statuses().is_empty() == is_done
}

test "whichever bit is flipped, a task is handed out whole, or else kept and reported" (
  sizes: [u16; 4],
  pick: u16,
  bit: u8,
) {
  store.create("q", max_attempts)
  var promises = Promises {}, worker = queue.open("q")
  promises.add(worker, sizes.map(size => Size(Int(size) % 6000)))
  ids = promises.added.keys()
  size = Fs.files["q"].size
  at = each(Int(pick) % size, ids[Int(pick) % 4] + Int(pick) / 4 % 16)  // anywhere, or in a cell
  Fs.files["q"][at] ^= u8(1) << (bit % 8)
  damaged = copy Fs.files["q"]

  worker.sweep()
  while worker.take_next() is some(handout) {
    expect handout.payload == promises.added[handout.id]
    promises.finish(edit worker, handout.id)
  }

  survey = worker.survey()
  for index, id in ids {
    if promises.done.has(id) { continue }
    expect survey.damage.has(id - id % 512)
      or survey.unfinished.any(entry => entry.task.position == id and entry.status == :set_aside)

    end = ids.get(index + 1) else size
    expect Fs.files["q"][id + 16..end] == damaged[id + 16..end]
  }
}

fn is_whole_block_of_zeros(file: [u8], at: Size) -> Bool {
  start = at - at % 4096
  start + 4096 <= file.size and file[start..start + 4096].all(byte => byte == 0)
}

// Zeroes sectors of the queue, from the one that has `from` in it, and checks what follows.
fn survives_zeros(edit promises: Promises, from: Size, count: Size) {
  var worker = queue.open("q"), lost = List<Size>()
  ids = promises.added.keys()
  size = Fs.files["q"].size
  first = from - from % 512
  for at in first..min(first + count * 512, size) by 512 {
    if not is_whole_block_of_zeros(Fs.files["q"], at) { lost.push(at) }
    overwrite_sector(edit Fs.files["q"], at)
  }

  damaged = copy Fs.files["q"]
  expect worker.survey().damage.map(at => Size(at)) == lost

  promises.add(worker, [5000])
  worker.sweep()
  while worker.take_next() is some(handout) {
    expect handout.payload == promises.added[handout.id]
    promises.finish(edit worker, handout.id)
  }

  survey = worker.survey()
  expect survey.damage.map(at => Size(at)) == lost
  for index, id in ids {
    if lost.has(id - id % 512) {
      expect worker.finish(id) fails queue.Refusal.damaged
      expect worker.retry(id) fails queue.Refusal.damaged
      expect worker.payload(id) fails queue.Refusal.damaged
    } else if promises.done.has(id) {
      continue
    } else {
      expect survey.unfinished.any(
        entry => entry.task.position == id and entry.status == :set_aside
      )
    }

    end = ids.get(index + 1) else size
    expect Fs.files["q"][id + 16..end] == damaged[id + 16..end]
  }
}

// Eight sectors could be a whole block, whose loss goes unnoticed.
type FewSectors = Int where 1 <= it <= 7

test "whichever sectors are zeroed, they're reported, and their tasks are kept and not done" (
  tasks: [(u16, Bool); 4],
  pick: u16,
  count: FewSectors,
) {
  store.create("q", max_attempts)
  var promises = Promises {}, worker = queue.open("q")
  promises.add(worker, tasks.map(((size, _)) => Size(Int(size) % 14_000)))
  ids = promises.added.keys()
  for index, (_, is_done) in tasks {
    if is_done { promises.finish(edit worker, ids[index]) }
  }

  anywhere = 4096 + Int(pick) % (Fs.files["q"].size - 4096)
  survives_zeros(edit promises, each(anywhere, ids[Int(pick) % 4]), count)
}

test "a last block that isn't full stays damaged if it's all zeros, wherever the queue ended" {
  store.create("q", max_attempts)
  var promises = Promises {}
  promises.add(queue.open("q"), [each(0, 496, 497, 3472, 3473, 3952)])
  survives_zeros(edit promises, 4096, count: 8)
}
