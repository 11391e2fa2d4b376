// Interrupts the work on a queue with a retry delay at each of its changes to the disk, and cuts
// the power. No task may then come early, or never, or come back after it was set aside.
import clock { FakeClock }
import system { FakeDisk, FakeLog }
import ./fakes { FakeHoles }
import ./faults/interrupt { Fault, interrupt }
import ./holes { Holes }
import ./queue { Queue }
import ./schedule
import ./store
import ./task { MaxAttempts }

with Fs, Disk, FileInfo, FileControl = FakeDisk.new(), Holes = FakeHoles.new(), Log = FakeLog.new()
with Clock = FakeClock { frozen: true }

data Promise { payload: List<u8>, due_ms: Int }

fn add(edit promises: Map<Size, Promise>, worker: Queue, size: Size, delay: schedule.Delay) {
  payload = List.filled(size, u8(1 + size % 255))
  id = worker.add([payload], :after(delay))[0]
  promises[id] = Promise { payload, due_ms: Clock.ms + 1000 * delay }
}

// Leaves a task for later, one that has failed and one that's still held.
fn work(edit promises: Map<Size, Promise>) {
  var worker = queue.open("q")

  // The second task comes after padding, and the third has its time at the very end of a sector.
  add(edit promises, worker, 464, delay: 30)
  add(edit promises, worker, 448, delay: 0)
  add(edit promises, worker, 5000, delay: 0)
  expect promises.keys() == [4096, 4608, 5088]

  for id in [4608, 5088] {
    handout = worker.take_next()
    expect handout?.id == id
    promises[id].due_ms = Clock.ms + 60_000
  }

  Clock.ms += 10_000
  status = worker.give_up(5088)
  expect status == :delayed
  promises[5088].due_ms = Clock.ms + 60_000
}

test "whatever fails, no task is handed out before its time, and each is offered after it" {
  store.create("q", 3, retry_delay: 60)
  var promises = Map<Size, Promise>()
  has_ended = interrupt(each(Fault.all), () => work(edit promises))
  Disk.restart(each(0..6))

  var worker = queue.open("q")
  for _ in 0..8 {
    while worker.take_next() is some(handout) {
      promise = promises.swap_remove(handout.id) else continue
      expect handout.payload == promise.payload and Clock.ms >= promise.due_ms
      expect not has_ended or Clock.ms == promise.due_ms
    }

    Clock.ms += 10_000
  }

  expect promises.is_empty()
}

// Returns a running worker that has gone past a task that's set aside, one that's done, one that's
// delayed after an attempt and one for later.
fn worker_after_an_outage() -> Queue {
  store.create("q", 2, retry_delay: 60)
  var worker = queue.open("q")
  expect worker.add(["aside", "done", "failed"]) == [4096, 4144, 4192]
  _ = worker.add(["later"], :after(3600))
  while worker.take_next() is some(handout) { _ = worker.give_up(handout.id) }
  worker.finish(4144)
  worker.retry(4096)
  expect worker.take_next()?.id == 4096 and worker.give_up(4096) == :set_aside
  expect worker.take_next() is none
  worker
}

fn take_all(edit worker: Queue) -> List<Int> {
  var ids = List<Int>()
  while worker.take_next() is some(handout) { ids.push(handout.id) }
  ids
}

test "a power cut undoes no retry --all that was confirmed, and frees no other task" {
  _ = worker_after_an_outage()
  has_ended = interrupt(each(Fault.all), () => _ = queue.open("q").retry_all())
  Disk.restart(each(0..6))

  var worker = queue.open("q")
  taken = take_all(edit worker)
  expect taken == [4096, 4192] or (not has_ended and taken.all(id => id == 4096 or id == 4192))
  expect worker.survey().unfinished.map(entry => Int(entry.task.position)) == [4096, 4192, 4240]
}

test "wherever retry --all stops, a running worker finds each task that's waiting" {
  var worker = worker_after_an_outage()
  _ = interrupt(:failed_change, () => _ = queue.open("q").retry_all())
  waiting = worker.survey().unfinished.filter(entry => entry.status == :waiting)
  expect take_all(edit worker) == waiting.map(entry => Int(entry.task.position))
}

// The limit, and each unfinished task's status, count and payload.
fn summary() -> Text {
  reader = queue.open("q")
  entries = reader.survey().unfinished.map(entry => {
    payload = reader.payload(entry.task.position).utf8_lossy()
    "{entry.task.position} {payload} {entry.status.label} {entry.task.attempts}"
  })

  "{reader.limit()}: {entries.join(", ")}"
}

// What `summary` should say after the outage. `failed` is the status of the task that failed once.
fn expected(limit: MaxAttempts, failed: Str) -> Text {
  "{limit}: 4096 aside aside 2, 4192 failed {failed} 1, 4240 later delayed 0"
}

test "whatever fails, the queue has the old limit or the new one, and the new one once confirmed" {
  _ = worker_after_an_outage()
  (limit, failed) = each((u8(1), "aside"), (u8(10), "delayed"))
  has_ended = interrupt(each(Fault.all), () => queue.open("q").set_limit(limit))
  Disk.restart(each(0..6))
  expect summary() == expected(limit, failed)
    or (not has_ended and summary() == expected(2, "delayed"))
}

test "a limit that's set again after a failure survives a power cut, and brings back no task" {
  _ = worker_after_an_outage()
  _ = interrupt(:failed_change, () => queue.open("q").set_limit(10))
  queue.open("q").set_limit(10)
  Disk.restart(each(0..6))
  expect summary() == expected(10, "delayed")
}

test "a lower limit that was never synced only keeps a task aside if it has taken effect" {
  _ = worker_after_an_outage()
  Fs.failing_changes = [3]  // its last sync
  expect queue.open("q").set_limit(1) fails
  Fs.failing_changes = []
  expect summary() == expected(1, "aside")

  _ = interrupt(:power_cut, () => queue.open("q").set_limit(10))
  Disk.restart(each(0..6))
  expect [expected(2, "delayed"), expected(1, "aside"), expected(10, "aside")].has(summary())
}

test "wherever raising the limit stops, a running worker finds a task that has gained attempts" {
  store.create("q", 1, retry_delay: 60)
  var holder = queue.open("q"), worker = queue.open("q")
  _ = holder.add(["a"])
  expect take_all(edit holder) == [4096] and take_all(edit worker) == []

  _ = interrupt(:failed_change, () => queue.open("q").set_limit(2))
  _ = take holder
  Clock.ms += 60_000
  expect take_all(edit worker).size == worker.limit() - 1
}

test "a task that was set aside doesn't come back if its done mark was never synced" {
  _ = worker_after_an_outage()
  var operator = queue.open("q")
  Fs.failing_syncs = 1
  expect operator.finish(4096) fails

  queue.open("q").set_limit(10)
  Disk.restart(each(0..6))
  expect summary() == "10: 4192 failed delayed 1, 4240 later delayed 0"
}
