// Interrupts a change of the limit at each of its changes to the disk. No task that was set aside
// may then come back.
import clock { FakeClock }
import system { FakeDisk, FakeLog }
import ../fakes { FakeHoles }
import ../holes { Holes }
import ../queue
import ../store
import ../task { MaxAttempts }
import ./interrupt { Fault, interrupt }
import ./setups { take_all, worker_after_an_outage }

with Fs, Disk, FileInfo, FileControl = FakeDisk.new(), Holes = FakeHoles.new(), Log = FakeLog.new()
with Clock = FakeClock { frozen: true }

// The limit, and each unfinished task's status, count and payload.
fn summary() -> Text {
  reader = queue.open("q")
  entries = reader.survey().unfinished.map(entry => {
    payload = reader.payload(entry.task.position).utf8_lossy()
    "{entry.task.position} {payload} {entry.status.label} {entry.task.attempts}"
  })

  "{reader.limit()}: {entries.join(", ")}"
}

// What `summary` should say after the outage. `failed` is the status of the task that failed once.
fn expected(limit: MaxAttempts, failed: Str) -> Text {
  "{limit}: 4096 aside aside 2, 4192 failed {failed} 1, 4240 later delayed 0"
}

test "whatever fails, the queue has the old limit or the new one, and the new one once confirmed" {
  _ = worker_after_an_outage()
  (limit, failed) = each((u8(1), "aside"), (u8(10), "delayed"))
  has_ended = interrupt(each(Fault.all), () => queue.open("q").set_limit(limit))
  Disk.restart(each(0..6))
  expect summary() == expected(limit, failed)
    or (not has_ended and summary() == expected(2, "delayed"))
}

test "a limit that's set again after a failure survives a power cut, and brings back no task" {
  _ = worker_after_an_outage()
  _ = interrupt(:failed_change, () => queue.open("q").set_limit(10))
  queue.open("q").set_limit(10)
  Disk.restart(each(0..6))
  expect summary() == expected(10, "delayed")
}

test "a lower limit that was never synced only keeps a task aside if it has taken effect" {
  _ = worker_after_an_outage()
  Fs.failing_changes = [3]  // its last sync
  expect queue.open("q").set_limit(1) fails
  Fs.failing_changes = []
  expect summary() == expected(1, "aside")

  _ = interrupt(:power_cut, () => queue.open("q").set_limit(10))
  Disk.restart(each(0..6))
  expect [expected(2, "delayed"), expected(1, "aside"), expected(10, "aside")].has(summary())
}

test "wherever raising the limit stops, a running worker finds a task that has gained attempts" {
  store.create("q", 1, retry_delay: 60)
  var holder = queue.open("q"), worker = queue.open("q")
  _ = holder.add(["a"])
  expect take_all(edit holder) == [4096] and take_all(edit worker) == []

  _ = interrupt(:failed_change, () => queue.open("q").set_limit(2))
  _ = take holder
  Clock.ms += 60_000
  expect take_all(edit worker).size == worker.limit() - 1
}

test "a task that was set aside doesn't come back if its done mark was never synced" {
  _ = worker_after_an_outage()
  var operator = queue.open("q")
  Fs.failing_syncs = 1
  expect operator.finish(4096) fails

  queue.open("q").set_limit(10)
  Disk.restart(each(0..6))
  expect summary() == "10: 4192 failed delayed 1, 4240 later delayed 0"
}
