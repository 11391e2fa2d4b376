// Interrupts `retry ID` and `retry --all` at each of their changes to the disk.
import clock { FakeClock }
import system { FakeDisk, FakeLog }
import ../fakes { FakeHoles }
import ../holes { Holes }
import ../queue { Queue }
import ../store
import ./interrupt { Fault, interrupt }
import ./setups { statuses, take_all, worker_after_an_outage }

with Fs, Disk, FileInfo, FileControl = FakeDisk.new(), Holes = FakeHoles.new(), Log = FakeLog.new()
with Clock = FakeClock { frozen: true }

// Returns a running worker that has gone past the queue's one task, which is set aside.
fn worker_past_a_task_set_aside() -> Queue {
  store.create("q", 2)
  var worker = queue.open("q")
  _ = worker.add(["poison"])
  while worker.take_next() is some(handout) { _ = worker.give_up(handout.id) }
  expect statuses() == [:set_aside]
  worker
}

// A retry makes no more changes than this, which the next two tests check.
const most_retry_changes = 9

test "a retry that was confirmed survives a power cut" {
  _ = worker_past_a_task_set_aside()
  is_confirmed = interrupt(:power_cut, most_retry_changes, () => queue.open("q").retry(4096))
  Disk.restart(each(0..6))
  expect statuses() == [:waiting] or (statuses() == [:set_aside] and not is_confirmed)
  expect queue.open("q").payload(4096) == "poison".bytes
}

test "wherever a retry stops, a running worker finds the task if it's waiting" {
  var worker = worker_past_a_task_set_aside()
  _ = interrupt(:failed_change, most_retry_changes, () => queue.open("q").retry(4096))
  is_waiting = statuses() == [:waiting]
  expect (worker.take_next() is not none) == is_waiting
}

test "a power cut undoes no retry --all that was confirmed, and frees no other task" {
  _ = worker_after_an_outage()
  has_ended = interrupt(each(Fault.all), () => _ = queue.open("q").retry_all())
  Disk.restart(each(0..6))

  var worker = queue.open("q")
  taken = take_all(edit worker)
  expect taken == [4096, 4192] or (not has_ended and taken.all(id => id == 4096 or id == 4192))
  expect worker.survey().unfinished.map(entry => Int(entry.task.position)) == [4096, 4192, 4240]
}

test "wherever retry --all stops, a running worker finds each task that's waiting" {
  var worker = worker_after_an_outage()
  _ = interrupt(:failed_change, () => _ = queue.open("q").retry_all())
  waiting = worker.survey().unfinished.filter(entry => entry.status == :waiting)
  expect take_all(edit worker) == waiting.map(entry => Int(entry.task.position))
}
