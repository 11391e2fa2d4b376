import clock { FakeClock }
import system { FakeDisk, FakeLog }
import ./fakes { FakeHoles }
import ./holes { Holes }
import ./notes

with Fs, Disk, FileInfo, FileControl = FakeDisk.new(), Holes = FakeHoles.new(), Log = FakeLog.new()

fn queue_of(payloads: [[u8]]) -> Queue {
  store.create("q", 3)
  queue = open("q")
  _ = queue.add(payloads)
  queue
}

// Takes a task, and returns its payload and which attempt this is.
fn Queue.next(edit self) -> Text {
  handout = @take_next() else return "empty"
  "{handout.payload.utf8_lossy()} {handout.attempt}"
}

// Takes the oldest waiting task and fails it, again and again.
fn Queue.fail_next(edit self, times: Int) {
  for _ in 0..times {
    handout = @take_next() else panic("a task is waiting")
    _ = @give_up(handout.id)
  }
}

fn Queue.statuses(self) -> List<Status> { @survey().unfinished.map(entry => entry.status) }

test "tasks are handed out in order, and finished in any order" {
  var queue = queue_of(["a", "b", "c"])
  expect [queue.next(), queue.next(), queue.next(), queue.next()] == ["a 1", "b 1", "c 1", "empty"]
  queue.finish(4160)
  queue.finish(4096)
  expect queue.statuses() == [:running]

  Disk.restart(0)
  queue = open("q")
  expect [queue.next(), queue.next()] == ["b 2", "empty"]
}

test "a task that failed goes before newer ones, until it's set aside" {
  var queue = queue_of(["a", "b"])
  for attempt in 1..=3 {
    expect queue.next() == "a {attempt}"
    expect queue.give_up(4096) == if attempt < 3 { :waiting } else { :set_aside }
  }

  expect queue.give_up(4096) fails Refusal.not_held
  expect queue.next() == "b 1"
}

test "a task that takes the machine down each time is set aside" {
  _ = queue_of(["a", "b"])
  for attempt in 1..=3 {
    var doomed = open("q")
    expect doomed.next() == "a {attempt}"
    Disk.restart(0)
  }

  var queue = open("q")
  expect queue.next() == "b 1"
  expect queue.statuses() == [:set_aside, :running]
}

test "a task is one worker's until that worker is gone" {
  var first = queue_of(["a", "b", "c"]), second = open("q")
  expect [first.next(), second.next()] == ["a 1", "b 1"]
  expect second.statuses() == [:running, :running, :waiting]

  _ = take first
  expect [second.next(), second.next()] == ["a 2", "c 1"]
}

test "a worker keeps an eye on another's task, however often it has gone past it" {
  var first = queue_of(["a", "b", "c", "d"]), second = open("q")
  expect [first.next(), second.next(), second.next()] == ["a 1", "b 1", "c 1"]
  _ = first.give_up(4096)
  expect [second.next(), second.next()] == ["a 2", "d 1"]
}

test "tasks that failed go out oldest first, in whatever order they failed" {
  var worker = queue_of(["a", "b", "c"])
  for _ in 0..3 { _ = worker.next() }
  for id in [4128, 4160, 4096] { _ = worker.give_up(id) }
  expect [worker.next(), worker.next(), worker.next()] == ["a 2", "b 2", "c 2"]
}

test "finishing a task ends its lease" {
  var worker = queue_of(["a"])
  _ = worker.next()
  worker.finish(4096)
  expect worker.give_up(4096) fails Refusal.not_held
  expect Disk.is_locked(io.open("q").handle, 4096, 32) == :unlocked
}

test "a task with a damaged payload isn't held, so a running worker can be given it again" {
  var worker = queue_of(["a"])
  Fs.files["q"][4112] = 'b'
  expect worker.next() == "empty"

  Fs.files["q"][4112] = 'a'
  open("q").retry(4096)
  expect worker.next() == "a 1"
}

test "a lock that fails isn't taken for an answer" {
  var worker = queue_of(["a"])
  Disk.lock.answer_next(:failed(:other))
  expect open("q").next() fails io.Error { reason: :other, .. }

  expect worker.next() == "a 1"
  Disk.is_locked.answer_next(:failed(:other))
  expect open("q").survey() fails io.Error { reason: :other, .. }

  Disk.lock.answer_next(:failed(:other))
  expect worker.give_up(4096) fails io.Error { reason: :other, .. }
}

test "a task that's finished behind its worker's back stays finished" {
  var worker = queue_of(["a"]), operator = open("q")
  expect worker.next() == "a 1"
  operator.finish(4096)
  expect worker.give_up(4096) == :done
  expect worker.next() == "empty"
}

test "a task that a worker is told is done stays done, even if its mark was never synced" {
  var worker = queue_of(["a"]), operator = open("q")
  expect worker.next() == "a 1"
  Fs.failing_syncs = 1
  expect operator.finish(4096) fails
  expect worker.give_up(4096) == :done

  Disk.restart(0)
  expect open("q").statuses() == []
}

test "a worker is told that its task is done after that has been punched out" {
  var worker = queue_of(["a".repeat(5000)]), operator = open("q")
  _ = worker.next()
  operator.finish(4096)
  expect worker.give_up(4096) == :done
  expect worker.next() == "empty"
}

test "a worker that has found the queue empty sees later tasks" {
  var worker = queue_of([])
  for payload in ["a", "b".repeat(5000), "c"] {
    expect worker.next() == "empty"
    _ = open("q").add([payload])
    expect worker.next() == "{payload} 1"
  }
}

test "a running worker finds a retried task in its old place" {
  var worker = queue_of(["a", "b", "c"])
  worker.fail_next(times: 3)
  expect worker.next() == "b 1"

  open("q").retry(4096)
  expect [worker.next(), worker.next(), worker.next()] == ["a 1", "c 1", "empty"]
}

test "a task that's waiting, running or done can't be retried" {
  var worker = queue_of(["a"])
  expect open("q").retry(4096) fails Refusal.not_set_aside
  worker.fail_next(times: 2)
  expect worker.next() == "a 3"
  expect open("q").retry(4096) fails Refusal.not_set_aside
  worker.finish(4096)
  expect open("q").retry(4096) fails Refusal.already_done
}

test "retried tasks go before a newer one that fails meanwhile" {
  store.create("q", 2)
  var worker = open("q")
  _ = worker.add(["a", "b", "c"])
  worker.fail_next(times: 4)
  expect worker.next() == "c 1"

  for id in [4096, 4128] { open("q").retry(id) }
  expect worker.next() == "a 1"
  _ = worker.give_up(4160)
  expect [worker.next(), worker.next(), worker.next()] == ["b 1", "c 2", "empty"]
}

test "a retried task goes before a newer one that had already failed" {
  var worker = queue_of(["a", "b"])
  worker.fail_next(times: 4)
  open("q").retry(4096)
  expect [worker.next(), worker.next(), worker.next()] == ["a 1", "b 2", "empty"]
}

test "a task that's retried early isn't handed out again, or delayed, when its old time comes" {
  store.create("q", 3, retry_delay: each(none, 3600))
  var worker = open("q")
  _ = worker.add(["a"], :after(60))
  expect worker.next() == "empty"
  open("q").retry(4096)
  expect worker.next() == "a 1"

  if each(true, false) { expect worker.next() == "empty" and not worker.has_delayed() }
  _ = tasks.sleep(60s)
  expect worker.next() == "empty" and worker.statuses() == [:running]
}

test "a running worker finds retried tasks, oldest first, however many it has missed" {
  set_time_limit(120s)
  var worker = queue_of([])
  count = notes.capacity + each(-1, 0, 1)
  ids = worker.add(List.filled(count + 1, "a".bytes), :after(3600))
  expect worker.next() == "empty"
  for id in reverse ids[1..] { open("q").retry(id) }
  for id in ids[1..] { expect worker.take_next()?.id == id }
  expect worker.next() == "empty" and worker.has_delayed()
}

test "a running worker finds a retried task whose note is damaged" {
  var worker = queue_of([])
  _ = worker.add(["a"], :after(3600))
  expect worker.next() == "empty"
  open("q").retry(4096)
  at = notes.place_of(1) + each(0..notes.note_size)
  Fs.files["q"][at] ^= 0x10
  expect worker.next() == "a 1"
}

test "a task stays done once a retry has been refused for that reason" {
  var worker = queue_of(["a"])
  Fs.failing_syncs = 1
  expect worker.finish(4096) fails
  expect open("q").retry(4096) fails Refusal.already_done

  Disk.restart(0)
  expect open("q").statuses() == []
}

test "tasks that have become due go out by id, ahead of newer ones" {
  var worker = queue_of([])
  _ = worker.add(["a"], :after(20))
  _ = worker.add(["b"], :after(10))
  _ = worker.add(["c", "d"])
  expect worker.next() == "c 1"

  _ = tasks.sleep(20s)
  expect [worker.next(), worker.next(), worker.next()] == ["a 1", "b 1", "d 1"]
}

// Two workers on a queue with a retry delay of a minute. The first holds its one task, and the
// second has gone past that.
fn holder_and_bystander() -> (Queue, Queue) {
  store.create("q", 3, retry_delay: 60)
  var holder = open("q"), bystander = open("q")
  _ = holder.add(["a"])
  expect [holder.next(), bystander.next()] == ["a 1", "empty"]
  (holder, bystander)
}

test "a task that another worker fails is taken once it's due, however long that attempt took" {
  (first, second) = holder_and_bystander()
  var holder = first, bystander = second
  _ = tasks.sleep(each(1s, 1h))
  expect bystander.next() == "empty" and not bystander.has_delayed()
  expect holder.give_up(4096) == :delayed

  _ = tasks.sleep(59s)
  expect bystander.next() == "empty" and bystander.has_delayed()
  _ = tasks.sleep(1s)
  expect bystander.next() == "a 2"
}

test "that holds even if the clock was set back during the attempt" with Clock = FakeClock.new() {
  (first, second) = holder_and_bystander()
  var holder = first, bystander = second
  Clock.ms -= 3_600_000
  expect holder.give_up(4096) == :delayed
  Clock.ms += 59_000
  expect bystander.next() == "empty"
  Clock.ms += 1000
  expect bystander.next() == "a 2"
}

test "retrying all leaves the tasks that are running, done or yet to be tried" {
  store.create("q", 2, retry_delay: 60)
  var worker = open("q")
  _ = worker.add(["later"], :after(3600))
  ids = worker.add(["aside", "delayed", "running", "done", "waiting"])
  expect worker.next() == "aside 1" and worker.give_up(ids[0]) == :delayed
  open("q").retry(ids[0])
  expect worker.next() == "aside 2" and worker.give_up(ids[0]) == :set_aside
  for _ in 0..3 { _ = worker.next() }
  for id in [ids[1], ids[3]] { _ = worker.give_up(id) }
  worker.finish(ids[3])

  expect open("q").retry_all() == Retried { ids: ids[..2], damage: [] }
  expect worker.statuses() == [:delayed, :waiting, :waiting, :running, :waiting]
  expect [worker.next(), worker.next(), worker.next()] == ["aside 1", "delayed 2", "waiting 1"]

  // The waits of the task that was set aside have started over.
  _ = worker.give_up(ids[0])
  _ = tasks.sleep(60s)
  expect worker.next() == "aside 2"
}

test "a last attempt saves its wait too" with Clock = FakeClock { frozen: true } {
  store.create("q", 1, retry_delay: 60)
  var worker = open("q")
  _ = worker.add(["a"])
  expect worker.next() == "a 1"
  expect worker.survey().unfinished[0].task.timer == :until(Clock.now() + 60s)
  expect worker.give_up(4096) == :set_aside
}

test "a higher limit gives a waiting task more attempts, but one that's set aside stays so" {
  var worker = queue_of(["a", "b".repeat(9000), "c"])
  ids = worker.survey().unfinished.map(entry => entry.task.position)
  worker.fail_next(times: 8)
  open("q").set_limit(10)
  expect worker.statuses() == [:set_aside, :set_aside, :waiting]
  for attempt in 3..=10 {
    expect worker.next() == "c {attempt}"
    expect worker.give_up(ids[2]) == if attempt < 10 { :waiting } else { :set_aside }
  }

  open("q").set_limit(255)
  expect worker.next() == "empty"
  open("q").retry(ids[0])
  expect [worker.next(), worker.next()] == ["a 1", "empty"]
}

test "a lower limit sets a delayed task aside at once, and raising it again doesn't undo that" {
  (first, second) = holder_and_bystander()
  var holder = first, bystander = second
  expect holder.give_up(4096) == :delayed
  open("q").set_limit(1)
  expect bystander.next() == "empty" and not bystander.has_delayed()

  open("q").set_limit(3)
  _ = tasks.sleep(1h)
  expect bystander.next() == "empty" and bystander.statuses() == [:set_aside]
}

test "a lower limit doesn't interrupt a running task" {
  var worker = queue_of(["a", "b"])
  expect worker.next() == "a 1" and worker.give_up(4096) == :waiting
  expect [worker.next(), worker.next()] == ["a 2", "b 1"]
  open("q").set_limit(1)
  expect worker.statuses() == [:running, :running]

  worker.finish(4128)
  expect worker.give_up(4096) == :set_aside and worker.statuses() == [:set_aside]
}

test "if the limit is raised during a last attempt, another worker takes the task after its wait" {
  store.create("q", 1, retry_delay: 60)
  var holder = open("q"), bystander = open("q")
  _ = holder.add(["a"])
  expect [holder.next(), bystander.next()] == ["a 1", "empty"]
  open("q").set_limit(2)

  is_killed = each(false, true)
  if not is_killed { expect holder.give_up(4096) == :delayed }
  _ = take holder
  _ = tasks.sleep(59s)
  expect bystander.next() == "empty" and bystander.has_delayed()
  _ = tasks.sleep(1s)
  expect bystander.next() == "a 2"
}
