// Queues to start from, and ways to look at them, for several files in this folder.
import system { FakeDisk, FakeLog }
import ../fakes { FakeHoles }
import ../holes { Holes }
import ../queue { Queue }
import ../store
import ../task { Status }

with Fs, Disk, FileInfo, FileControl = FakeDisk.new(), Holes = FakeHoles.new(), Log = FakeLog.new()

// Returns a running worker that has gone past a task that's set aside, one that's done, one that's
// delayed after an attempt and one for later.
pub fn worker_after_an_outage() -> Queue {
  store.create("q", 2, retry_delay: 60)
  var worker = queue.open("q")
  expect worker.add(["aside", "done", "failed"]) == [4096, 4144, 4192]
  _ = worker.add(["later"], :after(3600))
  while worker.take_next() is some(handout) { _ = worker.give_up(handout.id) }
  worker.finish(4144)
  worker.retry(4096)
  expect worker.take_next()?.id == 4096 and worker.give_up(4096) == :set_aside
  expect worker.take_next() is none
  worker
}

pub fn take_all(edit worker: Queue) -> List<Int> {
  var ids = List<Int>()
  while worker.take_next() is some(handout) { ids.push(handout.id) }
  ids
}

pub fn statuses() -> List<Status> {
  queue.open("q").survey().unfinished.map(entry => entry.status)
}
