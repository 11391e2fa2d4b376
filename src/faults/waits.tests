// Interrupts the work on a queue with a retry delay at each of its changes to the disk, and cuts
// the power. No task may then come early, or never.
import clock { FakeClock }
import system { FakeDisk, FakeLog }
import ../fakes { FakeHoles }
import ../holes { Holes }
import ../queue { Queue }
import ../schedule
import ../store
import ./interrupt { Fault, interrupt }

with Fs, Disk, FileInfo, FileControl = FakeDisk.new(), Holes = FakeHoles.new(), Log = FakeLog.new()
with Clock = FakeClock { frozen: true }

data Promise { payload: List<u8>, due_ms: Int }

fn add(edit promises: Map<Size, Promise>, worker: Queue, size: Size, delay: schedule.Delay) {
  payload = List.filled(size, u8(1 + size % 255))
  id = worker.add([payload], :after(delay))[0]
  promises[id] = Promise { payload, due_ms: Clock.ms + 1000 * delay }
}

// Leaves a task for later, one that has failed and one that's still held.
fn work(edit promises: Map<Size, Promise>) {
  var worker = queue.open("q")

  // The second task comes after padding, and the third has its time at the very end of a sector.
  add(edit promises, worker, 464, delay: 30)
  add(edit promises, worker, 448, delay: 0)
  add(edit promises, worker, 5000, delay: 0)
  expect promises.keys() == [4096, 4608, 5088]

  for id in [4608, 5088] {
    handout = worker.take_next()
    expect handout?.id == id
    promises[id].due_ms = Clock.ms + 60_000
  }

  Clock.ms += 10_000
  status = worker.give_up(5088)
  expect status == :delayed
  promises[5088].due_ms = Clock.ms + 60_000
}

test "whatever fails, no task is handed out before its time, and each is offered after it" {
  store.create("q", 3, retry_delay: 60)
  var promises = Map<Size, Promise>()
  has_ended = interrupt(each(Fault.all), () => work(edit promises))
  Disk.restart(each(0..6))

  var worker = queue.open("q")
  for _ in 0..8 {
    while worker.take_next() is some(handout) {
      promise = promises.swap_remove(handout.id) else continue
      expect handout.payload == promise.payload and Clock.ms >= promise.due_ms
      expect not has_ended or Clock.ms == promise.due_ms
    }

    Clock.ms += 10_000
  }

  expect promises.is_empty()
}
