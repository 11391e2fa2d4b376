// Interrupts a worker at each of its changes to the disk, lets a second one carry on from whatever
// is left, and cuts the power. What they were told along the way has to stay true.
import system { FakeDisk, FakeLog }
import ../fakes { FakeHoles }
import ../holes { Holes }
import ../queue { Queue }
import ../store
import ./interrupt { Fault, interrupt, interrupt_after }
import ./promises { Promises, max_attempts }
import ./setups { statuses }

with Fs, Disk, FileInfo, FileControl = FakeDisk.new(), Holes = FakeHoles.new(), Log = FakeLog.new()

// Adds tasks, takes up to four, and finishes all but the first of those, newest first.
fn Promises.work(edit self) {
  var worker = queue.open("q"), held = List<Size>()
  worker.sweep()
  @add(worker, [30, 9000, 3000, 4000])
  for _ in 0..4 { held.push(@next(edit worker) else break) }
  for id in reverse held[1..] { @finish(edit worker, id) }
}

// One round of work makes fewer changes than this, which a test below checks.
const most_work_changes = 60

fn survives(fault: Fault, seed: Int) {
  store.create("q", max_attempts)
  var promises = Promises()
  _ = interrupt(fault, most_work_changes, () => promises.work())
  if fault == :power_cut { Disk.restart(seed) }

  // This sweep trusts what it reads, even if that's only in the cache.
  queue.open("q").sweep()
  Disk.restart(seed)
  promises.verify()

  promises.work()
  Disk.restart(seed)
  promises.verify()
}

test "no promise is broken by a power cut at any point" { survives(:power_cut, seed: each(0..6)) }

test "no promise is broken by a write or a sync that fails, and a power cut after it" {
  survives(:failed_change, seed: each(0..6))
}

test "no promise is broken by several faults in a row" (faults: [(Fault, u8, u8); 5]) {
  store.create("q", max_attempts)
  var promises = Promises()
  for (fault, pick, seed) in faults {
    _ = interrupt_after(Int(pick) % most_work_changes, fault, () => promises.work())
    if fault == :power_cut { Disk.restart(seed) }
    promises.verify()
  }

  Disk.restart(0)
  promises.verify()
}

test "the faults reach to the end of the work" {
  store.create("q", max_attempts)
  changes_before = Fs.changes_tried
  var promises = Promises()
  promises.work()
  expect Fs.changes_tried - changes_before < most_work_changes
}

// The requests whose answer can be that a task is done.
type Question = finish | give_up | retry | show

fn says_done(edit worker: Queue, question: Question) -> Bool {
  {
    match question {
      :finish => worker.finish(4096)
      :give_up => return worker.give_up(4096) == :done
      :retry => worker.retry(4096)
      :show => _ = worker.payload(4096)
    }
  } catch queue.Refusal(reason) {
    return reason == :already_done
  }

  question == :finish
}

// Finishing one of these tasks makes no more changes than this, which the next test checks.
const most_finish_changes = 7

test "wherever finishing a task stops, it stays done once anyone has been told that it is" {
  store.create("q", max_attempts)
  var worker = queue.open("q"), operator = queue.open("q")
  _ = worker.add(["x".repeat(each(1, 9000))])
  _ = worker.take_next()

  changes_before = Fs.changes_tried
  _ = interrupt(:failed_change, most_finish_changes, () => operator.finish(4096))
  expect Fs.changes_tried - changes_before <= most_finish_changes

  is_done = says_done(edit worker, each(Question.all))
  Disk.restart(0)
  expect statuses().is_empty() == is_done
}
