// What a worker reads as it searches a queue, and what it logs if that's damaged.
import system { FakeDisk, FakeLog }
import tasks
import ./overwrite { overwrite_sector }
import ./fakes { FakeHoles }
import ./header
import ./holes { Holes }
import ./queue { Queue }

with Fs, Disk, FileInfo, FileControl = FakeDisk.new(), Holes = FakeHoles.new(), Log = FakeLog.new()

fn logged_sectors() -> List<Int> {
  prefix = "shrinkq: tasks may have been lost in the damaged sector at "
  Log.lines.filter_map(line => (try line.strip_prefix(prefix)).to_int())
}

table Length | bytes: Size {
  short      | 20
  one_sector | 496
  one_block  | 3968
  long       | 9000
}

type Outcome = finished | failed | held

// A u8 picks one of the sectors.
type Step = add(Length) | next(Outcome) | retry | new_pass | damage(u8, is_zeroed: Bool)

// One worker, and what it has to log in its present pass through the queue.
type Pass {
  worker: Queue,
  damaged: Set<Int> = Set(),
  owed: Set<Int> = Set(),  // the damaged sectors that it hadn't reached when they were damaged
  reached: Int = 0,
}

fn Pass.apply(edit self, step: Step) {
  match step {
    :add(length) => _ = @worker.add(["x".repeat(length.bytes)])
    :next(outcome) => @next(outcome)
    :retry => if @worker.survey().unfinished.first_where(e => e.status == :set_aside)
        is some(entry) {
      @worker.retry(entry.task.position)
    }
    :new_pass => {
      for limit in [u8(3), 2] { @worker.set_limit(limit) }
      @owed.retain(at => not logged_sectors().has(at))
      Log.lines = []
    }
    :damage(pick, is_zeroed) => {
      at = 4096 + Int(pick) % (Fs.files["q"].size - 4096).ceil_div(512) * 512

      // A hole has no sectors to damage, and an eighth sector of zeros could make one.
      if @damaged.size == 7 or Fs.files["q"][at] == 0 { return }
      overwrite_sector(edit Fs.files["q"], at, if is_zeroed { 0 } else { '?' })
      _ = @damaged.add(at)
      if at >= @reached { _ = @owed.add(at) }
    }
  }
}

fn Pass.next(edit self, outcome: Outcome) {
  handout = @worker.take_next()
  position = if handout is some(given) { Int(given.id) } else { Fs.files["q"].size }
  @reached = max(@reached, position + 1)

  logged = logged_sectors()
  for at in @owed { expect at > position or logged.has(at) }
  expect Set.of(logged).size == logged.size and logged.all(at => @damaged.has(at))

  if handout is none { return }
  match outcome {
    :finished => @worker.finish(position)
    :failed => _ = @worker.give_up(position)
    :held => {}
  }
}

test "each damaged sector is logged once in a pass, before any later task is handed out" (
  lengths: [Length; 4],
  steps: [Step; 20],
) {
  store.create("q", 2)
  var pass = Pass { worker: queue.open("q") }
  for length in lengths { pass.apply(:add(length)) }
  for step in steps { pass.apply(step) }
  for _ in 0..=lengths.size + steps.size { pass.apply(:next(:held)) }
}

test "a worker logs a sector that's damaged behind it, if it looks there for tasks again" {
  store.create("q", 3)
  var worker = queue.open("q"), other = queue.open("q")
  ids = worker.add(["a", "b", "c".repeat(9000), "d", "e"])
  for _ in 0..2 { _ = other.take_next() }
  for _ in 0..2 { _ = worker.take_next() }

  byte: u8 = each(0, '?')
  overwrite_sector(edit Fs.files["q"], 4096, byte)
  expect worker.take_next()?.id == ids[4] and logged_sectors() == [4096]
}

test "behind many delayed tasks, an idle worker reads no more than behind one" {
  store.create("q", 3)
  var worker = queue.open("q")
  _ = worker.add(List.filled(each(1, 1000), "later".bytes), :after(60))
  expect worker.take_next() is none

  before = Disk.read_at.calls.size
  expect worker.take_next() is none and worker.has_delayed()
  expect Disk.read_at.calls.size - before == 2  // the header and one task
}

// Finishes the tasks that are waiting. Returns their ids, and how many reads it took to find them.
fn work_off(edit worker: Queue) -> (List<Int>, Int) {
  var ids = List<Int>(), reads = 0
  loop {
    before = Disk.read_at.calls.size
    handout = worker.take_next()
    reads += Disk.read_at.calls.size - before
    id = handout?.id else return (ids, reads)
    ids.push(id)
    worker.finish(id)
  }
}

// Returns an idle worker, and the ids of the tasks that it has passed: `aside` that are set aside,
// and then `delayed` of `size` bytes.
fn idle_behind(aside: Size, delayed: Size, size: Size) -> (Queue, List<Position>) {
  store.create("q", 1)
  var worker = queue.open("q")
  ids = worker.add(List.filled(aside, "x".bytes))
  for id in ids {
    expect worker.take_next()?.id == id and worker.give_up(id) == :set_aside
  }

  payload = "x".repeat(size)
  later = worker.add(List.filled(delayed, payload.bytes), :after(3600))
  expect worker.take_next() is none
  (worker, ids + later)
}

// Each u8 picks a task to retry before the worker looks again.
type Retries { picks: List<u8>, is_then_all: Bool } where picks.size <= 4

test "what a worker reads after any retries goes by their number, and not by the queue's size" (
  length: Length,
  rounds: [Retries; 4],
) {
  (idle, ids) = idle_behind(aside: 4, delayed: 60, size: length.bytes)
  var worker = idle, left = ids, allowance = 0
  for round in rounds {
    var retried = List<Int>()
    for pick in round.picks {
      id = left.remove(Int(pick) % left.size)
      queue.open("q").retry(id)
      retried.push(id)
    }

    if round.is_then_all {
      for id in queue.open("q").retry_all().ids { retried.push(id) }
      left.retain(id => not retried.has(id))
    }

    (taken, reads) = work_off(edit worker)
    expect taken == retried.sorted()

    // Each take reads the header, and the last also reads one delayed task. A retried task costs
    // its note, its cell and its payload, and once it's done, two looks of two reads each at its
    // hole. The second only comes once no older task is delayed, so it may be in a later round.
    allowance += 2 + 8 * retried.size - reads
    expect allowance >= 0
  }
}

// The ways in which a worker can be left to look at every task again.
type Upheaval = higher_limit | many_retries | many_at_once | retry_by_earlier_build

test "a worker that has to look at every task again doesn't read their payloads again" {
  set_time_limit(120s)
  upheaval = each(Upheaval.all)
  aside = if upheaval is :many_retries | :many_at_once { 300 } else { 1 }
  (idle, ids) = idle_behind(aside, delayed: 2, size: 1_000_000)
  var worker = idle
  match upheaval {
    :higher_limit => queue.open("q").set_limit(2)
    :many_retries => for id in reverse ids[..aside] { queue.open("q").retry(id) }
    :many_at_once => _ = queue.open("q").retry_all()
    :retry_by_earlier_build => {
      queue.open("q").retry(ids[0])
      Fs.files["q"][header.header_size..4096].fill(0)
    }
  }

  (taken, reads) = work_off(edit worker)
  expect taken == if upheaval == :higher_limit { [] } else { ids[..aside].map(id => Int(id)) }
  expect reads <= 20 + 5 * taken.size  // Each of the large tasks has 250 blocks.
}

test "a worker logs a time that's damaged while it waits for it, and doesn't take that task" {
  store.create("q", 3)
  var worker = queue.open("q")
  _ = worker.add(["a"], :after(60))
  expect worker.take_next() is none

  Fs.files["q"][4112] ^= 1
  _ = tasks.sleep(each(0s, 60s))
  expect worker.take_next() is none and not worker.has_delayed() and logged_sectors() == [4096]
}
