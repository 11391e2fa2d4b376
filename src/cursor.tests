// What a worker reads as it searches a queue, and what it logs if that's damaged.
import system { FakeDisk, FakeLog }
import tasks
import ./fakes { FakeHoles }
import ./holes { Holes }
import ./queue { Queue }

with Fs, Disk, FileInfo, FileControl = FakeDisk.new(), Holes = FakeHoles.new(), Log = FakeLog.new()

fn logged_sectors() -> List<Int> {
  prefix = "shrinkq: tasks may have been lost in the damaged sector at "
  Log.lines.filter_map(line => (try line.strip_prefix(prefix)).to_int())
}

fn overwrite_sector(at: Size, byte: u8) {
  end = min(at + 512, Fs.files["q"].size)
  Fs.files["q"][at..end].fill(byte)
}

table Length | bytes: Size {
  short      | 20
  one_sector | 496
  one_block  | 3968
  long       | 9000
}

type Outcome = finished | failed | held

// A u8 picks one of the sectors.
type Step = add(Length) | next(Outcome) | retry | damage(u8, is_zeroed: Bool)

// One worker, and what it has to log in its present pass through the queue.
type Pass {
  worker: Queue,
  damaged: Set<Int> = Set(),
  owed: Set<Int> = Set(),  // the damaged sectors that it hadn't reached when they were damaged
  reached: Int = 0,
}

fn Pass.apply(edit self, step: Step) {
  match step {
    :add(length) => _ = @worker.add(["x".repeat(length.bytes)])
    :next(outcome) => @next(outcome)
    :retry => if @worker.survey().unfinished.first_where(e => e.status == :set_aside)
        is some(entry) {
      @worker.retry(entry.task.position)
      (@owed, @reached) = (copy @damaged, 0)
      Log.lines = []
    }
    :damage(pick, is_zeroed) => {
      at = 4096 + Int(pick) % (Fs.files["q"].size - 4096).ceil_div(512) * 512

      // A hole has no sectors to damage, and an eighth sector of zeros could make one.
      if @damaged.size == 7 or Fs.files["q"][at] == 0 { return }
      overwrite_sector(at, if is_zeroed { 0 } else { '?' })
      _ = @damaged.add(at)
      if at >= @reached { _ = @owed.add(at) }
    }
  }
}

fn Pass.next(edit self, outcome: Outcome) {
  handout = @worker.take_next()
  position = if handout is some(given) { Int(given.id) } else { Fs.files["q"].size }
  @reached = max(@reached, position + 1)

  logged = logged_sectors()
  for at in @owed { expect at > position or logged.has(at) }
  expect Set.of(logged).size == logged.size and logged.all(at => @damaged.has(at))

  if handout is none { return }
  match outcome {
    :finished => @worker.finish(position)
    :failed => _ = @worker.give_up(position)
    :held => {}
  }
}

test "each damaged sector is logged once in a pass, before any later task is handed out" (
  lengths: [Length; 4],
  steps: [Step; 20],
) {
  store.create("q", 2)
  var pass = Pass { worker: queue.open("q") }
  for length in lengths { pass.apply(:add(length)) }
  for step in steps { pass.apply(step) }
  for _ in 0..=lengths.size + steps.size { pass.apply(:next(:held)) }
}

test "a worker logs a sector that's damaged behind it, if it looks there for tasks again" {
  store.create("q", 3)
  var worker = queue.open("q"), other = queue.open("q")
  ids = worker.add(["a", "b", "c".repeat(9000), "d", "e"])
  for _ in 0..2 { _ = other.take_next() }
  for _ in 0..2 { _ = worker.take_next() }

  overwrite_sector(4096, each(0, '?'))
  expect worker.take_next()?.id == ids[4] and logged_sectors() == [4096]
}

test "behind many delayed tasks, an idle worker reads no more than behind one" {
  store.create("q", 3)
  var worker = queue.open("q")
  _ = worker.add(List.filled(each(1, 1000), "later".bytes), :after(60))
  expect worker.take_next() is none

  before = Disk.read_at.calls.size
  expect worker.take_next() is none and worker.has_delayed()
  expect Disk.read_at.calls.size - before == 2  // the header and one task
}

test "a worker logs a time that's damaged while it waits for it, and doesn't take that task" {
  store.create("q", 3)
  var worker = queue.open("q")
  _ = worker.add(["a"], :after(60))
  expect worker.take_next() is none

  Fs.files["q"][4112] ^= 1
  _ = tasks.sleep(each(0s, 60s))
  expect worker.take_next() is none and not worker.has_delayed() and logged_sectors() == [4096]
}
