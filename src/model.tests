// Runs two workers on generated steps, beside a plain list that's written from the spec.
import clock { FakeClock }
import system { FakeDisk, FakeLog }
import ./fakes { FakeHoles }
import ./holes { Holes }
import ./queue { Queue }
import ./schedule { RetryDelay }
import ./store
import ./task { MaxAttempts, Status }

with Fs, Disk, FileInfo, FileControl = FakeDisk.new(), Holes = FakeHoles.new(), Log = FakeLog.new()
with Clock = FakeClock { frozen: true }

type Worker = Int where 0 <= it <= 1

table Length | bytes: Size {
  empty      | 0
  short      | 20
  half_block | 1984
  one_block  | 3968
  long       | 9000
}

table Span | seconds: Int {
  second   | 1
  minute   | 60
  day      | 86_400
}

// A second wait in the slow queue is cut to a day.
table Settings | max_attempts: MaxAttempts | retry_delay: RetryDelay? {
  at_once      | 2                         | none
  quick        | 2                         | 60
  slow         | 3                         | 86_340
}

table Limit | attempts: MaxAttempts {
  one       | 1
  two       | 2
  three     | 3
  highest   | 255
}

// A u8 picks one of the tasks so far.
type Step =
  | add(Length)
  | add_later(Length, Span)
  | next(Worker)
  | finish(Worker, u8)
  | give_up(Worker)
  | retry(u8)
  | retry_all
  | set_limit(Limit)
  | wait(Span)
  | set_clock_back(Span)
  | kill(Worker)
  | cut_power(seed: u8)

type Steps = List<Step> where it.size <= 40

data Plain {
  id: Size,
  end: Size,
  payload: List<u8>,
  due_ms: Int = 0,
  attempts: Int = 0,
  holder: Worker? = none,
  is_set_aside: Bool = false,
  is_done: Bool = false,
}

fn Plain.status(self) -> Status {
  if @is_done { return :done }
  if @holder is not none { return :running }
  if @is_set_aside { return :set_aside }
  if Clock.ms < @due_ms { :delayed } else { :waiting }
}

fn Plain.start_waiting(edit self, settings: Settings) {
  seconds = settings.retry_delay else return
  @due_ms = Clock.ms + 1000 * min(seconds * 2.pow(@attempts - 1), 86_400)
}

fn Plain.apply_limit(edit self, limit: MaxAttempts) {
  if @holder is none and @attempts >= limit { @is_set_aside = true }
}

fn Plain.end_attempt(edit self, limit: MaxAttempts) {
  @holder = none
  @apply_limit(limit)
}

fn Plain.retry(edit self) {
  if @is_set_aside { @attempts = 0 }
  (@is_set_aside, @due_ms) = (false, 0)
}

type World {
  settings: Settings,
  limit: MaxAttempts,
  workers: List<Queue>,
  tasks: List<Plain> = [],
  torn: List<Size> = [],    // the zeroed sectors of the blocks whose punch a power cut tore
  kept: Set<Size> = Set(),  // the blocks that are never given back because of those
}

fn World.new(settings: Settings) -> World {
  store.create("q", settings.max_attempts, settings.retry_delay)
  World { settings, limit: settings.max_attempts, workers: [queue.open("q"), queue.open("q")] }
}

fn World.add(edit self, length: Length, delay: schedule.Delay) {
  payload = List.filled_by(length.bytes, i => u8(1 + (i + @tasks.size) % 255))
  id = @workers[0].add([payload], :after(delay))[0]
  due_ms = if delay == 0 { 0 } else { Clock.ms + 1000 * delay }
  @tasks.push(Plain { id, end: Fs.files["q"].size, payload, due_ms })
}

fn is_zeros(file: [u8], at: Size, size: Size) -> Bool {
  at + size <= file.size and file[at..at + size].all(byte => byte == 0)
}

fn World.apply(edit self, step: Step) {
  match step {
    :add(length) => @add(length, 0)
    :add_later(length, span) => @add(length, span.seconds)
    :next(worker) => {
      handout = @workers[worker].take_next()
      oldest = @tasks.find_where(task => task.status() == :waiting) else {
        expect handout is none
        expect @workers[worker].has_delayed() == @tasks.any(task => task.status() == :delayed)
        return
      }

      edit task = @tasks[oldest]
      (task.attempts, task.holder) = (task.attempts + 1, worker)
      task.start_waiting(@settings)
      expect handout is some(given)
        and (given.id, Int(given.attempt), given.payload) == (task.id, task.attempts, task.payload)
    }
    :finish(worker, pick) => if not @tasks.is_empty() {
      edit task = @tasks[Int(pick) % @tasks.size]
      if @torn.has(task.id - task.id % 512) {
        expect task.is_done
        expect @workers[worker].finish(task.id) fails queue.Refusal.damaged
        return
      }

      @workers[worker].finish(task.id)
      (task.is_done, task.holder) = (true, none)
    }
    :give_up(worker) => if @tasks.find_last_where(task => task.holder == worker) is some(newest) {
      @tasks[newest].end_attempt(@limit)
      @tasks[newest].start_waiting(@settings)
      expect @workers[worker].give_up(@tasks[newest].id) == @tasks[newest].status()
    }
    :retry(pick) => if not @tasks.is_empty() {
      edit task = @tasks[Int(pick) % @tasks.size]
      if task.status() is :set_aside | :delayed {
        @workers[0].retry(task.id)
        task.retry()
      } else {
        expect @workers[0].retry(task.id) fails queue.Refusal(_)
      }
    }
    :retry_all => {
      var ids = List<Size>()
      for edit task in @tasks {
        if task.status() == :set_aside or (task.status() == :delayed and task.attempts > 0) {
          task.retry()
          ids.push(task.id)
        }
      }

      expect @workers[0].retry_all().ids.map(id => Size(id)) == ids
    }
    :set_limit(limit) => {
      @workers[0].set_limit(limit.attempts)
      @limit = limit.attempts
      for edit task in @tasks { task.apply_limit(@limit) }
    }
    :wait(span) => Clock.ms += 1000 * span.seconds
    :set_clock_back(span) => Clock.ms -= 1000 * span.seconds
    :kill(worker) => @restart(worker)
    :cut_power(seed) => {
      before = copy Fs.files["q"]
      Disk.restart(seed)
      @note_torn_punches(before)
      for worker in 0..2 { @restart(worker) }
    }
  }
}

fn World.note_torn_punches(edit self, before: [u8]) {
  file = Fs.files["q"]
  for block in 4096..file.size by 4096 {
    if is_zeros(file, block, 4096) { continue }
    if is_zeros(before, block, 4096) {
      for at in block..block + 4096 by 512 {
        if is_zeros(file, at, 512) {
          @torn.push(at)
          _ = @kept.add(block)
        }
      }
    }

    inside = @tasks.filter(task => task.id < block + 4096 and task.end > block)
    if inside.any(task => @torn.has(task.id - task.id % 512)) { _ = @kept.add(block) }
  }

  @torn.sort()
}

fn World.restart(edit self, worker: Worker) {
  @workers[worker] = queue.open("q")
  @workers[worker].sweep()
  for edit task in @tasks {
    if task.holder == worker { task.end_attempt(@limit) }
  }
}

fn World.compare(self) {
  unfinished = @tasks.filter(task => not task.is_done)
  expect @workers[1].limit() == @limit
  survey = @workers[1].survey()
  expect survey.damage.map(at => Size(at)) == @torn
  expect survey.unfinished.map(entry => (Int(entry.task.position), entry.status))
    == unfinished.map(task => (Int(task.id), task.status()))
  for index, task in unfinished {
    expect Int(survey.unfinished[index].task.attempts) == task.attempts
    expect @workers[1].payload(task.id) == task.payload
    if task.status() == :delayed {
      expect survey.unfinished[index].task.timer == :until(Moment.from_ms(task.due_ms))
    }
  }

  // A whole block is a hole exactly if no unfinished task has a byte in it, and no damage keeps it.
  file = Fs.files["q"]
  zeros = [u8(0); 4096]
  for at in 4096..file.size - 4095 by 4096 {
    is_needed = unfinished.any(task => task.id < at + 4096 and task.end > at)
    expect (file[at..at + 4096] != zeros[..]) == (is_needed or @kept.has(at))
  }
}

test "the queue agrees with a plain list" (lengths: [Length; 4], steps: Steps) {
  var world = World(each(Settings.all))
  for length in lengths { world.apply(:add(length)) }
  for step in steps {
    world.apply(step)
    world.compare()
  }
}

test "the queue agrees with a plain list after a power cut that may tear a punch" {
  var world = World(each(Settings.at_once, :quick))
  var steps = List.filled(each(0, 8), Step.add(:empty))
  long = u8(steps.size)
  steps.extend([
    :add(:long),
    :finish(0, long),
    :cut_power(u8(each(0..32))),
    :finish(1, long),
    :add(:long),
    :finish(1, long + 1),
    :kill(0),
  ])

  for step in steps {
    world.apply(step)
    world.compare()
  }
}

// The steps above seldom leave several tasks in hand at once. These do little else.
type Move = take_first | take_second | fail_first | fail_second | retry_oldest

test "two busy workers get their tasks in the plain list's order" (moves: [Move; 40]) {
  var world = World(:at_once)
  for _ in 0..8 { world.apply(:add(:empty)) }
  for move in moves {
    world.apply(match move {
      :take_first => :next(0)
      :take_second => :next(1)
      :fail_first => :give_up(0)
      :fail_second => :give_up(1)
      :retry_oldest =>
        :retry(u8(world.tasks.find_where(task => task.status() == :set_aside) else 0))
    })
  }

  world.compare()
}

// The same goes for tasks that fail and wait again and again.
type TimedMove = next(Worker) | give_up(Worker) | wait(Span) | rare(Step)

test "two busy workers wait as long as the plain list does" (moves: [TimedMove; 40]) {
  var world = World(each(Settings.quick, :slow))
  for _ in 0..3 { world.apply(:add(:empty)) }
  for move in moves {
    world.apply(match move {
      :next(worker) => :next(worker)
      :give_up(worker) => :give_up(worker)
      :wait(span) => :wait(span)
      :rare(step) => step
    })
  }

  world.compare()
}

// And for a limit that changes while tasks are on their last attempts.
type LimitMove = next(Worker) | give_up(Worker) | kill(Worker) | set_limit(Limit) | rare(Step)

test "two busy workers follow the limit as the plain list does" (moves: [LimitMove; 30]) {
  var world = World(each(Settings.at_once, :quick))
  for _ in 0..3 { world.apply(:add(:empty)) }
  for move in moves {
    world.apply(match move {
      :next(worker) => :next(worker)
      :give_up(worker) => :give_up(worker)
      :kill(worker) => :kill(worker)
      :set_limit(limit) => :set_limit(limit)
      :rare(step) => step
    })

    world.apply(:wait(:minute))
  }

  world.compare()
}
