// What the queue knows about a task, and the ways in which that can change.
import ./schedule

// A byte offset in the queue's file. A task's position is also its id.
pub type Position = Int where 0 <= it < 1 << 56

// A task's header has six bytes for this.
pub type PayloadSize = Int where 0 <= it < 1 << 48

// The count is one byte, so that it can be changed atomically.
pub type MaxAttempts = u8 where it >= 1

// When a task may next be handed out. Whether it has room for a time is settled when it's added.
pub type Timer = absent | until(Moment) | damaged

pub table Status | label: Str {
  waiting        | "waiting"
  running        | "running"
  delayed        | "delayed"
  set_aside      | "aside"
  done           | "done"
}

pub type Task {
  pub readonly position: Position,
  pub readonly size: PayloadSize,
  pub readonly checksum: u32,
  pub readonly attempts: u8,
  pub readonly is_done: Bool,
  pub readonly timer: Timer,
  pub readonly is_kept_aside: Bool,  // whatever the limit on attempts, until it's retried
} where not (is_done and is_kept_aside)
  // A task that's done stays done.
  claim every method {
    if old @is_done { @is_done }
  }

  // A task never moves, and its payload never changes.
  claim every method {
    @position == old @position and @size == old @size and @checksum == old @checksum
  }

  // It never gains or loses the room for a time.
  claim every method { (@timer == :absent) == (old @timer == :absent) }

pub Task is Equal

pub fn Task.new(
  position: Position,
  size: PayloadSize,
  checksum: u32,
  attempts: u8 = 0,
  is_done: Bool = false,
  timer: Timer = :absent,
  is_kept_aside: Bool = false,
) -> Task {
  require not (is_done and is_kept_aside)

  Task { position, size, checksum, attempts, is_done, timer, is_kept_aside }
}

// A task that's kept aside has none, even if the limit has been raised past its count.
pub fn Task.has_attempts_left(self, max_attempts: MaxAttempts) -> Bool {
  @attempts < max_attempts and not @is_kept_aside
}

// Being set aside follows from the count, so the write that counts the last attempt is all that it
// takes, even if that attempt kills the worker. Being delayed isn't stored either, so nothing has
// to be written for a task to become due.
pub fn Task.status(self, max_attempts: MaxAttempts, now: Moment, is_leased: Bool) -> Status {
  spec is_free = not @is_done and not is_leased
  spec has_attempts = @attempts < max_attempts and not @is_kept_aside

  claim (result == :done) == @is_done
  claim (result == :waiting) == (is_free and has_attempts and @is_due(now))
  claim (result == :delayed) == (is_free and has_attempts and @timer is :until(time) and time > now)
  claim (result == :set_aside) == (is_free and (not has_attempts or @timer == :damaged))

  if @is_done { return :done }
  if is_leased { return :running }
  if not @has_attempts_left(max_attempts) { return :set_aside }
  match @timer {
    :until(time) if time > now => :delayed
    :until(_) | :absent => :waiting
    :damaged => :set_aside
  }
}

pub spec fn Task.is_due(self, now: Moment) -> Bool {
  @timer == :absent or (@timer is :until(time) and time <= now)
}

// Whether the task can be handed out, once no worker holds it.
pub fn Task.may_run(self, max_attempts: MaxAttempts, now: Moment) -> Bool {
  claim result == (not @is_done and @has_attempts_left(max_attempts) and @is_due(now))

  @status(max_attempts, now, is_leased: false) == :waiting
}

// The time that the task has to wait for, once no worker holds it.
pub fn Task.delayed_until(self, max_attempts: MaxAttempts, now: Moment) -> Moment? {
  :until(time) = @timer else return none
  if @status(max_attempts, now, is_leased: false) == :delayed { time } else { none }
}

pub fn Task.has_lost_its_time(self) -> Bool { @timer == :damaged and not @is_done }

pub fn Task.count_attempt(edit self) {
  require @attempts < u8.max_value()
  claim @attempts == old @attempts + 1 and @is_done == old @is_done

  @attempts += 1
}

// Changes the task's time, unless it has no room for one, or that's damaged.
pub fn Task.delay_until(edit self, time: Moment) {
  claim @attempts == old @attempts and @is_done == old @is_done
  claim @timer == if old @timer is :until(_) { Timer.until(time) } else { old @timer }

  if @timer is :until(_) { @timer = :until(time) }
}

pub fn Task.finish(edit self) {
  claim @is_done

  @is_kept_aside = false
  @is_done = true
}

// A task that was delayed keeps its count, and one that was set aside gets a new set of attempts.
pub fn Task.retry(edit self, max_attempts: MaxAttempts) {
  claim @is_done == old @is_done and @has_attempts_left(max_attempts) and @is_due(schedule.at_once)
  claim @attempts
    == if not (old self).has_attempts_left(max_attempts) or old @timer == :damaged {
      0
    } else {
      old @attempts
    }

  if not @has_attempts_left(max_attempts) or @timer == :damaged { @attempts = 0 }
  @is_kept_aside = false
  if @timer != :absent { @timer = :until(schedule.at_once) }
}

pub fn Task.set_aside(edit self, max_attempts: MaxAttempts) {
  claim @attempts >= max_attempts and @is_done == old @is_done

  @attempts = max_attempts
}

pub fn Task.keep_aside(edit self) {
  require not @is_done
  claim self == Task { ..old self, is_kept_aside: true }

  @is_kept_aside = true
}
