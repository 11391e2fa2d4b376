// What the queue knows about a task, and the ways in which that can change.

// A byte offset in the queue's file. A task's position is also its id.
pub type Position = Int where 0 <= it < 1 << 56

// A task's header has six bytes for this.
pub type PayloadSize = Int where 0 <= it < 1 << 48

// The count is one byte, so that it can be changed atomically.
pub type MaxAttempts = u8 where it >= 1

// When a task may next be handed out. Whether it has room for a time is settled when it's added.
pub type Timer = absent | until(Moment) | damaged

pub table Status | label: Str {
  waiting        | "waiting"
  running        | "running"
  set_aside      | "aside"
  done           | "done"
}

pub type Task {
  pub readonly position: Position,
  pub readonly size: PayloadSize,
  pub readonly checksum: u32,
  pub readonly attempts: u8,
  pub readonly is_done: Bool,
  pub readonly timer: Timer,
}
  // A task that's done stays done.
  claim every method {
    if old @is_done { @is_done }
  }

  // A task never moves, and its payload never changes.
  claim every method {
    @position == old @position and @size == old @size and @checksum == old @checksum
  }

  // It never gains or loses the room for a time.
  claim every method { (@timer == :absent) == (old @timer == :absent) }

pub Task is Equal

pub fn Task.new(
  position: Position,
  size: PayloadSize,
  checksum: u32,
  attempts: u8 = 0,
  is_done: Bool = false,
  timer: Timer = :absent,
) -> Task {
  Task { position, size, checksum, attempts, is_done, timer }
}

// Being set aside isn't stored. It follows from the count, so the write that counts the last
// attempt is all that it takes, even if that attempt kills the worker.
pub fn Task.status(self, max_attempts: MaxAttempts, is_leased: Bool) -> Status {
  claim (result == :done) == @is_done
  claim (result == :waiting) == (not @is_done and not is_leased and @attempts < max_attempts)
  claim (result == :set_aside) == (not @is_done and not is_leased and @attempts >= max_attempts)

  if @is_done { return :done }
  if is_leased { return :running }
  if @attempts < max_attempts { :waiting } else { :set_aside }
}

// Whether the task can be handed out, once no worker holds it.
pub fn Task.may_run(self, max_attempts: MaxAttempts) -> Bool {
  claim result == (not @is_done and @attempts < max_attempts)

  @status(max_attempts, is_leased: false) == :waiting
}

pub fn Task.count_attempt(edit self) {
  require @attempts < u8.max_value()
  claim @attempts == old @attempts + 1 and @is_done == old @is_done

  @attempts += 1
}

pub fn Task.finish(edit self) {
  claim @is_done

  @is_done = true
}

pub fn Task.forget_attempts(edit self) {
  claim @attempts == 0 and @is_done == old @is_done

  @attempts = 0
}

pub fn Task.set_aside(edit self, max_attempts: MaxAttempts) {
  claim not @may_run(max_attempts) and @is_done == old @is_done

  @attempts = max_attempts
}
