// When a task is due. All times are by the system's clock.
import time

pub type Delay = Int where 0 <= it <= 315_360_000  // in seconds

const longest_wait = 86_400
pub type RetryDelay = Int where 1 <= it <= longest_wait  // in seconds

// How long a task waits once its attempt of this number has failed.
pub fn wait_after(attempt: u8, delay: RetryDelay) -> Duration {
  claim result == Duration.from_seconds(min(doubled(delay, Int(attempt) - 1), 86_400))

  // However many failures there have been, the wait neither vanishes nor runs away.
  claim 1s <= result <= 24h

  var seconds: Int = delay
  for earlier in 1..Int(attempt) {
    invariant seconds == min(doubled(delay, earlier - 1), longest_wait)

    seconds = min(2 * seconds, longest_wait)
  }

  Duration.from_seconds(seconds)
}

spec fn doubled(seconds: Int, times: Int) -> Int {
  claim if seconds >= 1 { result >= seconds }

  if times <= 0 { seconds } else { 2 * doubled(seconds, times - 1) }
}

// When the tasks of an add are first due.
pub type Start = after(Delay) | at(Moment)

// The time of a task that has nothing to wait for, even if the clock is set back.
pub const at_once = Moment.epoch()

pub fn Start.due(self, now: Moment) -> Moment {
  match self {
    :after(0) => at_once
    :after(seconds) => now + Duration.from_seconds(seconds)
    :at(moment) => moment
  }
}

// A time as the user reads and writes it.
pub data Time { moment: Moment }

pub Time is Shown {
  fn text(self) -> Text { "{time.Timestamp.of(@moment.round_up(1s))}" }
}

pub Time is FromText {
  misfit = "must be a time from 1970 on, written like 2099-01-01T00:00:00Z"

  // Of the many forms that the library accepts, only the one that's printed is allowed.
  fn read(text: Str) -> Time? {
    found = Time { moment: try time.parse(text) }
    if found.moment >= Moment.epoch() and "{found}" == text { found } else { none }
  }
}
