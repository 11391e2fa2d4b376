const now = Moment.from_seconds(1000)

test "a task is set aside once its last attempt has ended" {
  var task = Task(4096, 5, 0)
  for _ in 0..3 {
    expect task.status(3, now, is_leased: false) == :waiting
    task.count_attempt()
    expect task.status(3, now, is_leased: true) == :running
  }

  expect task.status(3, now, is_leased: false) == :set_aside
  expect not task.may_run(3, now)
}

test "a task that's done doesn't run again" {
  var task = Task(4096, 5, 0, attempts: each(0, 1, 3))
  task.finish()
  expect task.status(3, now, is_leased: each(false, true)) == :done
  expect not task.may_run(3, now)
}

test "a task is delayed until its time, and no longer" {
  task = Task(4096, 5, 0, timer: :until(now))
  expect task.status(3, now - 1us, is_leased: false) == :delayed
  expect task.status(3, now, is_leased: false) == :waiting
}

test "a task that's kept aside stays so under any limit, until a retry clears its count" {
  limit: MaxAttempts = each(1, 3, 4, 255)
  var task = Task(4096, 5, 0, attempts: 3)
  task.keep_aside()
  expect task.status(limit, now, is_leased: false) == :set_aside and task.attempts == 3

  task.retry(limit)
  expect task == Task(4096, 5, 0)
}

test "a task that's kept aside can be marked as done" {
  var task = Task(4096, 5, 0, attempts: 3, is_kept_aside: true)
  task.finish()
  expect task.status(10, now, is_leased: false) == :done
}
