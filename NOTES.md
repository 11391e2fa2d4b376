# Notes

## Rules that must always hold
1. No byte of an unfinished task is ever punched out. Once its adding is confirmed, a task keeps its id
   and its bytes until it's done, through any wait, kill, power cut or change of the limit, and even if
   it's set aside.
2. A task that was confirmed as done never comes back, not even through `retry --all`.
3. Each attempt is counted on disk before the task is handed out. Waiting uses no attempt, and nor does
   a worker whose program is missing when it starts.
4. A task that has used all its attempts is set aside, though never while it's running. It then isn't
   handed out until someone retries it, however the limit changes.
5. The oldest waiting task is handed out first, and to one worker at a time. Running workers find every
   task that becomes due or is retried, with no restart needed.
6. No task is handed out before its time, through any kill or power cut, unless someone retries it.
7. Once `limit N` has succeeded, that's the limit until it's changed again, through any kill or power
   cut.
8. A whole block that holds only finished tasks goes back to the disk, unless it's damaged, or has
   bytes of a task that started in a damaged sector.
9. A zeroed sector outside a whole block of zeros never makes a task count as done, or gets its bytes
   punched out.
10. A worker whose output has lost its reader fails one more attempt at most.

## Other rules
### Adding and finishing
- An `add` that fails or is killed before it prints its ids may still have added its tasks.
- `add --lines` ends a line at LF or CR LF, and an empty line is an empty task.
- A task is confirmed as done by `done`, by a session's reply of `done`, even to `fail`, and by
  "it's done" from `show` or `retry`. What `list`, `status` or `limit` says may not be on the disk yet.
- `done` is safe to repeat. Nothing is kept about the tasks in a hole, so it accepts any id there.
- The header's block and a last block that isn't full are never punched out.
- A punch that fails is logged, and the task is still done. Each worker, as it starts, frees any space
  that a failure, a kill or a copy of the file has left in use.
- A `limit N` that fails or is killed leaves the old limit or the new one.
- Every command needs permission to write the file.

### Times
- `--delay` counts from when the add has read its input and got its turn at the file.
- A wait from the handout counts from just before the attempt is counted on disk. That goes for a last
  attempt too, if the limit is raised during it and its worker is then killed.
- `list` rounds a task's time up to a second.
- Each time is stored as a date, even if it came from a delay. So tasks are due sooner if the clock is
  set forward, and running workers notice. If it's set back, they wait longer, and one that had become
  due may be delayed again. A task that was added with no delay, or retried, has no time to wait for
  until its next attempt.

### Workers and sessions
- `work --drain` doesn't wait for a task that another worker is running, even if that then fails.
- There's no time limit on a task. A worker that hangs keeps its task until it's killed.
- After SIGTERM or Ctrl-C, a worker only finishes the attempt that it has already counted.
- Whatever a task's program leaves running is killed when it exits, and its own exit code decides.
- A program has tried to use the terminal if the system stops it for that: it read from it, changed
  its modes, or wrote to it under `stty tostop`. That can't happen if the worker has no terminal, or
  the program ignores that signal.
- A TCP reader is only known to have gone once something has been sent to it, and a UDP one may never
  be. A full disk, or a terminal that has hung up, doesn't count as a lost reader.
- A worker or session still takes and finishes the tasks in a queue that has been renamed. If the file
  has been removed, its next change to it fails, which ends it with 1.
- FILE is looked up afresh each time that no task is waiting, through any links, even with
  `--until-empty` or `--drain`. If that fails for another reason, such as a permission, it ends the
  worker or session.
- A task that someone else has marked as done counts toward a session's 1,000 until the session sends
  `done` or `fail` for it. At 1,000, `take` is refused even if no task is waiting.
- Each session that holds 1,000 tasks slows other workers' `take`. It can add about a second to `list`,
  `status`, `limit N` or `retry --all` for every 100,000 tasks that have had an attempt.
- A session ignores a last request that has no newline, since it may have been cut off.

### Damage
- A whole block of zeros counts as given back, even if it takes up disk space. Any other zeroed sector
  between the header's block and the confirmed end is damage, even in a last block that's all zeros.
- A damaged cell only hides the rest of its sector. The tasks before it are still found.
- `list`, `status` and `retry --all` read all of the file that isn't a hole, to find damage. They don't
  check payloads, so `retry --all` also retries a task whose payload is damaged.
- A worker only searches for damage in what it hasn't passed before, but also logs any that it meets
  when it looks at a task again. It logs a sector at most once in each pass over the tasks. It starts a
  new pass, which skips their payloads, if the limit is raised, more than 224 tasks have been retried
  since it last looked, or an earlier build retried one.
- No program runs on a damaged payload, so that doesn't stop a worker whose output has lost its reader.
- If a task's cell is damaged while its program runs, the worker logs how the program ended and goes
  on. The task isn't marked as done.
- A damaged time is never guessed at. Its sector is reported, but every task there can still be used.
  `retry --all` mends it too, unless the task has had no attempt, since it may be meant for much later.
- If the queue ends in a damaged sector, `add` fills the rest of it, and starts in the next one.
- `limit N` doesn't report damage, and can't keep a task aside that's hidden in a damaged sector.
- If a power cut tears a punch inside a block, the zeros are reported as damage though nothing was
  lost, and that space is kept.
- A task counts as done if all eight bits of its mark are flipped, or a certain six if it stayed aside
  under a higher limit. A changed count of attempts goes unnoticed too, as do two flipped bits that add
  or remove the mark for staying aside.
