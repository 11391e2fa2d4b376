# Notes

## Open questions
- **Which interface?** The spec gives none. This is a command, with a line protocol for workers that
  hold several tasks at once.
- **How often is "too often"?** It's chosen when the queue is created, and is 3 attempts by default.
- **Who is blamed when a worker dies holding several tasks?** Each has used an attempt, since the
  queue can't tell which one was at fault. So a task that keeps killing its worker can get its
  companions set aside too. They're kept, and can be retried.
- **May a killed worker's program overlap the next attempt?** The lease ends with the worker, and the
  program's processes are killed a moment later. The lease could last until they're gone, if each
  program were given a descriptor of the queue, through which it could read other tasks.
- **Should `list` and `status` sync what they report?** They leave out a task whose done mark isn't on
  the disk yet, and a power cut can bring it back. To be sure, they'd have to write every mark again.
- **Will sessions hold thousands of tasks at once?** Each `take` checks every task that other workers
  hold. Two sessions need about 7 s to take 1,000 each, where one takes 2,000 in 0.3 s. Avoiding that
  needs a record of the workers in the file, or a looser rule 5.

## Rules that must always hold
1. No byte of an unfinished task is ever punched out, even if the task has been set aside.
2. A task that was confirmed as done never comes back.
3. Each attempt is counted on disk before the task is handed out, and a task that has used all its
   attempts isn't handed out again unless someone asks for that.
4. A task whose adding was confirmed is kept, byte for byte and at the same position, until it's
   done, through any kill or power cut.
5. The oldest waiting task is handed out first, and to one worker at a time.
6. A whole block that holds only finished tasks goes back to the disk, unless it's damaged, or has
   bytes of a task that started in a damaged sector.
7. A zeroed sector outside a whole block of zeros never makes a task count as done, or gets its bytes
   punched out.
8. A worker whose output has lost its reader fails one more attempt at most.

## Other rules
- A task that failed is offered again at once, ahead of newer ones. A retried task keeps its place too.
- There's no time limit on a task. A worker that hangs keeps its task until it's killed.
- After SIGTERM or Ctrl-C, a worker only finishes the attempt that it has already counted.
- A program that can't be started ends its worker, and costs the one task an attempt.
- A TCP reader is only known to have gone once something has been sent to it, and a UDP one may never be.
  A full disk, or a terminal that has hung up, doesn't count as a lost reader.
- Whatever a task's program leaves running is killed when it exits, and its own exit code decides.
- A task is confirmed as done by `done`, by a session's reply of `done`, even to `fail`, and by
  "it's done" from `show` or `retry`. What `list` or `status` says may not be on the disk yet.
- `done` is safe to repeat. Nothing is kept about the tasks in a hole, so it accepts any id there.
- An `add` that fails or is killed before it prints its ids may still have added its tasks.
- `add --lines` ends a line at LF or CR LF, and an empty line is an empty task.
- A session ignores a last request that has no newline, since it may have been cut off.
- The header's block and a last block that isn't full are never punched out.
- A punch that fails is logged, and the task is still done. Each worker, as it starts, frees any space
  that a failure, a kill or a copy of the file has left in use.
- A task whose payload is damaged is set aside, and never handed out.
- A damaged cell only hides the rest of its sector. The tasks before it are still found.
- If a task's cell is damaged while its program runs, the worker logs how the program ended and goes
  on. The task isn't marked as done.
- If the queue ends in a damaged sector, `add` fills the rest of it, and starts in the next one.
- Every command needs permission to write the file.
