# Reviews

## 2027-01-07, after `limit` was added
One bug, of speed. No task was lost, changed or brought back by the program's own doing.

### What was tried
All on the built program, on ext4.
- 60,000 random steps against a model of its own, with three sessions, kills, `limit` both ways,
  retries, delays, and sizes around the edges of sectors and blocks. Every whole block was given back.
- 1,500 draws of a random zeroed sector or flipped bit. Unless it fell in a hole or on a count, it was
  followed by a raise, an add and a session.
- A task of 4.4 GB, 5 million tasks, 3,000 damaged sectors, and programs, pipes and locks that
  stalled for 400 s.
- `limit` with odd numbers, beside 16 busy workers, and with slowed syncs.
- Odd file names, arguments and times, links, a file cut short or replaced, the queue piped into
  itself, closed descriptors, Ctrl-C at a terminal, and programs that signal their group or parent.

Power cuts and a full disk under the queue weren't tried.

### Bug
**`limit N` takes over a minute on 100,000 tasks if a session holds many of them.**
- Input: `create --max-attempts 1`, and add 100,000 tasks of one byte. In one session, `take` them all
  and `fail` every second one. While that session is still open, run `limit 5`.
- Right answer: it's done in seconds. The ticket says "It should take seconds at most with 100,000
  tasks", and README.md only warns that `take` may slow down.
- What it did: it took 73 s, and so kept every other command waiting. `status` took 75 s. Each took
  10 s when the session kept every tenth task, and under 1 s when it kept every hundredth.

### For the owner to decide
Each of these was seen, and may be as intended. README.md or NOTES.md already names 1 to 6.
1. **A whole block of zeros loses its tasks without a word.** After one block of a queue of 1,000 was
   zeroed, `status` counted 872 and exited with 0, and `show` said "it's done" of a lost task.
2. **A broken output can set the whole queue aside.** `work --until-empty cat >/dev/full` uses up
   every attempt of every task, and exits with 0. So does `>&-`. A mistyped program does the same if
   its worker keeps being restarted.
3. **Damage can't be cleared.** After one zeroed sector, `list`, `status` and `retry --all` exit with 1
   for good, even once the queue is drained. The only way out is a new queue.
4. **Some damage isn't reported by `list`.** One flipped bit in a count set aside a task that never
   ran, with "128" attempts. A task with a damaged payload is listed as waiting until it's taken.
5. **A raise over a damaged sector succeeds in silence.** When the damaged byte was then put right, the
   tasks that had been set aside there were waiting again.
6. **A mistyped `limit 1` isn't undone by `limit 10`.** Tasks that had failed once stay aside, and
   `retry --all` also brings back those that were aside before.
7. **A worker doesn't notice a new queue under the same name.** After `rm`, `create` and `add`, an idle
   worker took nothing and said nothing. When an older copy was written over the file in place, the
   worker skipped the next two tasks that were added, and ran the third.
8. **A task can be taken for an option.** `add "$x"` adds nothing and exits with 0 if x is `-h`, and
   reads standard input if it's `--lines`. `add -- "$x"` is safe, but README.md doesn't mention it.
9. **A producer that dies leaves half a task.** `(echo one; printf tw; exit 1) | … add --lines` adds
   `tw`, whereas a session ignores a last line that has no newline.
10. **A second Ctrl-C kills the running task,** and costs it the attempt. README.md says only that
    Ctrl-C lets it end first.

## 2027-01-07, a second look
One more bug, also of speed. No task was lost, changed, brought back or run early.

### What was tried
All on a release build, and mostly where the review above didn't look.
- Power cuts: the system calls of 13,000 random commands were replayed onto a model disk, and 45,000
  states that a cut could leave were opened. In 1,400 of those commands a write, sync, punch or
  truncation met a full disk, a quota, a disk error or a kill.
- 10,000 tasks with delays and retry waits, by the real clock, among six workers that were stopped or
  killed 700 times. 40,000 tasks through one worker, whose memory and descriptors didn't grow.
- `add` beside busy workers and sessions, with syncs slowed to 8 ms. It never waited over 1.5 s.
- Every exit code and signal from a task's program, daemons, programs that use the terminal, a worker
  inside a task, `nohup`, an ignored SIGCHLD, and the program's own files removed while it ran.
- Arguments that aren't UTF-8, pipes that don't block, a limit on file size, and an unreadable block.

The disk's faults were injected, and punches were taken to be whole for each block. Moving the clock
under the built program wasn't tried.

### Bug
**With gigabytes of delayed tasks and idle workers, each `retry` holds up the whole queue for seconds.**
- Input: `create --max-attempts 1`, add 100 tasks of one byte, and set them aside with
  `work --until-empty false`. Add 1,000 tasks of 4 MB with `--delay 86400`. Start four of `work true`,
  and let them go idle. Then `retry ID` 50 of the small tasks, 0.1 s apart.
- Right answer: about 5 s, as it takes with no workers, or with 1,000 delayed tasks of one byte.
  README.md says that a delayed task "holds up no other", and that once it's due "an idle worker takes
  it within two seconds". It says that a `retry` starts a new pass, but not that this stops the rest.
- What it did: it took 182 s, and 223 s in a second run. With one worker it took 69 s, and with four
  behind 100,000 delayed tasks of 4 KB, 20 s. After a single `retry`, an `add` waited 2.6 s, and a task
  that fell due was done 5.9 s late, though the workers had nothing else to run.

### For the owner to decide
Each of these was seen, and may be as intended. README.md and NOTES.md name none of them.

11. **A program that uses the terminal gets the whole queue set aside.** Run from a terminal, a program
    that asks for a password fails every attempt of every task at once, and `work --until-empty` exits
    with 0. After `stty tostop`, so does plain `cat`. Each attempt is logged.
12. **A block that can't be read isn't treated as damage.** When one read in a queue of 1,000 got a disk
    error, `list` printed no task, and a starting worker ran none, even of those before that block.
    Both said only "the system reported an error". A bad sector would so stop the whole queue.
13. **What a task's program started can outlive a kill.** Each program runs under a helper process,
    which `pidof` also lists if it's given shrinkq's full path. After `kill -9` of the worker and its
    helper, the program's child ran on. When only the helper was killed, the children of three attempts
    at one task ran at the same time.
14. **A program doesn't get all that it would from a shell.** Descriptors above 2, such as `7>log`, and
    variables that start with `STET_` are dropped in silence. Under `nohup` it doesn't ignore SIGHUP.
15. **An empty list of tasks adds an empty task.** `: | xargs shrinkq jobs.q add` adds one of 0 bytes.
16. **A long wait for the queue gives bad advice.** It logs "waiting for the lock on jobs.q: end the run
    that has it", and goes on about WASI, though the holder is a healthy worker and the wait soon ends.
