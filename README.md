# shrinkq

A durable work queue in one sparse file, for Linux. Tasks are appended, handed out in order and
finished in any order. Each 4 KiB block that holds only finished tasks is punched out, so the file
takes up only the space of the work that's left, while every task keeps its position. That position
is its id.

Build it with `stet release -o out/shrinkq`, which needs a C compiler. Keep the files in out/
together, and put that folder on your PATH.

## Using it
```console
$ shrinkq jobs.q create --max-attempts 2
$ shrinkq jobs.q add apple poison cherry
4096
4128
4160
$ shrinkq jobs.q work --until-empty grep -v poison
apple
shrinkq: task 4128 exited with 1 on attempt 1
shrinkq: task 4128 exited with 1 on attempt 2, so it's set aside
cherry
$ head -c 10000000 /dev/urandom | shrinkq jobs.q add
4192
$ shrinkq jobs.q work --until-empty wc -c
10000000
$ shrinkq jobs.q status
waiting 0
running 0
delayed 0
aside 1
file-bytes 10326784
disk-bytes 12288
```

| `shrinkq FILE …` | What it does |
|-|-|
| `create [--max-attempts N] [--retry-delay SECONDS]` | Makes an empty queue. N is from 1 to 255, and is 3 by default. With a delay of 1 to 86400, a failed task waits (below) |
| `add [TASK...]`, `add --lines` | Adds each argument, or else all of standard input, or each line of it. It adds all or none, and prints the ids once they're on disk |
| `add --delay SECONDS …`, `add --at TIME …` | The same, for later: in 0 to 315360000 seconds, or at a time in UTC from 1970 to 9999, written exactly like `2099-01-01T00:00:00Z` |
| `work [--until-empty \| --drain] PROGRAM [ARG...]` | Runs the program on each task, which it gets as its standard input, with `SHRINKQ_ID` and `SHRINKQ_ATTEMPT` set. Exit code 0 means done. SIGTERM or Ctrl-C lets the running task end first. `--until-empty` exits once no task is waiting, and `--drain` once none is waiting or delayed |
| `session` | Talks to a worker of your own (below) |
| `list`, `show ID`, `status` | Print each unfinished task's id, status, attempts and size; one task; or the totals |
| `retry ID`, `done ID` | Make a task that's delayed or set aside waiting now, or mark any task as done |
| `retry --all` | Retries each task that's set aside, or delayed after an attempt, and prints the ids, oldest first, once that's on disk. If it's killed, some may have been retried |
| `limit`, `limit N` | Print the limit on attempts, or set it to N, from 1 to 255 (below) |

It exits with 1 after a failure, and 2 for a wrong command line. Any number of producers and workers
can use a queue at once. A worker that's killed after doing a task but before marking it gets it
again, so make tasks safe to repeat. Its program is killed too, but may run for a moment after the
task has gone to another worker.

If a worker's program can't be found or isn't executable when the worker starts, the worker names it
and exits with 1, even on an empty queue, and changes no task. It only looks that once. If the program
can't be started for a task all the same, the worker exits with 1, and that attempt stays counted. So
an executable script with a missing or wrong `#!` line ends its worker, and costs one attempt each time.

If a program tries to use the terminal, as to ask for a password, its worker says so, takes no more
tasks and exits with 1. That attempt stays counted.

If an attempt fails, and the worker's standard output or error is a pipe or socket whose reader has
gone, as after `| head`, the worker says so if it can, takes no more tasks and exits with 1. That
attempt stays counted. A program that exits with 0 still finishes its task, and its worker goes on.

If a worker finds no task waiting, and FILE is gone or now names another file, it says so and exits
with 1, even with `--until-empty` or `--drain`. An idle one notices within two seconds. A session then
answers `take` with `error` in place of `empty`. If the queue was only renamed, both can still finish
what they hold. **Stop a queue's workers and sessions before you overwrite it in place,** as with `cp`.
They don't notice that, and may skip its tasks.

A worker that holds several tasks at once starts `session` and writes lines to it. `take` is answered
by `task ID ATTEMPT SIZE`, the task's bytes and a newline, or by `empty`. `done ID` is answered by
`done` once that's on disk, and `fail ID` by the task's new status. A refusal is `error` and a reason.
Tasks that a session still holds when it ends count as failed, so each has used an attempt.
**A session holds at most 1,000 tasks at once.** A `take` beyond that is refused, and uses no attempt.
Each session that holds that many slows other workers' `take`, and can add about a second to `list`,
`status`, `limit N` or `retry --all` for every 100,000 tasks that have had an attempt.
```console
$ shrinkq jobs.q retry 4128
$ printf 'take\ndone 4128\ntake\n' | shrinkq jobs.q session
task 4128 1 6
poison
done
empty
```

## Tasks that wait
Until its time, a task is `delayed`. It holds up no other, and `list` adds its time, rounded up to a
second. Then it's `waiting`, in its place by id, and an idle worker takes it within two seconds.
```console
$ shrinkq later.q create --retry-delay 60
$ shrinkq later.q add --at 2099-01-01T00:00:00Z party
4096
$ shrinkq later.q list
4096 delayed 0 5 2099-01-01T00:00:00Z
```
In a queue with `--retry-delay`, a task waits that long after its first failed attempt, and twice as
long after each further one, up to a day. The wait counts from the failure, or from the handout if
the worker was killed or its session ended. A last attempt sets the task aside at once. In other
queues a failed task is offered again at once.

A delayed task that's retried keeps its count. One that was set aside has its count cleared, so its
waits start over.

**Times follow the system's clock.** Each is stored as a date and time, even if it came from a delay.
- If the clock is set forward, tasks become due that much sooner, and running workers notice.
- If it's set back, they wait that much longer, and one that had become due may be delayed again. A
  task that was added with no delay, or retried, has no time to wait for until its next attempt.
- A wait that began while the clock was ahead lasts until the clock gets there again. `retry` ends it.

Earlier builds refuse a queue that has a retry delay, and take a task that was added for later for
damage. So replace them all before you use these options.

## Changing the limit
`limit N` prints nothing, and exits with 0 once the new limit is on disk. If it's killed, the queue
has the old limit or the new one. Running workers and sessions follow it with no restart.

It applies to later tasks, and to those that are waiting, delayed or running, which keep their counts.
- If it's lowered, a waiting or delayed task that has had N attempts or more is set aside at once. A
  running one goes on, and is only set aside if it fails.
- **Raising it brings back no task that's set aside,** even one that a lower limit set aside. Such a
  task keeps its count until `retry` gives it a new set of attempts.
```console
$ shrinkq later.q limit 10
$ shrinkq later.q limit
10
```
Earlier builds don't follow a change in full, and take a task that stayed aside under a higher limit
for damage. So replace them all before you change a limit.

## If the file is damaged
Only a whole 4 KiB block of zeros counts as given back, whether or not it takes up disk space. Any
other zeroed sector between the header's block and the confirmed end is damage, even in a last block
that isn't full and is all zeros. So is a sector with a cell that fails its checksum.

- `list` and `status` print what they can, name the sector, and exit with 1. To find it, they read all
  of the file that isn't a hole. `retry --all` does too, and retries what it can.
- `show`, `retry` and `done` refuse an id there as damaged, and so does a session.
- A worker or session that goes past the sector logs it before it hands out any later task, and goes
  on. It only searches for damage in what it hasn't passed before, but also logs any that it meets
  when it looks at a task again.
- Adding still works.
- Its block is kept, and so is each block with bytes of a task that started in that sector.

**A damaged time** is never guessed at. Its task is set aside, whatever its count, and is kept whole.
`list`, `status`, `retry --all` and workers name its sector, but every task there can still be used.
`retry ID` or `done ID` mends it. So does `retry --all`, unless the task has had no attempt, since it
may have been meant for much later.

This has limits. If a power cut tears a punch inside a block, the zeros are reported as damage though
nothing was lost, and that space is kept. A whole block that's lost to zeros goes unnoticed, so the
tasks that started in it count as done. So does a task whose mark has all eight bits flipped, or a
certain six if it stayed aside under a higher limit. A changed count of attempts goes unnoticed too, as
do two flipped bits that add or remove the mark for staying aside.

## How it works
- The first block has a header, which says where the confirmed tasks end (src/header.stet).
- Every 512-byte sector starts with a checksummed cell that says whose bytes it has, so it can be read
  whatever has been punched out around it (src/sector.stet, src/cell.stet).
- Counting an attempt or finishing a task changes one byte of its cell, which is synced before the
  reply. Holes are punched only after that sync (src/reclaim.stet).
- A task that's for later, or in a queue with a retry delay, has 16 more bytes for its time. They're in
  the same sector as its count, so an attempt and the wait after it reach the disk together.
- A worker remembers the delayed tasks that it has passed, and reads them again when they're due
  (src/cursor.stet).
- The header's block has notes of the last 224 tasks that were retried, so a running worker reads just
  those again (src/notes.stet). If it has missed a note, or the limit was raised, it makes a new pass
  over the tasks, which skips their payloads.
- A worker holds a task by a lock on its bytes, which the kernel drops if the worker dies. A task with
  no attempts left and no lock is set aside.
- Before the limit is raised, each such task gets a mark in its cell that keeps it aside. Once those
  are synced, one write of the header changes the limit.
- `fallocate` and `SEEK_DATA` are called from src/holes.c, which runs inside the program.
- A program's input is a file in memory (src/input.c), so it's whole even if the worker is killed.
- src/output.c asks the kernel whether a worker's outputs still have readers.

It needs a local file system that punches holes of 4 KiB, such as ext4, and a disk that writes a
sector whole or not at all. The file's length only grows, by a little over what's added, so a queue
can take about 16 TiB in its lifetime on ext4. Adding or running a task takes memory of twice its size.

## What's proved
The proofs are about what one process does, given what it reads from the file. They assume that the
kernel's locks and syncs work, and that nothing else writes the file, not even a task's program.
Below, "on disk" means written and synced. Every rule also relies on parts that are only tested,
which the next section lists.

- **Changing the file.** A queue is only changed while its lock is held, and is never cut short of its
  confirmed tasks. A write to one of those only replaces its cell and time. The task keeps its id,
  size and checksum, and stays done if it was done. The retry delay never changes, and only `limit N`
  changes the limit on attempts. A note of a retry overwrites neither the header nor a task.
- **Adding.** New tasks go after the old ones, in order, with room for each payload. They only join the
  queue once what was written is on disk, and no id is printed until that step is on disk too. That
  the right bytes are written, and the right ids printed, is only tested.
- **Handing out.** A task is only handed out if it's unfinished, due, not set aside, and locked by this
  worker. Its attempt is counted on disk first, and is never over the limit. Its payload has the size
  and checksum that were stored. Taking a task never lowers a count, or marks a task as done.
  No worker or session holds more than 1,000 tasks, and a `take` that's refused for that changes none.
  The queue only says that no task is waiting once FILE has been found to still name it.
- **Waiting.** A wait is the retry delay, doubled for each earlier attempt, up to a day. It's saved in
  the write that counts the attempt. When the queue is told of a failure, and attempts are left, the
  wait starts again, and that's on disk before the reply. Reporting a failure changes no count and no
  other task. That every task in such a queue has room for a time is only tested.
- **Finishing.** A task is only confirmed as done once its done mark is on disk, or its whole block
  reads as zeros. That includes "it's done" from `show` or `retry`. Finishing a task changes no other,
  and neither `show` nor freeing space changes any.
- **Retrying.** `retry ID` only changes that task, and `retry --all` only ones that have had an
  attempt. Each was delayed or set aside, so none was done. It then has no time left to wait, and its
  count is cleared only if it was set aside. That's on disk before `retry ID` succeeds, or `--all`
  prints the id. That `--all` misses none is only tested.
- **The limit.** `limit N` only succeeds once N is on disk. It removes no task. Its only change to a
  task is to mark it to stay aside, and only if it has no attempts left or a damaged time. Before a
  higher limit is written, each task that was found with no attempts left has that mark on disk,
  unless it's done or running. Reading the limit writes nothing.
- **Punching.** A block is only punched if it's whole, no damage was found in it, and every task found
  there is done, including one that starts in an earlier block. Their done marks are on disk first.
  Each such block that's looked at is punched, unless a call fails. That every block which may have
  become free is looked at is only tested.
- **Zeros.** When a block is read, each sector of zeros counts as damage, unless the block is whole
  and all zeros. A last block that isn't full is never skipped as a hole.
- **Workers.** A program is started at most once for each attempt, with that task's payload as its
  input. The task is marked as done only if the program exits with 0. It then is, unless the worker
  fails or the task's cell is damaged, and such damage never ends a worker. After a failed attempt, a
  worker only goes on if its outputs still have readers. A lost reader never stops it after a success.
  A worker reads and changes no task until its program has been found to be executable. It only goes
  on after a program that exited or was killed, so not after one that was stopped at the terminal.
- **Sessions and commands.** A session only finishes a task that a `done` request names. It only
  answers `done`, or sends a task, once the queue has confirmed that task or handed it out. The
  commands `done` and `retry ID` only succeed once the queue has confirmed them.
- **The format.** A task's cell, its time, the header and a note decode to what was encoded. Opening a
  queue syncs the folder that its path names. Syncing the folder that a link leads to is only tested.

## What's only tested
The rules above rely on these:
- **Finding tasks and damage:** that a scan reads every block that isn't a hole, finds every task
  there, knows whose bytes each sector has, and notices damage other than zeros. So "no byte of an
  unfinished task is punched out" and "raising the limit brings back no task" are proved only for the
  tasks that were found.
- **Telling whether a task is running,** so that `retry` leaves it alone, and `limit` marks just the
  tasks that aren't. Also that a running task stays with one worker.
- **Telling whether FILE still names the queue,** whether a program is executable, and whether it was
  stopped at the terminal.
- **Reporting failures:** that a worker, or a session's `fail`, tells the queue of a failed attempt.
- **Input and output:** that command lines, requests and times are read correctly, that each command
  asks the queue for just what it was given, and what's printed or logged.
- **The C code,** which punches holes, makes a program's input and checks for lost readers.

These are only tested too:
- Tasks are handed out oldest first, and a valid request is accepted.
- Taking a task only sets it aside early if its payload is damaged.
- Running workers find a task that becomes due, is retried, or gains attempts from a higher limit.
- What a worker reads after a retry, and how long any command takes.
- When `--drain` exits, stopping at a signal, and recovery after a kill or a power cut.

The tests compare two workers with a plain list while the clock and the limit move both ways, and cut
the power or fail the disk at each change on a simulated disk. The scripts in test/ run the built
program on real files. They kill workers at random, crash their programs, put a fault in each system
call of src/holes.c, close their pipes and sockets, give them a terminal, move their queue, skip a
terabyte of holes, work behind 100,000 delayed tasks, and run and kill `limit` on as many.
slow/retries.py, which is run by hand, times retries behind 4 GB of delayed tasks. src/sample.q is a
queue from an earlier build, which has to stay readable.

## What's checked at run time
The checksums of the header, of each cell, time and payload, and that src/holes.c has opened the
same file as the rest of the program.
