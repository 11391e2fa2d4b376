# shrinkq

shrinkq is a work queue for Linux that keeps its tasks in one file, so that background work survives
a restart or a power cut without a database. A task is any bytes that you like. Tasks are handed out
oldest first, and can be finished in any order. The space of finished tasks goes back to the disk, so
the file takes up only as much as the work that's left.

Build it with `stet release -o out/shrinkq`, which needs a C compiler. Keep the files in out/
together, and put that folder on your PATH. A queue needs a local file system that can free parts of
a file in blocks of 4 KiB, such as ext4.

## Everyday use
Create a queue, add tasks, and start a worker, which runs a program on each task in turn. The program
gets the task as its standard input. If it exits with 0, the task is done. Otherwise that attempt has
failed, and the task is offered again, ahead of newer ones. A task that has used all its attempts is
*set aside*: it's kept, but isn't run again until you retry it.
```console
$ shrinkq jobs.q create --max-attempts 2
$ shrinkq jobs.q add apple poison cherry
4096
4128
4160
$ shrinkq jobs.q work --until-empty grep -v poison
apple
shrinkq: task 4128 exited with 1 on attempt 1
shrinkq: task 4128 exited with 1 on attempt 2, so it's set aside
cherry
$ shrinkq jobs.q list
4128 aside 2 6
```
The numbers are the tasks' ids, which are their positions in the file and never change. The file keeps
its length once a large task is done, but gives the space back. Your `disk-bytes` may differ a little.
```console
$ head -c 10000000 /dev/urandom | shrinkq jobs.q add
4192
$ shrinkq jobs.q work --until-empty wc -c
10000000
$ shrinkq jobs.q status
waiting 0
running 0
delayed 0
aside 1
file-bytes 10326784
disk-bytes 12288
```

| `shrinkq FILE …` | What it does |
|-|-|
| `create [--max-attempts N]` | Makes an empty queue. N is from 1 to 255, and is 3 by default. |
| `add [TASK...]`, `add --lines` | Adds each argument, or else all of standard input, or each line of it. It adds all or none, and prints the ids once they're on disk. |
| `work [--until-empty \| --drain] PROGRAM [ARG...]` | Runs the program on each task, with `SHRINKQ_ID` and `SHRINKQ_ATTEMPT` set. It waits for more tasks, but `--until-empty` exits once none is waiting, and `--drain` once none is waiting or delayed. |
| `session` | Hands tasks to a worker of your own. |
| `list`, `status` | Print each unfinished task's id, status, attempts and size, or the totals. |
| `show ID`, `done ID` | Print a task, or mark it as done. |
| `retry ID` | Makes a task that's delayed or set aside waiting now, in its old place. |
| `retry --all` | Retries each task that's set aside, or delayed after an attempt, and prints the ids, oldest first, once that's on disk. If it's killed, some may have been retried. |
| `limit`, `limit N` | Print the limit on attempts, or change it. |

A command exits with 1 after a failure, and with 2 for a wrong command line. Any number of producers
and workers can use a queue at once. They take turns, so one may log "waiting for the lock". That needs
no action while the process that has the lock is healthy.

**Make tasks safe to repeat.** If a worker is killed after doing a task but before marking it, the task
is handed out again. Its program is killed too, but may run for a moment after that.

### Adding from a script
- Write `add -- "$x"` if a task may start with a dash.
- `add` with no tasks and empty input adds one empty task.
- `add --lines` takes a last line with no newline, even from a producer that died.

### Running programs
- SIGTERM or Ctrl-C stops a worker once its running task has ended. A second Ctrl-C kills the running
  task, and that attempt stays counted.
- A program gets no file descriptors above 2, and no `STET_` variables.
- Each program runs under a helper process of the worker's. What it started can outlive `kill -9` of
  that helper.
- An output that always fails, such as a full disk, can get every task set aside.

### Sessions
A worker of your own, which can hold several tasks at once, starts `session` and writes lines to it.
- `take` is answered by `task ID ATTEMPT SIZE`, the task's bytes and a newline, or by `empty`.
- `done ID` is answered by `done`, once that's on disk.
- `fail ID` is answered by the task's new status.
```console
$ shrinkq jobs.q retry 4128
$ printf 'take\ndone 4128\ntake\n' | shrinkq jobs.q session
task 4128 1 6
poison
done
empty
```
A request that's refused is answered by `error` and a reason. Tasks that a session still holds when it
ends count as failed. A session holds at most 1,000 tasks, and a `take` beyond that is refused.

### Tasks that wait
`add --delay SECONDS` adds tasks for later, up to 315360000 seconds from now. `add --at TIME` takes a
time in UTC from 1970 to 9999, written exactly as it is below. Until then a task is `delayed`, and holds
up no other. Then it's `waiting`, in its place by id, and an idle worker takes it within two seconds.
```console
$ shrinkq later.q create --retry-delay 60
$ shrinkq later.q add --at 2099-01-01T00:00:00Z party
4096
$ shrinkq later.q list
4096 delayed 0 5 2099-01-01T00:00:00Z
```
A failed task is normally offered again at once. With `create --retry-delay SECONDS`, from 1 to 86400,
it waits that long after its first failed attempt, and twice as long after each further one, up to a
day. The wait counts from the failure, or from the handout if the worker was killed or its session
ended. A last attempt sets the task aside at once. All times follow the system's clock.

A delayed task that's retried keeps its count of attempts. One that was set aside starts over.

### Changing the limit
```console
$ shrinkq later.q limit 10
$ shrinkq later.q limit
10
```
The new limit, from 1 to 255, applies to later tasks and to those that are waiting, delayed or running,
which keep their counts. Running workers and sessions follow it with no restart.
- Lowering it to N sets aside each waiting or delayed task that has had N attempts or more. A running
  task goes on, and is only set aside if it fails.
- **Raising it brings back no task that's set aside,** even one that a lower limit set aside. Use `retry`.

## When something goes wrong
### A worker stops
In these cases a worker says why if it can, takes no more tasks and exits with 1.
- **Its program is missing or isn't executable** when the worker starts. No task is changed.
- **Its program can't be started for a task.** That attempt stays counted. So an executable script with
  a missing or wrong `#!` line ends its worker, and costs one attempt each time.
- **Its program tries to use the terminal,** as to ask for a password. That attempt stays counted.
- **An attempt fails while the worker's output has no reader,** as after `| head`. That goes for a pipe
  or a socket on standard output or error. The attempt stays counted.
- **No task is waiting, and FILE is gone or names another file.** An idle worker notices that within two
  seconds. A session answers `take` with `error` instead.

**Stop a queue's workers and sessions before you overwrite it in place,** as with `cp`. They don't
notice that, and may skip its tasks.

### The file is damaged
The file is read in *sectors* of 512 bytes. If one is zeroed or fails its checksum, the tasks that
started in it may be lost, and the rest of the queue goes on working.
- `list`, `status` and `retry --all` do what they can, name the sector, and exit with 1.
- `show`, `retry`, `done` and sessions refuse an id there as damaged.
- A worker or session logs the sector before it hands out any later task, and goes on.
- The space of the tasks that started there is kept.

A task whose own bytes or time are damaged is set aside. `retry ID` or `done ID` mends a damaged time.

A read error stops a command, and isn't treated as damage.

Not all damage is noticed. Above all, a whole 4 KiB block of zeros looks like space that was given
back, so the tasks that started in it count as done. NOTES.md has the rarer cases.

### Earlier builds
Queues from earlier builds still work. But replace every earlier build before you use `--retry-delay`,
`--delay`, `--at` or `limit N`. They refuse a queue that has a retry delay, and don't follow a change
of the limit in full. They also take a task for damage if it was added for later, or stayed aside under
a higher limit.

## How it works
- The file is made of *blocks* of 4 KiB. A block that holds only finished tasks is *punched* out, which
  leaves a *hole* that reads as zeros and takes up no space (src/reclaim.stet).
- The first block has the header, which holds the limit and the *confirmed end*. Anything past that end
  is from an add that didn't finish (src/header.stet).
- A task is stored as a *cell* and then its bytes, which are its *payload*. The cell is 16 bytes that
  hold the task's size, checksum, count of attempts and a mark for being done or staying aside. If the
  task may have to wait, its time follows the cell (src/cell.stet).
- Every sector starts with a cell that says whose bytes it has, so it can be read whatever has been
  punched out around it (src/sector.stet).
- Commands take turns at the file, under a lock (src/store.stet). A worker holds a task by another lock,
  which the kernel drops if the worker dies.
- A worker remembers the tasks that it has to come back to (src/cursor.stet). *Notes* in the first block
  tell it which others have been retried (src/notes.stet).

The commands start in src/commands.stet, and the queue's operations are in src/queue/.

The disk has to write a sector whole or not at all. The file's length only grows, so a queue can take
about 16 TiB in its lifetime on ext4. Adding or running a task takes memory of twice its size.

## What's proved
In short, it's proved that each attempt is counted on disk before its task is handed out, that no write
makes a done task unfinished again, and that a block is only punched if every task found there is
done. Finding the tasks, their order, and recovery after a kill or a power cut are only tested.

The proofs are about what one process does, given what it reads from the file. They assume that the
kernel's locks and syncs work, and that nothing else writes the file, not even a task's program.
Below, "on disk" means written and synced. Every rule also relies on parts that are only tested,
which the next section lists.

- **Changing the file.** A queue is only changed while its lock is held, and is never cut short of its
  confirmed tasks. A write to one of those only replaces its cell and time. The task keeps its id,
  size and checksum, and stays done if it was done. The retry delay never changes, and only `limit N`
  changes the limit on attempts. A note overwrites neither the header nor a task.
- **Adding.** New tasks go after the old ones, in order, with room for each payload. They only join the
  queue once what was written is on disk, and no id is printed until that step is on disk too. That
  the right bytes are written, and the right ids printed, is only tested.
- **Handing out.** A task is only handed out if it's unfinished, due, not set aside, and locked by this
  worker. Its attempt is counted on disk first, and is never over the limit. Its payload has the size
  and checksum that were stored. Taking a task never lowers a count, or marks a task as done.
  No worker or session holds more than 1,000 tasks, and a `take` that's refused for that changes none.
  The queue only says that no task is waiting once FILE has been found to still name it.
- **Waiting.** A wait is the retry delay, doubled for each earlier attempt, up to a day. It's saved in
  the write that counts the attempt. When the queue is told of a failure, and attempts are left, the
  wait starts again, and that's on disk before the reply. Reporting a failure changes no count and no
  other task. That every task in such a queue has room for a time is only tested.
- **Finishing.** A task is only confirmed as done once its done mark is on disk, or its whole block
  reads as zeros. That includes "it's done" from `show` or `retry`. Finishing a task changes no other,
  and neither `show` nor freeing space changes any.
- **Retrying.** `retry ID` only changes that task, and `retry --all` only ones that have had an
  attempt. Each was delayed or set aside, so none was done. It then has no time left to wait, and its
  count is cleared only if it was set aside. That's on disk before `retry ID` succeeds, or `--all`
  prints the id. That `--all` misses none is only tested.
- **The limit.** `limit N` only succeeds once N is on disk. It removes no task. Its only change to a
  task is to mark it to stay aside, and only if it has no attempts left or a damaged time. Before a
  higher limit is written, each task that was found with no attempts left has that mark on disk,
  unless it's done or running. Reading the limit writes nothing.
- **Punching.** A block is only punched if it's whole, no damage was found in it, and every task found
  there is done, including one that starts in an earlier block. Their done marks are on disk first.
  Each such block that's looked at is punched, unless a call fails. That every block which may have
  become free is looked at is only tested.
- **Zeros.** When a block is read, each sector of zeros counts as damage, unless the block is whole
  and all zeros. A last block that isn't full is never skipped as a hole.
- **Workers.** A program is started at most once for each attempt, with that task's payload as its
  input. The task is marked as done only if the program exits with 0. It then is, unless the worker
  fails or the task's cell is damaged, and such damage never ends a worker. After a failed attempt, a
  worker only goes on if its outputs still have readers. A lost reader never stops it after a success.
  A worker reads and changes no task until its program has been found to be executable. It only goes
  on after a program that exited or was killed, so not after one that was stopped at the terminal.
- **Sessions and commands.** A session only finishes a task that a `done` request names. It only
  answers `done`, or sends a task, once the queue has confirmed that task or handed it out. The
  commands `done` and `retry ID` only succeed once the queue has confirmed them.
- **The format.** A task's cell, its time, the header and a note decode to what was encoded. Opening a
  queue syncs the folder that its path names. Syncing the folder that a link leads to is only tested.

## What's only tested
The rules above rely on these:
- **Finding tasks and damage:** that a scan reads every block that isn't a hole, finds every task
  there, knows whose bytes each sector has, and notices damage other than zeros. So "no byte of an
  unfinished task is punched out" and "raising the limit brings back no task" are proved only for the
  tasks that were found.
- **Telling whether a task is running,** so that `retry` leaves it alone, and `limit` marks just the
  tasks that aren't. Also that a running task stays with one worker.
- **Telling whether FILE still names the queue,** whether a program is executable, and whether it was
  stopped at the terminal.
- **Reporting failures:** that a worker, or a session's `fail`, tells the queue of a failed attempt.
- **Input and output:** that command lines, requests and times are read correctly, that each command
  asks the queue for just what it was given, and what's printed or logged.
- **The C code,** which punches holes, makes a program's input and checks for lost readers.

These are only tested too:
- Tasks are handed out oldest first, and a valid request is accepted.
- Taking a task only sets it aside early if its payload is damaged.
- Running workers find a task that becomes due, is retried, or gains attempts from a higher limit.
- What a worker reads after a retry, and how long any command takes.
- When `--drain` exits, stopping at a signal, and recovery after a kill or a power cut.

The checksums of the header and of each cell, time and payload are checked at run time. So is that the
C code has opened the same file as the rest of the program.

## Running the checks
Run `stet prove --thorough`, and then `stet test --thorough --scripts`.
- src/scenes/ runs whole commands on a simulated machine, including on a queue from an earlier build.
- src/model.tests compares two workers with a plain list, while the clock and the limit move both ways.
- src/faults/ cuts the power or fails the disk at each change, and damages the file.
- The scripts in test/ run the built program on real files, with real kills, pipes, terminals and holes.
- slow/retries.py times retries behind 4 GB of delayed tasks. It's only run by hand.
