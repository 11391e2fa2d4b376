# shrinkq

A durable work queue in one sparse file, for Linux. Tasks are appended, handed out in order and
finished in any order. Each 4 KiB block that holds only finished tasks is punched out, so the file
takes up only the space of the work that's left, while every task keeps its position. That position
is its id.

Build it with `stet release -o out/shrinkq`, which needs a C compiler. Keep the files in out/
together, and put that folder on your PATH.

## Using it
```console
$ shrinkq jobs.q create --max-attempts 2
$ shrinkq jobs.q add apple poison cherry
4096
4128
4160
$ shrinkq jobs.q work --until-empty grep -v poison
apple
shrinkq: task 4128 exited with 1 on attempt 1
shrinkq: task 4128 exited with 1 on attempt 2, so it's set aside
cherry
$ head -c 10000000 /dev/urandom | shrinkq jobs.q add
4192
$ shrinkq jobs.q work --until-empty wc -c
10000000
$ shrinkq jobs.q status
waiting 0
running 0
aside 1
file-bytes 10326784
disk-bytes 12288
```

| `shrinkq FILE …` | What it does |
|-|-|
| `create [--max-attempts N]` | Makes an empty queue. N is from 1 to 255, and is 3 by default |
| `add [TASK...]`, `add --lines` | Adds each argument, or else all of standard input, or each line of it. It adds all or none, and prints the ids once they're on disk |
| `work [--until-empty] PROGRAM [ARG...]` | Runs the program on each task, which it gets as its standard input, with `SHRINKQ_ID` and `SHRINKQ_ATTEMPT` set. Exit code 0 means done. SIGTERM or Ctrl-C lets the running task end first |
| `session` | Talks to a worker of your own (below) |
| `list`, `show ID`, `status` | Print each unfinished task's id, status, attempts and size; one task; or the totals |
| `retry ID`, `done ID` | Offer a task that was set aside again, or mark any task as done |

It exits with 1 after a failure, and 2 for a wrong command line. Any number of producers and workers
can use a queue at once. A worker that's killed after doing a task but before marking it gets it
again, so make tasks safe to repeat.

A worker that holds several tasks at once starts `session` and writes lines to it. `take` is answered
by `task ID ATTEMPT SIZE`, the task's bytes and a newline, or by `empty`. `done ID` is answered by
`done` once that's on disk, and `fail ID` by the task's new status. A refusal is `error` and a reason.
Tasks that a session still holds when it ends count as failed.
```console
$ shrinkq jobs.q retry 4128
$ printf 'take\ndone 4128\ntake\n' | shrinkq jobs.q session
task 4128 1 6
poison
done
empty
```

## How it works
- The first block has a header, which says where the confirmed tasks end (src/header.stet).
- Every 512-byte sector starts with a checksummed cell that says whose bytes it has, so it can be read
  whatever has been punched out around it (src/sector.stet, src/cell.stet).
- Counting an attempt or finishing a task changes one byte, which is synced before the reply. Holes
  are punched only after that sync (src/reclaim.stet).
- A worker holds a task by a lock on its bytes, which the kernel drops if the worker dies. A task with
  no attempts left and no lock is set aside.
- `fallocate` and `SEEK_DATA` are called from src/holes.c, which runs inside the program.

It needs a local file system that punches holes of 4 KiB, such as ext4, and a disk that writes a
sector whole or not at all. The file's length only grows, by a little over what's added, so a queue
can take about 16 TiB in its lifetime on ext4. Adding or running a task takes memory of twice its size.

## What's proved
- Only one function punches holes. Every byte that it punches is in a whole, undamaged block in which
  each task that was found is done, including one that runs in from an earlier block. It syncs all
  that it has written first. Finding a block's tasks is only tested.
- Before `done` is confirmed, the task's mark has been written and synced, unless it's in a hole
  already. A task that was read as done isn't handed out, and no change to it makes it unfinished.
- Before a task is handed out, a count one higher than the one that was read has been written and
  synced. That count is never over the queue's limit.
- A task's cell reads back as it was written, and all that `add` writes is synced before it's
  confirmed.

## What's only tested
The order of tasks, the locks, that payloads read back, that every finished block is given back,
recovery after a kill or a power cut, the commands and the C code. The tests compare two workers with
a plain list, cut the power or fail the disk at each change on a simulated disk, and kill real workers
at random on a real file. Checksums are checked at run time.
