# Reviews

## 2027-01-07, after `limit` was added
One bug, of speed. No task was lost, changed or brought back by the program's own doing.

### What was tried
All on the built program, on ext4.
- 60,000 random steps against a model of its own, with three sessions, kills, `limit` both ways,
  retries, delays, and sizes around the edges of sectors and blocks. Every whole block was given back.
- 1,500 draws of a random zeroed sector or flipped bit. Unless it fell in a hole or on a count, it was
  followed by a raise, an add and a session.
- A task of 4.4 GB, 5 million tasks, 3,000 damaged sectors, and programs, pipes and locks that
  stalled for 400 s.
- `limit` with odd numbers, beside 16 busy workers, and with slowed syncs.
- Odd file names, arguments and times, links, a file cut short or replaced, the queue piped into
  itself, closed descriptors, Ctrl-C at a terminal, and programs that signal their group or parent.

Power cuts and a full disk under the queue weren't tried.

### Bug
**`limit N` takes over a minute on 100,000 tasks if a session holds many of them.**
- Input: `create --max-attempts 1`, and add 100,000 tasks of one byte. In one session, `take` them all
  and `fail` every second one. While that session is still open, run `limit 5`.
- Right answer: it's done in seconds. The ticket says "It should take seconds at most with 100,000
  tasks", and README.md only warns that `take` may slow down.
- What it did: it took 73 s, and so kept every other command waiting. `status` took 75 s. Each took
  10 s when the session kept every tenth task, and under 1 s when it kept every hundredth.

### For the owner to decide
Each of these was seen, and may be as intended. README.md or NOTES.md already names 1 to 6.
1. **A whole block of zeros loses its tasks without a word.** After one block of a queue of 1,000 was
   zeroed, `status` counted 872 and exited with 0, and `show` said "it's done" of a lost task.
2. **A broken output can set the whole queue aside.** `work --until-empty cat >/dev/full` uses up
   every attempt of every task, and exits with 0. So does `>&-`. A mistyped program does the same if
   its worker keeps being restarted.
3. **Damage can't be cleared.** After one zeroed sector, `list`, `status` and `retry --all` exit with 1
   for good, even once the queue is drained. The only way out is a new queue.
4. **Some damage isn't reported by `list`.** One flipped bit in a count set aside a task that never
   ran, with "128" attempts. A task with a damaged payload is listed as waiting until it's taken.
5. **A raise over a damaged sector succeeds in silence.** When the damaged byte was then put right, the
   tasks that had been set aside there were waiting again.
6. **A mistyped `limit 1` isn't undone by `limit 10`.** Tasks that had failed once stay aside, and
   `retry --all` also brings back those that were aside before.
7. **A worker doesn't notice a new queue under the same name.** After `rm`, `create` and `add`, an idle
   worker took nothing and said nothing. When an older copy was written over the file in place, the
   worker skipped the next two tasks that were added, and ran the third.
8. **A task can be taken for an option.** `add "$x"` adds nothing and exits with 0 if x is `-h`, and
   reads standard input if it's `--lines`. `add -- "$x"` is safe, but README.md doesn't mention it.
9. **A producer that dies leaves half a task.** `(echo one; printf tw; exit 1) | … add --lines` adds
   `tw`, whereas a session ignores a last line that has no newline.
10. **A second Ctrl-C kills the running task,** and costs it the attempt. README.md says only that
    Ctrl-C lets it end first.
