# Notes

## Open questions
- **Which interface?** The spec gives none. This is a command, with a line protocol for workers that
  hold several tasks at once.
- **How often is "too often"?** It's chosen when the queue is created, and is 3 attempts by default.
- **Who is blamed when a worker dies holding several tasks?** Each has used an attempt, since the
  queue can't tell which one was at fault. So a task that keeps killing its worker can get its
  companions set aside too. They're kept, and can be retried.

## Rules that must always hold
1. No byte of an unfinished task is ever punched out, even if the task has been set aside.
2. A task that was confirmed as done never comes back.
3. Each attempt is counted on disk before the task is handed out, and a task that has used all its
   attempts isn't handed out again unless someone asks for that.
4. A task whose adding was confirmed is kept, byte for byte and at the same position, until it's
   done, through any kill or power cut.
5. The oldest waiting task is handed out first, and to one worker at a time.
6. A whole block that holds only finished tasks goes back to the disk.
