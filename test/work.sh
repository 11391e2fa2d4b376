#!/bin/sh
# Runs the built program, $PROGRAM, with real children, real kills and real holes.
set -eu

. "$(dirname "$0")/helpers.sh"

# Waits up to 30 seconds for a command to succeed.
eventually() {
  for _ in $(seq 300); do "$@" && return; sleep 0.1; done
  echo "never happened: $*"
  exit 1
}

is_gone() { ! kill -0 "$1" 2> /dev/null; }

echo "a program gets its task, id and attempt, and the queue's name needn't be UTF-8"
odd=$(printf 'q\377')
"$PROGRAM" "$odd" create
expect "$("$PROGRAM" "$odd" add hello)" 4096
expect "$("$PROGRAM" "$odd" work --until-empty sh -c 'echo "$(cat) $SHRINKQ_ID $SHRINKQ_ATTEMPT"')" \
  "hello 4096 1"

echo "a task that kills its worker is set aside, and the space around it is given back"
"$PROGRAM" q create --max-attempts 2
head -c 5000000 /dev/urandom > large
"$PROGRAM" q add < large > /dev/null
poison=$("$PROGRAM" q add poison)
"$PROGRAM" q add < large > /dev/null
size=$(stat -c %s q)

job='if [ "$SHRINKQ_ID" = '$poison' ]; then
  sleep 60 & echo $! > grandchild; kill -9 "$(cat worker)"; wait
else cmp - large; fi'
for code in 137 137 0; do
  status=0
  sh -c 'echo $$ > worker; exec "$@"' sh "$PROGRAM" q work --until-empty sh -c "$job" || status=$?
  expect $status $code
  eventually is_gone "$(cat grandchild)"
done

expect "$("$PROGRAM" q list)" "$poison aside 2 6"
expect "$("$PROGRAM" q show "$poison")" poison
expect "$(stat -c %s q)" "$size"
[ "$(du -k q | cut -f1)" -le 16 ] || { echo "still in use: $(du -k q)"; exit 1; }

echo "a program whose worker is killed never takes a part of its task for the whole"
"$PROGRAM" orphan create
"$PROGRAM" orphan add < large > /dev/null

# The program outlives its worker by a moment. This script reads its input as it would then.
"$PROGRAM" orphan work --until-empty sh -c 'echo $$ > reader; exec sleep 60' &
eventually test -s reader
{
  kill -9 $!
  wait $! || expect $? 137
  cmp - large
} < "/proc/$(cat reader)/fd/0"

echo "each program gets just its own task, whatever the worker's own input is"
"$PROGRAM" inputs create
job='printf %s "[$(cat /dev/stdin)]"'
"$PROGRAM" inputs add longest "" short > /dev/null
expect "$("$PROGRAM" inputs work --until-empty sh -c "$job" < large)" "[longest][][short]"
"$PROGRAM" inputs add longest "" short > /dev/null
expect "$("$PROGRAM" inputs work --until-empty sh -c "$job" <&-)" "[longest][][short]"

echo "a program isn't started if only a part of its input can be written"
id=$("$PROGRAM" inputs add < large)
expect "$(ulimit -f 1000; "$PROGRAM" inputs work --until-empty echo ran 2>&1 || echo "exit $?")" \
  "shrinkq: inputs: couldn't make the program's input: File too large
exit 1"
expect "$("$PROGRAM" inputs list)" "$id waiting 1 5000000"

echo "a copy that has lost its holes gets them back"
cp --sparse=never q copy
"$PROGRAM" copy work --until-empty false
cmp q copy
[ "$(du -k copy | cut -f1)" -le 16 ] || { echo "still in use: $(du -k copy)"; exit 1; }

echo "a last block that isn't full is damaged if it's all zeros, even if it takes up no space"
"$PROGRAM" sparse create
"$PROGRAM" sparse add one > /dev/null
truncate -s 4096 sparse
truncate -s 4128 sparse
expect "$("$PROGRAM" sparse list 2>&1 || echo "exit $?")" \
  "shrinkq: sparse: tasks may have been lost in the damaged sectors at [4096]
exit 1"

echo "a program may leave its input unread, and a process behind"
"$PROGRAM" q add < large > /dev/null
"$PROGRAM" q work --until-empty sh -c 'sleep 60 & echo $! > grandchild; [ $SHRINKQ_ATTEMPT = 2 ]'
eventually is_gone "$(cat grandchild)"
expect "$("$PROGRAM" q list)" "$poison aside 2 6"

echo "SIGTERM lets the running task finish"
"$PROGRAM" q add slow > /dev/null
timeout 60 "$PROGRAM" q work sh -c 'touch started; until [ -e go ]; do sleep 0.1; done' &
eventually test -e started
kill $!
sleep 0.3
touch go
wait $! || expect $? 143
expect "$("$PROGRAM" q list)" "$poison aside 2 6"

echo "a task that crashes its program is kept whole, even if the program leaves a process behind"
for job in 'kill -9 $$' 'sleep 60 & kill -9 $$'; do
  rm -f crashes
  "$PROGRAM" crashes create --max-attempts 1
  "$PROGRAM" crashes add < large > /dev/null
  "$PROGRAM" crashes work --until-empty sh -c "$job" 2> log
  expect "$(sed -n 's/^shrinkq: //p' log)" \
    "task 4096 was killed by signal 9 on attempt 1, so it's set aside"
  "$PROGRAM" crashes show 4096 | cmp - large
done

echo "workers that run at the same time never get the same task"
"$PROGRAM" shared create
seq 200 | "$PROGRAM" shared add --lines > ids
workers=
for _ in 1 2 3 4; do
  "$PROGRAM" shared work --until-empty sh -c 'echo "$SHRINKQ_ID" >> ran; sleep 0.01' &
  workers="$workers $!"
done
for worker in $workers; do wait "$worker"; done
sort -n ran | cmp - ids

echo "a program isn't left a descriptor of the queue, through which it could hold a lease or write"
"$PROGRAM" shared add one > /dev/null
"$PROGRAM" shared work --until-empty sh -c 'ls -l /proc/$$/fd' > descriptors
grep -q '/descriptors$' descriptors
expect "$(grep '/shared$' descriptors)" ""

echo "a worker whose program can't be run names it and changes nothing, even on an empty queue"
"$PROGRAM" unrun create --max-attempts 1
echo "not a program" > notes.txt
mkdir folder
ln -s nowhere dangling
for tasks in 0 20; do
  seq $tasks | "$PROGRAM" unrun add --lines > /dev/null
  cp unrun unrun.before
  for program in no-such-program ./no-such-program notes.txt ./notes.txt ./folder ./dangling; do
    for option in --until-empty --drain --; do
      status=0
      PATH=$PWD:$PATH timeout 30 "$PROGRAM" unrun work $option $program 2> log || status=$?
      expect $status 1
      grep -qF "$program" log
      cmp unrun unrun.before
    done
  done
done
