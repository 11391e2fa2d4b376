#!/bin/sh
# Runs the built program, $PROGRAM, on many tasks and on a large one.
set -eu

. "$(dirname "$0")/helpers.sh"

field() { "$PROGRAM" "$1" status | sed -n "s/^$2 //p"; }

echo "a million tasks, of which a stretch in the middle is finished from its far end"
"$PROGRAM" many create
seq 1000000 | "$PROGRAM" many add --lines > ids
in_use=$(field many disk-bytes)

# Each of these tasks takes 32 bytes, so this is ten whole blocks.
sed -n 512001,513280p ids | tac | sed 's/^/done /' | "$PROGRAM" many session > replies
expect "$(sort -u replies)" done
expect "$(field many waiting)" 998720
expect "$("$PROGRAM" many show "$(sed -n 512000p ids)")" 512000
expect "$("$PROGRAM" many show "$(sed -n 513281p ids)")" 513281

# The file system may take a block to keep track of the hole.
[ $((in_use - $(field many disk-bytes))) -ge $((9 * 4096)) ]

echo "a task of 200 MB"
"$PROGRAM" one create
head -c 200000000 /dev/urandom > large
"$PROGRAM" one add < large > /dev/null
"$PROGRAM" one work --until-empty cmp - large
expect "$("$PROGRAM" one list)" ""
[ "$(field one file-bytes)" -gt 200000000 ]
[ "$(field one disk-bytes)" -le 16384 ]

echo "a task of 200 MB whose first sector is zeroed, and one near its end"
"$PROGRAM" lost create
"$PROGRAM" lost add < large > /dev/null
for sector in 8 400000; do
  dd if=/dev/zero of=lost bs=512 seek=$sector count=1 conv=notrunc status=none
done
before=$(cksum < lost)
expect "$("$PROGRAM" lost list 2>&1 || echo "exit $?")" \
  "shrinkq: lost: tasks may have been lost in the damaged sectors at [4096, 204800000]
exit 1"
expect "$("$PROGRAM" lost work --until-empty false 2>&1)" \
  "shrinkq: tasks may have been lost in the damaged sector at 4096
shrinkq: tasks may have been lost in the damaged sector at 204800000"
expect "$(cksum < lost)" "$before"
