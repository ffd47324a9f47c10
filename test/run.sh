#!/bin/sh
# Tests the output and exit codes of the built program, $PROGRAM. It runs in an empty folder.
set -eu

# Runs a command, saves what it prints in the files out and err, and checks its exit code.
expect_exit() {
  expected_code=$1
  shift
  code=0
  "$@" > out 2> err || code=$?
  if [ "$code" != "$expected_code" ]; then
    echo "$*: expected exit code $expected_code, but got $code: $(cat err)"
    exit 1
  fi
}

expect_text() {
  grep -qF -- "$2" "$1" || { echo "expected '$2' in $1, but got: $(cat "$1")"; exit 1; }
}

mkdir bids
printf '# Roads\n## Winter\nWe salt the ice.\n## Price\nSalt is extra.\n' > bids/roads.md
echo 'bids/roads.md:2-3 (5 words) Roads > Winter' > expected
expect_exit 0 "$PROGRAM" search bids salt ice
diff expected out

expect_exit 0 "$PROGRAM" index --out bids.index bids
expect_exit 0 "$PROGRAM" search bids.index salt ice
diff expected out

cat bids/roads.md | expect_exit 0 "$PROGRAM" search /dev/stdin salt ice
expect_text out '/dev/stdin:2-3 (5 words) Roads > Winter'

# An index is piped in after it was wiped, or after it lost all its bytes.
head -c 4096 /dev/zero | expect_exit 2 "$PROGRAM" search /dev/stdin salt
expect_text err '/dev/stdin (it has a zero at its start'
true | expect_exit 2 "$PROGRAM" search /dev/stdin salt
expect_text err '/dev/stdin is empty'

# Each command refuses a pipe that gives one zero, or UTF-16 in either byte order.
cp bids.index saved.index
for text in '\000' 'a\000' '\000a'; do
  for command in 'search /dev/stdin a' 'index --out bids.index bids /dev/stdin'; do
    printf "$text" | expect_exit 2 "$PROGRAM" $command
    expect_text err '/dev/stdin (it has a zero at its start'
    diff out /dev/null
    cmp bids.index saved.index
  done
done

expect_exit 1 "$PROGRAM" search bids salt grit
expect_text err 'not in any document: grit'

# A symbolic link is the same document again, but a hard link is another.
ln -s roads.md bids/same.md
ln bids/roads.md bids/twin.md
expect_exit 0 "$PROGRAM" index --out bids.index bids
expect_text out 'indexed 2 documents'

# A link to a folder is passed over, whatever its name.
mkdir bids/annexes
ln -s annexes bids/annexes.md
expect_exit 0 "$PROGRAM" search bids salt

# A document is saved under the index's name while the index is being made.
mkfifo slow
timeout 60 sh -c '{ echo "# Draft" > late; echo salt; } > slow' &
expect_exit 2 "$PROGRAM" index --out late slow
wait
expect_text late '# Draft'

# An empty file can be replaced, unless it's a document, under any name.
touch bids/blank.md blank.txt
ln -s bids/blank.md link
expect_exit 2 "$PROGRAM" index --out link bids
expect_exit 2 "$PROGRAM" index --out link bids/roads.md
expect_exit 2 "$PROGRAM" index --out blank.txt ./blank.txt
cat bids/blank.md blank.txt | diff - /dev/null
expect_exit 0 "$PROGRAM" index --out blank.txt bids

for command in 'search bids salt' 'index --out bids.index bids'; do
  expect_exit 2 sh -c '"$PROGRAM" '"$command"' > /dev/full'
  expect_text err 'standard output: the disk is full'
done

expect_exit 2 "$PROGRAM" search missing salt
expect_text err 'no such file or folder'

expect_exit 0 "$PROGRAM" --help
expect_text out usage
