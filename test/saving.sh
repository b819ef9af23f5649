#!/bin/sh
# The PDF is saved in a file, and never goes into a pipe or one of the program's own streams.
set -e

expect_refused() {
  [ "$(cat code)" = 1 ] || { echo "exit code $(cat code) for $1"; exit 1; }
  grep -q "the templates weren't saved" errors || { echo "no message for $1"; exit 1; }
  if [ -s input ] || [ -s output ] || grep -q '%PDF' errors; then echo "wrote to $1"; exit 1; fi
}

run() {
  code=0
  "$PROGRAM" "$1" --generations 0 < input 2> errors 3>&1 || code=$?
  echo $code > code
}

: > input
mkfifo pipe
ln -s /dev/stdout link
for name in pipe link /dev/stdout /dev/stderr /dev/stdin /dev/fd/1 /dev/fd/2 /dev/fd/3 \
  /proc/self/fd/1 //dev/./stdout; do
  run $name > output
  expect_refused "$name, with the output in a file"
  run $name | cat > output
  expect_refused "$name, with the output in a pipe"
  run $name > /dev/null
  expect_refused "$name, with the output thrown away"
done

# /dev/null gives the report alone, and works even if the report goes there too.
"$PROGRAM" mine.pdf --generations 0 > report.txt
"$PROGRAM" /dev/null --generations 0 > alone.txt
cmp report.txt alone.txt
"$PROGRAM" /dev/null --generations 0 > /dev/null

# A link to a file is followed, and that file is replaced.
echo old > linked.pdf
ln -s linked.pdf link.pdf
"$PROGRAM" link.pdf --generations 0 > report.txt
cmp mine.pdf linked.pdf
