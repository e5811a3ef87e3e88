#!/bin/sh
# Scans real folders with the built program, $PROGRAM. It runs in an empty folder.
set -eu

# scan CODE: scans c into the file out, and checks the exit code.
scan() {
  code=0
  "$PROGRAM" scan c > out || code=$?
  [ "$code" = "$1" ] || { echo "expected exit code $1, but got $code"; cat out; exit 1; }
}

expect_text() { grep -qF -- "$1" out || { echo "expected '$1' in:"; cat out; exit 1; }; }

mkdir -p c/9 c/10
echo 'teach: ᏩᏯ' > c/9/a.txt
echo 'ᏩᏯ' > c/10/a.txt
scan 0

mv c/9 c/11
scan 1
expect_text 'ᏩᏯ in "10/a.txt", line 1: not taught until "11/a.txt"'

# A name needn't be UTF-8.
echo 'teach: ᏩᏯ' > "c/10/$(printf '1\377').txt"
scan 0

# Opening a pipe would wait forever.
mkfifo c/10/pipe.txt
scan 2
expect_text '"10/pipe.txt" can'"'t be read"
