#!/bin/sh
# Tries the built program with real pipes and a closed output, and checks its exit codes.
set -e

# Runs a command, saves what it prints in the files out and err, and checks its exit code.
expect_exit() {
  expected_code=$1
  shift
  code=0
  "$@" > out 2> err || code=$?
  if [ "$code" != "$expected_code" ]; then
    echo "$*: expected exit code $expected_code, but got $code: $(cat err)"
    exit 1
  fi
}

expect_text() {
  grep -qF -- "$2" "$1" || { echo "expected '$2' in $1, but got: $(cat "$1")"; exit 1; }
}

expect_exit 0 "$PROGRAM" v init

# Any bytes come back as they were stored, even when one command feeds another on the same volume.
head -c 3000000 /dev/urandom > photo
expect_exit 0 "$PROGRAM" v put trip/2026/photo.jpg < photo
"$PROGRAM" v cat 2026/trip | "$PROGRAM" v put backup/copy.jpg
expect_exit 0 "$PROGRAM" v cat backup/copy.jpg
cmp photo out

# A batch prints after it's saved, so it has to say so if its output is lost.
printf 'put once text\nls\n' > lines
expect_exit 3 sh -c '"$PROGRAM" v batch < lines >&-'
expect_text err 'Any changes were saved'
expect_exit 0 "$PROGRAM" v cat once

expect_exit 1 "$PROGRAM" v cat missing
expect_text err "there's no file 'missing'"

expect_exit 3 "$PROGRAM" missing ls
expect_text err 'no such file or folder'

expect_exit 0 "$PROGRAM" --help
expect_text out usage
