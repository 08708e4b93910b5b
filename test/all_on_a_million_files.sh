#!/bin/sh
# Runs each form of `all` on a million files.
set -e

expect_output() {
  expected=$1
  shift
  actual=$("$PROGRAM" v "$@")
  [ "$actual" = "$expected" ] || { echo "$*: expected '$expected', but got '$actual'"; exit 1; }
}

"$PROGRAM" v init
awk 'BEGIN { for (n = 1; n <= 1000000; n++) print "put inbox/" (n % 400000 ? "" : "best/") "f" n, n }' |
  "$PROGRAM" v batch

expect_output 'changed 1,000,000 of 1,000,000 files' all mv inbox done/
expect_output 'changed 999,998 of 999,998 files' all tag -best seen
expect_output 'changed 999,998 of 1,000,000 files' all untag / seen
expect_output 'deleted 999,998 files' all rm done/-best 999998
expect_output "$(printf 'f400000\nf800000')" ls
expect_output 800000 cat done/best/f800000
"$PROGRAM" v check | grep -q '^ok: 2 files, 2 tags'
