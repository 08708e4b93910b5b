#!/bin/sh
# Leaves off extensions among a million files, most of whose names begin alike.
set -e

"$PROGRAM" v init
awk 'BEGIN {
  for (n = 1; n <= 250000; n++) {
    print "put all/album" n % 5000 "/f" n ".txt", n
    print "put all/album" n % 5000 "/cover." (n > 5000 ? "old.jpg" : "jpg"), n
    print "put all/logs/" (n == 1234 ? "today/" : "") "log." n, n
    print "put all/img." n ".jpg", n
  }
  print "put all/img.png picture"
}' | "$PROGRAM" v batch

"$PROGRAM" v batch > out <<'LINES'
cat all/f250000
cat album7/all/cover
cat today/log
cat log~4935
cat img
write f9.txt nine
mv album9/f9 moved/
tag f9 best
untag best/f9 all
stat f9
rename today/log latest
stat latest
rm album7/cover.jpg
LINES

printf '250000\n7\n1234\n1234\npicture\n/best/moved/f9.txt~33\t5 bytes\n/all/logs/today/latest~4935\t5 bytes\n' |
  diff - out

if "$PROGRAM" v cat album7/cover 2> err; then exit 1; fi
grep -q "there's no file" err
if "$PROGRAM" v rm album8/cover 2> err; then exit 1; fi
grep -q 'whole name: cover.jpg$' err
if "$PROGRAM" v rm logs/log 2> err; then exit 1; fi
grep -q 'matches 249999 files' err

# Each of these has one meaning in its folder.
awk 'BEGIN { for (n = 10; n <= 5000; n++) print "cat f" n "\ncat album" n % 5000 "/cover" }' |
  "$PROGRAM" v batch | uniq > out
seq 10 5000 | diff - out
"$PROGRAM" v check | grep -q '^ok: 1,000,000 files'
