#!/bin/sh
# Compares the built program with awk on a volume of 200,000 files, before and after many changes.
set -e
export LC_ALL=C

# The model has a line for each file: its number, its name and its tags.
awk 'BEGIN {
  for (id = 1; id <= 200000; id++) {
    print id, "f" id % 150000, "all year" int(id / 20000), "month" id % 12, (id % 10007 ? "" : "rare")
  }
}' > model

"$PROGRAM" v init
awk '{ path = ""; for (i = 3; i <= NF; i++) path = path $i "/"; print "put", path $2, $1 }' model |
  "$PROGRAM" v batch

# Checks a folder's subfolders, and that its labels open each of its files once.
expect_folder() {
  awk -v folder="$1" '
    BEGIN { wanted = split(folder, tags, "/") }
    {
      for (i = 1; i <= wanted; i++) {
        tag = tags[i]
        is_left_out = sub(/^-/, "", tag)
        if ((index($0 " ", " " tag " ") > 0) == is_left_out) next
      }
      print $1
      total++
      for (i = 3; i <= NF; i++) count[$i]++
    }
    END { for (tag in count) if (count[tag] < total) print tag "/" }
  ' model | sort > expected

  "$PROGRAM" v ls "/$1" | cut -f 1 > listed
  grep -v / listed | sed "s|^|cat $1/|" | "$PROGRAM" v batch > opened
  grep / listed | cat - opened | sort | diff expected -
}

expect_folders() {
  for folder in month3 rare/all all/rare year2/month5/all month5/all/year2 year1/year2 \
    rare/-year3 -month5/year2/-rare -all; do
    expect_folder $folder
  done
  "$PROGRAM" v check | grep -q '^ok'
}

expect_folders

# These have every file, one through a tag's list and the other without one.
expect_folder all
expect_folder ""

# Only 19 files are rare, so only 19 blocks of the longest list can matter.
"$PROGRAM" v explain all/rare | grep -qx 'all: 200,000 files, read 19 of 1,563 blocks'
"$PROGRAM" v explain rare/-all | grep -qx -- '-all: 200,000 files, read 19 of 1,563 blocks'

# Delete every fifth file, and move the rest of one month to another.
awk '$1 % 5 == 0 { print "rm", $2 "~" $1; next }
  $5 == "month7" { print "mv month7/" $2 "~" $1, "month3" }' model | "$PROGRAM" v batch
awk '$1 % 5 { sub(/month7/, "month3"); print }' model > changed
mv changed model
expect_folders

# Twenty processes add files at once, and none is lost.
for n in $(seq 20); do "$PROGRAM" v put "race/all/$n" text & done
wait
[ "$("$PROGRAM" v ls race | wc -l)" -eq 20 ]
"$PROGRAM" v check | grep -q '^ok: 160,020 files'

# A name is refused if the folder's first and last files have it, whether few or many others do.
"$PROGRAM" v rename f1~1 same
"$PROGRAM" v put all/same last
for others in 0 100 2000; do
  seq $others | sed 's/^/put same /' | "$PROGRAM" v batch
  if "$PROGRAM" v rm all/same 2> err; then exit 1; fi
  grep -q 'matches 2 files: same~1, same~200021$' err
done

# Go back to the model's files, and then sort whole folders at once.
"$PROGRAM" v batch > /dev/null <<'LINES'
rename same~1 f1
all rm -all 2100
all rm race 20
rm same
LINES

"$PROGRAM" v all tag / seen | grep -qx 'changed 160,000 of 160,000 files'
"$PROGRAM" v all mv year4 year3/-seen | grep -qx 'changed 16,000 of 16,000 files'
"$PROGRAM" v all untag -rare/-year2 month3 > /dev/null
awk '{ $0 = $0 ($4 == "year4" ? "" : " seen"); sub(/year4/, "year3") }
  !/rare|year2/ { sub(/ month3/, "") }
  { print }' model > changed
"$PROGRAM" v all rm seen/-month5/-month3/-rare \
  "$(grep seen changed | grep -cvE 'month5|month3|rare')" > /dev/null
awk '!/seen/ || /month5|month3|rare/' changed > model
expect_folders
expect_folder ""
expect_folder -seen
