# Reviews

## 2027-01-07, at 9d45b30
Two bugs, neither of which loses data.

### Bugs
**1. A batch takes minutes if its paths have a large tag and names that many files share.**

```sh
lines() { awk -v f="$1" 'BEGIN { for (a = 1; a <= 10000; a++) for (i = 1; i <= 100; i++) printf f "\n", a, i }'; }
tagfs v.vol init
lines 'put inbox/album%d/img%d.jpg x' | tagfs v.vol batch      # 2 s
lines 'mv inbox/album%d/img%d.jpg done/' | tagfs v.vol batch   # 608 s
```

- Right: seconds. README.md says that a batch of single commands took 2 to 15 s for a million
  files, and that a batch of moves doesn't rewrite a list for each one. The same moves with each
  file's number added (`img1.jpg~1`) took 16 s, and grew the image from 594 MB to 630 MB.
- Seen: 10 minutes, with the volume locked, and the image grew to 1,653 MB, two thirds of it free.
  A quarter as many albums took 31 s. `check` passed afterward.
- It isn't only `mv`. On the million, the first 20,000 lines took 26 s with `rm`, and 16 s with
  `stat inbox/album%d/img%d.jpg`, but 1.3 s with `stat album%d/img%d.jpg`, which names the same files.

**2. `cat` and `stat` take a tag over a file of the same name, if the name ends like a label.** Minor.

```sh
tagfs v.vol init
tagfs v.vol put draft~2 mine
tagfs v.vol put draft~2/other theirs
tagfs v.vol cat draft~2
```

- Right: not `theirs`. NOTES.md says that if the last component is both a file's name and a tag,
  `cat` and `stat` take the file, and that a slash after it means the tag. It also says that such a
  name is opened with its own number, so a refusal would do, as it does when there's no such tag.
- Seen: it prints `theirs`, the contents of `other`, and exits with 0.

### For the owner to decide
These follow the ticket or README.md, but each lost data when I tried it.
- **A whole name can reach its backup.** With `notes.txt` and `notes.txt.bak`, running `rm notes.txt`
  twice deletes both, and says nothing. If only the backup is left, `write notes.txt new` overwrites
  it. `backup.tar` and `backup.tar.gz` go the same way. Should `rm` and `write` say which file they
  took, when it isn't the name that was typed?
- **A tag's name can delete a file.** With a tag `tax` and a file `tax.txt`, `rm tax` deletes
  `tax.txt`, though the listing shows `tax/` and the file doesn't have that tag.
- **A refused command can cut a file short.** After `cat a.vol b.vol > both`, `tagfs both rm nope` is
  refused, and `b.vol`'s bytes are gone from `both`. README.md gives this limit.

### What I tried, and found right
- Up to 250 random commands on each of 200 volumes, against a model of my own, with names like `a.`,
  `a..b`, `.a.b`, `a~1.b` and `-x.b`, left-out tags, and up to 4,000 files with many equal names.
- Names and TEXT like `--` and `--help`, bytes that aren't UTF-8, accents typed both ways, joiners,
  odd spaces and a line of 100 MB. The prompt in a terminal, with Tab, history and pasting.
- 1,200 images that were cut short or had a bit flipped: each read was right or exited with 3.
- Killed batches, a size limit reached in a batch, six writers at once, and closed standard streams.
- A file of 4.4 GB, a volume through a link, in a tar and inside itself, and tagfs piped into itself.
