# Reviews

## 2027-01-07, at 9d45b30
Two bugs, neither of which loses data.

### Bugs
**1. A batch takes minutes if its paths have a large tag and names that many files share.**

```sh
lines() { awk -v f="$1" 'BEGIN { for (a = 1; a <= 10000; a++) for (i = 1; i <= 100; i++) printf f "\n", a, i }'; }
tagfs v.vol init
lines 'put inbox/album%d/img%d.jpg x' | tagfs v.vol batch      # 2 s
lines 'mv inbox/album%d/img%d.jpg done/' | tagfs v.vol batch   # 608 s
```

- Right: seconds. README.md says that a batch of single commands took 2 to 15 s for a million
  files, and that a batch of moves doesn't rewrite a list for each one. The same moves with each
  file's number added (`img1.jpg~1`) took 16 s, and grew the image from 594 MB to 630 MB.
- Seen: 10 minutes, with the volume locked, and the image grew to 1,653 MB, two thirds of it free.
  A quarter as many albums took 31 s. `check` passed afterward.
- It isn't only `mv`. On the million, the first 20,000 lines took 26 s with `rm`, and 16 s with
  `stat inbox/album%d/img%d.jpg`, but 1.3 s with `stat album%d/img%d.jpg`, which names the same files.

**2. `cat` and `stat` take a tag over a file of the same name, if the name ends like a label.** Minor.

```sh
tagfs v.vol init
tagfs v.vol put draft~2 mine
tagfs v.vol put draft~2/other theirs
tagfs v.vol cat draft~2
```

- Right: not `theirs`. NOTES.md says that if the last component is both a file's name and a tag,
  `cat` and `stat` take the file, and that a slash after it means the tag. It also says that such a
  name is opened with its own number, so a refusal would do, as it does when there's no such tag.
- Seen: it prints `theirs`, the contents of `other`, and exits with 0.

### For the owner to decide
These follow the ticket or README.md, but each lost data when I tried it.
- **A whole name can reach its backup.** With `notes.txt` and `notes.txt.bak`, running `rm notes.txt`
  twice deletes both, and says nothing. If only the backup is left, `write notes.txt new` overwrites
  it. `backup.tar` and `backup.tar.gz` go the same way. Should `rm` and `write` say which file they
  took, when it isn't the name that was typed?
- **A tag's name can delete a file.** With a tag `tax` and a file `tax.txt`, `rm tax` deletes
  `tax.txt`, though the listing shows `tax/` and the file doesn't have that tag.
- **A refused command can cut a file short.** After `cat a.vol b.vol > both`, `tagfs both rm nope` is
  refused, and `b.vol`'s bytes are gone from `both`. README.md gives this limit.

### What I tried, and found right
- Up to 250 random commands on each of 200 volumes, against a model of my own, with names like `a.`,
  `a..b`, `.a.b`, `a~1.b` and `-x.b`, left-out tags, and up to 4,000 files with many equal names.
- Names and TEXT like `--` and `--help`, bytes that aren't UTF-8, accents typed both ways, joiners,
  odd spaces and a line of 100 MB. The prompt in a terminal, with Tab, history and pasting.
- 1,200 images that were cut short or had a bit flipped: each read was right or exited with 3.
- Killed batches, a size limit reached in a batch, six writers at once, and closed standard streams.
- A file of 4.4 GB, a volume through a link, in a tar and inside itself, and tagfs piped into itself.

## 2027-01-07, at f2b8a1c
A second look at the same code, where the review above didn't look. Four more bugs, of which the
first can delete a file. The two above are still open.

### Bugs
**1. Pasted lines go on after a failure, if they're pasted while a command is running.**

```sh
tagfs v.vol init
tagfs v.vol put home/notes.txt precious
tagfs v.vol put work/x x
(sleep 5; flock v.vol sleep 10) &   # stands in for another command's long batch
tagfs v.vol
```

After 5 s, enter `stat x`. While it waits, paste these two lines, each with its line break:

```
cd wrok
rm notes.txt
```

- Right: `cd` is refused and `rm` isn't run. NOTES.md says that lines that are pasted together at
  the prompt stop at the first failure. They do if the same paste comes while the prompt is idle.
- Seen: it prints `no file has the tag 'wrok'`, runs `rm notes.txt` in the root, and deletes
  `home/notes.txt`. I pasted with tmux's `paste-buffer -p`, which marks a paste as most terminals do.
- It needs no second program: a paste during `check` on a million files went the same way.
- It also happens at an idle prompt, with `TERM=dumb` or a terminal that doesn't mark pastes
  (`paste-buffer` without `-p`). If those can't be told from typing, NOTES.md promises too much.

**2. A batch takes minutes to give one file thousands of tags, a line for each.** As a script would
that tags a book with its words.

```sh
tagfs v.vol init
{ echo 'put book.txt x'; seq 8000 | sed 's/^/tag book.txt word/'; } | tagfs v.vol batch
```

- Right: seconds. The same 8,000 tags in one `tag` command took 0.04 s, and nothing limits how many
  tags a file may have.
- Seen: 273 s, with the volume locked. 3,000 lines took 10.5 s.
- Other changes to such files are slow too. `all tag books read`, on 200 files, took 0.1 s with 500
  tags each, and 5.2 s with 5,000.

**3. Tab leaves a stray backslash, and then shows no choices.** Minor.

With files `Bob Smith` and `Bob's cv`, type `cat B` at the prompt, and press Tab three times.

- Right: `cat Bob`, and the two names to choose from, as `Al cv` and `Alan` are shown for `Al`.
- Seen: the line becomes `cat Bob\`, and the other Tabs do nothing. Enter then says that a quote
  isn't closed.

**4. `cd` enters an unknown tag, if the current folder has it.** Minor.

```sh
tagfs v.vol init
printf 'put inbox/a 1\ncd inbox\nmv a /done/\ncd /inbox\n' | tagfs v.vol
```

- Right: line 4 is refused, with exit 1. No file has `inbox` by then, and NOTES.md says that entering
  an unknown tag is refused. `tagfs v.vol cd /inbox` is refused afterward.
- Seen: exit 0, and a script would go on.

### More on the slow batch in the review above
It doesn't need shared names. After a million lines like `put inbox/t7/f7 x`, 20,000 lines like
`cat inbox/t7/` took 13 s, and 0.8 s as `cat t7/`.

### For the owner to decide
- **Should a name be refused for a mark of text direction?** `IMG.jpg` with an invisible U+200E before
  it can't be a name, and one such line fails a whole batch. NOTES.md mentions only control
  characters, and names in Hebrew or Arabic can have these marks.

### What I tried, and found right
- 40 volumes against a model of my own, with 14 batches and up to 280,000 puts each: deleting and
  renaming long runs of files, `all` with left-out tags, refused batches, and `check` after each.
- A kill, a full disk and an I/O error at each sync of `all mv`, and at its first eight writes, on
  the built program. The change was whole or absent, and no message ruled out one that was saved.
- A volume that's replaced during a batch, with a second writer waiting: both exit with 3, and the
  new one is sound. One that's renamed during a batch keeps the change.
- A million tags with one file each, a million-line batch each of `rename`, `write`, `untag` and
  `rm`, and deleting every other file of a million, and then the rest. The image shrank to 17 KB.
- At the prompt: 2,000 pasted lines, tabs, escapes and CR LF in pasted TEXT, Tab among a million
  files, a name that ends in a space, and output to a pipe.
- As VOLUME: a folder, a device, an empty file, a dangling link and a name that isn't UTF-8.
