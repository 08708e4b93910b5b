# tagfs

A file system for the keyboard, whose folders are tags. `/work/2026/` and `/2026/work/` are the same
folder: the files that have both tags. Everything is kept on a simulated volume, in one image file.

Build it with `stet build -o tagfs`, and then:

```console
$ ./tagfs my.vol init
$ ./tagfs my.vol put work/2026/notes.txt "ship it"
$ ./tagfs my.vol put home/2026/notes.txt "buy milk"
$ echo 42 | ./tagfs my.vol put work/tax/2026/return.txt
$ ./tagfs my.vol ls
home/        1 file
tax/         1 file
work/        2 files
notes.txt~1  in 2026/work
notes.txt~2  in 2026/home
return.txt
$ ./tagfs my.vol cat home/notes.txt
buy milk
$ ./tagfs my.vol cat tax/work
42
$ ./tagfs my.vol mv tax/return.txt filed/
$ ./tagfs my.vol stat return.txt
/2026/filed/work/return.txt~3	3 bytes
$ ./tagfs my.vol explain work/filed
filed: 1 file, read 1 of 1 block
work: 2 files, read 1 of 1 block
1 file in /work/filed/
```

`2026/` isn't offered, because every file has it, but you can still type it. Equal names get their
files' numbers. A word that could mean two files is refused, unless the listing shows it for one of
them. `./tagfs my.vol` by itself gives a prompt, with a current folder, history and Tab completion.

When a line fails at the prompt, all the input that has already arrived is dropped, whether it was
pasted or typed ahead, and a message says so if there was any. It's dropped until the terminal has
been quiet for 50 ms, and then the error is shown. Input that arrives later can't be told from a new
command, so the end of a paste can still run if it comes over a slow link. Use `batch` for lines that
depend on each other.

A path to a file that already exists can leave off its extension, which is the name's last dot and
what follows, if there's something on each side. So `backup.tar.gz` can be typed as `backup.tar`:

```console
$ ./tagfs my.vol cat work/notes
ship it
$ ./tagfs my.vol stat notes~2
/2026/home/notes.txt~2	9 bytes
```

A file that's called just `notes` comes first, and `notes` is refused if the folder has both
`notes.txt` and `notes.md`. `cat` and `stat` try this before they go by tags alone, and `notes/` is
always the tag. New names are taken as typed, so `rename notes plan` leaves no extension. There's no
undo, so `rm` and `write` need the whole name. They refuse `notes`, and say that it's `notes.txt`.

In a path, `-best` leaves out the files that have `best`, so `trip/-best` is the rest of the trip. An
unknown tag can't be left out, and `all` does one thing to every file that `ls` would list:

```console
$ ./tagfs my.vol all mv work/-filed later/
changed 1 of 1 file
$ ./tagfs my.vol all rm -home
tagfs: '/-home/' has 2 files, so COUNT has to be 2
$ ./tagfs my.vol all rm -home 2
deleted 2 files
```

A tag's own leading dashes are doubled: `--old` is the tag `-old`, and `---old` leaves it out. Files'
names are typed as they are, and `cat paper/-old` looks for a file of that name first.

| Command | What it does |
|-|-|
| `init` | Makes an empty volume |
| `ls [FOLDER]` | Lists the tags that narrow the folder, and then its files |
| `cd [FOLDER]` | Changes the current folder, at the prompt or in a batch |
| `cat FILE`, `stat FILE` | Prints a file, or its tags and size. Tags alone will do, if just one file has them all |
| `put FILE [TEXT]` | Makes a new file with the path's tags, from a line of text or standard input |
| `write FILE [TEXT]` | Replaces a file's contents |
| `mv FILE FOLDER` | Trades the tags in the file's path for the folder's, takes away those that the folder leaves out, and keeps the rest |
| `tag FILE TAG...`, `untag FILE TAG...` | Adds or removes tags |
| `rename FILE NAME`, `rm FILE` | Renames or deletes a file, in every folder |
| `all mv FOLDER DESTINATION` | Moves every file of the folder, as `mv` would |
| `all tag FOLDER TAG...`, `all untag FOLDER TAG...` | Adds tags to them all, or removes tags from those that have them |
| `all rm FOLDER COUNT` | Deletes them all, if there are just that many |
| `batch` | Runs the lines of standard input as one change: all of them or none |
| `explain [FOLDER]` | Shows how many blocks of each tag's list it takes to enter the folder |
| `check` | Reads the whole volume, and looks for damage. One damaged copy of the header is only a warning |

It exits with 1 if a command is refused, 2 if it's mistyped, and 3 if the volume can't be used.

A file that isn't a volume is refused, and left as it was. A volume has its header at byte 0 and a
copy at byte 4,096. A file with only the copy is taken for a volume whose first header was torn,
unless the same header comes again at byte 8,192, as it does when a volume starts at byte 4,096 of an
archive. That rule has limits:
- A file that begins with a volume is taken for one, and even a refused change cuts off the rest.
- The same goes for a file with a volume at byte 4,096 whose own second header is damaged, older or
  missing, if that volume is empty or the file happens to have its root in the right place.
- If a volume's first change stores another empty volume, and a power cut tears the first header,
  it's refused. It had no files yet, so make a new one.

## How it works
- The volume has 512-byte blocks, and checksums on all that's stored. A change goes to free blocks,
  and takes effect when the header is replaced (src/volume.stet, src/space.stet).
- A B+ tree holds the files' records, an index of names and the skip tables (src/tree.stet,
  src/store.stet, src/records.stet). A name without its extension is found in the same index, among
  the names that begin with it and a dot (src/store_names.stet).
- Each tag has a sorted list of file numbers, 128 to a block. Its skip table has each block's lowest
  and highest number. Entering a folder starts from the shortest list, and reads a block only if its
  range could still hold a match. Left-out tags' lists come last, and are read only where a file is
  still left (src/tag_lists.stet, src/skipping.stet). A change rewrites the blocks that it falls in,
  and leaves most others alone (src/tag_lists_plan.stet).
- A batch loads a tag's skip table once, makes its changes to the list in memory, and saves them at
  the end (src/tag_lists_unsaved.stet). It also keeps what it has read of the index of names. A name
  that many files share is looked for in the folder's shortest list, before any far longer one.

With a million files, a batch that stored them all took 2 s. Opening one, moving one or listing a
folder of 20 took under 10 ms, and listing them all took 0.8 s and 400 MB. A file is held in memory
while it's stored or printed. Entering a folder reads its tags' whole skip tables, which have an
entry for every 128 files or so. One that only leaves tags out starts from every file's number.
`all` took 1 to 2 s and 350 MB for the million, where a batch of the single commands took 2 to 4 s.

A large tag in a batch's paths costs little. Moving a million photos out of 10,000 albums, with lines
like `mv inbox/album7/img5.jpg done/`, took 5 s in order and 11 s shuffled. With each file's number it
took 3 s, and the same space. `explain` and `check` are the exceptions: they save the lists first, so
they're slow between the changes of a long batch. A change to a file takes time in proportion to its
tags, so 8,000 lines that each gave one file another tag took 4 s.

Leaving off an extension takes about as long as typing it, 1 to 2 ms among a million files. It's
slower only if a great many other names are that word, or begin with it and a dot, and the folder is
large too. With 750,000 like `notes.1.jpg`, finding `notes` took 45 to 70 ms. With as many like
`notes.1` or `notes` itself, it took up to 0.5 s to find, and 0.8 s to refuse.

## What's proved
The numbers are those of the rules in NOTES.md. No proof sees inside the B+ tree or the disk, so
each one starts from what those return, and ends at what they're given. Three more things that
the rules below rely on are only tested:
- That a good command isn't refused. The proofs say what a command does if it works.
- Reading a command's words: which operand is which, the tags after `tag` and `untag`, and where
  `put`'s path splits into a folder and a name.
- That `cat` and `stat` show the file that the search for a name picks. For a command that changes
  one file, it's proved that it acts on the one that's picked.

**Which files a folder has (1, 7, 11)**
- Two folders that have and leave out the same tags, in any order and with any repeats, look up the
  same thing.
- If a path isn't refused, then however long it is, its folder has or leaves out every tag in it that
  no `..` follows. Any other tag is also from the path, or from the folder that it starts in. `ls`
  looks up just those. Which tags a `..` drops is only tested.
- A tag that's shown, left out or not, is read back as the same, however many dashes it begins with.
  That it's one dash that leaves it out, and that its own are doubled, is only tested.
- No command is given an empty path.
- Given the tags' skip tables and what their blocks hold, an intersection has exactly the files that
  are in every needed list and in no left-out one. Each of those files reaches the listing's rows,
  however many there are, because it's checked on every call that each has its record. That the root
  lists every file is only tested, and so is that a folder like `/-best` starts from them all. So is
  loading a whole skip table.
- It reads a needed tag's block only if some number in the block's range is in range for every needed
  list, and no list that was read before has ruled it out. It reads a left-out tag's block only if
  its range has a file that's still left.
- Adding, moving or deleting a file queues a change for just the tags that it gains or loses. A
  list's changes are made before it's intersected or committed. If they're made in memory, the list
  then has exactly the files that should have the tag.
- The blocks that an update leaves and writes have exactly the files that should have the tag, and
  don't overlap. Of two changes to a file, the later one counts.

**Listings (2, 3)**
- Given a folder's files, a tag is offered exactly when some of them have it but not all. It's
  offered once, and the most even splits are first. The count that's shown beside it is only tested.
- Each file gets one row, with its label, in order of name.
- If the files' numbers differ, then a label that's typed as a path, alone or after a folder, matches
  its own file and no other. That includes the normalizing of accents.
- A file that's found by its whole name has that name, any number that was given and the path's
  tags, and none that the path leaves out.
- A search for a name reads all the files that the index has under it, or at least all of those in
  the folder, however large that is. If more than one fits the path, the search picks none. That the
  index gives them all, and that a tag's count of files is right, is only tested.

**Leaving off an extension (3)**
- What's left off is exactly a name's last dot and all that follows, with something on each side.
- A file that's found this way has the path's tags, and none that the path leaves out. The word that
  was typed is its name without the extension, perhaps followed by its own number.
- If a whole name fits the path, the search picks no other file. Otherwise, it picks the one file
  that fits without its extension, and none if several fit. That the index gives them all is only
  tested.
- In that rule, a word like `draft~2` stands for the name `draft` and the number 2. What it does
  with a file that's itself called `draft~2` or `draft~2.txt` is only tested.
- `rm` and `write` act only on a file whose whole name the path ends in, perhaps with its number.
  Nothing else deletes or rewrites a file, except `all rm`.
- Only `rename` asks to change a name. `write` and the moves save a file with the name that it was
  found with.
- `put` and `rename` ask for the new name as it was typed, apart from normalizing accents. That it's
  the name that's saved is only tested.

**Moves (4)**
- `mv`, `tag` and `untag` change the tags of the one file that was found for the path, and add,
  delete, rename or rewrite none.
- Its new tags include the destination's, lack those that it leaves out and the rest of the source's,
  and are otherwise as they were.
- `put` asks to store a file with just its folder's tags, and none that the folder leaves out.
- Just that file's record is saved, with the same name and contents, under a key that no other
  file's record has. A record's bytes decode to the same record.

**`all` (9)**
- It finds its files by the same lookup as `ls`, before it changes any.
- `all mv`, `all tag` and `all untag` give each of those files the tags that the single command
  would. They change no other file, and add, delete, rename or rewrite none. A file's tags are saved
  only if they differ, and that's what's counted. Printing the count is only tested.
- `all rm` asks to delete each of those files and no other, and only if there are COUNT of them.
  Reading COUNT, and that a deleted file is gone, are only tested.

**The prompt (10)**
- After a line fails, none of those that were entered with it is run, and no other is run until the
  waiting input has been dropped. That this drops all that the terminal holds is only tested.

**The volume (5, 6)**
- Apart from the header, a change writes only to blocks that the last commit left free, and is never
  given the same block twice. A commit frees exactly the blocks that were released.
- The header is replaced only after all that was written has been synced, and each copy of it is
  synced before the other is replaced. The image is locked before it's read.
- A command or batch that fails before its commit is never committed, and a change that succeeds
  has been. If its output is lost after that, it isn't reported as a plain I/O error.
- A `put` or `write` in a line is read as exactly its TEXT and a line break. That those bytes are
  stored, and that `cat` gives them back, is only tested.
- Whatever the image holds, no index, sum or conversion in this program's own code can fail, short
  of a 64-bit counter overflowing. Three `panic` calls remain, for things that should never happen.

## What's checked as it runs
If one of these fails, the volume is reported as damaged.
- Every read has to match its size and checksum. It's proved that no read returns without that.
- A tree node's keys have to be in order, and the tree can have at most 64 levels. A node that's
  searched or listed also has to be within the range that its parents give it.
- Skip tables, list blocks, records, names and the free list have to be well formed.
- Every file that's listed in a folder has to have its tags, and none that it leaves out.
- A change is refused if it would free a block twice, or if a file's number is above the last one.

Only `check` notices a file that's missing from an index, a block with no owner, or a free list that
claims a block in use. In the last case, a change can overwrite that block.

## What's only tested
- The B+ tree: that it finds what was put, leaves other keys alone and loses no block. It's compared
  with a map.
- That all the pieces add up, including how nodes, list blocks and the header are laid out, and that
  the right blocks are released. Random commands and batches are compared with a plain list of
  files, and the built program is compared with awk on 200,000 files.
- That the order of writes is enough for a change to be made completely or not at all, under
  simulated kills, power cuts and failing disks, and beside another command.
- That a word that's one file's label and another's name, with or without its extension, is refused,
  unless it's listed (3), and that a file's name comes before a tag.
- That every command refuses to leave out an unknown tag.
- That a file with a volume inside it is left alone (8), and that `check` reports a damaged header.
- That a volume with a corrupt block or a forged entry never gives wrong bytes.
- That a batch answers as its lines would one at a time (11), and that a large tag in its paths costs
  little time or space. That no command's time grows with the square of its tags.
- That a batch of moves doesn't rewrite a list for each one, and that opening a file in a small
  folder doesn't read all the others of its name. Leaving off an extension takes few more reads than
  typing it, and works on a million files.
- That `all` takes no more reads or new blocks than a batch of the single commands, and works on a million
  files.
- Following a path's `..`, reaching a file by its tags alone, quoting, printing a listing's
  rows, the prompt, pasting and Tab.
