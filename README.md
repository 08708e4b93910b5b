# tagfs

tagfs is a file system for people who work by keyboard. Its folders are tags, so you can reach a file
by typing any of its tags in any order. `/work/2026/` and `/2026/work/` are the same folder, which
has the files that have both tags. Everything is kept on a simulated volume, in one image file.

## Using it
Build it with `stet build -o tagfs`. Then make a volume, store some files and find them again:

```console
$ ./tagfs my.vol init
$ ./tagfs my.vol put work/2026/notes.txt "ship it"
$ ./tagfs my.vol put home/2026/notes.txt "buy milk"
$ echo 42 | ./tagfs my.vol put work/tax/2026/return.txt
$ ./tagfs my.vol ls
home/        1 file
tax/         1 file
work/        2 files
notes.txt~1  in 2026/work
notes.txt~2  in 2026/home
return.txt
$ ./tagfs my.vol cat home/notes.txt
buy milk
$ ./tagfs my.vol mv tax/return.txt filed/
$ ./tagfs my.vol stat return.txt
/2026/filed/work/return.txt~3	3 bytes
```

A listing offers only the tags that narrow the choice. `2026/` isn't offered, because every file has
it, but you can still type it. Equal names are shown with their files' numbers. The listing is in
columns only on a terminal. In a pipe or a file, each line has the exact name, and a tab before any
note.

| Command | What it does |
|-|-|
| `init` | Makes an empty volume |
| `ls [FOLDER]` | Lists the tags that narrow the folder, and then its files |
| `cd [FOLDER]` | Changes the current folder, at the prompt or in a batch |
| `cat FILE`, `stat FILE` | Prints a file, or its tags and size. Tags alone will do, if just one file has them all |
| `put FILE [TEXT]` | Makes a new file with the path's tags, from a line of text or standard input |
| `write FILE [TEXT]` | Replaces a file's contents |
| `mv FILE FOLDER` | Trades the tags in the file's path for the folder's, takes away those that the folder leaves out, and keeps the rest |
| `tag FILE TAG...`, `untag FILE TAG...` | Adds or removes tags |
| `rename FILE NAME`, `rm FILE` | Renames or deletes a file, in every folder |
| `all mv FOLDER DESTINATION` | Moves every file of the folder, as `mv` would |
| `all tag FOLDER TAG...`, `all untag FOLDER TAG...` | Adds tags to them all, or removes tags from those that have them |
| `all rm FOLDER COUNT` | Deletes them all, if there are just that many |
| `batch` | Runs the lines of standard input as one change: all of them or none |
| `explain [FOLDER]` | Shows how many blocks of each tag's list it takes to enter the folder |
| `check` | Reads the whole volume, and looks for damage. One damaged copy of the header is only a warning |

It exits with 1 if a command is refused, 2 if it's mistyped, and 3 if the volume can't be used.

### Leaving off an extension
A path to a file that exists can leave off its extension, which is the name's last dot and what
follows, if there's something on each side. New names are taken as typed. There's no undo, so `rm`
and `write` need the whole name. A word that could mean two files is refused, unless the listing
shows it for one of them. A file's name comes before a tag, but a word with a slash after it is
always a tag.

```console
$ ./tagfs my.vol cat work/notes
ship it
$ ./tagfs my.vol stat notes~2
/2026/home/notes.txt~2	9 bytes
$ ./tagfs my.vol cat filed/
42
```

### Leaving out a tag
In a path, `-filed` leaves out the files that have the tag `filed`. An unknown tag can't be left out.
A tag's own leading dashes are doubled, so `--old` is the tag `-old`, and `---old` leaves it out.
Files' names are typed as they are.

```console
$ ./tagfs my.vol all mv work/-filed later/
changed 1 of 1 file
$ ./tagfs my.vol all rm -home
tagfs: '/-home/' has 2 files, so COUNT has to be 2
$ ./tagfs my.vol all rm -home 2
deleted 2 files
```

### The prompt
`./tagfs my.vol` by itself gives a prompt, with a current folder, history and Tab completion. When a
line fails there, the input that was pasted or typed ahead is dropped, and a message says so. Use
`batch` for lines that depend on each other.

## What's proved and what's only tested
The numbers are those of the rules in NOTES.md. No proof sees inside the B+ tree that holds the
indexes, or inside the disk, so each starts from what those return and ends at what they're given.
The proofs say what a command does if it works, and not that a good command is never refused.

These things are proved:
- **Folders (1, 7, 11).** The order of a path's tags doesn't change what's looked up, apart from
  `..`. An intersection has exactly the files that are in every needed list and in no left-out one,
  and reads no block that the lists' ranges, or the lists before it, rule out. A list has all of a
  batch's earlier changes before it's intersected.
- **Listings (2, 3).** A tag is offered exactly when some of the folder's files have it, but not all.
  Each file gets one row, and as long as their numbers differ, the row's name matches that file and
  no other.
- **Names (3).** A file that's found by name is in the folder that was typed. A whole name comes
  before one without its extension, and if the search finds several files, it picks none. `rm` and
  `write` act only on a whole name, and only `rename` asks to change one.
- **Moves (4, 9).** `mv`, `tag` and `untag` change only the named tags of the file that was found.
  `all` looks up its files as `ls` does, and changes no others. `all rm` deletes only if COUNT is
  right.
- **The volume (5, 6).** No read returns without a check of its size and checksum. Apart from the
  header, a change writes only to free blocks, and it syncs them before it replaces the header. A
  command or a batch that fails before its commit is never committed.
- **The prompt (10).** After a line fails, no other is run until the step that drops waiting input
  has run.
- **Bad images.** No index, sum or conversion in this program's own code can fail, short of a 64-bit
  counter overflowing. Three `panic` calls remain, for things that should never happen.

Some things are checked on every call, and reported as damage if they fail. What's read has to be
well formed, and each file that's listed has to have a record that puts it in that folder.

Everything else is only tested, including these things:
- The B+ tree is compared with a map. So it's only tested that the indexes give every file of a name
  or a tag, that the root lists every file, and that `cat` gives back what was stored.
- Random commands are compared with a plain list of files, and batches with their separate lines. The
  built program is compared with awk on 200,000 files, and run on a million.
- Changes are tried under simulated kills, power cuts and failing disks, and beside another command,
  to see that they're made completely or not at all (6). Damaged and forged volumes are tried too,
  and so are files that aren't volumes (8).
- Tests alone cover reading a command's words, following `..`, refusing an unknown tag, printing, Tab
  and speed. They also cover which file `cat` and `stat` show, and whether a word like `report~1` is
  a label or a name.

## Limits
- **Tab.** With files `Bob Smith` and `Bob's cv`, Tab after `cat B` leaves `cat Bob\`, and shows no
  choices.
- **Paths from `stat`.** It may print a path like `/work/report~1` that's then refused, because that
  word is also another file's name there, with or without its extension. The name that `ls` shows
  for it in that folder does work.
- **Slow pastes.** After a failure at the prompt, input is dropped until the terminal has been quiet
  for 50 ms, and then the error is shown. Input that comes later can't be told from a new command, so
  the end of a paste can still run if it comes over a slow link.
- **Files that hold a volume.** A file that isn't a volume is refused, and left as it was. But a file
  that begins with a volume is taken for one, and even a refused change cuts off the rest. A volume
  has its header at byte 0 and a copy at byte 4,096, so the same goes for a file with a volume at
  byte 4,096 whose own second header is damaged, older or missing, if that volume is empty or the
  file happens to have its root in the right place.
- **A torn first change.** If a volume's first change stores another empty volume, and a power cut
  tears the first header, the volume is refused. It had no files yet, so make a new one.
- **Damage with the right checksums.** Only `check` notices a file that's missing from an index, a
  block with no owner, or a free list that claims a block in use. In the last case, a change can
  overwrite a file. Only a forger or a bug could make such a volume.
- **Memory.** A file is held in memory while it's stored or printed. Listing a million files takes
  about 400 MB, and `all` about 350 MB.
- **Time.** Among a million files, opening one, moving one or listing a small folder takes under
  10 ms. Listing them all or running `all` takes a second or two, and a batch with a line for each
  takes 2 to 11 s. A few things are slower:
  - `explain` and `check` save a batch's lists first, so they're slow between its changes.
  - A folder that only leaves tags out starts from every file's number.
  - A change to a file takes time in proportion to its tags, so 8,000 lines that each give one file
    another tag take 4 s.
  - Finding `notes` without its extension can take most of a second in a large folder, if 750,000
    other names are `notes` or begin with `notes.`.

## Finding your way in the code
- src/main.stet, src/shell.stet and src/runner.stet read commands and run them. src/session.stet
  carries each one out, src/lookup.stet decides which file a path means, and src/listing.stet and
  src/layout.stet make a listing.
- src/store.stet keeps the files' records, an index of names and the tags' skip tables in a B+ tree
  (src/tree.stet). Its parts search for a name (src/store_search.stet, src/store_names.stet) and keep
  a batch's lists in memory (src/store_lists.stet).
- Each tag has a sorted list of file numbers, 128 to a block, and its skip table has each block's
  lowest and highest number. Entering a folder starts from the shortest list, and reads a block only
  if its range could still hold a match (src/tag_lists.stet).
- The volume has 512-byte blocks, and checksums on all that's stored. A change goes to free blocks,
  and takes effect when the header is replaced (src/volume.stet, src/space.stet).
- `stet prove` checks the claims. `stet test --scripts` runs the .tests files in src/, and the
  scripts in test/, which try the built program and need python3.
