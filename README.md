# tagfs

A file system for the keyboard, whose folders are tags. `/work/2026/` and `/2026/work/` are the same
folder: the files that have both tags. Everything is kept on a simulated volume, in one image file.

Build it with `stet build -o tagfs`, and then:

```console
$ ./tagfs my.vol init
$ ./tagfs my.vol put work/2026/notes.txt "ship it"
$ ./tagfs my.vol put home/2026/notes.txt "buy milk"
$ echo 42 | ./tagfs my.vol put work/tax/2026/return.txt
$ ./tagfs my.vol ls
home/        1 file
tax/         1 file
work/        2 files
notes.txt~1  in 2026/work
notes.txt~2  in 2026/home
return.txt
$ ./tagfs my.vol cat home/notes.txt
buy milk
$ ./tagfs my.vol cat tax/work
42
$ ./tagfs my.vol mv tax/return.txt filed/
$ ./tagfs my.vol stat return.txt
/2026/filed/work/return.txt~3	3 bytes
$ ./tagfs my.vol explain work/filed
filed: 1 file, read 1 of 1 block
work: 2 files, read 1 of 1 block
1 file in /work/filed/
```

`2026/` isn't offered, because every file has it, but you can still type it. Equal names get their
files' numbers. `./tagfs my.vol` by itself gives a prompt, with a current folder, history and Tab
completion.

| Command | What it does |
|-|-|
| `init` | Makes an empty volume |
| `ls [FOLDER]` | Lists the tags that narrow the folder, and then its files |
| `cd [FOLDER]` | Changes the current folder, at the prompt or in a batch |
| `cat FILE`, `stat FILE` | Prints a file, or its tags and size. Tags alone will do, if just one file has them all |
| `put FILE [TEXT]` | Makes a new file with the path's tags, from a line of text or standard input |
| `write FILE [TEXT]` | Replaces a file's contents |
| `mv FILE FOLDER` | Trades the tags in the file's path for the folder's, and keeps its others |
| `tag FILE TAG...`, `untag FILE TAG...` | Adds or removes tags |
| `rename FILE NAME`, `rm FILE` | Renames or deletes a file, in every folder |
| `batch` | Runs the lines of standard input as one change: all of them or none |
| `explain [FOLDER]` | Shows how many blocks of each tag's list it takes to enter the folder |
| `check` | Reads the whole volume, and looks for damage |

It exits with 1 if a command is refused, 2 if it's mistyped, and 3 if the volume can't be used.

## How it works
- The volume has 512-byte blocks, and checksums on all that's stored. A change goes to free blocks,
  and takes effect when the header is replaced (src/volume.stet, src/space.stet).
- A B+ tree holds the files' records, an index of names and the skip tables (src/tree.stet,
  src/store.stet).
- Each tag has a sorted list of file numbers, 128 to a block. Its skip table has each block's lowest
  and highest number. Entering a folder starts from the shortest list, and reads a block only if its
  range could still hold a match (src/tag_lists.stet, src/skipping.stet).

With a million files, a batch that stored them all took 2 s. Opening one, moving one or listing a
folder of 20 took under 10 ms, and listing them all took 0.8 s and 400 MB. A file is held in memory
while it's stored or printed.

## What's proved
- Two paths with the same tags, in any order and with any repeats, look up the same set of tags.
- Given a folder's files, a tag is offered exactly when some of them have it but not all, and the
  count beside it is right.
- Given a folder's files, each one's label, when it's parsed again, matches that file and none with
  another number.
- The tags worked out for a move include the destination's, leave out the rest of the source's, and
  are otherwise as they were.
- The steps of an intersection: two lists give exactly their common files, two skip tables give
  exactly their common ranges, and a block is wanted exactly when its range could hold a candidate.
- The allocator hands out only free blocks, and releasing a block doesn't make it free at once.

## What's only tested, or checked as it runs
- That those pieces add up: finding a folder's files on the volume, opening a file by its label, and
  saving a move. Random commands are compared with a plain list of files, and the built program is
  compared with awk on 200,000 files. The tree and the tag lists have plain models of their own.
- That skipped blocks really aren't read, and that released blocks come back after a commit.
- That a change is made completely or not at all, under simulated kills, power cuts and failing
  disks, and beside another command.
- The order of a listing, the prompt and Tab.
- Checksums are checked on every read, and so is the order of a list's numbers.
