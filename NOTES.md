# Notes

## Rules that must always hold
1. The order in which I type tags never changes which files I see: I see every file that has all of a folder's tags and none that it leaves out, and no other.
2. A tag is offered as a subfolder exactly when some of the files here have it, and not all of them. It opens the folder that it was listed for.
3. Every name in a listing opens exactly one file, the one that it was listed for, and any other name that could mean two files changes neither. A file that I reach without its extension is in the folder that I typed, and keeps that extension unless I rename it. `rm` and `write` change only a file whose whole name I typed.
4. A file that I put or move into a folder is then in that folder. A move changes only its tags, and only those that I named.
5. I get back the bytes that I stored, or I'm told that the volume is damaged.
6. A command happens completely or not at all, even if the power fails or another command runs beside it.
7. A list block that can't hold a match isn't read, and nor is a left-out tag's block that can't rule one out.
8. A file that isn't a volume is never changed, within the limits that README.md gives.
9. `all` changes every file that `ls` would list as it starts, and no other.
10. After a line fails at the prompt, nothing that was already waiting is run.
11. Each line of a batch sees the changes of all the lines before it.

## Other rules

### Names and paths
- Names and tags are case-sensitive, and the two ways to type an accented letter are the same. They can't be empty, `.` or `..`, or have a slash, a control character, a mark of text direction, or a line or paragraph separator.
- A tag exists while some file has it. Listing or entering an unknown tag is refused, but known tags with no file in common make an empty folder.
- The refusal of a path that leaves out an unknown tag names that tag, even if it's the current folder that leaves it out. So if I move the last `best` file into `trip/-best`, the move works, and `ls trip/-best` is then refused.
- `cd` doesn't check a tag that the current folder already has, and checks a left-out tag only if it's typed, so I can leave a folder whose tag is gone. `cd` by itself goes to the root.
- A dash with no tag after it, as in `-` or `-..`, is refused in a folder's path. It can still be a file's name.
- An empty path is refused, and the current folder is `.`. `..` drops the last tag that was typed or left out, so it's the one place where order matters.
- A file's number never changes and is never reused.
- Which file a path's last word means is settled among the files of the folder before it, in these steps:
  1. If that folder's listing shows the word, it means the file that it's listed for. So a listed `notes` wins over `notes.txt`.
  2. A word with no number fits the files of that whole name, or if there are none, those that have an extension after it. A word with a number, such as `report~1`, fits file 1 if its name is `report`, with or without an extension, even where the listing shows no number. It also fits any file that's called `report~1`, with or without an extension.
  3. If it fits one file, it means that file. If it fits several, it's refused with their listed names, as `notes` is beside `notes.txt` and `notes.md`. A whole name that ends like a label, such as `draft~2`, is always listed with its own number too, as `draft~2~9`, and is refused with that if it's typed without.
  4. Only if it fits none is it taken for a tag or a left-out tag, and only by `cat` and `stat`. A command that changes one file needs its name, and `all` never goes by a name.

### Listings
- Every tag that narrows a folder is offered, and those that come closest to halving it are first. Equally useful tags are in byte order. Files are in the byte order of their names, and then by number.
- On a terminal, a listing has a backslash before each space, quote or backslash in a name, as it's typed.
- `explain` shows left-out tags shortest first, as it does the others, each with how many files have it. It reads no block for a folder like `best/-best`. In a batch, it counts the blocks as they'd be saved if the batch ended there.

### Changes
- `put` never replaces a file, and neither does `mv` or `rename`.
- TEXT may be empty, and is stored with a line break after it. At the prompt and in a batch it's required.
- If `mv`'s destination ends in a tag that doesn't exist yet, it needs a slash after it, so that `mv a.txt b.txt` doesn't make a tag.
- When `rm` or `write` refuses a name without its extension, it gives the name as that folder lists it.
- `untag` is refused if the file lacks one of the tags. `all untag` is refused only if no file on the volume has one.
- `all` checks its destination or its tags once, before it changes anything, even if the folder is empty.
- A COUNT that isn't plain digits, such as `1,200` or `four`, is wrong: exit 1, with how many files there are.

### Lines, batches and the prompt
- Lines are quoted as in a Unix shell, and `#` is an ordinary character. A batch or piped lines may begin with a byte-order mark.
- `init` and `batch` can't be used in a line, nor `help` and `exit` in a batch. They count as mistyped, and the message says so.
- Lines that are piped in without `batch`, or pasted together at the prompt, are separate changes, and stop at the first failure. If the terminal marks a paste, a quote may span several of its lines.
- What a failure at the prompt drops includes blank lines, an unfinished line and Ctrl-D. The message that says so comes after the error.
- Tab offers to leave out the tags that a listing would offer, once a dash is typed.
- A batch that fails prints only its error, and one that works prints after it's saved. If its output can't be written, it exits with 3 and says that its changes were saved. If the reader closes the pipe, it exits quietly with 141, and they're saved too.

### The volume
- The image file grows as needed, and has 4,294,967,295 numbers for files.
- A file with a header only at byte 4,096 is taken for a volume whose first header was torn, unless the same header comes again at byte 8,192, as it does when a volume starts at byte 4,096 of an archive.
- If the disk fails in the last step of a change, the message says that the change may have been saved.
- `check`'s warning about one damaged copy of the header comes after its `ok` line, and it exits with 0. A copy that's only older isn't damaged. It warns in a batch too, though that batch is the change that mends it.
- A volume whose parts disagree is reported as damaged, even if its checksums are right. If a file's number is above the volume's last one, every change is refused, but files can still be read.
