# Notes

## Open questions
None.

## Rules that must always hold
1. The order in which I type tags never changes which files I see: I see every file that has all of a folder's tags and none that it leaves out, and no other.
2. A tag is offered as a subfolder exactly when some of the files here have it, and not all of them.
3. Every name in a listing opens exactly one file, the one that it was listed for. Any other name that could mean two files changes neither. Every tag in a listing opens the folder that it was listed for.
4. Moving a file changes only its tags, and only those that I named.
5. I get back the bytes that I stored, or I'm told that the volume is damaged.
6. A command happens completely or not at all, even if the power fails or another command runs beside it.
7. A list block that can't hold a match isn't read, and nor is a left-out tag's block that can't rule one out.
8. A file that isn't a volume is never changed, within the limit that README.md gives.
9. A file that I put or move into a folder is then in that folder, and keeps every tag that I didn't name.
10. `all` changes every file that `ls` would list as it starts, and no other.
11. A file that I reach without its extension is in the folder that I typed.
12. Leaving off an extension never takes it off the file's name, unless I rename the file.
13. After a line fails at the prompt, nothing that was already waiting is run.
14. `rm` and `write` change only a file whose whole name I typed.
15. Each line of a batch sees the changes of all the lines before it.

## Other rules
- Names and tags are case-sensitive, and the two ways to type an accented letter are the same. They can't be empty, `.` or `..`, or have a slash, a control character, a mark of text direction, or a line or paragraph separator.
- A tag exists while some file has it. Listing or entering an unknown tag is refused, but known tags with no file in common make an empty folder. `cd` doesn't check a tag that the current folder already has.
- Every command refuses a path that leaves out an unknown tag, and names that tag. That includes what the current folder leaves out, except that `cd` checks only what's typed, so I can still leave such a folder. So if I move the last `best` file into `trip/-best`, the move works, and `ls trip/-best` is then refused.
- A dash with no tag after it, as in `-` or `-..`, is refused in a folder's path. It can still be a file's name.
- `explain` shows left-out tags shortest first, as it does the others, each with how many files have it. It reads no block for a folder like `best/-best`. In a batch, it counts the blocks as they'd be saved if the batch ended there.
- Tab offers to leave out the tags that a listing would offer, once a dash is typed.
- Every tag that narrows a folder is offered, and those that come closest to halving it are first.
- An empty path is refused, but an empty TEXT isn't. The current folder is `.`.
- `..` drops the last tag that was typed or left out, so it's the one place where order matters. `cd` by itself goes to the root.
- A move takes away the tags of the folder that the file was named in, and those that the destination leaves out. It adds the destination's, and keeps the rest. So `mv /inbox/a /done/` leaves a tag `2026` alone.
- `put` never replaces a file, and neither does `mv` or `rename`. Equal names just get numbers.
- TEXT is stored with a line break after it. At the prompt and in a batch it's required.
- A file's number never changes and is never reused, so `name~7` works even where the listing shows the bare name, unless that's another file's name there, with or without its extension. A volume has 4,294,967,295 numbers.
- A name may itself end like a label, such as `draft~2`. It's always listed and opened with its own number too, as `draft~2~9`. Without that number, every command refuses it and gives its listed name, even if it's also a tag.
- A path to a file that exists may leave off its extension: the name's last dot and what follows, if there's something on each side. A number may still follow, as in `notes~7`. New names are taken as typed.
- `rm` and `write` look for a file as the other commands do. If they find it without its extension, they're refused, and give its name as that folder lists it.
- A word with no number means the folder's files of that whole name, if it has any, and only otherwise those that have an extension after it. So a listed `notes` wins over `notes.txt`. If that's several, as with `notes.txt` and `notes.md`, it's refused with their listed names.
- `draft~2.txt` can be typed as `draft~2`.
- If a word that ends in a number could mean several of the folder's files, as a label or as a name, with or without an extension, it's refused with their listed names, as `report~1` is where it could mean file 1 or `report~1.txt`. But if that folder's listing shows that very word, it means the file that it's listed for.
- If a path's last component is both a file's name there, with or without its extension, and a tag, or a left-out tag, `cat` and `stat` take the file, or are refused if it fits several. A slash after it means the tag.
- A command that changes a file needs its name, and never goes by tags alone. Only `all` does, and it never goes by a name.
- If `mv`'s destination ends in a tag that doesn't exist yet, it needs a slash after it, so that `mv a.txt b.txt` doesn't make a tag.
- `untag` is refused if the file lacks one of the tags. `all untag` is refused only if no file on the volume has one.
- A COUNT that isn't plain digits, such as `1,200` or `four`, is wrong: exit 1, with how many files there are.
- `all` checks its destination or its tags once, before it changes anything, even if the folder is empty.
- Files are listed in the byte order of their names, and then by number. Equally useful tags are in byte order too.
- On a terminal, a listing has a backslash before each space, quote or backslash in a name, as it's typed. In a pipe, names are exact, and a tab comes before any note.
- Lines are quoted as in a Unix shell, and `#` is an ordinary character.
- `init` and `batch` can't be used in a line, nor `help` and `exit` in a batch. They count as mistyped, and the message says so.
- A batch or piped lines may begin with a byte-order mark.
- Lines that are piped in without `batch` are separate changes, and stop at the first failure. A batch that fails prints only its error.
- Lines that are pasted together at the prompt are separate changes too. If the terminal marks the paste, a quote may span several.
- What a failure at the prompt drops includes blank lines, an unfinished line and Ctrl-D. The message that says so comes after the error.
- A volume is one image file, which grows as needed.
- A change doesn't check the whole volume first, since that reads every file. So if a volume has the right checksums but its free list claims a block in use, a change can overwrite a file. Only a forger or a bug could make such a volume.
- If the disk fails in the last step of a change, the message says that the change may have been saved.
- A batch prints after it's saved. If its output can't be written, it exits with 3 and says that its changes were saved. If the reader closes the pipe, it exits quietly with 141, and they're saved too.
- If one copy of the header is damaged, `check` says so after its `ok` line, and exits with 0. A copy that's only older isn't damaged. In a batch it says so too, though that batch is the change that mends it.
- A volume whose parts disagree is reported as damaged, even if its checksums are right. If a file's number is above the volume's last one, every change is refused, but files can still be read.
