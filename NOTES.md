# Notes

## Open questions
- **Which tags does a move take away?** The spec says only that moving changes a file's tags. A file loses the tags of the folder that it was named in, gains those of the destination, and keeps the rest. So `mv /inbox/a /done/` leaves a tag `2026` alone.
- **Which tags are "useful"?** Every tag that narrows the folder is offered, and those that come closest to halving it are first.
- **How large is the volume?** The spec gives no size, so it's one image file that grows as needed.

## Rules that must always hold
1. The order in which I type tags never changes which files I see: I see every file that has them all, and no other.
2. A tag is offered as a subfolder exactly when some of the files here have it, and not all of them.
3. Every name in a listing opens exactly one file, the one that it was listed for.
4. Moving a file changes only its tags, and only those that I named.
5. I get back the bytes that I stored, or I'm told that the volume is damaged.
6. A command happens completely or not at all, even if the power fails or another command runs beside it.
7. A list block that can't hold a match isn't read.
