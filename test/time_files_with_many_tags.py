#!/usr/bin/env python3
# Checks that no command's time grows with the square of a file's tags, when it has thousands.
from timing import batch, make_volume

make_volume(["put book.txt x"])
words = [f"word{n}" for n in range(8000)]
for verb, tags in [("tag", words), ("untag", [])]:
    output, seconds = batch([f"{verb} book.txt {word}" for word in words] + ["stat book.txt"])
    assert output == "/".join(["", *sorted(tags), "book.txt~1\t2 bytes\n"])
    assert seconds < 20, f"8,000 lines of {verb} took {seconds:.0f} s"


# Each of these lines has to take about ten times as long with ten times the tags, and not a hundred.
def time_each_kind(count):
    tags = [f"word{n}" for n in range(count)]
    others = [f"other{n}" for n in range(count)]
    spelled = {
        "tags": " ".join(tags),
        "others": " ".join(others),
        "folder": "/" + "/".join(tags),
        "elsewhere": "/" + "/".join(others),
        "without": "/".join(f"-{tag}" for tag in others),
    }

    make_volume(line.format(**spelled) for line in ["put {folder}/book x", "put {elsewhere}/paper x"])
    lines = [
        "tag book new",
        "untag book new",
        "all tag word0 new",
        "tag book {others}",
        "untag book {others}",
        "all tag word0 {others}",
        "all untag word0 {others}",
        "mv {folder}/book {elsewhere}/",
        "mv {elsewhere}/book {folder}/{without}/",
        "cat {folder}/{without}/book",
        "cat {folder}/{without}/",
        "put {folder}/second/book x",
        "ls {folder}",
        "cd {folder}\ncd {folder}",
        "rm second/book",
    ]
    return {line: batch([line.format(**spelled)])[1] for line in lines}


few, many = time_each_kind(3000), time_each_kind(30_000)
slow = [
    f"{line!r}: {many[line]:.2f} s, against {few[line]:.2f} s"
    for line in few
    if many[line] > 30 * few[line] + 0.3
]
assert not slow, "\n" + "\n".join(slow)
