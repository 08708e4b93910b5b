#!/usr/bin/env python3
# Times commands on files that have thousands of tags. It goes by processor time, so that a busy
# machine doesn't matter.
import os, resource, subprocess

PROGRAM = os.environ["PROGRAM"]


def start_over():
    if os.path.exists("v"):
        os.remove("v")
    subprocess.run([PROGRAM, "v", "init"], check=True)


# Returns the batch's output, and its seconds.
def batch(lines):
    start = sum(resource.getrusage(resource.RUSAGE_CHILDREN)[:2])
    done = subprocess.run(
        [PROGRAM, "v", "batch"], input="\n".join(lines), text=True, stdout=subprocess.PIPE, check=True
    )
    return done.stdout, sum(resource.getrusage(resource.RUSAGE_CHILDREN)[:2]) - start


start_over()
batch(["put book.txt x"])
words = [f"word{n}" for n in range(8000)]
for verb, tags in [("tag", words), ("untag", [])]:
    output, seconds = batch([f"{verb} book.txt {word}" for word in words] + ["stat book.txt"])
    assert output == "/".join(["", *sorted(tags), "book.txt~1\t2 bytes\n"])
    assert seconds < 20, f"8,000 lines of {verb} took {seconds:.0f} s"
