#!/usr/bin/env python3
# Times long batches on a million files against quicker ways to say the same thing. It goes by
# ratios, so that a slow machine doesn't matter.
import os, shutil
from timing import batch, make_volume


# Runs the batch on a copy of the volume. Returns its output, its seconds and the bytes it added.
def measure(lines):
    shutil.copyfile("v", "copy")
    output, seconds = batch(lines, "copy")
    return output, seconds, os.path.getsize("copy") - os.path.getsize("v")


failures = []


def expect_alike(files, form, quick_form):
    output, seconds, added = measure(form.format(*file) for file in files)
    quick_output, quick_seconds, quick_added = measure(quick_form.format(*file) for file in files)
    assert output == quick_output, form
    if seconds > 5 * quick_seconds + 0.2 or added > 1.2 * quick_added + 100_000:
        failures.append(
            f"{form}: {seconds:.1f} s and {added:,} bytes, "
            f"against {quick_seconds:.1f} s and {quick_added:,}"
        )


# A million photos, each with its album, its name and its number. An album's are stored together, or
# else the albums take turns.
for is_mixed in [False, True]:
    photos = [
        (n % 10_000, n // 10_000, n + 1) if is_mixed else (n // 100, n % 100, n + 1)
        for n in range(1_000_000)
    ]
    make_volume(f"put inbox/album{album}/img{photo}.jpg x" for album, photo, _ in photos)
    batch(["put elsewhere/img0.jpg x"])
    some = photos[500_000:520_000]
    for form in ["mv {}.jpg{} done/", "rm {}.jpg{}", "mv {}{} -inbox/done/"]:
        path = "inbox/album{0}/img{1}"
        expect_alike(some, form.format(path, ""), form.format(path, "~{2}"))
    expect_alike(some, "stat inbox/album{0}/img{1}.jpg", "stat album{0}/img{1}.jpg")
    expect_alike(some, "stat -elsewhere/inbox/album{0}/img{1}", "stat album{0}/img{1}")
    expect_alike(some[:500], "ls inbox/album{0}", "ls album{0}")

make_volume(f"put inbox/t{n}/f{n} x" for n in range(1_000_000))
some = [(n,) for n in range(0, 1_000_000, 50)]
expect_alike(some, "cat inbox/t{0}/", "cat t{0}/")

assert not failures, "\n" + "\n".join(failures)
