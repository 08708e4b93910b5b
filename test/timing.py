# What the time_*.py scripts share. They go by processor time, so that a busy machine doesn't matter.
import os, resource, subprocess

PROGRAM = os.environ["PROGRAM"]


def processor_seconds():
    return sum(resource.getrusage(resource.RUSAGE_CHILDREN)[:2])


# Returns the batch's output, and its seconds.
def batch(lines, volume="v"):
    text = "".join(line + "\n" for line in lines)
    start = processor_seconds()
    done = subprocess.run(
        [PROGRAM, volume, "batch"], input=text, text=True, stdout=subprocess.PIPE, check=True
    )
    return done.stdout, processor_seconds() - start


# Replaces the volume "v" with one that has had just these lines.
def make_volume(lines):
    if os.path.exists("v"):
        os.remove("v")
    subprocess.run([PROGRAM, "v", "init"], check=True)
    batch(lines)
