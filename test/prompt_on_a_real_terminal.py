#!/usr/bin/env python3
# Tries the prompt on a real terminal, which holds back an unfinished line and takes a long paste in
# pieces.
import fcntl, itertools, os, pty, select, subprocess, time

PROGRAM = os.environ["PROGRAM"]
DROPPED = b"the input that was waiting was dropped"


class Prompt:
    def __init__(self, term):
        self.pid, self.terminal = pty.fork()
        if self.pid == 0:
            os.execve(PROGRAM, [PROGRAM, "v"], {**os.environ, "TERM": term})
        os.set_blocking(self.terminal, False)
        self.unsent = b""

    # Types the keys, and returns what's printed until the expected text has been.
    def press(self, keys, expected):
        self.unsent += keys
        shown, deadline = b"", time.monotonic() + 30
        while expected not in shown:
            assert time.monotonic() < deadline, f"expected {expected}, but got {shown[-500:]}"
            writing = [self.terminal] if self.unsent else []
            readable, writable, _ = select.select([self.terminal], writing, [], 1)
            if writable:
                self.unsent = self.unsent[os.write(self.terminal, self.unsent):]
            if readable:
                shown += os.read(self.terminal, 65536)
        return shown

    def leave(self):
        os.write(self.terminal, b"exit\r")
        assert os.waitpid(self.pid, 0)[1] == 0
        os.close(self.terminal)


subprocess.run([PROGRAM, "v", "init"], check=True)
subprocess.run([PROGRAM, "v", "put", "home/notes.txt", "precious"], check=True)

removal = b"rm notes.txt\r"
for term, is_busy, waiting in itertools.product(
    ["xterm", "dumb"], [False, True], [b"", removal, b"rm notes.txt ", b"\x04", removal * 500]
):
    prompt = Prompt(term)
    prompt.press(b"cat notes.txt\r", b"precious")
    keys = b"cd wrok\r" + waiting
    if is_busy:
        with open("v") as volume:
            fcntl.flock(volume, fcntl.LOCK_EX)
            os.write(prompt.terminal, b"ls\r")
            time.sleep(0.2)
            keys = keys[os.write(prompt.terminal, keys):]

    shown = prompt.press(keys, b"no file has the tag 'wrok'")
    shown += prompt.press(b"cat notes.txt\r", b"precious")
    assert (DROPPED in shown) == bool(waiting), (term, is_busy, waiting, shown)
    prompt.leave()
