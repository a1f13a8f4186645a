#!/usr/bin/env python3
"""Types into the built program, $PROGRAM, on a pseudo-terminal, and checks what it saves."""
import fcntl
import json
import os
import pty
import select
import struct
import subprocess
import termios


class Visit:
    def __init__(self, *arguments):
        self.keyboard, terminal = pty.openpty()
        fcntl.ioctl(terminal, termios.TIOCSWINSZ, struct.pack("4H", 24, 80, 0, 0))
        self.program = subprocess.Popen(
            [os.environ["PROGRAM"], *arguments],
            stdin=terminal,
            stdout=terminal,
            env={"HOME": os.getcwd(), "TERM": "xterm-256color"},
        )
        os.close(terminal)

    def press(self, keys, expected):
        os.write(self.keyboard, keys.encode())
        output = b""
        while expected.encode() not in output:
            assert select.select([self.keyboard], [], [], 60)[0], (expected, output)
            output += os.read(self.keyboard, 65536)

    def quit(self):
        os.write(self.keyboard, b"q")
        try:
            while os.read(self.keyboard, 65536):
                pass
        except OSError:
            pass  # On Linux, this is how a read says that the program has closed the terminal.
        assert self.program.wait() == 0


def saved_items():
    with open(".local/share/memory-house/house.json") as file:
        return dict(json.load(file)["items"])


def write_list(name, lines):
    with open(name, "w") as file:
        file.write("\n".join(lines))


write_list("planets.txt", ["Mercury", "Earth"])
visit = Visit("planets.txt")
visit.press("", "2 added")
visit.quit()
assert [item["text"] for item in saved_items().values()] == ["Mercury", "Earth"]
