#!/usr/bin/env python3
"""Types into the built program, $PROGRAM, on a pseudo-terminal, and checks what it saves."""
import fcntl
import json
import os
import pty
import re
import select
import struct
import subprocess
import termios
import time


class Visit:
    def __init__(self, *arguments):
        self.keyboard, terminal = pty.openpty()
        fcntl.ioctl(terminal, termios.TIOCSWINSZ, struct.pack("4H", 24, 80, 0, 0))
        self.program = subprocess.Popen(
            [os.environ["PROGRAM"], *arguments],
            stdin=terminal,
            stdout=terminal,
            env={"HOME": os.getcwd(), "TERM": "xterm-256color"},
        )
        os.close(terminal)
        self.output = b""

    def screen(self):
        """Plays the output so far. The program only places the cursor, erases and writes."""
        rows = [[" "] * 81 for _ in range(24)]
        row = column = 0
        pattern = r"\x1b\[([^a-zA-Z]*)([a-zA-Z]|$)|(.)"
        for numbers, command, char in re.findall(pattern, self.output.decode(errors="ignore")):
            if command == "H":
                row, column = (int(number) - 1 for number in numbers.split(";"))
            elif command == "K":
                start = 0 if numbers == "2" else column
                rows[row][start:] = " " * (81 - start)
            elif char:
                rows[row][min(column, 80)] = char
                column += 1
        return "\n".join("".join(cells) for cells in rows)

    def press(self, keys, expected, seconds=60):
        os.write(self.keyboard, keys.encode())
        while expected not in self.screen():
            is_ready = select.select([self.keyboard], [], [], seconds)[0]
            assert is_ready, f"{expected}?\n{self.screen()}"
            self.output += os.read(self.keyboard, 65536)

    def quit(self):
        os.write(self.keyboard, b"q")
        try:
            while os.read(self.keyboard, 65536):
                pass
        except OSError:
            pass  # On Linux, this is how a read says that the program has closed the terminal.
        assert self.program.wait() == 0


def saved_items():
    with open(".local/share/memory-house/house.json") as file:
        return dict(json.load(file)["items"])


def refusal(*arguments):
    outcome = subprocess.run(
        [os.environ["PROGRAM"], *arguments],
        env={"HOME": os.getcwd()},
        stdin=subprocess.DEVNULL,
        capture_output=True,
        text=True,
        timeout=60,
    )
    assert outcome.returncode == 1
    return outcome.stderr


def remove_top_list(*arguments):
    visit = Visit(*arguments)
    visit.press("", "Today's walk")
    visit.press("\x1b[Axy", "is put away")
    visit.quit()


def write_list(name, lines):
    with open(name, "w") as file:
        file.write("\n".join(lines))


write_list("planets.txt", ["Mercury", "Earth"])
visit = Visit("planets.txt")
visit.press("", "2 added")
visit.press("\r", "Mercury")
visit.press("\rquicksilver\r", "Earth")
visit.press(" \r y y", "swings open")
visit.quit()

write_list("planets.txt", ["Mercury", "Venus", "Earth"])
visit = Visit("planets.txt")
visit.press("", "0 to recall, 1 new")
visit.quit()
items = saved_items()
assert {at: item["text"] for at, item in items.items()} == {1: "Mercury", 2: "Venus", 3: "Earth"}
assert items[1]["reminder"] == "quicksilver"

# Far more than anyone could learn: loaded, reversed, replaced, repeated, and as one long line.
facts = [f"Fact number {number}" for number in range(50_000)]
for lines, notice in [
    (facts, "50000 added"),
    (facts[::-1], "0 added, 50000 kept"),
    ([f"Quite another thing, {number}" for number in range(50_000)], "50000 put away"),
    (["Refrain"] * 20_000, "20000 added"),
    ([" ".join(facts)], "1 added"),
    ([" ".join(facts[::-1]).upper()], "1 put away"),
]:
    started = time.monotonic()
    write_list("long.txt", lines)
    if lines[0] not in facts:
        assert "a list called long" in refusal("long.txt")
        remove_top_list()
    visit = Visit("long.txt")
    visit.press("", notice)
    visit.press("p", "Something new")
    visit.press(" \x1b", "1 placed")
    visit.quit()
    print(f"{notice}: {time.monotonic() - started:.1f} s")

# Bringing lines back searches for each repeated line's own landmark, which has to stay quick.
for name, verse_count, choruses in [("ballad.txt", 25_000, 1), ("chant.txt", 100, 499)]:
    started = time.monotonic()
    routes = []
    for step in [1, 4, 2, 1]:
        verses = range(0, verse_count, step)
        write_list(name, [line for at in verses for line in [f"Verse {at}"] + ["Hey"] * choruses])
        visit = Visit("--house", "songs", name)
        visit.press("", " added")
        visit.quit()
        with open("songs/house.json") as file:
            routes.append(json.load(file)["floors"][-1]["route"])

    whole, _, half, whole_again = routes
    assert half == [landmark for at, landmark in enumerate(whole) if at // (choruses + 1) % 2 == 0]
    assert whole_again == whole
    print(f"{name}: {time.monotonic() - started:.1f} s")


# The fault in a large house is found, even at the very end of its last route.
with open("songs/house.json") as file:
    house = json.load(file)
route = house["floors"][-1]["route"]
route[-1] = route[0]
with open("songs/house.json", "w") as file:
    json.dump(house, file)
message = refusal("--house", "songs")
assert "songs/house.json" in message and f"chant passes landmark {route[0]} twice" in message


def load_in_time(house, lines):
    """Each of these loads takes a second or so, and over a minute if the time is quadratic."""
    write_list("list.txt", lines)
    visit = Visit("--house", house, "list.txt")
    try:
        visit.press("", " added", seconds=20)
    except AssertionError:
        visit.program.kill()
        raise AssertionError(f"{house}: {len(lines)} lines weren't loaded in time") from None
    visit.quit()


# However repetitive a list is, it's quick to double, thin out, reorder, respell and restore.
for shape, lines in {
    "echo": ["Hey"] * 100_000,
    "dated": [f"{year}. War" for year in range(50_000)],
    "digits": [str(at * at // 7 % 10) for at in range(50_000)],
    "chant": [line for at in range(50) for line in [f"Verse {at}"] + ["Hey"] * 999],
}.items():
    started = time.monotonic()
    respelled = [f"{line}!" for line in lines]
    for version in [lines, lines * 2, lines[::3], sorted(lines), respelled, lines * 2]:
        if version is respelled:
            remove_top_list("--house", shape)  # Otherwise the digits would be another list.
        load_in_time(shape, version)
    print(f"{shape}: {time.monotonic() - started:.1f} s")


def open_with_weak_words(folder, lines, weak_words):
    load_in_time(folder, lines)
    with open(f"{folder}/house.json") as file:
        house = json.load(file)
    for _, item in house["items"]:
        item.update(schedule={"due": 0}, weak_words=weak_words)
    with open(f"{folder}/house.json", "w") as file:
        json.dump(house, file)
    visit = Visit("--house", folder)
    visit.press("", f"{len(lines)} weak")
    return visit


# Reciting works in one huge item, and in a huge list where every item has weak words.
started = time.monotonic()
visit = open_with_weak_words("epic", [" ".join(facts)], list(range(0, 150_000, 2)))
visit.press("p ", "[Fact] number [0] Fact [number] 1")
visit.press("\x1b", "1 weak")
visit.press("wfn0f\t1", "Fact number 0 Fact number 1")
visit.press("\x1b", "1 weak")
visit.quit()

visit = open_with_weak_words("drill", facts, [1])
visit.press("w\tnumber0", "Missed, with 1 slip in 3 words")
visit.press(" fact", "stop 2 of 50000")
visit.press("\x1b", "2 of 3 words right")
visit.press("\x1b", "50000 weak")
visit.quit()
print(f"reciting: {time.monotonic() - started:.1f} s")

# A lead-in comes from the end of a huge line, and from a line of a huge list.
started = time.monotonic()
for folder, lines, lead_in in [
    ("saga", [" ".join(facts), "The end"], "…number 49997 Fact number 49998 Fact number 49999"),
    ("roll", facts, "Fact number 0"),
]:
    visit = open_with_weak_words(folder, lines, [1])
    visit.press("p", f"stop 1 of {len(lines)}")
    visit.press(" y", f"After: {lead_in}")
    visit.press("rz", "Wrong key")
    assert f"After: {lead_in}" in visit.screen()
    visit.press("\x1b", "1 recalled")
    visit.quit()
print(f"lead-ins: {time.monotonic() - started:.1f} s")
