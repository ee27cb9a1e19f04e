#!/usr/bin/env python3
"""Tests positions, distances and sizes that don't fit in 32 bits. It needs about 5 GB of memory."""
import os
import re
import subprocess
import sys

sys.dont_write_bytecode = True
import club_mail
from program import PLACE, PROGRAM, run

LIMIT = 1 << 32

if os.sysconf("SC_PHYS_PAGES") * os.sysconf("SC_PAGE_SIZE") < 8 << 30:
    with open(os.environ["SKIP_FILE"], "w") as file:
        file.write("this machine has less than 8 GB of memory")
    sys.exit()


def search(phrase, *options):
    lines = PLACE.findall(run("search", "archive", *options, "--", phrase).decode())
    return [(len(indent) // 3, int(number), int(at)) for indent, number, at in lines]


def places(messages, phrase):
    pattern = re.compile(b"(?=" + re.escape(phrase) + b")")
    return [(number, found.start()) for number, message in messages
            for found in pattern.finditer(message)]


def write(name, data):
    with open(name, "wb") as file:
        file.write(data)


def expect_shown(chunks):
    child = subprocess.Popen([PROGRAM, "show", "archive"], stdout=subprocess.PIPE)
    for chunk in chunks:
        assert child.stdout.read(len(chunk)) == chunk
    assert child.stdout.read() == b"" and child.wait() == 0


# A club's mail is interrupted by 4 GiB of the same attachment. So the 2^32nd byte is among the later
# messages, and they quote each other and the earlier ones.
club = list(club_mail.messages(3000))
early, late = club[:1000], club[1000:]
attachment = bytes(range(128, 256)) * 150_000
count, rest = divmod(LIMIT - sum(map(len, club[:1500])), len(attachment))
files = {"early": b"".join(early), "attachment": attachment, "rest": attachment[:rest],
         "late": b"".join(late)}
for name, data in files.items():
    write(name, data)
names = ["early", *["attachment"] * count, "rest", "late"]
run("build", *names, "-o", "archive", "--depth", "255")
expect_shown(files[name] for name in names)

assert run("show", "archive", str(len(early) + 2)) == attachment
numbered = [*enumerate(early, 1), *enumerate(late, len(early) + count + 2)]
samples = [numbered[i] for i in [0, 999, 1000, 1499, 1500, 2000, 2999]]
for number, message in samples:
    assert run("show", "archive", str(number)) == message
    for phrase in [message[-size - 20:-20] for size in [3, 9, 30, 200]] + [message[:60]]:
        assert sorted(line[1:] for line in search(phrase)) == places(numbered, phrase), phrase

# Quotations are still found, however far back or far on their sources are.
assert sum(depth == 0 for depth, _, _ in search(b"The Computer Club")) < 10
assert os.path.getsize("archive") < sum(map(len, club)) + 100_000

# One message is longer than 4 GiB. The hole in its file takes no room on the disk.
near, far = b"the tape drive eats every third backup\n", b"the printer is on fire again, send help\n"
with open("long", "wb") as file:
    file.write(near)
    file.seek(LIMIT + 10)
    file.write(far + b"> " + near)
write("reply", b"> " + far + b"| " + far)
run("build", "long", "reply", "-o", "archive", "--depth", "255")
assert search(b"tape drive") == [(0, 1, 4), (1, 1, LIMIT + 10 + len(far) + 6)]
assert search(b"printer") == [(0, 1, LIMIT + 14), (1, 2, 6), (1, 2, len(far) + 8)]
assert search(b"help\n> the tape") == [(0, 1, LIMIT + 10 + far.index(b"help"))]
assert search(b"Help the tape", "--loose") == [(0, 1, LIMIT + 10 + far.index(b"help"))]
assert search(b"THE printer", "--loose") == [(0, 1, LIMIT + 10), (1, 2, 2), (1, 2, len(far) + 4)]
assert run("show", "archive", "2") == b"> " + far + b"| " + far

# An add reads all that back, and its mail quotes both ends.
write("added", b"# " + near + b"# " + far)
run("add", "archive", "added")
assert run("show", "archive", "2", "3") == b"> " + far + b"| " + far + b"# " + near + b"# " + far
for phrase, places_added in [(b"tape drive", [(3, 6)]), (b"printer", [(3, len(near) + 8)])]:
    lines = search(phrase)
    assert [line[1:] for line in lines if line[0] > 0 and line[1] == 3] == places_added, lines
assert search(b"help\n> the tape") == [(0, 1, LIMIT + 10 + far.index(b"help"))]
