#!/usr/bin/env python3
"""Times builds and adds of mail that was written to stall them, against harmless mail of its size."""
import os
import random
import resource
import sys

sys.dont_write_bytecode = True
from program import HERE, run

SAMPLE = os.path.join(HERE, "..", "examples", "club.mbox")
SEPARATOR = b"From eve@club.example Tue Mar  4 09:00:00 1997\n"
TIMEOUT = 60  # In seconds, so that a command that has stalled fails the test.


def work_of(*arguments):
    """Returns the processor's seconds, since other scripts run beside this one."""
    before = resource.getrusage(resource.RUSAGE_CHILDREN).ru_utime
    run(*arguments, timeout=TIMEOUT)
    return resource.getrusage(resource.RUSAGE_CHILDREN).ru_utime - before


def work_on(mail, depth):
    """Times a build of the mail, an add of it, and the next add."""
    with open("mail", "wb") as file:
        file.write(mail)
    run("build", SAMPLE, "-o", "club", "--depth", str(depth), timeout=TIMEOUT)
    seconds = [work_of("build", "mail", "-o", "alone", "--depth", str(depth)),
               work_of("add", "club", "mail"), work_of("add", "club", SAMPLE)]
    with open(SAMPLE, "rb") as file:
        sample = file.read()
    assert run("show", "club", timeout=TIMEOUT) == sample + mail + sample
    return seconds


def check(name, hostile, harmless, depth=16):
    assert len(hostile) == len(harmless), name
    for usual, taken in zip(work_on(harmless, depth), work_on(hostile, depth)):
        assert taken < 5 * usual + 1, f"{name}: {taken:.2f} s, against {usual:.2f} s"


def counted_lines(word):
    return b"".join(
        SEPARATOR + b"From: Eve\n\n" + b"".join(b"%s%07d\n" % (word, i) for i in range(first, first + 2500))
        for first in range(0, 128 * 2500, 2500))


for word in ["157c4a7fb979379e", "167c4a7fb979379e"]:
    check(word, counted_lines(bytes.fromhex(word)), counted_lines(b"ordinary"))


def near_misses(is_armed):
    """Each of many places in a line has one source, which is too deep but matches far back."""
    rng = random.Random(1)

    def noise(size):
        return bytes(rng.choices(range(128, 256), k=size))

    def decoys(text, starts):
        return b"".join(text[at:at + 16] + b"\n" for at in starts)

    line, places = noise(9600), range(64, 9600 - 16, 16)
    bodies = [decoys(line, (at for at in range(len(line) - 15) if at not in places))]
    for at in places:
        quoted = line[at:at + 16] + noise(64)
        first_written = b"---" + (quoted if is_armed else noise(80))
        bodies += [decoys(quoted, range(1, 17)), first_written, line[:at] + quoted]
    return b"".join(SEPARATOR + b"\n" + body + b"\n" for body in bodies + [line] * 700)


check("near misses", near_misses(True), near_misses(False), depth=1)


def overruns(field, places, last_line):
    """Each message's length reaches to one of these places in the last message's line."""
    head = SEPARATOR + field + b": %010d\n\n"
    last, size = SEPARATOR + b"\n", len(head % 0)
    heads = [head % ((len(places) - 1 - i) * size + len(last) + at) for i, at in enumerate(places)]
    return b"".join(heads) + last + last_line + b"\n"


def check_overruns(name, places, last_line):
    check(name, overruns(b"Content-Length", places, last_line),
          overruns(b"Content-Weight", places, last_line))


check_overruns("one long line", [0] * 4000, b"From " + b"x " * 200_000)

# A length may end in the middle of a line too, and each may end somewhere else.
for words in [b"From ", b"From 9:00 ", b"From 1997 ", b"From a@b\r", b"From" + b" " * 96, b"From \n"]:
    line = words * (400_000 // len(words)) + b"x y"
    places = range(0, 4000 * len(words), len(words))
    for order in [places, places[::-1], [places[1]] * 4000]:
        check_overruns(words, order, line)


def far_lengths(field):
    message = SEPARATOR + field + b": 100000001\n\n" + b"hello there\n" * 3000
    return message * (200_000_000 // len(message))


# Lengths that end far ahead, at nothing, mustn't have the text between read again and again.
check("far lengths", far_lengths(b"Content-Length"), far_lengths(b"Content-Weight"))

# A name may have any number of quotes, whether or not they're closed.
for unit in [b'\\"', b'""', b'"<']:
    name = b'"' + unit * 1_000_000
    check(unit, b"From: %s\n" % name, b"Note: %s\n" % name)
