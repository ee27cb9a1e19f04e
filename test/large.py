#!/usr/bin/env python3
"""Compares the built program with models of its searches, on a club's mail and on awkward texts."""
import os
import random
import re
import subprocess
import sys

sys.dont_write_bytecode = True
import club_mail
from program import PLACE, PROGRAM, run

LABEL = re.compile(rb"From: (.*) <.*\n.*\nDate: ..., (.{11}).*\nSubject: (.*)")
MARGIN = re.compile(rb"^[ \t\r>|]+", re.MULTILINE)
BLANKS = bytes.maketrans(b"\t\r\n", b"   ")


def plain_model(messages, phrase):
    for number, message in enumerate(messages, 1):
        at = message.find(phrase)
        while at >= 0:
            yield number, at
            at = message.find(phrase, at + 1)


def loose_model(messages, phrase):
    words = MARGIN.sub(b" ", phrase).translate(BLANKS).split(b" ")
    pattern = re.compile(b"(?=%s)" % b" +".join(re.escape(word) for word in words if word), re.I)
    for number, message in enumerate(messages, 1):
        spaced = MARGIN.sub(lambda margin: b" " * len(margin[0]), message).translate(BLANKS)
        yield from ((number, found.start()) for found in pattern.finditer(spaced))


def trees(phrase, *options, exit_code=0):
    """Returns each place that a search prints, and the place that it hangs under."""
    output = run("search", "archive", *options, "--", phrase, exit_code=exit_code)
    path = [None]
    for indent, number, at in PLACE.findall(output.decode()):
        path[len(indent) // 3 + 1:] = [(int(number), int(at))]
        yield path[-1], path[-2]


def check_loose(messages, phrases):
    for phrase in phrases:
        expected = list(loose_model(messages, phrase))
        loose = list(trees(phrase, "--loose", exit_code=0 if expected else 1))
        assert sorted(place for place, _ in loose) == expected, phrase
        if phrase == phrase.strip(b" \t\r\n>|") and any(phrase in message for message in messages):
            assert {line for line in trees(phrase) if line[1]} <= set(loose), phrase


def check(messages, depth, phrases):
    mail = b"".join(messages)
    with open("mail", "wb") as file:
        file.write(mail)
    summary = run("build", "mail", "-o", "archive", "--depth", str(depth))
    assert run("show", "archive") == mail
    for phrase in phrases:
        expected = list(plain_model(messages, phrase))
        output = run("search", "archive", "--", phrase, exit_code=0 if expected else 1)
        lines = PLACE.findall(output.decode())
        assert sorted((int(number), int(at)) for _, number, at in lines) == expected, phrase
        assert all(len(indent) <= 3 * depth for indent, _, _ in lines), phrase
    return [int(number.replace(b",", b"")) for number in re.findall(rb"\d[\d,]*", summary)]


def excerpts(messages, sizes):
    for size in sizes:
        message = rng.choice(messages)
        start = rng.randrange(max(len(message) - size, 1))
        yield message[start:start + size]


rng = random.Random(2)
club = list(club_mail.messages(20_000))
phrases = [b"zzz", b"Club", *excerpts(club, [6, 8, 9, 12, 20, 30, 40, 60, 200, 2000] * 2)]
_, _, fresh, references, _, size = check(club, 16, phrases)
assert size == os.path.getsize("archive") < 0.8 * os.path.getsize("mail")

# The first two are too common to look up. The rest may run over several lines and their marks.
remembered = [b"WROTE:", b"s a", *excerpts(club, [20, 30, 60, 100, 200, 2000])]
check_loose(club, remembered)

# The costs that README.md gives. They can't be met by storing quotations afresh, or in many pieces.
labels = sum(len(b"".join(LABEL.search(message).groups())) for message in club)
assert size <= 1.4 * fresh + 25 * references + labels, (size, fresh, references, labels)
lines = [line for message in club for line in message.splitlines(keepends=True)]
quoted = [line for line in lines if line.startswith(b"> ")]
written = sum(map(len, lines)) - sum(map(len, quoted))
assert fresh <= written and references <= len(quoted), (fresh, references)

# Output that the cores take turns to print can be lost too, and there may be any amount of it.
run("build", "mail", "mail", "-o", "archive")
for command in [["show", "archive"], ["search", "archive", " "], ["search", "archive", "ee", "--loose"]]:
    with open("/dev/full", "wb") as full:
        done = subprocess.run([PROGRAM, *command], stdout=full, stderr=subprocess.PIPE)
    assert (done.returncode, done.stderr) == (2, b"quotes: standard output: the disk is full\n")

# One line has more copies than 16 bits can count, and they're more messages away than that.
motto = b"the tape drive eats every third backup\n"
check([b"From a@club Tue Mar  4 09:00:00 1997\n\n%d %s\n" % (i, motto) for i in range(70_000)], 1,
      [b"tape drive", b"9 the", b"a@club"])

for depth in [0, 1, 2, 255]:
    check(club[:1500], depth, excerpts(club[:1500], [3, 8, 9, 17, 40, 500]))
    check_loose(club[:1500], [b"the COMPUTER club", *excerpts(club[:1500], [20, 40, 100, 500])])

    # Overlapping occurrences, and keys that are all the same.
    check([b"a" * 50_000 + b"b"], depth, [b"a", b"a" * 9, b"a" * 40 + b"b"])
    check_loose([b"a" * 50_000 + b"b"], [b"A" * 9, b"a" * 40 + b"B"])

    # A Fibonacci word has repeats of every length, and an attachment has none.
    shorter, word = b"a", b"ab"
    while len(word) < 100_000:
        shorter, word = word, word + shorter
    check([word], depth, excerpts([word], [5, 30, 300]))
    attachment = bytes(rng.choices(range(1, 256), k=600_000))
    check([attachment], depth, excerpts([attachment], [1, 2, 8, 9, 5000]))

# Every seam is a candidate for nearly every split of these phrases, and that mustn't take hours.
check([b"a" * 5_000_000 + b"b"], 1, [b"a" * 5000 + b"b", b"a" * 5000 + b"c", b"b" + b"a" * 5000])
assert [place for place, _ in trees(b"A" * 5000 + b"b", "--loose")] == [(1, 4_995_000)]

# A gap may be longer than the parts that the cores take, whichever side the longest word is on.
long_gap = [b"One tape" + b"\r\n> |" * 8_000_000 + b"drive, a"]
check(long_gap, 16, [])
for phrase, at in [(b"one TAPE d", 0), (b"tape DRIVE", 4)]:
    assert list(trees(phrase, "--loose")) == [((1, at), None)]
