#!/usr/bin/env python3
"""Compares the built program with a plain search, on a club's mail and on awkward texts."""
import os
import random
import re
import subprocess
import sys

sys.dont_write_bytecode = True
import club_mail

PLACE = re.compile(r"^([│├└─ ]*)message (\d+), byte (\d+)", re.MULTILINE)
LABEL = re.compile(rb"From: (.*) <.*\n.*\nDate: ..., (.{11}).*\nSubject: (.*)")


def run(*arguments, exit_code=0):
    done = subprocess.run([os.environ["PROGRAM"], *arguments], stdout=subprocess.PIPE)
    assert done.returncode == exit_code, (arguments, done.returncode)
    return done.stdout


def plain_search(messages, phrase):
    for number, message in enumerate(messages, 1):
        at = message.find(phrase)
        while at >= 0:
            yield number, at
            at = message.find(phrase, at + 1)


def check(messages, depth, phrases):
    mail = b"".join(messages)
    with open("mail", "wb") as file:
        file.write(mail)
    summary = run("build", "mail", "-o", "archive", "--depth", str(depth))
    assert run("show", "archive") == mail
    for phrase in phrases:
        expected = list(plain_search(messages, phrase))
        output = run("search", "archive", "--", phrase, exit_code=0 if expected else 1)
        lines = PLACE.findall(output.decode())
        assert sorted((int(number), int(at)) for _, number, at in lines) == expected, phrase
        assert all(len(indent) <= 3 * depth for indent, _, _ in lines), phrase
    return [int(number.replace(b",", b"")) for number in re.findall(rb"\d[\d,]*", summary)]


def excerpts(messages, sizes):
    for size in sizes:
        message = rng.choice(messages)
        start = rng.randrange(max(len(message) - size, 1))
        yield message[start:start + size]


rng = random.Random(2)
club = list(club_mail.messages(20_000))
phrases = [b"zzz", b"Club", *excerpts(club, [6, 8, 9, 12, 20, 30, 40, 60, 200, 2000] * 2)]
_, _, fresh, references, _, size = check(club, 16, phrases)
assert size == os.path.getsize("archive") < 0.8 * os.path.getsize("mail")

# The costs that README.md gives. They can't be met by storing quotations afresh, or in many pieces.
labels = sum(len(b"".join(LABEL.search(message).groups())) for message in club)
assert size <= 1.4 * fresh + 25 * references + labels, (size, fresh, references, labels)
lines = [line for message in club for line in message.splitlines(keepends=True)]
quoted = [line for line in lines if line.startswith(b"> ")]
written = sum(map(len, lines)) - sum(map(len, quoted))
assert fresh <= written and references <= len(quoted), (fresh, references)

# Output that the cores take turns to print can be lost too, and there may be any amount of it.
run("build", "mail", "mail", "-o", "archive")
for command in [["show", "archive"], ["search", "archive", " "]]:
    with open("/dev/full", "wb") as full:
        done = subprocess.run([os.environ["PROGRAM"], *command], stdout=full, stderr=subprocess.PIPE)
    assert (done.returncode, done.stderr) == (2, b"quotes: standard output: the disk is full\n")

# One line has more copies than 16 bits can count, and they're more messages away than that.
motto = b"the tape drive eats every third backup\n"
check([b"From a@club Tue Mar  4 09:00:00 1997\n\n%d %s\n" % (i, motto) for i in range(70_000)], 1,
      [b"tape drive", b"9 the", b"a@club"])

for depth in [0, 1, 2, 255]:
    check(club[:1500], depth, excerpts(club[:1500], [3, 8, 9, 17, 40, 500]))

    # Overlapping occurrences, and keys that are all the same.
    check([b"a" * 50_000 + b"b"], depth, [b"a", b"a" * 9, b"a" * 40 + b"b"])

    # A Fibonacci word has repeats of every length, and an attachment has none.
    shorter, word = b"a", b"ab"
    while len(word) < 100_000:
        shorter, word = word, word + shorter
    check([word], depth, excerpts([word], [5, 30, 300]))
    attachment = bytes(rng.choices(range(1, 256), k=600_000))
    check([attachment], depth, excerpts([attachment], [1, 2, 8, 9, 5000]))

# Every seam is a candidate for nearly every split of these phrases, and that mustn't take hours.
check([b"a" * 5_000_000 + b"b"], 1, [b"a" * 5000 + b"b", b"a" * 5000 + b"c", b"b" + b"a" * 5000])
