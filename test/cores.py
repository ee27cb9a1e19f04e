#!/usr/bin/env python3
"""Tests what only real threads show, on mail that takes several batches to build."""
import hashlib
import os
import shutil
import subprocess
import sys

sys.dont_write_bytecode = True
import club_mail
from program import PROGRAM

READS = [
    ["show", "archive"],
    ["search", "archive", "wrote:"],
    ["search", "archive", "wrote:", "--count"],
    ["search", "archive", "a@"],
    ["search", "archive", "WROTE: s", "--loose"],
    ["search", "archive", "hitnk dlawtin", "--loose"],
]


def digest(data):
    return hashlib.sha256(data).hexdigest()


def start(arguments, cores):
    environment = {**os.environ, "STET_CORES": str(cores)}
    return subprocess.Popen([PROGRAM, *arguments], stdout=subprocess.PIPE, env=environment)


def finish(child, printed=b""):
    printed += child.stdout.read()
    assert child.wait() == 0, child.args
    return digest(printed)


def save(arguments, cores):
    summary = finish(start(arguments, cores))
    with open("archive", "rb") as file:
        return summary, digest(file.read())


def build(files, cores):
    return save(["build", *files, "-o", "archive"], cores)


# The second and third files have the first one's lines with small changes, so that each batch has
# fresh text of its own, and references into the others.
first = b"".join(club_mail.messages(18_000))
texts = {"1": first, "2": first.replace(b"\n> > ", b"\n>> "), "3": first.replace(b"ee", b"ea")}
for name, text in texts.items():
    with open(name, "wb") as file:
        file.write(text)
mail = b"".join(texts.values())
assert len(mail) > 2 << 26

built = build(texts, 1)
answers = [finish(start(arguments, 1)) for arguments in READS]
assert answers[0] == digest(mail)
for cores in [2, 3, 8]:
    assert build(texts, cores) == built, cores
    assert [finish(start(arguments, cores)) for arguments in READS] == answers, cores

# Adds give that archive too.
build(["1"], 4)
save(["add", "archive", "2"], 1)
assert save(["add", "archive", "3"], 8) == built

# A command that has begun to print waits for its reader. Meanwhile its archive goes away, so the
# parts that it hasn't begun find another file under that name, or none.
os.rename("archive", "kept")
for change in [lambda: build(["3", "2"], 4), lambda: os.remove("archive")]:
    for arguments, answer in zip(READS[:2], answers):
        shutil.copy("kept", "copy")
        os.replace("copy", "archive")
        child = start(arguments, 2)
        printed = child.stdout.read(1)
        change()
        assert child.poll() is None
        assert finish(child, printed) == answer, arguments
