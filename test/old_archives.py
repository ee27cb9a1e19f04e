#!/usr/bin/env python3
"""Reads archives that earlier releases wrote, with enough pages and joints to use all of each index.

Each forty.format file holds the 40 messages of `club_mail.py 40`, at a depth of 3. Never write one
again with a later release.
"""
import filecmp
import hashlib
import os
import re
import shutil
import sys

sys.dont_write_bytecode = True
from program import HERE, run

for name in ["forty.format1", "forty.format2", "forty.format3", "forty.format4"]:
    archive = os.path.join(HERE, name)
    mail = run("show", archive)
    assert hashlib.sha1(mail).hexdigest() == "6bff954e8a4a30db34d4e683516cd17c107a0640", name
    messages = [run("show", archive, str(number)) for number in range(1, 41)]
    assert b"".join(messages) == mail, name

    # Some of the phrases are within a line, and the others run over the marks that start one.
    phrases = [mail[at:at + 2 + at % 29] for at in range(0, len(mail), 701)]
    marks = [found.start() for found in re.finditer(b"\n>", mail)][::7]
    phrases += [mail[at - 1 - at % 9:at + 1 + at % 23] for at in marks]
    answers = hashlib.sha1()
    for phrase in phrases:
        if any(phrase in message for message in messages):
            answers.update(run("search", archive, "--", phrase))

    # This is what each of those releases printed.
    assert answers.hexdigest() == "301b175ca53d2fa373cb8e70fa0d51a74f413f45", name

# All but the first answer a loose search as an archive that's built today does.
with open("mail", "wb") as file:
    file.write(mail)
run("build", "mail", "-o", "archive", "--depth", "3")
for phrase in [mail[at:at + 40].upper() for at in range(0, len(mail) - 40, 1999)]:
    if any(phrase in message.upper() for message in messages):
        right = run("search", "archive", "--loose", "--", phrase)
        for name in ["forty.format2", "forty.format3", "forty.format4"]:
            assert run("search", os.path.join(HERE, name), "--loose", "--", phrase) == right, name

# An add brings them to the current format, at their own depth.
with open("more", "wb") as file:
    file.writelines(messages[-5:])
summary = run("build", "mail", "more", "-o", "archive", "--depth", "3")
for name in ["forty.format2", "forty.format3", "forty.format4"]:
    shutil.copyfile(os.path.join(HERE, name), "added")
    assert run("add", "added", "more") == summary, name
    assert filecmp.cmp("added", "archive", shallow=False), name
