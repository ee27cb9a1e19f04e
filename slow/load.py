#!/usr/bin/env python3
"""Takes the times in README.md's table:  python3 slow/load.py PROGRAM FOLDER [PART...]

The mail and the commands are made once, and kept in FOLDER. Output is read through a pipe and
dropped. With the part `digest`, it's hashed instead, so that two programs' answers can be compared.
"""
import collections
import hashlib
import json
import os
import random
import shutil
import statistics
import sys
import time

sys.dont_write_bytecode = True
sys.path.insert(0, os.path.join(os.path.dirname(__file__), "..", "test"))
import club_mail

MESSAGES = 300_000
ADDED = 1000


def prepare():
    messages = list(club_mail.messages(MESSAGES))
    with open("month.mbox", "wb") as file:
        file.writelines(collections.deque(club_mail.messages(MESSAGES + ADDED), ADDED))
    with open("club.mbox", "wb") as file:
        file.writelines(messages)
    rng = random.Random(3)
    lines = [line.decode().split() for message in rng.sample(messages, 3000)
             for line in message.split(b"\n\n", 1)[1].splitlines() if line[:1] != b">"]
    lines = [words for words in lines if len(words) >= 8]

    def phrase():
        words, size = rng.choice(lines), rng.randint(2, 8)
        start = rng.randint(0, len(words) - size)
        return " ".join(words[start:start + size])

    ranked = [word for word, _ in collections.Counter(w for ws in lines for w in ws).most_common()]
    heavy = [ranked[15], ranked[20], ranked[30], "wrote:", "To: The Computer Club <members@club.example>"]
    with open("commands.json", "w") as file:
        json.dump({
            "phrases": [["search", "archive", phrase()] for _ in range(900)],
            "words": [["search", "archive", word] for word in rng.sample(ranked[3000:], 95)],
            "heavy": [["search", "archive", word] for word in heavy],
            "counts": [["search", "archive", word, "--count"] for word in heavy],
            "shows": [["show", "archive", str(rng.randint(1, MESSAGES))] for _ in range(200)],
            "all": [["show", "archive"]],
        }, file)


def run(arguments, digest, buffer=bytearray(1 << 20)):
    """Returns the peak memory in MB, which is never less than this script's own."""
    reader, writer = os.pipe()
    child = os.posix_spawn(program, [program, *arguments], os.environ,
                           file_actions=[(os.POSIX_SPAWN_DUP2, writer, 1)])
    os.close(writer)
    while size := os.readv(reader, [buffer]):
        if digest:
            digest.update(buffer[:size])
    os.close(reader)
    _, status, usage = os.wait4(child, 0)
    assert status == 0, arguments
    return usage.ru_maxrss // 1024


program, wanted = os.path.abspath(sys.argv[1]), set(sys.argv[3:])
os.chdir(sys.argv[2])
if not os.path.exists("commands.json"):
    prepare()
    sys.exit("The mail is ready. Run this again to time it.")
with open("commands.json") as file:
    parts = {"build": [["build", "club.mbox", "-o", "archive"]], **json.load(file)}
parts["loose"] = [[*command, "--loose"] for command in parts["phrases"]]
parts["add"] = [["add", "larger", "month.mbox"]]
total = 0
for part, commands in parts.items():
    if wanted - {"digest"} and part not in wanted:
        continue
    if part == "build" and os.path.exists("archive"):
        os.remove("archive")
    if part == "add":
        shutil.copyfile("archive", "larger")
        os.sync()
    digest = hashlib.sha1() if "digest" in wanted else None
    memory, times = 0, []
    for command in commands:
        start = time.monotonic()
        memory = max(memory, run(command, digest))
        times.append(time.monotonic() - start)
    total += sum(times)
    print(f"{part:8} {sum(times):8.3f} s {memory:6} MB, median {statistics.median(times):.4f} s",
          digest.hexdigest() if digest else "")
print(f"{'total':8} {total:8.3f} s")
