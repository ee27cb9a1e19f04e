"""Makes up thirty years of a club's mail. To keep some: python3 club_mail.py MESSAGES > FILE"""
import itertools
import random
import sys
import time


def messages(count):
    rng = random.Random(1)
    letters = "eeeeeetttttaaaaooooiiinnnssshhrrrddlllcumwfgypbvk"
    words = ["".join(rng.choices(letters, k=rng.randint(1, 3) + min(i.bit_length() // 2, 5)))
             for i in range(30_000)]
    zipf = list(itertools.accumulate(1 / (i + 1) for i in range(len(words))))

    def prose(size):
        return " ".join(rng.choices(words, cum_weights=zipf, k=size))

    members = [(f"{words[500 + i].title()} {words[5000 + i].title()}", f"{words[500 + i]}@club.example",
                prose(8)) for i in range(400)]
    recent = []
    for number in range(count):
        name, address, motto = rng.choice(members)
        sent = time.gmtime(852_076_800 + number * 30 * 365 * 86_400 // count)
        subject, body = prose(5), []
        if recent and rng.random() < 0.85:
            author, subject, quoted = rng.choice(recent)
            if len(quoted) > 150 or rng.random() < 0.25:
                start = rng.randrange(len(quoted))
                quoted = quoted[start:start + rng.randint(3, 40)]
            body = [f"{author} wrote:"] + ["> " + line for line in quoted] + [""]
        body += [prose(rng.randint(9, 12)) for _ in range(rng.randint(1, 18))] + ["-- ", motto]
        recent = recent[-30:] + [(name, subject, body)]
        header = [
            f"From {address} {time.asctime(sent)}",
            f"From: {name} <{address}>",
            "To: The Computer Club <members@club.example>",
            time.strftime("Date: %a, %d %b %Y %H:%M:%S +0000", sent),
            f"Subject: {subject}",
            f"Message-ID: <{rng.getrandbits(64):x}@club.example>",
        ]
        yield "\n".join(header + [""] + body + ["", ""]).encode()


if __name__ == "__main__":
    sys.stdout.buffer.writelines(messages(int(sys.argv[1])))
