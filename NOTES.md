# Notes

## Open questions about the spec
- **How is a phrase found inside fresh text, if only the places where pieces meet are indexed?**
  Fresh text is cut into pieces of at most 4 bytes, so a phrase of that size or more always touches
  such a place, or lies inside a reference. For a shorter one, the fresh text is scanned as well.
- **Must text be stored afresh at the depth limit, if a shallower source has it too?** We take it
  that it needn't be. The builder refers to the shallower source, which keeps the quotation in its
  original's tree, and stores afresh whatever it finds no such source for.
- **Is a quotation still one when its lines have been rewrapped, or have new `>` marks?** A search
  matches bytes exactly. So a phrase within a line is followed through any marks, and a phrase that
  a reply breaks across two lines isn't found in that reply.
- **Is a `Content-Length` field to be trusted?** It is, if it ends exactly at a `From ` line, since
  mutt and Dovecot rely on that. But if the list kept senders' own fields, one who guessed the next
  message's size could have its words shown under their name. Ignoring the field would stop that,
  and would cut mutt's messages wherever their bodies have such a line.
- **Should a build warn about a file that's nearly an mbox?** It doesn't. One whose separators are
  only `From root` becomes a single message. An unescaped
  line such as `From 10:00 to 12:00 in room 2001` starts a new one. No byte or occurrence is lost,
  but numbers and authors are wrong, and only the build's count of messages shows it.

## Rules that must always hold
1. A search reports every occurrence of my phrase exactly once, including copies of copies.
2. A search never reports a place where my phrase isn't, such as across two messages.
3. Each repeat is shown under the earlier occurrence that it's stored as a copy of.
4. Any message reads back byte for byte, with its byte-order mark if it had one.
5. No byte is more references away from fresh text than the depth that I chose.
6. The archive grows with the fresh text and the number of references and messages, and not with
   the references' length.
7. A damaged archive is refused and never misread, and a build never harms my mail or leaves half
   an archive.
8. An archive that an earlier release wrote still opens, and gives the same answers.
9. A build that's given no mail never touches my archive.

## Other rules
- "Earlier" means earlier in the files as they were given. Dates aren't used for the order.
- A message runs from its `From ` line to the next separator that its `Content-Length` doesn't
  cover, and keeps that line and any `>From`. A separator is a `From ` line with a time and a year,
  just an address, a dash or nothing.
- A file that isn't an mbox is one message, and an empty file has none.
- Blank lines at the top of an mbox belong to its first message, and don't hide its header.
- An input that holds only a byte-order mark is one message of three bytes, so it counts as mail.
- `show` puts nothing between messages. So if some came from files that weren't mboxes, a build
  from its output joins them to their neighbors.
- Headers are searched like any other text. Nothing is decoded, so base64 and quoted-printable are
  matched and shown as they were sent.
- Overlapping occurrences each count. An empty phrase is refused.
- A repeat of fewer than 24 bytes is stored afresh, and the builder may miss a longer one. An
  occurrence there, or one that spans two references, is shown as an original of its own.
- A tree follows the stored copies, and not who replied to whom. A reply may hang under an earlier
  reply that quoted the same lines, and a signature under its first use.
- Originals are printed in the order of the text, and so are the repeats under each occurrence.
- A search shows up to 60 bytes on each side of an original, and 80 of a header's field. Control
  characters and bytes that aren't UTF-8 are replaced there, but never by `show`.
- The same mail and depth always give the same archive, on any number of cores.
- A build replaces only an archive or an empty file, and refuses an archive as its input. To add
  mail, build again. It looks before it starts and again just before its rename, so only a file
  that's put there in that last instant can be lost.
- If a build can't print its summary, it exits with 2, though the new archive is in place.
- A search or a `show` that has begun keeps to its archive, even if a build replaces that.
- Damage is only noticed in the pages that a command reads, so it may print some correct output
  before it stops with an error.
