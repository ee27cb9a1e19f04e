# Notes

## Open questions about the spec
None.

## Rules that must always hold
1. A search, plain or loose, reports every occurrence of my phrase exactly once, including copies of
   copies.
2. A search never reports a place where my phrase isn't, such as across two messages.
3. Each repeat is shown under the earlier occurrence that it's stored as a copy of. In a loose
   search, that's decided by the first byte of its words that's a direct copy of the same byte of an
   earlier occurrence.
4. Any message reads back byte for byte, with its UTF-8 byte-order mark if it had one.
5. No byte is more references away from fresh text than the depth that I chose.
6. The archive grows with the fresh text and the number of references and messages, and not with
   the references' length.
7. A damaged archive is refused and never misread, and a build or an add never harms my mail or
   leaves half an archive.
8. An archive that an earlier release wrote still opens, and gives the same answers, but for the
   corrections to authors' names and to excerpts.
9. A build or an add that's given no mail never touches my archive.
10. The places that a search finds depend only on the mail, and never on the depth or on how the
    text is stored.
11. After an add, searches and `show` cover the old mail and the new alike, and a new reply's
    quotation of old mail hangs under what it quotes, as it would after a build.
12. A build's or an add's time grows in step with the mail, whoever wrote it.
13. Builds and adds that succeed on one archive leave what they would have left if run one after
    another.
14. A line's excerpt is the same whether it ends in CR LF or LF.

## Other rules
- "Earlier" means earlier in the files as they were given. Dates aren't used for the order.
- A message runs from its `From ` line to the next separator that its `Content-Length` doesn't
  cover, and keeps that line and any `>From`. A separator is a `From ` line with a time and a year,
  just an address, a dash or nothing.
- A `Content-Length` is trusted if it ends exactly at a separator, or at the end of its file.
- A build gives no warning about a file that's nearly an mbox.
- A file that isn't an mbox is one message, unless it's refused as gzip, UTF-16 or an archive. An
  empty file has none.
- Blank lines at the top of an mbox belong to its first message, and don't hide its header.
- An input that holds only UTF-8's byte-order mark is one message, so it counts as mail.
- `show` puts nothing between messages. So if some came from files that weren't mboxes, a build
  from its output joins them to their neighbors.
- Headers are searched like any other text. Nothing is decoded, so base64 and quoted-printable are
  matched and shown as they were sent.
- A plain search matches bytes exactly. A loose one matches A to Z in either case, and any gap for a
  gap. A gap is a whole run of spaces, tabs, carriage returns, newlines and quotation marks, which
  are the `>` and `|` that have only those before them on their line.
- A loose phrase is read as if it began a line, and gaps at its ends are dropped. So it can't begin
  with a `>` or a `|`.
- A byte-order mark is part of a word, so a `>` just after it isn't a quotation mark.
- Overlapping occurrences each count. An empty phrase is refused, and so is a loose one that's only
  a gap.
- An archive of the first format refuses a loose search, with the advice to build it again.
- A repeat of fewer than 24 bytes is stored afresh, and the builder may miss a longer one. An
  occurrence there is shown as an original of its own. In a plain search, so is one that spans two
  references.
- A loose tree may be deeper than the depth that I chose, which only limits each byte's chain.
- At the depth limit, the builder may refer to a shallower source, and stores afresh whatever it
  finds no such source for.
- The size of a fresh piece is the program's to choose. A phrase that's shorter is found by a scan.
- A tree follows the stored copies, and not who replied to whom. A reply may hang under an earlier
  reply that quoted the same lines, and a signature under its first use.
- Originals are printed in the order of the text, and so are the repeats under each occurrence.
- A search shows up to 60 bytes on each side of an original, and 80 of a header's field. Control
  characters and bytes that aren't UTF-8 are replaced there, but never by `show`. A loose original
  is shown on one line, in the mail's own words with a space for each gap.
- A CR that a plain phrase itself has is shown as a replaced character, even at the end of a line.
- An author's name is what precedes the first `<` outside double quotes, or the whole field if
  there's none, trimmed. Inside quotes, `\"` stands for a quote and `\\` for a backslash. A quote
  that's never closed is an ordinary character. A name that's one quoted string is shown as what it
  stands for, and any other as written. If that leaves nothing, the whole field is shown.
- An archive keeps the names that it was built with until it's built again or added to. One of the
  first format stores none, so it shows today's.
- The same mail and depth always give the same archive, on any number of cores.
- A build replaces only an archive or an empty file, and refuses an archive as its input. It looks
  before it starts and again just before its rename, so only a file that's put there in that last
  instant can be lost.
- A build may replace an archive with less mail, so long as it has some.
- An add keeps the archive's depth, and its messages' borders and numbers, even where an earlier
  release cut a file differently. Their labels are read afresh, as a build would read them today.
- An add refuses an archive of the first format, with the advice to build it again. It refuses an
  empty file too, since that isn't an archive.
- Builds and adds to one archive take turns. An add's begins once it has read its mailboxes, and a
  build's once its new archive is written. If another program replaces or changes the archive during
  its turn, an add is refused, unless that's in the last instant before its rename.
- A build that finds no file at its archive's name by then has no turn to wait for. If another build
  makes one in that last instant, either may count as the first, and an add may be refused.
- If a build or an add can't print its summary, it exits with 2, though the new archive is in place.
- A search or a `show` that has begun keeps to its archive, even if a build or an add replaces that.
- Damage is only noticed in the pages that a command reads, so it may print some correct output
  before it stops with an error. An add reads the text and the messages' borders, and makes the
  indexes again.
