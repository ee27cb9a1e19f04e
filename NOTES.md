# Notes

## Open questions about the spec
None.

## Rules that must always hold
1. A search, plain or loose, reports every occurrence of my phrase exactly once, including copies of
   copies.
2. A search never reports a place where my phrase isn't, such as across two messages.
3. Each repeat is shown under the earlier occurrence that it's stored as a copy of. In a loose
   search, that's decided by the first byte of its words that's a direct copy of the same byte of an
   earlier occurrence.
4. Any message reads back byte for byte, with its UTF-8 byte-order mark if it had one.
5. No byte is more references away from fresh text than the depth that I chose.
6. The archive grows with the fresh text and the number of references and messages, and not with
   the references' length.
7. A damaged archive is refused and never misread, and a build or an add never harms my mail or
   leaves half an archive.
8. An archive that an earlier release wrote still opens, and gives the same answers, but for the
   corrections to authors' names and to excerpts.
9. A build or an add that's given no mail never touches my archive.
10. The places that a search finds depend only on the mail, and never on the depth or on how the
    text is stored.
11. After an add, searches and `show` cover the old mail and the new alike, and a new reply's
    quotation of old mail hangs under what it quotes, as it would after a build.
12. A build's or an add's time grows in step with the mail, whoever wrote it.
13. Builds and adds to one archive take turns, so those that succeed leave what they would have left
    if run one after another. An add's turn begins once it has read its mailboxes, and a build's
    once its new archive is written. A build that finds no file there has no turn to wait for, so of
    two such builds either may count as the first, and an add at that instant may be refused.
14. A line's excerpt is the same whether it ends in CR LF or LF.

## Other rules
These are the ones that neither SPEC.md nor README.md gives.

### Mailboxes
- A message runs from its `From ` line to the next separator that its `Content-Length` doesn't
  cover, and keeps that line and any `>From`. A separator is a `From ` line with a time and a year,
  just an address, a dash or nothing. A length is also trusted if it ends at the end of its file.
- An empty input has no messages. One that begins with `1f 8b` is gzip, and one that begins with
  `ff fe` or `fe ff` is UTF-16. If any input is refused or can't be read, no file is changed.
- One UTF-8 byte-order mark at the very start of an input, and blank lines at the top of an mbox,
  belong to the first message, and don't change how the input is cut or labeled. Otherwise a mark is
  ordinary text: it counts in byte positions, it's part of a word, and by itself it's a message.
- `show` puts nothing between messages. So if some came from files that weren't mboxes, a build
  from its output joins them to their neighbors.

### Searches
- "Earlier" means earlier in the files as they were given, whatever the dates. Originals are printed
  in that order, and so are the repeats under each occurrence.
- Headers are searched like any other text, and overlapping occurrences each count.
- In a loose search, any gap matches any other. A gap is a whole run of spaces, tabs, carriage
  returns, newlines and quotation marks, which are the `>` and `|` that have only those before them
  on their line. The phrase is read as if it began a line, and gaps at its ends are dropped.
- An empty phrase is refused, and so is a loose one that's only a gap.
- A tree doesn't follow who replied to whom. A reply may hang under an earlier reply that quoted the
  same lines, and a signature under its first use. A loose tree may be deeper than the chosen depth,
  which only limits each byte's chain.
- The builder may miss a repeat of any length, which is then an original. In a plain search, so is
  an occurrence that isn't wholly inside one reference.
- A search shows up to 60 bytes on each side of an original, and 80 of a header's field. A loose
  original is shown on one line, in the mail's own words with a space for each gap. Control
  characters and bytes that aren't UTF-8 are replaced, and so is a CR that a plain phrase itself
  has, even at the end of a line.
- An author's name is what precedes the first `<` outside double quotes, or the whole field if
  there's none, trimmed. Inside quotes, `\"` stands for a quote and `\\` for a backslash. A quote
  that's never closed is an ordinary character. A name that's one quoted string is shown as what it
  stands for, and any other as written. If that leaves nothing, the whole field is shown.

### The archive's file
- The same mail and depth always give the same archive, on any number of cores.
- A build replaces only an archive or an empty file, and an add only the very archive that it read.
  Each looks before it starts and again just before its rename, and is refused otherwise. So only
  what another program puts there in that last instant can be lost.
- A build that can't print its summary exits with 2, though the new archive is in place.
- A search or a `show` that has begun keeps to its archive, even if a build or an add replaces that.
- Damage is only noticed in the pages that a command reads, so it may print some correct output
  before it stops with an error. An add reads the text and the messages' borders, and makes the
  indexes again.
