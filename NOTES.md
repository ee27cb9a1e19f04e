# Notes

## Open questions about the spec
- **How is a phrase found inside fresh text, if only the places where pieces meet are indexed?**
  Fresh text is cut into pieces of at most 8 bytes, so a longer phrase always crosses such a place,
  or lies inside a reference. For a phrase of 8 bytes or fewer, the fresh text is scanned as well.
- **Must text be stored afresh at the depth limit, if a shallower source has it too?** We take it
  that it needn't be. The builder refers to the shallower source, which keeps the quotation in its
  original's tree, and stores afresh whatever it finds no such source for.
- **Is a quotation still one when its lines have been rewrapped, or have new `>` marks?** A search
  matches bytes exactly. So a phrase within a line is followed through any marks, and a phrase that
  a reply breaks across two lines isn't found in that reply.

## Rules that must always hold
1. A search reports every occurrence of my phrase exactly once, including copies of copies.
2. A search never reports a place where my phrase isn't, such as across two messages.
3. Each repeat is shown under the earlier occurrence that it's stored as a copy of.
4. Any message reads back byte for byte.
5. No byte is more references away from fresh text than the depth that I chose.
6. Repeating text costs a reference, however long the text is: the archive grows with the fresh text.
7. A damaged archive is refused and never misread, and a build never harms my mail or leaves half
   an archive.
