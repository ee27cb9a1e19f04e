# Reviews

## 2027-01-09, at b950a24
**No bug found.**

### What I tried
- 621 generated sets of mailboxes, each by a build and up to three adds, at depths from 0 to 255.
  They had rewrapped quotations, CR LF, binary text and files that aren't mboxes. Each archive was
  the same file as one build's, `show` gave the mail, and both kinds of search gave the same places
  as a separate model.
- 783 MB added to 783 MB, with searches across the 16 MiB, 64 MiB and 1 GiB borders. The same mail
  twice, 50,000 files in one add, long runs of one byte, a thread quoted 400 deep, and phrases of up
  to 120 KB. None of those took over 16 s.
- Adds through links and pipes, `show` piped into an add to the same archive, odd names, closed
  streams, a limit on file size, signals, 60 adds at once, and an archive that's moved or rebuilt
  during an add.
- Twelve styles of `From ` line, wrong `Content-Length` fields and terminal escapes.
- About 19,000 forged archives, each searched, shown and added to. None caused a panic, though a
  forged size of the text made one loose search take 49 s.

### For the owner to decide
README.md or NOTES.md allows each of the first six, and I saw each happen. The first three matter
more now that the archive may be the only copy of the mail.

1. **Should a build refuse to replace an archive with less mail?** `build month.mbox -o club`, typed
   in place of `add club month.mbox`, leaves only that month, and exits with 0.
2. **Should an add warn about a file that it takes for one message?** It did that, with exit code 0,
   for an mbox that was gzipped, was in UTF-16, had a title line on top, or had two-digit years in
   its `From ` lines. The gzipped mail can't be searched, and the titled mail is all shown under its
   first author. It can't be undone, and adding the right file afterward keeps the wrong one too.
   The reverse also happens: a body line `From 10:00 to 12:00 in room 2001` starts a new message.
3. **Should an add that went wrong be easier to notice or undo?**
   `(head -c 500 month.mbox; exit 1) | quotes add club -` adds the cut mail, and exits with 0.
   `quotes add club month.mbox > /dev/full` adds the mail and exits with 2, as a refusal does, so a
   script that tries again adds it twice.
4. **Should a build wait for an add's turn?** With both started together on a small archive, the add
   overwrote the build's archive in 328 runs of 1,500. In the further runs where I noted the codes,
   both had exited with 0. That's the "last instant" of NOTES.md. It didn't happen in 25 runs on the
   783 MB.
5. **Should `Content-Length` be trusted?** It can mislead by accident, and not just by a guess. A
   length that was counted with CR LF, in an mbox that has LF, happened to end at the separator
   after next, and Bob's message was shown as Ann's. Also, a length of 2147483647 in one message of
   every 3,000 took the 783 MB build from 1.3 GB of memory to 3.6 GB.
6. **Should an add check an archive of the second format more closely?** One with a page from
   another such archive was refused by a search, but an add accepted it. The new archive has good
   checksums, and its message 2 begins with the end of message 1.
7. **Should an interrupted add clean up?** Ctrl-C left the archive as it was, with a hidden
   `.NAME.….saving~` of 84 MB beside it. That's refused as an archive, and the next add removed it.
   Neither README.md nor NOTES.md mentions it.

## 2027-01-09, at a2a4477
**One bug found.** It's about time, and takes mail that was written to cause it. I saw no wrong
place, count or byte.

### Bug: one sender can make every later add take minutes
**Input.** 128 messages of 40 KB, which anyone who can post to the list could send as 8-bit mail:

    python3 - > eve.mbox <<'END'
    import sys
    for m in range(128):
        sys.stdout.buffer.write(b"From eve@club.example Tue Mar  4 09:00:00 1997\nFrom: Eve\n\n")
        for i in range(2500):
            sys.stdout.buffer.write(bytes.fromhex("157c4a7fb979379e") + b"%07d\n" % (2500 * m + i))
    END
    quotes build examples/club.mbox -o club
    quotes add club eve.mbox
    quotes add club examples/club.mbox

**The right answer.** Each add takes well under a second, since the archive has only 5 MB of mail.
With the word `ordinary` in place of those eight bytes, they take 0.13 s and 0.08 s. README.md gives
4.7 s for an add to 783 MB, and names no mail that's slower.

**What it did.** The first add took 118 s. The second, of five harmless messages, took 150 s. An add
can't be undone, so the cost comes back every month. A build is as slow, and twice the lines take
three to four times as long: 11 s for 1.3 MB, 33 s for 2.6 MB and 131 s for 5.1 MB. With `16` in
place of the first `15`, each add still took 17 s. The mail read back rightly.

### What else I tried
- 458 generated threads of real prose and code, in UTF-8, Latin-1 and CR LF, with six styles of
  quoting. In about 22,000 searches of both kinds, I compared each place, label, excerpt and total
  with a separate model, and checked the order and depth of the trees.
- The releases that wrote the first three formats, built from this history. Their archives of those
  threads, and of 261 MB, give the answers that they gave. Adding to the large ones of the second
  and third formats gives the same file as one build.
- Twelve shapes of mail of 48 to 170 MB, at depths 1, 16 and 255, such as logs, repeated
  attachments, digests, top-posted threads, one long line and 5 million tiny messages. No command
  took over about 3 s.
- An add that takes an archive past 4 GiB, and 25 mailboxes of 30 MB with whole mboxes inside their
  messages.
- `show` of small and very large messages together, phrases that look like options or aren't UTF-8,
  odd dates and names, and an archive's mode and owner after an add.

### For the owner to decide
README.md or NOTES.md allows the first three, and I saw each happen. The numbers go on from above.

8. **Should there be a way to save the mail from a damaged archive?** I flipped one bit in an
   archive of 100,000 messages. With it in the first page of text or in the last page, none of 200
   messages that I picked could be shown, `show` of them all printed nothing, and an add was
   refused. A bit further into the text spared those 200, but still stopped the add, and stopped
   `show` after 50 MB of 261. So one bit can cost all the mail, if you keep only the archive.
9. **Should a search say that it can't see into encoded mail, or past other quotation marks?** I put
   one sentence in five messages, and `search --loose 'tape drive'` found only the first. It missed
   the copy in base64, the one that quoted-printable had split, and the two whose lines broke
   between the words and began with `Ann> ` or `: `.
10. **Should a tree follow a long thread more closely?** In a thread of 14, each quoted all of the
    one before, at `--depth 255`. Messages 11 to 14 hung under 9, and not under what they quoted,
    though that's far from the depth limit. And the short line `I vote no.` had five originals, four
    of them quotations, each under the name of whoever quoted it.
11. **Should an author's name keep its punctuation?** `"Doc" Brown <d@x>` is shown as `Doc" Brown`,
    `Ann "Tape" <a@x>` as `Ann "Tape`, and `"Ann <3" <a@x>` as `Ann`.
