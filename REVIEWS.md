# Reviews

## 2027-01-09, at b950a24
**No bug found.**

### What I tried
- 621 generated sets of mailboxes, each by a build and up to three adds, at depths from 0 to 255.
  They had rewrapped quotations, CR LF, binary text and files that aren't mboxes. Each archive was
  the same file as one build's, `show` gave the mail, and both kinds of search gave the same places
  as a separate model.
- 783 MB added to 783 MB, with searches across the 16 MiB, 64 MiB and 1 GiB borders. The same mail
  twice, 50,000 files in one add, long runs of one byte, a thread quoted 400 deep, and phrases of up
  to 120 KB. None of those took over 16 s.
- Adds through links and pipes, `show` piped into an add to the same archive, odd names, closed
  streams, a limit on file size, signals, 60 adds at once, and an archive that's moved or rebuilt
  during an add.
- Twelve styles of `From ` line, wrong `Content-Length` fields and terminal escapes.
- About 19,000 forged archives, each searched, shown and added to. None caused a panic, though a
  forged size of the text made one loose search take 49 s.

### For the owner to decide
README.md or NOTES.md allows each of the first six, and I saw each happen. The first three matter
more now that the archive may be the only copy of the mail.

1. **Should a build refuse to replace an archive with less mail?** `build month.mbox -o club`, typed
   in place of `add club month.mbox`, leaves only that month, and exits with 0.
2. **Should an add warn about a file that it takes for one message?** It did that, with exit code 0,
   for an mbox that was gzipped, was in UTF-16, had a title line on top, or had two-digit years in
   its `From ` lines. The gzipped mail can't be searched, and the titled mail is all shown under its
   first author. It can't be undone, and adding the right file afterward keeps the wrong one too.
   The reverse also happens: a body line `From 10:00 to 12:00 in room 2001` starts a new message.
3. **Should an add that went wrong be easier to notice or undo?**
   `(head -c 500 month.mbox; exit 1) | quotes add club -` adds the cut mail, and exits with 0.
   `quotes add club month.mbox > /dev/full` adds the mail and exits with 2, as a refusal does, so a
   script that tries again adds it twice.
4. **Should a build wait for an add's turn?** With both started together on a small archive, the add
   overwrote the build's archive in 328 runs of 1,500. In the further runs where I noted the codes,
   both had exited with 0. That's the "last instant" of NOTES.md. It didn't happen in 25 runs on the
   783 MB.
5. **Should `Content-Length` be trusted?** It can mislead by accident, and not just by a guess. A
   length that was counted with CR LF, in an mbox that has LF, happened to end at the separator
   after next, and Bob's message was shown as Ann's. Also, a length of 2147483647 in one message of
   every 3,000 took the 783 MB build from 1.3 GB of memory to 3.6 GB.
6. **Should an add check an archive of the second format more closely?** One with a page from
   another such archive was refused by a search, but an add accepted it. The new archive has good
   checksums, and its message 2 begins with the end of message 1.
7. **Should an interrupted add clean up?** Ctrl-C left the archive as it was, with a hidden
   `.NAME.….saving~` of 84 MB beside it. That's refused as an archive, and the next add removed it.
   Neither README.md nor NOTES.md mentions it.
