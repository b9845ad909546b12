# Reviews

## 2027-01-09, at 06982d8
One small bug. I found no wrong name, clock or rename list by the rules in NOTES.md, and no panic.

### Bug: a session with a listing can end after 10 minutes, and its clues are lost
Send this, as if to add a late card, and then stay silent for 10½ minutes:

    LISTING
    a 2026-06-13T14:00:00 a.JPG
    b 2026-06-13T14:00:00 b.JPG
    END
    SAME a b
    LISTING

- **The right answer:** the session is still there. `END` gets `ERR state`, and clue 1 is kept. NOTES.md says that a session ends after "12 hours once it has a listing", and README.md that a refused request changes nothing.
- **What it did:** it sent `ERR closing the session was silent for too long`. The same happened with `BEFORE a ` and no newline in place of the last line. A session that was silent between requests for as long was kept.

### For the owner to decide
I saw each of these. They follow README.md or NOTES.md, or are the server library's way, but could hurt a user.
1. **Should a raw file ever be parted from its JPEG without a note?** Names in a Pixel's style, PXL_20260613_140000123.RAW-01.COVER.jpg and PXL_20260613_140000123.RAW-02.ORIGINAL.dng, with one time, become w-01-0001.jpg and w-01-0002.dng. raw/IMG_0001.CR3 and jpg/IMG_0001.JPG get two numbers too, if their times are an hour apart.
2. **Should a sidecar that's listed under the wrong camera get a note?** With r5/IMG_0001.CR3 from r5 and r6/IMG_0001.CR3 from r6, the line `r5 - r6/IMG_0001.xmp` gives r6/w-01-0001.xmp beside r6/w-01-0002.CR3, so the edits are parted from their picture.
3. **Should she be able to see every file that's left behind?** IMG_0001_01.CR3.xmp (darktable's second version), C0001M01.XML (beside Sony's C0001.MP4) and IMG_0001.jpg.supplemental-metadata.json keep their names while their pictures are renamed. Only 20 notes are shown, no command shows the rest, and NAME and CONFIRM don't mention them.
4. **Should README.md's check look for base names, and not just whole paths?** If `all/` already has an unlisted w-01-0001.NEF and w-01-0001.xmp, `NAME w INTO all` and README.md's commands put w-01-0001.CR3 beside them. Nothing is overwritten, but two pictures now share a base name and a sidecar.
5. **Should INTO's refusal come sooner, or advise something else?** This adds to the open question in NOTES.md. It isn't only backups: raw/IMG_1.xmp and jpg/IMG_1.xmp are refused too, and "list only one of them" would leave the other's edits behind. She learns of it only at NAME, after giving her clues, and is shown one pair at a time.
6. **Should README.md say to keep the old folders?** If she removes one that INTO emptied, the undo fails for its files with `No such file or directory`, and they stay gathered.
7. **Should the notes about a stuck clock or a changed one catch more?** IMG_0001, IMG_5000 and IMG_9500 with one stamp are named with IMG_0001 last. A clock that's put forward an hour partway puts its later pictures an hour late. Neither gets a note.
8. **Should two bodies that are listed under one name be caught?** ann/IMG_0041.CR3 and bo/IMG_0041.CR3, both from `r5` and a second apart, become one picture with no note.
9. **Should a client that stops reading keep its session?** One that left CONFIRM's reply for 50,000 files unread for 10 minutes was reset, and lost its clues.

### What I tried
- 11,160 drawn sessions against my own model of the clocks, with ties, fractions, rollovers and clocks that are decades out. Conflicts, `clock` and `doubt` lines, FIND, searches and the order of names all agreed, and INTO changed only the folder.
- Odd paths, times, folders, prefixes and lengths; names that look like commands; and listings of files that were already renamed.
- README.md's commands on real files with hostile names, in sh and bash, with INTO and without, with a target taken or its folder missing, and with one file listed twice through a link. No file was lost.
- A stranger, repeats, 12 callers at once, a half-closed connection, a listing cut short, overlong lines and a shutdown.
- 50,000 files in several shapes. With 32 cameras and 999 clues, the slowest clue took 0.6 s. The worst folder took 806 MB. Contrived contradictions that need 999 clues took 29 to 49 s on a busy machine, where README.md says half a minute.
