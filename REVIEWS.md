# Reviews

## 2027-01-09, at 06982d8
One small bug. I found no wrong name, clock or rename list by the rules in NOTES.md, and no panic.

### Bug: a session with a listing can end after 10 minutes, and its clues are lost
Send this, as if to add a late card, and then stay silent for 10½ minutes:

    LISTING
    a 2026-06-13T14:00:00 a.JPG
    b 2026-06-13T14:00:00 b.JPG
    END
    SAME a b
    LISTING

- **The right answer:** the session is still there. `END` gets `ERR state`, and clue 1 is kept. NOTES.md says that a session ends after "12 hours once it has a listing", and README.md that a refused request changes nothing.
- **What it did:** it sent `ERR closing the session was silent for too long`. The same happened with `BEFORE a ` and no newline in place of the last line. A session that was silent between requests for as long was kept.

### For the owner to decide
I saw each of these. They follow README.md or NOTES.md, or are the server library's way, but could hurt a user.
1. **Should a raw file ever be parted from its JPEG without a note?** Names in a Pixel's style, PXL_20260613_140000123.RAW-01.COVER.jpg and PXL_20260613_140000123.RAW-02.ORIGINAL.dng, with one time, become w-01-0001.jpg and w-01-0002.dng. raw/IMG_0001.CR3 and jpg/IMG_0001.JPG get two numbers too, if their times are an hour apart.
2. **Should a sidecar that's listed under the wrong camera get a note?** With r5/IMG_0001.CR3 from r5 and r6/IMG_0001.CR3 from r6, the line `r5 - r6/IMG_0001.xmp` gives r6/w-01-0001.xmp beside r6/w-01-0002.CR3, so the edits are parted from their picture.
3. **Should she be able to see every file that's left behind?** IMG_0001_01.CR3.xmp (darktable's second version), C0001M01.XML (beside Sony's C0001.MP4) and IMG_0001.jpg.supplemental-metadata.json keep their names while their pictures are renamed. Only 20 notes are shown, no command shows the rest, and NAME and CONFIRM don't mention them.
4. **Should README.md's check look for base names, and not just whole paths?** If `all/` already has an unlisted w-01-0001.NEF and w-01-0001.xmp, `NAME w INTO all` and README.md's commands put w-01-0001.CR3 beside them. Nothing is overwritten, but two pictures now share a base name and a sidecar.
5. **Should INTO's refusal come sooner, or advise something else?** This adds to the open question in NOTES.md. It isn't only backups: raw/IMG_1.xmp and jpg/IMG_1.xmp are refused too, and "list only one of them" would leave the other's edits behind. She learns of it only at NAME, after giving her clues, and is shown one pair at a time.
6. **Should README.md say to keep the old folders?** If she removes one that INTO emptied, the undo fails for its files with `No such file or directory`, and they stay gathered.
7. **Should the notes about a stuck clock or a changed one catch more?** IMG_0001, IMG_5000 and IMG_9500 with one stamp are named with IMG_0001 last. A clock that's put forward an hour partway puts its later pictures an hour late. Neither gets a note.
8. **Should two bodies that are listed under one name be caught?** ann/IMG_0041.CR3 and bo/IMG_0041.CR3, both from `r5` and a second apart, become one picture with no note.
9. **Should a client that stops reading keep its session?** One that left CONFIRM's reply for 50,000 files unread for 10 minutes was reset, and lost its clues.

### What I tried
- 11,160 drawn sessions against my own model of the clocks, with ties, fractions, rollovers and clocks that are decades out. Conflicts, `clock` and `doubt` lines, FIND, searches and the order of names all agreed, and INTO changed only the folder.
- Odd paths, times, folders, prefixes and lengths; names that look like commands; and listings of files that were already renamed.
- README.md's commands on real files with hostile names, in sh and bash, with INTO and without, with a target taken or its folder missing, and with one file listed twice through a link. No file was lost.
- A stranger, repeats, 12 callers at once, a half-closed connection, a listing cut short, overlong lines and a shutdown.
- 50,000 files in several shapes. With 32 cameras and 999 clues, the slowest clue took 0.6 s. The worst folder took 806 MB. Contrived contradictions that need 999 clues took 29 to 49 s on a busy machine, where README.md says half a minute.

## 2027-01-09, at 70d2b3e
A second review, of what the first didn't try. One bug in README.md's commands, and two in the server that a photographer is unlikely to meet. I found no panic, and no wrong rename list by the rules in NOTES.md.

### Bug 1: README.md's undo can give pictures each other's old names
She renames, sees that the order is wrong, adds a clue and confirms again. With these two files on disk, and `all/` made, send:

    LISTING
    r5 2026-06-13T14:00:00 r5/IMG_1.CR3
    r6 2026-06-13T14:01:00 r6/IMG_7.CR3
    END
    NAME w INTO all
    CONFIRM
    BEFORE IMG_7 IMG_1
    NAME w INTO all
    CONFIRM

Save the first CONFIRM's reply in reply.txt, and run the rename commands. Save the second in its place, and run them again. They rightly stop with `can't rename`. Then run the undo.

- **The right answer:** nothing moves, since that reply renamed nothing. README.md says that the undo works "even if it stopped partway", and "complains of the files that hadn't been renamed". Nothing warns her to undo the first list before she replaces it.
- **What it did:** it printed nothing and exited with 0. r5/IMG_1.CR3 now held r6's picture, and r6/IMG_7.CR3 held r5's. It happens without INTO too: with two pictures from each camera, IMG_2 came back as IMG_1.CR3 and DSC_1 as DSC_2.NEF. No contents were lost, but the only record of the true names was in the reply that she replaced.

### Bug 2: a clue with form feeds between its words can be taken as its opposite
List `a 2026-06-13T14:00:00 a.JPG` and `b 2026-06-13T14:01:00 b.JPG`. Send `BEFORE b a`, with the byte 0x0C in place of each space.

- **The right answer:** the clue that b came before a, or a refusal.
- **What it did:** `OK clue 1 accepted`, and CLUES showed `clue 1 BEFORE a.JPG b.JPG`. No-break spaces, other Unicode spaces and vertical tabs are refused.

### Bug 3: CLUES can show a command that can't be sent again
List a picture from each of two cameras, with one time, whose paths are 390 apostrophes and then `a.JPG` or `b.JPG`. Send `SAME`, then `CLUES`, and then the command that it shows.

- **The right answer:** it's accepted. README.md says that CLUES shows "commands that could be sent again".
- **What it did:** the line had over 3,000 bytes, and got `ERR unknown a line is at most 2048 bytes`.

### For the owner to decide
I saw each of these too. The numbers go on from the first review's.

10. **Should README.md's check make sure that reply.txt is one whole reply?** One that's cut off in a line renamed r6/IMG_7.CR3 to `all/w-01-00`, left its sidecar behind and exited with 0. It had no `reverse` lines, so the undo did nothing. (A shutdown cuts short a reply that's being read slowly.) One that's saved with CRLF put a carriage return on the end of every new name, and the undo failed. With two replies in the file, the older one was carried out.
11. **Should the undo say when an old name is taken?** After INTO, copy a new card's IMG_1.CR3 into the emptied r5/, and undo. The old raw file stays in all/, and its IMG_1.xmp goes back beside the new picture. With coreutils 9.1, it prints nothing and exits with 0.
12. **Should INTO bring together files that only share a name?** If 101CANON/IMG_0001.CR3 was culled and its .xmp wasn't, that sidecar joins the same camera's 100CANON/IMG_0001.CR3, with no note. INTO then puts it beside that raw file, as its edits.
13. **Should INTO take sidecars out of an editor's subfolder?** z6/CaptureOne/Settings153/DSC_0002.NEF.cos becomes all/w-01-0002.NEF.cos, and Capture One keeps its edits in that subfolder. The ticket asks for this, but nothing warns her.
14. **Should a file that's named after a raw file ever be a picture of its own?** Nikon's z6/NKSC_PARAM/DSC_0001.NEF.nksc, listed with the time that it was written, becomes w-02-0002 in a part of its own, while z6/DSC_0001.NEF becomes w-01-0001. There's no note.
15. **Should a name be refused in a clue if a file that keeps its name has it too?** With r5/IMG_0005.CR3 and `phone - phone/IMG_0005.MOV`, `SAME IMG_0005 DSC_9` is applied to r5's picture, though she may mean the video. The reply doesn't say which was taken. The video's whole path is refused.
16. **Should a time with no fraction go first in its second?** One camera's IMG_0001.CR3 at 14:00:00.10 and IMG_0002.JPG at 14:00:00 are named with IMG_0002 first, and `BEFORE IMG_0001 IMG_0002` is refused. The note blames a changed clock.
17. **Should `doubt none` cover the parts?** With r5's A1 and A2 an hour apart, and z6's B1 and B2 half an hour apart, `BEFORE A1 B1` and `BEFORE B2 A2` settle the order, but leave z6's clock open by 30 minutes. NAME shows 2 parts and `doubt none`, though there could be 3.

### What I tried
- 20,000 drawn listings of crowded companions, of which 15,610 were accepted. Shuffling the lines changed no picture's files, no sidecar left the file that it extends, and listing the renamed files gave the same pictures.
- About 60,000 commands and 1,500 listings with damaged bytes. None ended a session, or put a control character in a reply.
- Greek, German and emoji paths, impossible times, and 32 clocks chained over 9,000 years in each direction.
- 50,000 files as one picture, as namesakes, in deep folders, with chains of extensions and with runs of accents. The slowest request took 3 s. Ten rounds of NAME, PREVIEW and CONFIRM peaked at about 105 MB.
- A whole session with 999 clues and 94 s of work, sent in one write and then half-closed. It got every reply. The slowest contradiction that I could contrive took 47 s, and kept its session.
- README.md's commands with replies that were stale, doubled, cut short or saved with CRLF, and with a disk that changed before the undo.
