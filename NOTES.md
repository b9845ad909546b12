# Notes

## Rules that must always hold
1. Pictures from one camera keep their shooting order. Those with one stamp are named in the order of their frame numbers, allowing for a rollover, whatever order I list them in.
2. A raw file and its companion files always share a new base name, and different pictures never do. A sidecar that's beside a picture with its stem gets the base name of a picture in that folder.
3. A clue that contradicts earlier ones is refused, changes nothing, and I'm shown the clues that it conflicts with. No other clue is called a contradiction.
4. If my clues are true, each clock's real error is within the range that I'm shown.
5. The new names follow every clue that I gave, and what I confirm is what I previewed.
6. The rename list never overwrites one of my listed files, and the reverse list puts every name back.
7. A note never changes a name, and never gets a listing refused.
8. A picture is among another's matches just when it could show the same moment. So if my clues are true, the one that I'm looking for is never left out.
9. Two cameras that a NEAR clue joins get no question about order. Once I answer their search with one of its matches, no pair from those two cameras is in doubt.
10. After NAME with INTO, every file in the rename list goes into that folder, with the file name that it would have had without INTO. Without INTO, each file stays in its own folder.
11. README.md's commands only begin a renaming that they can undo. The undo gives a file its own old name and no other, and never overwrites a file. A file that has been saved under one of the new names since the renaming counts as an edit of the file that was given that name, and goes back to that file's old name.

## Other rules
**Pictures**
- A picture has the time of its raw file, or else of its image.
- Unless README.md's rule for `.RAW-` applies, a stem is the file's name without its last extension, and without any pictures' extensions just before that, as in IMG_1.CR2.xmp or IMG_1.CR2.jpg.xmp. A file with no time that extends a listed file, by adding one extension to a path that has one, has that file's stem, unless that leaves it over 32 bytes of extensions.
- A sidecar's own time is ignored, and may have a zone. On a line without tabs it still has to be a time or `-`. src/files.stet lists the extensions of sidecars and pictures.
- A file with no time joins the file that it extends, or else its camera's picture with that stem in its own folder. Failing that, a sidecar or a file with no camera joins the picture beside it. Last comes its camera's picture with that stem in another folder. Only files that have times are looked at, so only they put a picture in a folder. If there's none, it keeps its name, and the reply has a note.
- A listing is refused if a file could belong to several pictures (as when it's within 2 seconds of two namesakes that are further apart), if a raw file, image or video with no time has a namesake from its camera only in another folder, or if one camera has two times for a stem in one folder.
- It's also refused if a file with no time wouldn't stay with the listed file that it extends, or if a sidecar that extends none would be renamed while a raw file, image or video beside it, with its stem, keeps its name.
- Paths are compared without regard to case or to how accents are encoded, so two that differ only in that way are refused as a repeat. Spaces count, and cameras' names are compared exactly, apart from a byte order mark that begins the line.
- If a line's fields are separated by spaces, a path that begins with a space needs `./` before it.
- A path has at most 400 bytes, with 32 for its extensions, and no backslash, control character, or empty, `.` or `..` part, apart from a leading `/` or `./`. A camera's name has at most 64 bytes. Years are from 1900 to 2199.

**Shooting order**
- A camera whose clock was changed partway has to be listed as two cameras.
- Pictures with the same stamp and frame number go by the last run of digits after it, as a number, and then by their main files' order in the listing. For both numbers, none goes first, and one of 2^63 or more counts as none. Pictures with no frame number go by the listing alone.
- The counter is a frame number's last four digits. Among pictures with the same stamp, if one is from 9000 to 9999, those under 1000 with the same digits before them follow 9999. They count as 10000 higher, so 0001 goes just before a real 10001.

**Notes in the reply to a listing**
- They're about changed clocks, stuck clocks, namesakes and files that keep their names, in that order. The first 20 are shown, and the rest are counted.
- If a camera's frame numbers go back while its clock goes forward, apart from a rollover, it gets a note about a changed clock. Only stems that are exactly alike both before and after their frame numbers are compared. Under 10000, a leap forward of over 5000 counts as going back across a rollover. These notes go in the reverse order of the cameras.
- A camera gets at most one note that its clock may be stuck. The note is about the earliest stamp that too many of its pictures have, gives how many they are, and is on the line of the one that's named first. These notes go in the order of the cameras.
- A picture gets at most one note about a namesake, whatever the case of its stem. The note is on the later picture, and gives the line of the nearest earlier one. These notes go in the order of their lines.

**Clocks and questions**
- A picture was taken at some point in the second that begins at its stamp.
- A file that keeps its name can't be used in a clue, or in FIND.
- The first camera that has a time in the listing is the reference, and corrected times are on its clock. A clock that no clue ties to it is shown against the first earlier camera that it's tied to.
- Names fix one clock at a time, the best known first, in the middle of the range that those before it have left. If the range has an open end, they use the error nearest to none.
- A pair is in doubt if the two clocks' range leaves room for either order by more than 2 seconds. The best question is the one whose worse answer settles the most such pairs between its two cameras.
- A forgotten clue's number isn't used again.

**NEAR and searches**
- A NEAR clue joins only its own two pictures' cameras, and only until it's forgotten.
- Two cameras that NEAR joins have at most one search. It's about a picture from the earlier-listed camera that isn't skipped, and is in a pair in doubt with any of the other camera's pictures, skipped or not. Of those, it's the one with the most of its own camera's pictures stamped within 2 seconds of it, skipped or not, and on a tie the first in shooting order.
- Searches go by their first camera, and then by their second.
- A picture that's skipped in either kind of question is left out of both kinds, even after FORGET. It can still be a match.
- `SAME B` answers a search with any picture, even one that isn't a match or is from another camera. If the first question isn't a search, it's refused with `ERR state`, whatever B is.
- One word after NEAR is always a length, and two words after SAME are always pictures.

**Names**
- A base name is PREFIX-PART-NUMBER. The number runs on through the parts, and both grow wider if they have to.
- A prefix has at most 64 bytes, no leading `-`, no space at either end, and none of `. / \ : * ? " < > |`.
- A prefix is refused if a listed file, or a folder that one is in, already has one of its base names, or one of its new paths, so the renames are safe in any order.
- The limit on extensions doesn't apply to INTO's folder, and one `/` at its end doesn't count toward its 400 bytes. `/` alone is refused, as `.` is.
- Names can be confirmed while pairs are still in doubt. The reply to NAME says how many.

**README.md's commands**
- A saved reply is whole if its lines are all together, the reverse list mirrors the rename list, and the `OK` line has their count and its line end. Any part of a second one gets it refused.
- A renaming is refused if it would move a folder, or .last-renaming itself. A broken link counts as having its name.
- An undo that stopped partway can be run again. One that puts back all that's left succeeds, even if some files are gone.

**Connections**
- A line has at most 2,048 bytes. Before a listing is accepted, a line that isn't a command closes the connection. After that it's only refused.
- A full server turns a newcomer away rather than end a session that has a listing.
