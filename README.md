# Camera clock renaming session

After a wedding, you may have thousands of files from several cameras whose clocks disagree, so sorting them by time mixes up the day. This program works out the true order, and gives the files names that sort in that order, such as wedding-01-0001.CR3.

It's a server that you talk to in lines of text. You send it a listing of your files, and give it clues, such as that two pictures show the same moment. It narrows down each clock's error, asks about the pairs that would settle the most, and then gives you a list of renames. The server never sees or touches your files. A short script carries the list out, and another undoes it.

## Try it
You need Stet and bash. In this project's folder, build the server and start it. It runs until you press Ctrl-C.

    stet build
    tmp/main --listen 127.0.0.1:7070

Open a second terminal in the same folder. These lines remember where the project is, and make some empty files to practice on, from cameras called r5 and z6.

    clocks=$PWD
    cd "$(mktemp -d)"
    mkdir r5 z6
    touch r5/IMG_1.CR3 r5/IMG_1.xmp r5/IMG_2.CR3 r5/IMG_3.CR3 z6/DSC_1.NEF z6/DSC_2.NEF

Define `talk`, which sends its input to the server, shows the replies and saves them in reply.txt. If you have netcat, `nc 127.0.0.1 7070 | tee reply.txt` does the same job.

    talk() { bash -c 'exec 3<>/dev/tcp/127.0.0.1/7070 && cat >&3 | tee reply.txt <&3'; }

List each file with its camera and the time that the camera's clock showed. Then say that IMG_2 and DSC_2 show the same moment, which means that the z6 was an hour ahead. NAME proposes the new names, and CONFIRM asks for the list of renames.

    talk <<EOF
    LISTING
    r5 2026-06-13T14:00:00 r5/IMG_1.CR3
    r5 - r5/IMG_1.xmp
    r5 2026-06-13T14:05:00 r5/IMG_2.CR3
    r5 2026-06-13T17:00:00 r5/IMG_3.CR3
    z6 2026-06-13T15:02:00 z6/DSC_1.NEF
    z6 2026-06-13T15:05:00 z6/DSC_2.NEF
    END
    SAME IMG_2 DSC_2
    NAME wedding
    CONFIRM
    QUIT
    EOF

Now rename the files as reply.txt says.

    sh "$clocks/shell/rename.sh"

The two cameras' pictures are now numbered in one sequence, as `ls -1 */*` shows. The long pause before the last picture has started a second part, 02.

    r5/wedding-01-0001.CR3
    r5/wedding-01-0001.xmp
    r5/wedding-01-0003.CR3
    r5/wedding-02-0005.CR3
    z6/wedding-01-0002.NEF
    z6/wedding-01-0004.NEF

This gives the files their old names again.

    sh "$clocks/shell/undo.sh"

## Renaming your own pictures
A *picture* is one shot, and may have several files, such as a raw file, a JPEG and a *sidecar* like IMG_1.xmp, in which an editor keeps its changes. Those files are *companions*. They have one *stem*, which is the name without its extensions, and they all get the same new *base name* in its place. A picture's *stamp* is the time that its camera's clock showed, and its *frame number* is the camera's count in its name, such as the 42 in IMG_0042.

1. Go to the folder that holds your cards' folders, with `clocks` set and `talk` defined as above.
2. Write listing.txt, with a line of `CAMERA TIME PATH` for each file, between a `LISTING` line and an `END` line. Take the times from the pictures' Exif data, and write `-` for a sidecar's.
3. Run `cat listing.txt - | talk`, which sends the listing and then whatever you type. Read any `note` lines in the reply.
4. Look at the two pictures in each `ask` line, and answer BEFORE, AFTER, SAME or SKIP, or NEAR if they're too close to call. You can also give clues of your own. Go on until the reply says `doubt none`, or you're content.
5. Send NAME and a prefix, and check the names with PREVIEW. To gather the files in one folder, add `INTO FOLDER`, and make that folder yourself.
6. Send CONFIRM just once, since reply.txt may only hold one list. Then send QUIT, press Ctrl-D, and run rename.sh.

Your clues last only as long as the connection, because the server saves nothing. It has no sign-in or encryption, so only let it listen where you trust the network.

Here is the example again as a longer session, with a clue that's refused because it contradicts an earlier one. The lines marked `>` are the ones that you send.

    OK camera clock renaming session; HELP lists the commands
    > LISTING
    > r5 2026-06-13T14:00:00 r5/IMG_1.CR3
    > r5 - r5/IMG_1.xmp
    > r5 2026-06-13T14:05:00 r5/IMG_2.CR3
    > r5 2026-06-13T17:00:00 r5/IMG_3.CR3
    > z6 2026-06-13T15:02:00 z6/DSC_1.NEF
    > z6 2026-06-13T15:05:00 z6/DSC_2.NEF
    > END
    camera r5 has 3 pictures
    camera z6 has 2 pictures
    doubt 6 pairs of pictures could be in either order
    ask r5/IMG_2.CR3 z6/DSC_2.NEF BEFORE, AFTER, SAME or SKIP? (settles at least 3)
    OK 5 pictures in 6 files
    > BEFORE IMG_1 DSC_1
    clock r5 is the reference
    clock z6 is +1h2m1s or less from r5
    doubt 4 pairs of pictures could be in either order
    ask r5/IMG_2.CR3 z6/DSC_1.NEF BEFORE, AFTER, SAME or SKIP? (settles at least 2)
    OK clue 1 accepted
    > SAME IMG_2 DSC_2
    clock r5 is the reference
    clock z6 is +59m58s to +1h0m2s from r5
    doubt none, except between pictures a few seconds apart
    OK clue 2 accepted
    > BEFORE IMG_3 DSC_1
    clue 2 SAME r5/IMG_2.CR3 z6/DSC_2.NEF
    because r5/IMG_3.CR3 was taken at least 2h57m57s after z6/DSC_1.NEF
    ERR conflict that contradicts clue 2
    > NAME wedding
    part 1 has 4 pictures over 5m0s
    name wedding-01-0001 2026-06-13T14:00:00 r5/IMG_1.CR3 r5/IMG_1.xmp
    more 2 pictures
    name wedding-01-0004 2026-06-13T14:05:00 z6/DSC_2.NEF
    part 2 has 1 picture over 0s
    name wedding-02-0005 2026-06-13T17:00:00 r5/IMG_3.CR3
    doubt none, except between pictures a few seconds apart
    OK 5 pictures in 2 parts; PREVIEW shows them all, CONFIRM accepts
    > CONFIRM
    rename r5/IMG_1.CR3 r5/wedding-01-0001.CR3
    rename r5/IMG_1.xmp r5/wedding-01-0001.xmp
    rename z6/DSC_1.NEF z6/wedding-01-0002.NEF
    rename r5/IMG_2.CR3 r5/wedding-01-0003.CR3
    rename z6/DSC_2.NEF z6/wedding-01-0004.NEF
    rename r5/IMG_3.CR3 r5/wedding-02-0005.CR3
    reverse r5/wedding-02-0005.CR3 r5/IMG_3.CR3
    reverse z6/wedding-01-0004.NEF z6/DSC_2.NEF
    reverse r5/wedding-01-0003.CR3 r5/IMG_2.CR3
    reverse z6/wedding-01-0002.NEF z6/DSC_1.NEF
    reverse r5/wedding-01-0001.xmp r5/IMG_1.xmp
    reverse r5/wedding-01-0001.CR3 r5/IMG_1.CR3
    OK 6 files to rename

## What's proved
The compiler proves these statements for every input. The proofs start once a command or a listing's line has been read, and stop at the text of the reply, so they don't cover the scripts that move your files. They assume that each clock is wrong by one fixed amount all day. They don't say that a request never panics, or that a good listing, clue or NAME is accepted.

**Pictures,** in a listing that's accepted:
- Each listed file is in exactly one picture, or else is in none and keeps its name.
- Two files with times are one picture just when they have the same camera and stem, and are stamped within 2 seconds.
- A file with no time joins the picture that fits it best by the rules in NOTES.md, and keeps its name only if none fits. For this, a picture is judged only by its files that have times. src/belonging.stet has the exact rules.
- A sidecar that's beside a file with its stem and a time is part of a picture that has such a file in that folder, whatever camera it's listed under.
- Each camera's pictures are in the order of their stamps, then their frame numbers (allowing for a rollover), then the numbers added after those, and then their lines.

**Clues and clocks**
- A clue is only called a contradiction if it can't be true along with the cameras' stamps, their shooting order and the earlier clues that the refusal is about.
- A clue, or any other request about the listing, changes nothing if it's refused.
- FORGET takes back just the numbered clue, and is only refused if no clue has that number. No other request loses a clue.
- If the clues are true, each `clock` line is true as it's written, with its sign, its rounding and the camera that it's shown against. The proof would allow a range that's too wide, or a line that says `unknown`.

**Matches and questions**
- A picture's matches are the pictures that could show the same moment, which FIND looks for. If the clues are true, every picture that was taken within a second of it is among the matches that are found. The proof would allow too many matches, and doesn't cover the line that counts them and gives the first and last.
- FIND changes nothing.
- No question about order is chosen for two cameras that a NEAR clue joins. The proof would allow too few questions.

**Names**
- The sequence has each picture once, numbered from 1. It keeps each camera's order, and follows every BEFORE and AFTER clue. This rests on the check of the timeline, below.
- Different pictures never get the same base name. Each of a picture's files is in the rename list exactly once, gets that picture's base name, and keeps its extension. It goes into the folder that NAME gave with INTO, or else stays in its own.
- For the same prefix and pause, INTO changes no part, number or base name. That NAME uses the prefix and pause that you gave is only tested.
- The replies to NAME, PREVIEW and CONFIRM are all made from one set of names, that of the last NAME that was accepted. That the `name` and `folder` lines show it correctly is only tested.
- CONFIRM is refused just when no NAME has been accepted, or the clues have changed since the last one.
- The reverse list is the rename list backward, with each pair swapped. Carrying out both puts every listed file back, if every move succeeds and no unlisted file is in the way.

## What's checked on every call
Both checks are proved to let nothing wrong through. That they pass when they should is only tested.
- The accepted clues can all be true at once. The timeline that orders the names is checked against every stamp and clue, including SAME and NEAR, after each change. If that failed, the connection would end with no reply.
- No rename's target is a listed file, or another rename's target. NAME checks this, and if it fails, refuses with `ERR taken` and keeps the session. It's proved that CONFIRM only gives a list that passed. The server can't know about files that weren't listed.

## What's only tested
The jobs in this list have tests but no proof. Where it says so below, the tests compare the program with a slow model, which is a plain second version of the rules, on inputs that are drawn at random.

- **Reading a listing** is only tested, and the proofs take its results on trust. That covers where a path begins, where a stem ends, a file's kind, its frame number and any number added after it, and which names differ only in case or encoding.
- **Reading a command** is only tested, including that AFTER is BEFORE the other way around, which word is the folder, and which picture a clue names.
- **Sidecars.** Only tests show that one stays with the file that it extends, when that file has no time or an unknown extension.
- **Shooting order and notes.** Only tests show that stamps and frame numbers give the order in which a camera really shot, and that the right notes come in the right order. The notes about namesakes are compared with a slow model.
- **Refusals.** Tests check which listings, prefixes and folders are refused, including a prefix that clashes with a folder. Drawn listings are compared with a slow model, and then renamed and restored, with INTO and without.
- **Contradictions, clocks and questions** are compared with a slow model. That checks that every contradiction is found, that none of the clues shown is spare, that a clock is shown against the first camera that it's tied to, that ranges are as narrow as they can be, and that no question would settle more pairs between its two cameras.
- **Searches** are compared with a slow model too. That checks that SAME is accepted for every match, which picture a search is about, the order of the searches, and that any match ends the doubt between a search's cameras.
- **Answers and parts.** Tests check which clue an answer gives, which pictures SKIP skips, which pictures NAME's outline shows, where a pause starts a part, and that the names sort in the order of the sequence.
- **The wording of replies** is only tested, apart from the `clock`, `rename` and `reverse` lines. So is the quoting of paths. Drawn dialogues are checked against a plain record of their clues and previews.
- **The connection,** which carries a session from one request to the next, is only tested. How long it lasts in silence is tested on a simulated clock. test/session.py plays whole weddings through the built server, renames and restores their files, and runs the largest sizes.
- **The scripts that rename and undo** are only tested. test/renaming.py runs them on real files, damages replies at every place, and checks drawn histories of a folder against a plain record of each file. test/readme.py runs the two examples above.

To run the proofs and all of the tests, use `stet prove --thorough` and `stet test --thorough --scripts`.

## Reference
NOTES.md has the rules that must always hold, and the finer points that this page leaves out.

### Commands
A request is a line of UTF-8, with words quoted as in a shell. Paths in replies are quoted for a POSIX shell. Each line of a reply begins with a keyword, and the last begins with `OK` or `ERR CODE`. A refused request changes nothing. The codes are `unknown`, `usage`, `state`, `limit`, `listing`, `picture`, `clue`, `conflict`, `taken` and `closing`.

| Command | What it does |
|-|-|
| `LISTING`, lines, `END` | Sends the files, once in a session. The reply comes after `END` |
| `SAME A B [WITHIN]` | A and B show the same moment, within 1s or as given, up to 24h |
| `NEAR A B [WITHIN]` | A and B are too close to call, but within 2m or as given, up to 24h |
| `BEFORE A B`, `AFTER A B` | A was taken before B, or after it |
| `ASK` | Shows up to three questions: those about order, best first, and then searches |
| `SAME`, `NEAR [WITHIN]`, `BEFORE`, `AFTER`, `SKIP` | Answers the first question if it's about order. Skipped pictures aren't asked about again |
| `SAME B`, `SKIP` | Answers the first question if it's a search. SKIP skips its picture, and those from that camera stamped within 10s of it |
| `FIND A` | Shows where to look in each other camera for A's moment |
| `CLUES`, `FORGET NUMBER` | Shows the clues as commands that could be sent again, or takes one back |
| `CLOCKS` | Shows each clock's possible error. `+` means ahead |
| `NAME PREFIX [PAUSE] [INTO FOLDER]` | Enters naming mode, and outlines the parts. A pause of 20m, or as given, starts a part. INTO gathers the renamed files in FOLDER |
| `PREVIEW [PART]` | Shows each picture's new name, corrected time and files |
| `CONFIRM` | Returns the rename list and its reverse. After a change to the clues, use `NAME` again first |
| `HELP`, `QUIT` | |

A picture is named by the path of any of its files, or by a file name or stem that only it has.

### The listing
A listing's line is `CAMERA TIME PATH`, in any order of lines. The path is the rest of the line, unquoted. The time is what the camera's clock showed, as in `2026-06-13T14:03:22.25`, with no zone. If the fields are separated by tabs, the camera may have spaces and the time may be Exif's `2026:06:13 14:03:22`. Write `-` for a time or a camera that a companion doesn't have. NOTES.md says how companions are matched. One camera's files with the same stem are one picture if they're stamped within 2 seconds, even in different folders. Namesakes that are further apart, in different folders, are different pictures. Up to 60 seconds apart, the reply has a `note` that they may be one.

A picture's files are matched by their stem. Where a name has `.RAW-`, two digits and a dot, in any case, the stem ends before the first of these, and the rest is kept in the new name. So PXL_1.RAW-01.MP.COVER.jpg and PXL_1.RAW-02.ORIGINAL.dng become w-01-0001.RAW-01.MP.COVER.jpg and w-01-0001.RAW-02.ORIGINAL.dng. If that would leave no stem, or over 32 bytes of extensions, the name is read as usual. Other ways of naming one shot's files differently aren't recognized, so such files get different numbers.

A camera's pictures with one stamp go by frame number, which is the stem's last run of three or more digits, or else the digits that end it. So IMG_0041-2 comes before IMG_0042, and that before IMG_0042-2. The rule can't always be right: with one stamp, 2026-day-100 comes before 2026-day-99. A clue can't overrule it, but listing them with different times does.

### Matches and searches
A's matches are the pictures B for which `SAME A B` wouldn't now be a contradiction. For each other camera, `FIND A` says how many there are, and gives the first and last in shooting order. With none, the line ends at `among 0 pictures`.

    search A4.JPG in b among 3 pictures from B2.JPG to B4.JPG

NEAR counts as SAME does, but while it joins two cameras, there are no more questions about their order. They get a search instead, for a picture that's in a burst if possible. Searches come after all questions about order.

    search A2.JPG in b among 4 pictures from B2.JPG to B5.JPG SAME PICTURE or SKIP?

If that's the first question, `SAME B3` means `SAME A2 B3`. Answering with any match leaves no pair from those two cameras in doubt.

### Gathering the files in one folder
Each file stays in its own folder, unless NAME ends with `INTO FOLDER`. The names are the same, but the rename list then moves each picture's files straight into FOLDER, and the reverse list moves them back. The replies to NAME and PREVIEW begin with a `folder` line.

    > NAME wedding INTO day/all
    folder day/all/
    part 1 has 4 pictures over 5m0s
    ...
    > CONFIRM
    rename r5/IMG_1.CR3 day/all/wedding-01-0001.CR3
    rename r5/IMG_1.xmp day/all/wedding-01-0001.xmp
    rename z6/DSC_1.NEF day/all/wedding-01-0002.NEF
    ...

**Make the folder yourself before you rename,** as with `mkdir -p day/all`. It may be one that some of your files are already in. A file that keeps its name stays where it is. Each NAME replaces the last, so give INTO each time.

FOLDER is one word, follows the rules in NOTES.md for a listed path, and may end in `/`. NAME gets `ERR taken` if a listed file has the path of the folder or of one that it's in, or if two of a picture's files would get one path, as card/IMG_1.JPG and backup/IMG_1.JPG would. For such a picture, leave out INTO, or connect again and list only one of the two.

### Renaming and undoing
Run both scripts in the folder that the listing's paths start from. They're short, and their comments explain each step.

[shell/rename.sh](shell/rename.sh) first checks that reply.txt has exactly one reply to CONFIRM, whole and with plain line ends. Replies to other requests may be saved around it. The server can't see the disk, so the script also checks that each file is there, each new name is free and the folders can be written to. If not, it moves nothing, says why and fails. It notes each move in .last-renaming before it makes it.

[shell/undo.sh](shell/undo.sh) undoes the last renaming that was begun in this folder, even if it stopped partway, and whatever reply.txt now holds. **It reaches back only one renaming,** and one that was refused doesn't count.

The undo moves nothing, says why and fails if there's nothing to take back, if another file has an old name that it needs, or if another file has taken a renamed one's place, as when you swap two names by hand. It knows each file by a checksum of its last 64 KB. A file that's dated after the renaming is taken for an edit, and goes back as the file whose name it has. If it refuses a file that you know is right, `touch` that file and run it again.

An old folder that you've removed is made again. If a renamed file is gone, the undo says so and puts back the rest, and you can run it again if the file turns up.

## Limits
**Sizes and times**
- A session takes up to 50,000 files in 8 MiB, 32 cameras and 1,000 clues. At that size a request takes a second or so, but the worst contradiction can take nearly a minute. Renaming and undoing each take a minute or two.
- With 10,000 files, the server needs about 30 MB. At the largest size it needs about 450 MB, or up to about 800 MB if INTO's folder is 400 quotation marks.
- A session ends after 10 minutes of silence, or 12 hours once it has a listing, even if that's partway through a request. A client that stops reading a long reply for 60 seconds may be dropped, and lose its clues.

**Rare cases**
- A stuck clock leaves only the frame numbers, which can't show whether the counter rolled over: IMG_0001 to IMG_9500 with one stamp are named from IMG_1000, with IMG_0001 to IMG_0999 last. If more than 200 of a camera's pictures have one stamp, a `note` in the reply to the listing says that their order is a guess. With 200 or fewer, there's no such note.
- INTO takes sidecars out of an editor's subfolder, where the editor may expect to find them.
- Neither the server nor the scripts notice an unlisted file that has one of the new base names and another extension.
- If you've culled a picture but kept its sidecar, that sidecar may join the same camera's namesake in another folder.
- A command's words must be separated by spaces or tabs. With form feeds, a clue can be misread.
- CLUES can show a command that's too long to send again, if its paths have hundreds of apostrophes.
