#!/usr/bin/env python3
"""Runs README.md's commands on real files, when the disk or the saved reply isn't as expected."""
import os
import random
import shlex
import shutil
from concurrent.futures import ThreadPoolExecutor
from itertools import combinations
from pathlib import Path

from helpers import RENAME, UNDO, Session, files_in, listing, make_files, picked, run, running_server, save
from helpers import stamp, succeeds, text_of

HOOKED_MV = Path("hooked/mv").resolve()

TWO_PICTURES = [
    "r5 2026-06-13T14:00:00 r5/IMG_1.CR3",
    "r5 - r5/IMG_1.xmp",
    "r6 2026-06-13T14:01:00 r6/IMG_7.CR3",
    "r6 - r6/IMG_7.xmp",
]
AS_LISTED = {line.split()[2]: line.split()[2] for line in TWO_PICTURES}
GATHERED = dict(zip([f"all/w-01-000{n}.{kind}" for n in [1, 2] for kind in ["CR3", "xmp"]], AS_LISTED))
RAW_FILES = [line for line in TWO_PICTURES if line.endswith(".CR3")]
RAW_AS_LISTED = {path: path for path in AS_LISTED if path.endswith(".CR3")}


def confirmed(session, name="NAME w INTO all"):
    session.send(name)
    return text_of(session.send("CONFIRM"))


def two_pictures(name, lines=TWO_PICTURES):
    """Returns a folder with the files and a saved reply, and the session that gave the reply."""
    folder, session = Path(name), Session()
    make_files(folder, [line.split()[2] for line in lines])
    (folder / "all").mkdir()
    session.send(listing(lines))
    save(folder, confirmed(session))
    return folder, session


def refusal(commands, folder):
    """Checks that the commands move nothing, say why and fail. Returns what they said."""
    before = files_in(folder)
    shell = run(commands, folder)
    assert files_in(folder) == before, f"{folder} was changed to {files_in(folder)}"
    assert shell.returncode != 0 and shell.stderr, f"no error for {folder}"
    return shell.stderr


def make_hooked_mv():
    HOOKED_MV.parent.mkdir()
    HOOKED_MV.write_text(f'#!/bin/sh\neval "$HOOK"\nexec {shutil.which("mv")} "$@"\n')
    HOOKED_MV.chmod(0o755)


def before_each_move(hook, commands):
    """The same commands, whose mv first runs the hook. That sees mv's arguments."""
    return f'export HOOK={shlex.quote(hook)} PATH={shlex.quote(str(HOOKED_MV.parent))}:"$PATH"\n{commands}'


def stopping_after(moves, commands):
    """The same commands, which are killed as they begin one more move than this."""
    hook = f'echo >>"$TALLY"; [ $(wc -l <"$TALLY") -le {moves} ] || {{ kill -KILL $PPID; exit 1; }}'
    return f'export TALLY="$(mktemp)"\n{before_each_move(hook, commands)}'


def undo_after_saving_another_reply():
    folder, session = two_pictures("another-reply")
    assert succeeds(RENAME, folder) and files_in(folder) == GATHERED
    session.send("BEFORE IMG_7 IMG_1")
    save(folder, confirmed(session))
    refusal(RENAME, folder)
    assert succeeds(UNDO, folder) and files_in(folder) == AS_LISTED, files_in(folder)
    assert succeeds(RENAME, folder) and files_in(folder)["all/w-01-0001.CR3"] == "r6/IMG_7.CR3"
    assert succeeds(UNDO, folder) and files_in(folder) == AS_LISTED


def undo_too_soon_in_the_way_and_twice():
    folder, _ = two_pictures("in-the-way")
    assert "nothing to take back" in refusal(UNDO, folder)
    assert succeeds(RENAME, folder)
    (folder / "r5/IMG_1.CR3").write_text("from a new card")
    assert "r5/IMG_1.CR3" in refusal(UNDO, folder)
    (folder / "r5/IMG_1.CR3").unlink()
    assert succeeds(UNDO, folder) and files_in(folder) == AS_LISTED
    assert "nothing to take back" in refusal(UNDO, folder)


def undo_after_moving_some_back():
    folder, _ = two_pictures("some-back")
    assert succeeds(RENAME, folder)
    for kind in ["CR3", "xmp"]:
        (folder / f"all/w-01-0002.{kind}").rename(folder / f"r6/IMG_7.{kind}")
    assert succeeds(UNDO, folder) and files_in(folder) == AS_LISTED


def undo_another_file_only_once_it_is_touched():
    folder, _ = two_pictures("touched", RAW_FILES)
    assert succeeds(RENAME, folder)
    other = folder / "all/w-01-0001.CR3"
    other.write_text("other")
    os.utime(other, (1e9, 1e9))
    assert refusal(UNDO, folder) == "all/w-01-0001.CR3 isn't the file that was r5/IMG_1.CR3\n"
    other.touch()
    assert succeeds(UNDO, folder) and files_in(folder) == {**RAW_AS_LISTED, "r5/IMG_1.CR3": "other"}


def undo_again_when_a_file_turns_up():
    folder, _ = two_pictures("turns-up", RAW_FILES)
    assert succeeds(RENAME, folder)
    away = (folder / "all/w-01-0002.CR3").rename("turns-up.CR3")
    shell = run(UNDO, folder)
    assert (shell.returncode, shell.stderr) == (0, "couldn't put back all/w-01-0002.CR3 as r6/IMG_7.CR3\n")
    assert files_in(folder) == {"r5/IMG_1.CR3": "r5/IMG_1.CR3"}
    away.rename(folder / "all/w-01-0002.CR3")
    assert succeeds(UNDO, folder) and files_in(folder) == RAW_AS_LISTED
    assert "nothing to take back" in refusal(UNDO, folder)


def move_a_link_and_not_its_target():
    folder, _ = two_pictures("link", RAW_FILES)
    link = folder / "r5/IMG_1.CR3"
    link.rename(folder / "r5/real")
    link.symlink_to("real")
    assert succeeds(RENAME, folder) and os.readlink(folder / "all/w-01-0001.CR3") == "real"
    assert os.listdir(folder / "r5") == ["real"]
    assert succeeds(UNDO, folder) and os.readlink(link) == "real"
    assert files_in(folder) == {**RAW_AS_LISTED, "r5/real": "r5/IMG_1.CR3"}


def stop_at_a_name_that_is_taken_meanwhile():
    """mv -n may skip a file and still succeed."""
    folder, _ = two_pictures("meanwhile")
    intruder = '[ "$3" != r6/IMG_7.CR3 ] || printf other >"$4"'
    assert not succeeds(before_each_move(intruder, RENAME), folder)
    assert succeeds(UNDO, folder) and files_in(folder) == {**AS_LISTED, "all/w-01-0002.CR3": "other"}


def rename_only_what_can_be_undone():
    folder, _ = two_pictures("no-record")
    (folder / ".last-renaming").mkdir()
    refusal(RENAME, folder)

    folder, _ = two_pictures("listed-again")
    assert succeeds(RENAME, folder)
    for path in [".last-renaming", "all"]:
        session = Session()
        session.send(listing([f"r5 {stamp(0)} all/w-01-0001.CR3", f"r5 {stamp(1)} {path}"]))
        save(folder, confirmed(session, "NAME x"))
        assert path in refusal(RENAME, folder)
    assert succeeds(UNDO, folder) and files_in(folder) == AS_LISTED


def never_overwrite_a_broken_link():
    folder, _ = two_pictures("links")
    for commands, path in [(RENAME, "all/w-01-0002.xmp"), (UNDO, "r6/IMG_7.xmp")]:
        (folder / path).symlink_to("nowhere")
        assert path in refusal(commands, folder)
        (folder / path).unlink()
        assert succeeds(commands, folder)
    assert files_in(folder) == AS_LISTED


def refuse_a_damaged_reply():
    folder, session = two_pictures("damaged")
    reply = confirmed(session)
    lines = reply.splitlines(keepends=True)
    for damaged in [
        reply[: reply.index("all/w-01-00")] + "all/w-01-00",
        "".join(lines[:-1]),
        "".join(lines[:1] + lines[2:]),
        reply.replace("\n", "\r\n"),
        "",
        reply + confirmed(session, "NAME x INTO all"),
    ]:
        save(folder, damaged)
        refusal(RENAME, folder)


def rename_from_a_whole_session():
    folder, _ = two_pictures("whole-session")
    session = Session()
    replies = [session.greeting]
    for request in ["HELP", "CONFIRM", listing(TWO_PICTURES), "NAME w INTO all", "PREVIEW", "CONFIRM", "QUIT"]:
        replies.append(session.send(request, expected=""))
    save(folder, "".join(map(text_of, replies)))
    assert succeeds(RENAME, folder) and files_in(folder) == GATHERED


def damaged_forms(reply):
    """Yields the reply with each small fault that saving it could bring."""
    for at in range(len(reply)):
        yield reply[:at]
        yield reply + reply[: at + 1]
        yield reply[:at] + reply[at + 1 :]
        for extra in "\r\nx":
            yield reply[:at] + extra + reply[at:]
    lines = reply.splitlines(keepends=True)
    for start, end in combinations(range(len(lines) + 1), 2):
        yield "".join(lines[:start] + lines[end:])
        yield "".join(lines[:end] + lines[start:])
    yield reply.replace("'", "")
    yield reply.replace("'", "’")


def rename_only_from_one_whole_reply(paths):
    """Files move just when the reply is saved once as it was sent, apart from blank lines around it."""
    folder, session = Path(f"whole-{len(paths)}"), Session()
    make_files(folder, paths)
    session.send(listing(f"r5 {stamp(i)} {path}" for i, path in enumerate(paths)))
    reply = confirmed(session, "NAME w")
    save(folder, reply)
    assert succeeds(RENAME, folder)
    renamed = files_in(folder)
    assert succeeds(UNDO, folder)

    for text in damaged_forms(reply):
        save(folder, text)
        if text in [reply, "\n" + reply, reply + "\n"]:
            assert succeeds(RENAME, folder) and files_in(folder) == renamed and succeeds(UNDO, folder)
        else:
            assert "reply.txt" in refusal(RENAME, folder), text


def damage_plain_names():
    rename_only_from_one_whole_reply(["a.CR3"])


def damage_quoted_names():
    rename_only_from_one_whole_reply(["a.CR3", "é $(>b)/it's.jpg"])


def accept_every_character():
    """The check of the reply has to know all of the server's quoting."""
    folder, session = Path("characters"), Session()
    paths = [f"{c}x{i}{c}.JPG" for i, c in enumerate(map(chr, range(32, 127))) if c not in "/\\"]
    make_files(folder, paths)
    session.send(listing(f"r5 {stamp(i)} ./{path}" for i, path in enumerate(paths)))
    save(folder, confirmed(session, "NAME w"))
    assert succeeds(RENAME, folder)
    assert files_in(folder) == {f"w-01-{i:04}.JPG": path for i, path in enumerate(paths, 1)}
    assert succeeds(UNDO, folder) and files_in(folder) == {path: path for path in paths}


def rename_on_a_changed_disk():
    """Has each file go missing, each new name be taken, and the renames stop after each one."""
    paths = ["a.CR2", "a.xmp", "it's b.CR2", "c.CR2"]
    session = Session()
    session.send(listing(f"r5 {stamp(i)} {path}" for i, path in enumerate(paths)))
    session.send("NAME w")
    reply = session.send("CONFIRM")
    renames = [shlex.split(pair) for pair in picked("rename", reply)]

    for i, (old, new) in enumerate(renames):
        folder = Path(f"stopped-{i}")
        make_files(folder, paths)
        save(folder, text_of(reply))
        assert not succeeds(stopping_after(i, RENAME), folder)
        assert succeeds(UNDO, folder) == (i > 0)
        assert files_in(folder) == {path: path for path in paths}, "it wasn't undone"

        for name, on_disk in [("missing", set(paths) - {old}), ("taken", [*paths, new])]:
            folder = Path(f"{name}-{i}")
            make_files(folder, on_disk)
            save(folder, text_of(reply))
            assert not succeeds(RENAME, folder), f"no error for {folder}"
            assert files_in(folder) == {path: path for path in on_disk}, f"{folder} was changed"


class History:
    """Does things at random in one folder, and checks the disk against a plain record of each file."""

    def __init__(self, seed):
        self.rng, self.folder = random.Random(seed), Path(f"history-{seed}")
        self.steps = []
        self.disk = {}  # each path's contents, whose first line tells the files apart
        self.saved = []  # the renames in reply.txt
        self.begun = []  # the last renaming's old path, new path and contents for each file
        for path in ["a.CR3", "a.xmp", "r6/a.CR3", "r6/it's $(b).JPG"]:
            self.copy_in(path)
        self.confirm()

    def play(self):
        steps = [self.confirm, self.rename, self.undo] * 4
        steps += [self.take_a_name, self.take_a_name, self.cull, self.edit, self.swap, self.tidy]
        for step in [self.rename] + self.rng.choices(steps, k=30):
            self.steps.append(step.__name__)
            step()
            assert files_in(self.folder) == self.disk, (self.folder, self.steps)

    def confirm(self):
        lines = [f"c{i} {stamp(self.rng.randrange(60))} {path}" for i, path in enumerate(self.disk)]
        session = Session()
        session.send(listing(lines), expected="")
        session.send(f"NAME {self.rng.choice('vww')} {self.rng.choice(['', 'INTO all'])}", expected="")
        reply = session.send("CONFIRM", expected="")
        (self.folder / "all").mkdir(exist_ok=True)
        save(self.folder, text_of(reply))
        self.saved = [shlex.split(pair) for pair in picked("rename", reply)]

    def rename(self):
        if self.saved and all(
            old in self.disk and new not in self.disk and (self.folder / new).parent.exists()
            for old, new in self.saved
        ):
            begun = [(old, new, self.disk[old]) for old, new in self.saved]
            self.begun = begun[: self.carry_out(RENAME, self.saved) + 1]
        else:
            refusal(RENAME, self.folder)

    def undo(self):
        moves = []
        for old, new, contents in self.begun:
            if new not in self.disk:
                continue
            is_that_file = self.disk[new].startswith(contents)
            if is_that_file and old not in self.disk:
                moves.append((new, old))
            elif is_that_file or self.disk.get(old) != contents:
                return refusal(UNDO, self.folder)
        if not moves:
            return refusal(UNDO, self.folder)
        self.carry_out(UNDO, moves)
        if all(old in self.disk and new not in self.disk for old, new, _ in self.begun):
            self.begun = []

    def carry_out(self, commands, moves):
        """Sometimes stops the commands partway. Returns how many files they should have moved."""
        count = self.rng.choice([len(moves), len(moves), self.rng.randrange(len(moves))])
        shell = run(stopping_after(count, commands), self.folder)
        assert (shell.returncode == 0) == (count == len(moves)), (self.folder, self.steps, shell.stderr)
        for source, target in moves[:count]:
            self.disk[target] = self.disk.pop(source)
        return count

    def copy_in(self, path):
        """Adds a file that has the date when it was shot."""
        self.disk[path] = f"{path} from step {len(self.steps)}\n"
        (self.folder / path).parent.mkdir(parents=True, exist_ok=True)
        (self.folder / path).write_text(self.disk[path])
        os.utime(self.folder / path, (1e9, 1e9))

    def take_a_name(self):
        names = [name for pair in self.saved + self.begun for name in pair[:2] if name not in self.disk]
        if names:
            self.copy_in(self.rng.choice(names))

    def cull(self):
        if len(self.disk) > 2:
            path = self.rng.choice(list(self.disk))
            (self.folder / path).unlink()
            del self.disk[path]

    def edit(self):
        """Saves a renamed file as an editor does, by putting a new one in its place."""
        for _, new, contents in self.begun:
            if self.disk.get(new) == contents and self.rng.random() < 0.5:
                self.disk[new] += "edited\n"
                (self.folder / "draft").write_text(self.disk[new])
                (self.folder / "draft").replace(self.folder / new)

    def swap(self):
        unedited = [path for path, contents in self.disk.items() if "edited" not in contents]
        if len(unedited) >= 2:
            a, b = self.rng.sample(unedited, 2)
            for source, target in [(a, "aside"), (b, a), ("aside", b)]:
                (self.folder / source).rename(self.folder / target)
            self.disk[a], self.disk[b] = self.disk[b], self.disk[a]

    def tidy(self):
        for path in list(self.folder.iterdir()):
            if path.is_dir() and not any(path.iterdir()):
                path.rmdir()


def drawn_histories():
    for seed in range(100):
        History(seed).play()


def main():
    tests = [undo_after_saving_another_reply, undo_too_soon_in_the_way_and_twice, undo_after_moving_some_back]
    tests += [undo_another_file_only_once_it_is_touched, undo_again_when_a_file_turns_up, move_a_link_and_not_its_target]
    tests += [stop_at_a_name_that_is_taken_meanwhile, rename_only_what_can_be_undone, never_overwrite_a_broken_link]
    tests += [refuse_a_damaged_reply, rename_from_a_whole_session, damage_plain_names, damage_quoted_names]
    tests += [accept_every_character, rename_on_a_changed_disk, drawn_histories]
    make_hooked_mv()
    with running_server(), ThreadPoolExecutor() as pool:
        for test in [pool.submit(f) for f in tests]:
            test.result()


main()
