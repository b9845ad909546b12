#!/usr/bin/env python3
"""Runs README.md's commands on real files, when the disk or the saved reply isn't as expected."""
import shlex
from concurrent.futures import ThreadPoolExecutor
from pathlib import Path

from helpers import RENAME, UNDO, Session, files_in, listing, make_files, picked, run, running_server, save
from helpers import stamp, succeeds, text_of

TWO_PICTURES = [
    "r5 2026-06-13T14:00:00 r5/IMG_1.CR3",
    "r5 - r5/IMG_1.xmp",
    "r6 2026-06-13T14:01:00 r6/IMG_7.CR3",
    "r6 - r6/IMG_7.xmp",
]
AS_LISTED = {line.split()[2]: line.split()[2] for line in TWO_PICTURES}
GATHERED = dict(zip([f"all/w-01-000{n}.{kind}" for n in [1, 2] for kind in ["CR3", "xmp"]], AS_LISTED))


def confirmed(session, name="NAME w INTO all"):
    session.send(name)
    return text_of(session.send("CONFIRM"))


def two_pictures(name):
    """Returns a folder with the files and a saved reply, and the session that gave the reply."""
    folder, session = Path(name), Session()
    make_files(folder, AS_LISTED)
    (folder / "all").mkdir()
    session.send(listing(TWO_PICTURES))
    save(folder, confirmed(session))
    return folder, session


def refusal(commands, folder):
    """Checks that the commands move nothing, say why and fail. Returns what they said."""
    before = files_in(folder)
    shell = run(commands, folder)
    assert files_in(folder) == before, f"{folder} was changed to {files_in(folder)}"
    assert shell.returncode != 0 and shell.stderr, f"no error for {folder}"
    return shell.stderr


def undo_after_saving_another_reply():
    folder, session = two_pictures("another-reply")
    assert succeeds(RENAME, folder) and files_in(folder) == GATHERED
    session.send("BEFORE IMG_7 IMG_1")
    save(folder, confirmed(session))
    refusal(RENAME, folder)
    assert succeeds(UNDO, folder) and files_in(folder) == AS_LISTED, files_in(folder)
    assert succeeds(RENAME, folder) and files_in(folder)["all/w-01-0001.CR3"] == "r6/IMG_7.CR3"
    assert succeeds(UNDO, folder) and files_in(folder) == AS_LISTED


def undo_too_soon_in_the_way_and_twice():
    folder, _ = two_pictures("in-the-way")
    assert "nothing to take back" in refusal(UNDO, folder)
    assert succeeds(RENAME, folder)
    (folder / "r5/IMG_1.CR3").write_text("from a new card")
    assert "r5/IMG_1.CR3" in refusal(UNDO, folder)
    (folder / "r5/IMG_1.CR3").unlink()
    assert succeeds(UNDO, folder) and files_in(folder) == AS_LISTED
    assert "nothing to take back" in refusal(UNDO, folder)


def undo_after_moving_some_back():
    folder, _ = two_pictures("some-back")
    assert succeeds(RENAME, folder)
    for kind in ["CR3", "xmp"]:
        (folder / f"all/w-01-0002.{kind}").rename(folder / f"r6/IMG_7.{kind}")
    assert succeeds(UNDO, folder) and files_in(folder) == AS_LISTED


def rename_on_a_changed_disk():
    """Has each file go missing, each new name be taken, and the renames stop after each one."""
    paths = ["a.CR2", "a.xmp", "it's b.CR2", "c.CR2"]
    session = Session()
    session.send(listing(f"r5 {stamp(i)} {path}" for i, path in enumerate(paths)))
    session.send("NAME w")
    reply = session.send("CONFIRM")
    renames = [shlex.split(pair) for pair in picked("rename", reply)]

    for i, (old, new) in enumerate(renames):
        folder = Path(f"stopped-{i}")
        make_files(folder, paths)
        save(folder, text_of(reply))
        for source, target in renames[:i]:
            (folder / source).rename(folder / target)
        succeeds(UNDO, folder)
        assert files_in(folder) == {path: path for path in paths}, "it wasn't undone"

        for name, on_disk in [("missing", set(paths) - {old}), ("taken", [*paths, new])]:
            folder = Path(f"{name}-{i}")
            make_files(folder, on_disk)
            save(folder, text_of(reply))
            assert not succeeds(RENAME, folder), f"no error for {folder}"
            assert files_in(folder) == {path: path for path in on_disk}, f"{folder} was changed"


def main():
    tests = [undo_after_saving_another_reply, undo_too_soon_in_the_way_and_twice, undo_after_moving_some_back]
    tests += [rename_on_a_changed_disk]
    with running_server(), ThreadPoolExecutor() as pool:
        for test in [pool.submit(f) for f in tests]:
            test.result()


main()
