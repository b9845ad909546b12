#!/usr/bin/env python3
"""Runs README.md's commands on real files, when the disk or the saved reply isn't as expected."""
import shlex
from concurrent.futures import ThreadPoolExecutor
from pathlib import Path

from helpers import RENAME, UNDO, Session, files_in, listing, make_files, picked, running_server, save, stamp
from helpers import succeeds, text_of


def rename_on_a_changed_disk():
    """Has each file go missing, each new name be taken, and the renames stop after each one."""
    paths = ["a.CR2", "a.xmp", "it's b.CR2", "c.CR2"]
    session = Session()
    session.send(listing(f"r5 {stamp(i)} {path}" for i, path in enumerate(paths)))
    session.send("NAME w")
    reply = session.send("CONFIRM")
    renames = [shlex.split(pair) for pair in picked("rename", reply)]

    for i, (old, new) in enumerate(renames):
        folder = Path(f"stopped-{i}")
        make_files(folder, paths)
        save(folder, text_of(reply))
        for source, target in renames[:i]:
            (folder / source).rename(folder / target)
        succeeds(UNDO, folder)
        assert files_in(folder) == {path: path for path in paths}, "it wasn't undone"

        for name, on_disk in [("missing", set(paths) - {old}), ("taken", [*paths, new])]:
            folder = Path(f"{name}-{i}")
            make_files(folder, on_disk)
            save(folder, text_of(reply))
            assert not succeeds(RENAME, folder), f"no error for {folder}"
            assert files_in(folder) == {path: path for path in on_disk}, f"{folder} was changed"


def main():
    tests = [rename_on_a_changed_disk]
    with running_server(), ThreadPoolExecutor() as pool:
        for test in [pool.submit(f) for f in tests]:
            test.result()


main()
