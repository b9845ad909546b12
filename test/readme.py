#!/usr/bin/env python3
"""Runs README.md's examples as they're shown, apart from the port."""
import shlex
from pathlib import Path

from helpers import PORT, PROJECT, RENAME, UNDO, Session, run, running_server, shown_in_readme


def from_empty_files_to_renamed_ones_and_back():
    setup = [shown_in_readme(start) for start in ["clocks=", "talk() ", "talk <<"]]
    look = "ls -1 */* >&2"
    lines = ["set -e", f"cd {shlex.quote(str(PROJECT))}", *setup, look, RENAME, look, UNDO, look]
    shell = run("\n".join(lines).replace("/7070", f"/{PORT}"), Path("."))
    assert shell.returncode == 0 and shell.stdout.endswith("OK 6 files to rename\nOK bye\n"), shell

    renamed = shown_in_readme("r5/wedding-").splitlines()
    listed = sorted(line.split()[2] for line in setup[2].splitlines() if line.startswith(("r5", "z6")))
    assert shell.stderr.splitlines() == listed + renamed + listed, shell.stderr


def the_longer_session():
    shown = shown_in_readme("OK camera clock").splitlines()
    session = Session()
    played, request = list(session.greeting), []
    for line in [line for line in shown if line.startswith("> ")]:
        played.append(line)
        request.append(line[2:])
        if request[0] != "LISTING" or request[-1] == "END":
            played += session.send("\n".join(request), expected="")
            request = []
    assert played == shown, played


def main():
    with running_server():
        from_empty_files_to_renamed_ones_and_back()
        the_longer_session()


main()
