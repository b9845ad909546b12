#!/usr/bin/env python3
"""Runs sessions at once against the built server: real renames, and the largest sizes."""
import random
import shlex
import time
from concurrent.futures import ThreadPoolExecutor
from pathlib import Path

from helpers import RENAME, UNDO, Session, files_in, listing, make_files, picked, running_server, save, stamp
from helpers import succeeds, text_of


def shoot_wedding(rng):
    """Returns each file's listing line, and its picture's camera and true time."""
    errors = {"r5": 0, "z6": 3725.4, "phone": -86400 * 400.5}
    scenes = [(10, 11.5), (13, 14), (16, 22)]
    lines, truth = [], {}
    for camera, error in errors.items():
        starts = [rng.uniform(*rng.choice(scenes)) * 3600 for _ in range(200)]
        times = sorted(start + frame / 7 for start in starts for frame in range(rng.randint(1, 4)))
        for number, at in enumerate(times, 9800):
            stem = f"IMG_{number % 9999 + 1:04}"
            for path in [f"-{camera}/{stem}.CR3", f"-{camera}/{stem}.CR3.xmp", f"Zoë's $({camera})/{stem}.JPG"]:
                lines.append(f"{camera} {stamp(at + error + 86400 * 500)} {path}")
                truth[path] = (camera, at)
    rng.shuffle(lines)
    return lines, truth


def rename_real_files():
    """Answers every question truthfully, and has a shell carry out both lists."""
    lines, truth = shoot_wedding(random.Random(1))
    folder = Path("wedding")
    make_files(folder, truth)

    session = Session()
    reply = session.send(listing(lines))
    answers = 0
    while questions := picked("ask", reply):
        first, other = shlex.split(questions[0])[:2]
        reply = session.send("BEFORE" if truth[first][1] < truth[other][1] else "AFTER")
        answers += 1
        assert answers <= 45
    assert len(picked("part", session.send("NAME 'Ann & Bo' 1h"))) == 3

    save(folder, text_of(session.send("CONFIRM")))
    assert succeeds(RENAME, folder)
    renamed = files_in(folder)
    assert sorted(renamed.values()) == sorted(truth)

    # There's one base name for each picture, and one picture for each base name.
    named = sorted({(Path(new).name.split(".")[0], truth[old]) for new, old in renamed.items()})
    assert len(named) == len({base for base, _ in named}) == len(set(truth.values()))

    latest = {}
    for _, (camera, at) in named:
        assert at > latest.get(camera, 0) and at > max(latest.values(), default=0) - 5
        latest[camera] = at

    assert succeeds(UNDO, folder)
    assert files_in(folder) == {path: path for path in truth}


def search_for_shared_moments():
    """Can't judge pairs under a minute apart, but can spot a moment where she's told to look."""
    rng = random.Random(3)
    moments = [rng.uniform(10, 20) * 3600 for _ in range(40)]
    lines, truth, rolls = [], {}, {}
    for camera, error in {"r5": 0, "z6": 3725.4, "phone": -20_000.7}.items():
        bursts = [at + frame / 5 for at in moments if rng.random() < 0.6 for frame in range(4)]
        times = sorted(bursts + [rng.uniform(10, 20) * 3600 for _ in range(900)])
        rolls[camera] = [f"{camera}/IMG_{number:04}.JPG" for number in range(len(times))]
        for path, at in zip(rolls[camera], times):
            lines.append(f"{camera} {stamp(at + error)} {path}")
            truth[path] = at

    def answer(question):
        keyword, first, *rest = question.split()
        if keyword == "ask":
            gap = truth[rest[0]] - truth[first]
            return "NEAR" if abs(gap) < 60 else "BEFORE" if gap > 0 else "AFTER"
        roll = rolls[rest[1]]
        shown = roll[roll.index(rest[6]) : roll.index(rest[8]) + 1]
        same = [path for path in roll if abs(truth[path] - truth[first]) <= 1]
        assert len(shown) == int(rest[3]) and set(same) <= set(shown), question
        return f"SAME {same[0]}" if same else "SKIP"

    session = Session()
    reply = session.send(listing(lines))
    answers = 0
    while questions := [line for line in reply if line.endswith("SKIP?") or line.startswith("ask ")]:
        reply = session.send(answer(questions[0]))
        answers += 1
        assert answers <= 30
    assert picked("doubt", reply)[0].startswith("none")

    session.send("NAME w")
    latest = 0
    for line in picked("name", session.send("PREVIEW")):
        at = truth[line.split()[2]]
        assert at > latest - 5
        latest = max(latest, at)


def gather_real_files():
    """Moves a wedding into one folder and back. Nothing moves until she has made the folder."""
    lines, truth = shoot_wedding(random.Random(4))
    folder, into = Path("gathered"), "-the day/Zoë's $(all)"
    make_files(folder, truth)

    session = Session()
    session.send(listing(lines))
    session.send("NAME w")
    usual = [shlex.split(pair) for pair in picked("rename", session.send("CONFIRM"))]
    assert shlex.split(session.send(f"NAME w INTO {shlex.quote(into)}")[0]) == ["folder", f"{into}/"]
    save(folder, text_of(session.send("CONFIRM")))
    assert not succeeds(RENAME, folder)
    assert files_in(folder) == {path: path for path in truth}

    (folder / into).mkdir(parents=True)
    assert succeeds(RENAME, folder)
    assert files_in(folder) == {f"{into}/{Path(new).name}": old for old, new in usual}
    assert succeeds(UNDO, folder)
    assert files_in(folder) == {path: path for path in truth}


def timed(session, request, expected="OK"):
    start = time.monotonic()
    reply = session.send(request, expected)
    print(f"{time.monotonic() - start:6.2f} s  {request.split()[0]}: {reply[-1][:70]}")
    return reply


def largest_listing():
    """Has the most files, cameras and bytes, in paths that quoting makes four times as long."""
    rng = random.Random(2)
    quotes = "'" * 132
    lines = [f"c{i % 32:02} {stamp(rng.uniform(0, 40_000))} {quotes}/{i:06}.JPG" for i in range(50_001)]
    session = Session()
    timed(session, listing(lines), "ERR limit")
    timed(session, listing(line + "x" for line in lines[:-1]), "ERR limit")
    timed(session, listing(lines[:-1]))
    for request in ["SAME", "SKIP", "BEFORE", "NEAR", "ASK", "CLOCKS", "FORGET 1", f'NAME "{quotes[:64]}" 1us']:
        timed(session, request)
    assert len(picked("search", timed(session, "FIND 000000"))) == 31
    assert len(picked("name", timed(session, "PREVIEW"))) == 50_000
    assert len(timed(session, "CONFIRM")) == 100_001


def most_notes():
    """Has the most files and bytes, with a long note for each picture but its camera's first."""
    quotes = "'" * 132
    lines = [f"c{i % 32:02} {stamp(i // 32 * 3)} {quotes}{i:05}/a.JPG" for i in range(50_000)]
    session = Session()
    assert picked("note", timed(session, listing(lines)))[20:] == [f"and {50_000 - 32 - 20} more"]
    timed(session, "NAME w")
    assert len(timed(session, "CONFIRM")) == 100_001


def largest_folder():
    """Has the most files, and the longest extensions, prefix and folder, all of them quotes."""
    quotes = "'" * 400
    session = Session()
    timed(session, listing(f"c {stamp(i)} {i:05}{quotes[:108]}.{quotes[:31]}" for i in range(50_000)))
    timed(session, f'NAME w INTO "{quotes}a"', "ERR usage")
    timed(session, f'NAME "{quotes[:64]}" 1us INTO "{quotes}/"')
    assert shlex.split(timed(session, "PREVIEW")[0]) == ["folder", f"{quotes}/"]
    assert len(timed(session, "CONFIRM")) == 100_001


def largest_searches():
    """Has the most files, with a search for each pair of cameras and every picture a match."""
    session = Session()
    timed(session, listing(f"c{i % 3} {stamp(i // 6)} {i}.JPG" for i in range(50_000)))
    for pair in ["0 1", "0 2", "1 2"]:
        timed(session, f"NEAR {pair} 24h")
    searches = picked("search", timed(session, "ASK"))
    assert [line.split()[4] for line in searches] == ["16,667", "16,666", "16,666"]
    for request in ["FIND 25000", "SKIP", "SAME 25000"]:
        timed(session, request)


def most_clues():
    """Has the most clues, in one chain, which gives the longest paths."""
    session = Session()
    session.send(listing(f"c{i % 2} {stamp(0)} {i}.JPG" for i in range(1002)))
    for i in range(999):
        session.send(f"BEFORE {i} {i + 1}")
    timed(session, "BEFORE 999 0", "ERR conflict")
    timed(session, "BEFORE 999 1000")
    timed(session, "BEFORE 1000 1001", "ERR limit")
    timed(session, "NEAR 1000 1001", "ERR limit")
    timed(session, "FIND 1000")


def main():
    with running_server():
        with ThreadPoolExecutor() as pool:
            sessions = [rename_real_files, search_for_shared_moments, gather_real_files]
            sessions += [largest_listing, largest_searches, most_clues]
            clients = [pool.submit(f) for f in sessions]
        for client in clients:
            client.result()
        # These run alone, since each needs at least as much memory as the largest listing.
        most_notes()
        largest_folder()


main()
