"""What the scripts share: the built server, a client for it, and README.md's commands."""
import os
import socket
import subprocess
from contextlib import contextmanager
from datetime import datetime, timedelta
from pathlib import Path
from textwrap import dedent

PORT = int(os.environ["PORT"])
PROJECT = Path(__file__).resolve().parent.parent
PARAGRAPHS = (PROJECT / "README.md").read_text().split("\n\n")


def shown_in_readme(start):
    """Returns README.md's one indented block that begins with this text."""
    [block] = [dedent(block) for block in PARAGRAPHS if block.startswith("    " + start)]
    return block


RENAME = shown_in_readme('sh "$clocks/shell/rename.sh"')
UNDO = shown_in_readme('sh "$clocks/shell/undo.sh"')


@contextmanager
def running_server():
    command = [os.environ["PROGRAM"], "--listen", f"127.0.0.1:{PORT}"]
    server = subprocess.Popen(command, stdout=subprocess.PIPE)
    try:
        assert server.stdout.readline().startswith(b"listening")
        yield
        server.terminate()
        assert server.wait(20) == 0
    finally:
        server.kill()


class Session:
    def __init__(self):
        self.socket = socket.create_connection(("127.0.0.1", PORT), timeout=120)
        self.lines = self.socket.makefile(encoding="utf-8", newline="\n")
        self.greeting = self.read()
        assert self.greeting[-1].startswith("OK")

    def read(self):
        reply = []
        while not reply or not reply[-1].startswith(("OK", "ERR")):
            line = self.lines.readline()
            assert line, "the server hung up"
            reply.append(line.rstrip("\n"))
        return reply

    def send(self, request, expected="OK"):
        self.socket.sendall(request.encode() + b"\n")
        reply = self.read()
        assert reply[-1].startswith(expected), (request[:200], reply[-5:])
        return reply


def listing(lines):
    return "\n".join(["LISTING", *lines, "END"])


def stamp(seconds):
    return (datetime(2026, 6, 13) + timedelta(seconds=int(seconds))).isoformat()


def picked(keyword, reply):
    return [line[len(keyword) + 1 :] for line in reply if line.startswith(keyword + " ")]


def files_in(folder):
    """Returns the contents of each file, apart from those that README.md's commands use."""
    own = ["reply.txt", ".last-renaming"]
    paths = [path for path in folder.rglob("*") if path.is_file() and path.name not in own]
    return {str(path.relative_to(folder)): path.read_text() for path in paths}


def make_files(folder, paths):
    """Each file holds its first path."""
    for path in paths:
        (folder / path).parent.mkdir(parents=True, exist_ok=True)
        (folder / path).write_text(path)


def text_of(reply):
    return "".join(line + "\n" for line in reply)


def save(folder, text):
    (folder / "reply.txt").write_bytes(text.encode())


def run(commands, folder):
    env = {**os.environ, "clocks": str(PROJECT), "TMPDIR": os.getcwd()}
    return subprocess.run(["sh", "-c", commands], cwd=folder, env=env, capture_output=True, text=True)


def succeeds(commands, folder):
    return run(commands, folder).returncode == 0
