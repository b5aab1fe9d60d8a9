#!/usr/bin/env python3
"""Runs the bash blocks in README.md, and checks that they print its text blocks."""
import os
import pathlib
import re
import subprocess

from support.server import PORT

README = (pathlib.Path(__file__).parent.parent / "README.md").read_text()


def blocks(language):
    return re.findall(f"```{language}\n(.*?)```", README.replace("5353", str(PORT)), re.DOTALL)


def without_ids(text):
    """A transfer's id is new each time, and so is a page's digest, which covers it."""
    return re.sub(r"\b([0-9a-f]{32}){1,2}\b", "...", text)


def run_the_example():
    start, *calls = blocks("bash")
    start = start.removeprefix("stet build\n").replace("tmp/main", 'exec "$PROGRAM"')
    environment = dict(os.environ, TMPDIR=os.getcwd())
    server = subprocess.Popen(["bash", "-c", start], env=environment, stdout=subprocess.PIPE, text=True)
    try:
        assert server.stdout.readline() == f"listening on 127.0.0.1:{PORT}\n"
        printed = subprocess.check_output(["bash", "-ec", "".join(calls)], text=True, timeout=120)
        assert without_ids(printed) == without_ids("".join(blocks("text"))), printed
    finally:
        server.kill()
        server.wait()


if __name__ == "__main__":
    run_the_example()
