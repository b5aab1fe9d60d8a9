"""Runs the built server. PROGRAM is its path, and PORT is a free port."""
import contextlib
import os
import subprocess

from support.timing import timed

PORT = int(os.environ["PORT"])
SECONDARIES = [f"ns{i}" for i in range(20)]


def token(caller):
    return f"{caller}-0123456789abcdef"


@contextlib.contextmanager
def running_server(data="data", flags=(), first_serial=2**32 - 5, **variables):
    environment = dict(
        os.environ,
        **variables,
        PUBLISHERS=f"registry:{token('registry')}",
        SECONDARIES=",".join(f"{name}:{token(name)}" for name in SECONDARIES),
    )
    flags = ["--listen", f"127.0.0.1:{PORT}", "--data", data, "--first-serial", str(first_serial), *flags]
    server = subprocess.Popen([os.environ["PROGRAM"], *flags], env=environment, stdout=subprocess.PIPE)
    try:
        with timed("start"):
            assert server.stdout.readline().startswith(b"listening")
        yield server
    finally:
        server.kill()
        server.wait()
