"""Runs the built server. PROGRAM is its path, and PORT is a free port."""
import contextlib
import os
import subprocess
import tempfile

from support.timing import timed

PORT = int(os.environ["PORT"])
SECONDARIES = [f"ns{i}" for i in range(20)]


def token(caller):
    return f"{caller}-0123456789abcdef"


def new_folder():
    return tempfile.mkdtemp(dir=".")


@contextlib.contextmanager
def running_server(data, flags=(), first_serial=2**32 - 5, max_open_files=None, **variables):
    """Kills the server when the block ends. Unless it's told otherwise, its serial soon wraps around."""
    environment = dict(
        os.environ,
        **variables,
        PUBLISHERS=f"registry:{token('registry')}",
        SECONDARIES=",".join(f"{name}:{token(name)}" for name in SECONDARIES),
    )
    flags = ["--listen", f"127.0.0.1:{PORT}", "--data", data, "--first-serial", str(first_serial), *flags]
    command = [os.environ["PROGRAM"], *flags]
    if max_open_files:
        command = ["sh", "-c", f'ulimit -n {max_open_files} && exec "$@"', "sh", *command]  # soft and hard
    server = subprocess.Popen(command, env=environment, stdout=subprocess.PIPE)
    try:
        with timed("start"):
            assert server.stdout.readline().startswith(b"listening")
        yield server
    finally:
        server.kill()
        server.wait()
