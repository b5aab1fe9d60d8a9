"""Times the steps of a script, and waits for what the server does in the background."""
import contextlib
import time


@contextlib.contextmanager
def timed(what):
    started = time.monotonic()
    yield
    print(f"{time.monotonic() - started:6.2f} s  {what}", flush=True)
