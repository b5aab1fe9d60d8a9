"""Times the steps of a script, and waits for what the server does in the background."""
import contextlib
import time


@contextlib.contextmanager
def timed(what):
    started = time.monotonic()
    yield
    print(f"{time.monotonic() - started:6.2f} s  {what}", flush=True)


def wait_for(attempt, seconds):
    """Calls `attempt` until it returns something true, and returns that."""
    deadline = time.monotonic() + seconds
    while not (outcome := attempt()):
        assert time.monotonic() < deadline, f"still waiting after {seconds} s"
        time.sleep(0.2)
    return outcome


def wait_for_trimming(caller, oldest):
    wait_for(lambda: caller.ask("STATUS")[4] == oldest, 30)
