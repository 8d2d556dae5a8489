# Fills a mine up to a memory limit, for memory_at_start.py and memory_for_closures.py.
import contextlib
import shutil
from concurrent.futures import ThreadPoolExecutor

from harness import Client, is_listening, launch, read_log, shut_down

TONNES = 1_000_000
REPORTS = "REPORT t{} north a one 1"
LONG_CORRECTIONS = "CORRECT c{} south +1 " + "x" * 900
LONG_CLOSURES = "CLOSE south p{} " + "x" * 900


@contextlib.contextmanager
def server(megabytes):
    """Runs the server under that limit, and stops it by SIGTERM. Gives None if it wouldn't start."""
    open("log", "w").close()
    process = launch(megabytes)
    if is_listening(process):
        yield process
        if process.returncode is None:
            shut_down(process)
    else:
        assert process.wait(10) > 0 and "raise STET_MEMORY" in read_log()
        yield None


def send_all(requests):
    """Shares the requests among several connections, and returns how many were accepted."""
    with ThreadPoolExecutor(16) as pool:
        shares = pool.map(lambda at: Client("max").ask_all(requests[at::16]), range(16))
        replies = [reply for share in shares for reply in share]
    assert all(reply.startswith("OK") or reply == "ERR unavailable" for reply in replies)
    return len(replies) - replies.count("ERR unavailable")


@contextlib.contextmanager
def new_mine(megabytes):
    """Runs a server that has the stopes north and south, each with a point a."""
    shutil.rmtree("data", ignore_errors=True)
    with server(megabytes) as process:
        assert process
        setup = ["MODEL m1 one 1", f"STOPE north {TONNES} 0", f"STOPE south {TONNES} 0"]
        assert all(reply.startswith("OK") for reply in Client("max").ask_all(setup + ["POINT north a", "POINT south a"]))
        yield process


def fill(template, most=1_000_000):
    """Sends the request with 0, 1, 2 and so on in it, until that's refused or `most` are sent."""
    for first in range(0, most, 4_000):
        if send_all([template.format(n) for n in range(first, min(first + 4_000, most))]) == 0:
            return


def survey():
    """Returns what a newcomer is told of both stopes."""
    viv = Client("viv")
    told = viv.ask_all(["LEFT north", "LEFT south"])
    for query in ["POINTS north", "POINTS south", "CLOSURES north", "CLOSURES south"]:
        told += viv.page(query)
    return told
