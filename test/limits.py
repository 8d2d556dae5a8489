#!/usr/bin/env python3
# Tries the built server at the edge of its memory limit, where it must either answer people or say
# that it can't.
import contextlib
import shutil
from concurrent.futures import ThreadPoolExecutor

from harness import Client, is_listening, kill, launch, read_log, shut_down, totals

TONNES = 1_000_000


@contextlib.contextmanager
def server(megabytes):
    """Runs the server under that limit, and stops it by SIGTERM. Gives None if it wouldn't start."""
    open("log", "w").close()
    process = launch(megabytes)
    if is_listening(process):
        yield process
        if process.returncode is None:
            shut_down(process)
    else:
        assert process.wait(10) > 0 and "raise STET_MEMORY" in read_log()
        yield None


def send_all(requests):
    """Shares the requests among several connections, and returns how many were accepted."""
    with ThreadPoolExecutor(16) as pool:
        shares = pool.map(lambda at: Client("max").ask_all(requests[at::16]), range(16))
        replies = [reply for share in shares for reply in share]
    assert all(reply.startswith("OK") or reply == "ERR unavailable" for reply in replies)
    return len(replies) - replies.count("ERR unavailable")


@contextlib.contextmanager
def new_mine(megabytes):
    """Runs a server that has the stopes north and south, each with a point a."""
    shutil.rmtree("data", ignore_errors=True)
    with server(megabytes) as process:
        assert process
        setup = ["MODEL m1 one 1", f"STOPE north {TONNES} 0", f"STOPE south {TONNES} 0"]
        assert all(reply.startswith("OK") for reply in Client("max").ask_all(setup + ["POINT north a", "POINT south a"]))
        yield process


def check_start_under_a_lower_limit():
    with new_mine(1000):
        assert send_all([f"REPORT t{n} north a one 1" for n in range(200_000)]) == 200_000

    with server(32) as running:
        assert not running, "it says that it's listening, with no room to answer"

    for megabytes in range(40, 61, 4):
        with server(megabytes) as running:
            assert not running or Client("max").ask("LEFT north") == totals(200_000, TONNES)

    with server(64) as running:
        assert running
        assert Client("max").ask_all(["LEFT north", "CLOSE north a wet"]) == [totals(200_000, TONNES), "OK closure=1"]


def fill(template, most=1_000_000):
    """Sends the request with 0, 1, 2 and so on in it, until that's refused or `most` are sent."""
    for first in range(0, most, 4_000):
        if send_all([template.format(n) for n in range(first, min(first + 4_000, most))]) == 0:
            return


def survey():
    """Returns what a newcomer is told of both stopes."""
    viv = Client("viv")
    told = viv.ask_all(["LEFT north", "LEFT south"])
    for query in ["POINTS north", "POINTS south", "CLOSURES north", "CLOSURES south"]:
        told += viv.page(query)
    return told


REPORTS = "REPORT t{} north a one 1"
LONG_CORRECTIONS = "CORRECT c{} south +1 " + "x" * 900
LONG_CLOSURES = "CLOSE south p{} " + "x" * 900


def check_closures_that_overfill():
    with new_mine(64):
        fill("POINT south p{}", 1_500)
        fill(LONG_CORRECTIONS)
        viv = Client("viv")
        left = viv.ask("LEFT south")

        closures = [(f"p{n // 10}", f"{n}".ljust(900, "x")) for n in range(15_000)]
        replies = Client("max").ask_all([f"CLOSE south {point} {reason}" for point, reason in closures])
        assert "ERR unavailable" in replies and "ERR unavailable" not in replies[:1_000]
        assert viv.ask("LEFT south") == left and Client("max").ask("LEFT south") == left

    accepted = [(reply, *sent) for reply, sent in zip(replies, closures) if reply != "ERR unavailable"]
    with server(64) as running:
        assert running
        listed = Client("viv").list("CLOSURES south")
        assert [(f"OK closure={number}", point, reason) for number, point, _, reason in listed] == accepted


# Each fills 64 MB in its own way. A start loads north before south, so if north was filled last, its
# tables are loaded with more room to grow into than they had when they were saved.
FILLINGS = [
    [(REPORTS,)],
    [("POINT south p{}", 6_000), (LONG_CORRECTIONS, 21_500), (REPORTS,), (LONG_CLOSURES, 6_000)],
    [(LONG_CORRECTIONS, 24_000), ("POINT north {:x>64}",)],
    [("STOPE s{} 1 0", 17_000), ("MODEL {0:x>64} {0:x>64} 1",)],
]


def check_any_start_answers_or_fails(filling):
    with new_mine(64):
        for step in filling:
            fill(*step)
        saved = survey()

    for megabytes in [16, *range(44, 65, 4)]:
        with server(megabytes) as running:
            assert running or megabytes < 64, f"{filling} doesn't start where it was saved"
            assert not running or survey() == saved


def check_any_closures_leave_room(megabytes, filling, closure):
    """Many supervisors close points until they're refused, and then the server is killed."""
    with new_mine(megabytes) as process:
        viv = Client("viv")
        for step in filling + [(closure,)]:
            fill(*step)

        changes = ["MODEL m2 one 1", "STOPE west 1 0", "REVISE r1 north 1 0", "POINT north b", "PLAN p1 north free"]
        changes += ["REPORT last north a one 1", "CORRECT last north +1 x", "STRIKE last north 1 x", "REOPEN south p0 1"]
        assert set(Client("max").ask_all(changes)) == {"ERR unavailable"}, "a CLOSE was refused before another change"
        saved = survey()
        assert viv.ask("LEFT north") == saved[0]
        kill(process)

    with server(megabytes) as running:
        assert running and survey() == saved


check_start_under_a_lower_limit()
check_closures_that_overfill()
for each in FILLINGS:
    check_any_start_answers_or_fails(each)

# Long closures fill the memory a little at a time. Short ones make a long list, which grows in jumps.
check_any_closures_leave_room(64, [("POINT south p{}", 16_000), (REPORTS,)], LONG_CLOSURES)
check_any_closures_leave_room(32, [("POINT south p{}", 150_000)], "CLOSE south p{} wet")
