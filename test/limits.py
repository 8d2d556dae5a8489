#!/usr/bin/env python3
# Tries the built server at the edge of its memory limit, where it must either answer people or say
# that it can't. The test runner sets PROGRAM and PORT.
import contextlib
import os
import shutil
import socket
import subprocess
from concurrent.futures import ThreadPoolExecutor

PORT = int(os.environ["PORT"])
TONNES = 1_000_000


class Client:
    def __init__(self, token="max-1-0123456789abcdef"):
        self.stream = socket.create_connection(("127.0.0.1", PORT), timeout=30).makefile("rw")
        assert self.ask(f"LOGIN {token}").startswith("OK")

    def read(self):
        line = self.stream.readline()
        assert line.endswith("\n"), "the server closed the connection"
        return line[:-1]

    def ask_all(self, requests):
        replies = []
        for at in range(0, len(requests), 50):
            batch = requests[at : at + 50]
            self.stream.write("\n".join(batch) + "\n")
            self.stream.flush()
            replies += [self.read() for _ in batch]
        return replies

    def ask(self, request):
        return self.ask_all([request])[0]

    def page(self, query):
        return [self.read() for _ in range(int(self.ask(query).removeprefix("OK ")))]


@contextlib.contextmanager
def server(megabytes):
    """Runs the server under that limit, and stops it by SIGTERM. Gives None if it wouldn't start."""
    command = [os.environ["PROGRAM"], "--listen", f"127.0.0.1:{PORT}", "--data", "data", "--tokens", "tokens"]
    settings = os.environ | {"STET_MEMORY": f"{megabytes}M"}
    with open("log", "w") as log:
        process = subprocess.Popen(command, env=settings, stdout=subprocess.PIPE, stderr=log)

    try:
        if process.stdout.readline().startswith(b"listening on"):
            yield process
            if process.returncode is None:
                process.terminate()
                assert process.wait(30) == 0
        else:
            assert process.wait(10) > 0 and "raise STET_MEMORY" in open("log").read()
            yield None
    finally:
        process.kill()
        process.wait()


def send_all(requests):
    """Shares the requests among several connections, and returns how many were accepted."""
    with ThreadPoolExecutor(16) as pool:
        shares = pool.map(lambda at: Client().ask_all(requests[at::16]), range(16))
        replies = [reply for share in shares for reply in share]
    assert all(reply.startswith("OK") or reply == "ERR unavailable" for reply in replies)
    return len(replies) - replies.count("ERR unavailable")


@contextlib.contextmanager
def new_mine(megabytes):
    """Runs a server that has the stopes north and south, each with a point a."""
    shutil.rmtree("data", ignore_errors=True)
    with server(megabytes) as process:
        assert process
        setup = ["MODEL m1 one 1", f"STOPE north {TONNES} 0", f"STOPE south {TONNES} 0"]
        assert all(reply.startswith("OK") for reply in Client().ask_all(setup + ["POINT north a", "POINT south a"]))
        yield process


def totals(drawn):
    return f"OK left={TONNES - drawn}.000 drawn={drawn}.000 allowance={TONNES}.000"


def check_start_under_a_lower_limit():
    with new_mine(1000):
        assert send_all([f"REPORT t{n} north a one 1" for n in range(200_000)]) == 200_000

    with server(32) as running:
        assert not running, "it says that it's listening, with no room to answer"

    for megabytes in range(40, 61, 4):
        with server(megabytes) as running:
            assert not running or Client().ask("LEFT north") == totals(200_000)

    with server(64) as running:
        assert running
        assert Client().ask_all(["LEFT north", "CLOSE north a wet"]) == [totals(200_000), "OK closure=1"]


def fill(template, most=1_000_000):
    """Sends the request with 0, 1, 2 and so on in it, until that's refused or `most` are sent."""
    for first in range(0, most, 4_000):
        if send_all([template.format(n) for n in range(first, min(first + 4_000, most))]) == 0:
            return


def survey():
    """Returns what a newcomer is told of both stopes."""
    viv = Client("viv-0123456789abcdef")
    told = viv.ask_all(["LEFT north", "LEFT south"])
    for query in ["POINTS north", "POINTS south", "CLOSURES north", "CLOSURES south"]:
        told += viv.page(query)
    return told


REPORTS = "REPORT t{} north a one 1"
LONG_CORRECTIONS = "CORRECT c{} south +1 " + "x" * 900
LONG_CLOSURES = "CLOSE south p{} " + "x" * 900


def check_closures_that_overfill():
    with new_mine(64):
        fill("POINT south p{}", 1_500)
        fill(LONG_CORRECTIONS)
        viv = Client("viv-0123456789abcdef")
        left = viv.ask("LEFT south")

        closures = [(f"p{n // 10}", f"{n}".ljust(900, "x")) for n in range(15_000)]
        replies = Client().ask_all([f"CLOSE south {point} {reason}" for point, reason in closures])
        assert "ERR unavailable" in replies and "ERR unavailable" not in replies[:1_000]
        assert viv.ask("LEFT south") == left and Client().ask("LEFT south") == left

    accepted = [(reply, *sent) for reply, sent in zip(replies, closures) if reply != "ERR unavailable"]
    with server(64) as running:
        assert running
        viv, listed = Client("viv-0123456789abcdef"), []
        while page := viv.page(f"CLOSURES south {len(listed)}"):
            listed += [line.split() for line in page]
        assert [(f"OK closure={number}", point, reason) for number, point, _, reason in listed] == accepted


# Each fills 64 MB in its own way. A start loads north before south, so if north was filled last, its
# tables are loaded with more room to grow into than they had when they were saved.
FILLINGS = [
    [(REPORTS,)],
    [("POINT south p{}", 6_000), (LONG_CORRECTIONS, 21_500), (REPORTS,), (LONG_CLOSURES, 6_000)],
    [(LONG_CORRECTIONS, 24_000), ("POINT north {:x>64}",)],
    [("STOPE s{} 1 0", 17_000), ("MODEL {0:x>64} {0:x>64} 1",)],
]


def check_any_start_answers_or_fails(filling):
    with new_mine(64):
        for step in filling:
            fill(*step)
        saved = survey()

    for megabytes in [16, *range(44, 65, 4)]:
        with server(megabytes) as running:
            assert running or megabytes < 64, f"{filling} doesn't start where it was saved"
            assert not running or survey() == saved


def check_any_closures_leave_room(megabytes, filling, closure):
    """Many supervisors close points until they're refused, and then the server is killed."""
    with new_mine(megabytes) as process:
        viv = Client("viv-0123456789abcdef")
        for step in filling + [(closure,)]:
            fill(*step)

        changes = ["MODEL m2 one 1", "STOPE west 1 0", "REVISE r1 north 1 0", "POINT north b", "PLAN p1 north free"]
        changes += ["REPORT last north a one 1", "CORRECT last north +1 x", "STRIKE last north 1 x", "REOPEN south p0 1"]
        assert set(Client().ask_all(changes)) == {"ERR unavailable"}, "a CLOSE was refused before another change"
        saved = survey()
        assert viv.ask("LEFT north") == saved[0]
        process.kill()
        process.wait()

    with server(megabytes) as running:
        assert running and survey() == saved


with open("tokens", "w") as tokens:
    tokens.writelines(f"max {role} max-{role}-0123456789abcdef\n" for role in range(1, 5))
    tokens.write("viv 0 viv-0123456789abcdef\n")

check_start_under_a_lower_limit()
check_closures_that_overfill()
for each in FILLINGS:
    check_any_start_answers_or_fails(each)

# Long closures fill the memory a little at a time. Short ones make a long list, which grows in jumps.
check_any_closures_leave_room(64, [("POINT south p{}", 16_000), (REPORTS,)], LONG_CLOSURES)
check_any_closures_leave_room(32, [("POINT south p{}", 150_000)], "CLOSE south p{} wet")
