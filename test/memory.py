#!/usr/bin/env python3
# Fills the built server's memory, which has no limit in a scene: first with connections, and then
# with entries. A supervisor must still be able to close a draw point, a shutdown must save it all,
# and a restart must bring it back. The test runner sets PROGRAM and PORT.
import itertools
import os
import pathlib
import shutil
import socket
import subprocess
import time
from concurrent.futures import ThreadPoolExecutor

PORT = int(os.environ["PORT"])
TONNES = 20_000  # It takes fewer corrections than this, of 1 t and 1 KB each, to fill the memory.
LOGIN = "LOGIN max-1-0123456789abcdef"
GUESTS = 10  # They have more places between them than there's room for.
servers = []


def connect():
    """Returns a function that sends a request on a new connection, and returns the reply."""
    stream = socket.create_connection(("127.0.0.1", PORT), timeout=30).makefile("rw")

    def ask(request):
        stream.write(request + "\n")
        stream.flush()
        return stream.readline().removesuffix("\n")

    return ask


def start():
    """Starts the server, and returns a connection that's signed in."""
    command = [os.environ["PROGRAM"], "--listen", f"127.0.0.1:{PORT}"]
    command += ["--data", "data", "--tokens", "tokens"]
    settings = os.environ | {"STET_MEMORY": "16M"}
    with open("log", "a") as log:
        servers.append(subprocess.Popen(command, env=settings, stdout=subprocess.PIPE, stderr=log))
    assert servers[-1].stdout.readline().startswith(b"listening on"), open("log").read()[-2000:]
    ask = connect()
    assert ask(LOGIN) == "OK max"
    return ask


def totals(drawn):
    return f"OK left={TONNES - drawn}.000 drawn={drawn}.000 allowance={TONNES}.000"


def check_crowd():
    """A client that there's no room for is turned away, and doesn't push out one who's signed in."""
    crowd = [connect()]
    while (reply := crowd[-1](f"LOGIN guest{len(crowd) % GUESTS}-0123456789abcdef")).startswith("OK guest"):
        assert len(crowd) < 500, "this much memory only has room for about 400 connections"
        crowd.append(connect())

    assert reply == "ERR busy", reply
    deadline = time.monotonic() + 10
    while '"msg":"refused","why":"busy"' not in open("log").read():
        assert time.monotonic() < deadline, "the refusal wasn't logged"
        time.sleep(0.01)
    assert len(crowd) > 100 and all(ask("LEFT north") == totals(0) for ask in crowd[:-1])


def check_one_person_leaves_room():
    """Someone who may only ask tries to take every connection, and hangs up on none of them."""
    crowd = []
    for _ in range(500):
        crowd.append(connect())
        assert crowd[-1]("LOGIN viv-0123456789abcdef") in ["OK viv", "ERR busy"]

    assert (reply := connect()(LOGIN)) == "OK max", reply


def fill(ask):
    """Adds entries until every command but CLOSE is refused, and returns the tonnes drawn."""
    drawn = 0
    for number in itertools.count():
        reply = ask(f"CORRECT c{number} north +1 ".ljust(1024, "x"))
        if reply != "ERR unavailable":
            drawn += 1
            assert reply == totals(drawn), reply
            continue

        assert ask("CLOSE north a dilution") == "OK closure=1"

        # A snapshot borrows memory for a while, so the first refusal may not last.
        others = [f"MODEL n{number} lh10 10", f"STOPE s{number} 1 0", f"REVISE r{number} north {TONNES} 0"]
        others += [f"POINT north p{number}", "REOPEN north b 1", f"REPORT t{number} north a lh10 1"]
        others += [f"PLAN p{number} north a=0", f"STRIKE k{number} north 1 typo"]
        if all(ask(request) == "ERR unavailable" for request in others):
            return drawn
        assert number < TONNES, "a command that adds data is never refused"


def is_on_disk(text):
    return any(text.encode() in file.read_bytes() for file in pathlib.Path("data").iterdir())


def check_shutdown_takes_snapshot(ask):
    """Another build only starts if a snapshot has replaced the commands, even the refused ones."""
    assert ask("CLOSE nowhere a only-in-a-command") == "ERR unknown_stope"
    servers[-1].terminate()
    assert servers[-1].wait(30) == 0
    assert not is_on_disk("only-in-a-command"), "the shutdown left commands in the log"


def check_any_full_mine_is_saved(template):
    """Fills a new mine with one kind of data. All that it accepts has to be saved, and loaded."""
    shutil.rmtree("data")
    ask = start()
    for request in ["MODEL m1 lh10 1", "STOPE north 1000000 0", "POINT north a"]:
        assert ask(request).startswith("OK")

    def send_until_refused(client):
        ask_here = connect()
        assert ask_here(LOGIN) == "OK max"
        for number in itertools.count():
            request = template.format(f"{client}-{number}".rjust(64, "x"))
            if (reply := ask_here(request)) == "ERR unavailable":
                return
            assert reply.startswith("OK") and number < 100_000, reply

    with ThreadPoolExecutor(60) as pool:
        list(pool.map(send_until_refused, range(60)))

    before = ask("LEFT north")
    check_shutdown_takes_snapshot(ask)
    ask = start()
    assert ask("LEFT north") == before
    assert ask("CLOSE north a dilution") == "OK closure=1"
    servers[-1].kill()
    servers[-1].wait()


def main():
    with open("tokens", "w") as tokens:
        tokens.writelines(f"max {role} max-{role}-0123456789abcdef\n" for role in range(1, 5))
        tokens.write("viv 0 viv-0123456789abcdef\n")
        tokens.writelines(f"guest{n} 0 guest{n}-0123456789abcdef\n" for n in range(GUESTS))

    ask = start()
    assert ask(f"STOPE north {TONNES} 0") == totals(0)
    for request in ["MODEL m1 lh10 10", "POINT north a", "POINT north b"]:
        assert ask(request) == "OK"

    check_one_person_leaves_room()
    check_crowd()
    drawn = fill(ask)
    assert ask("LEFT north") == totals(drawn)

    for stop in [subprocess.Popen.kill, subprocess.Popen.terminate]:
        stop(servers[-1])
        servers[-1].wait(30)
        ask = start()
        assert ask("LEFT north") == totals(drawn)
        assert ask("CLOSE north b hung up") == "OK closure=2"

    check_shutdown_takes_snapshot(ask)
    kinds = ["REPORT {} north a lh10 1", "STOPE {} 1 0", "POINT north {}", "MODEL m1 {} 1"]
    for request in kinds + ["MODEL {} lh10 1", "REVISE {} north 1000000 0", "PLAN {} north a=1"]:
        check_any_full_mine_is_saved(request)


try:
    main()
finally:
    for started in servers:
        started.kill()
        started.wait()
