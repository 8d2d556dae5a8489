#!/usr/bin/env python3
# Fills the built server's memory, which has no limit in a scene: first with connections, and then
# with entries. A supervisor must still be able to close a draw point, a shutdown must save it all,
# and a restart must bring it back.
import itertools
import pathlib
import shutil
import time
from concurrent.futures import ThreadPoolExecutor

from harness import GUESTS, Client, kill, login, read_log, shut_down, start, totals

MEGABYTES = 16
TONNES = 20_000  # It takes fewer corrections than this, of 1 t and 1 KB each, to fill the memory.


def check_crowd():
    """A client that there's no room for is turned away, and doesn't push out one who's signed in."""
    crowd = [Client()]

    # The guests have more places between them than there's room for.
    while (reply := crowd[-1].ask(login(GUESTS[len(crowd) % len(GUESTS)]))).startswith("OK guest"):
        assert len(crowd) < 500, "this much memory only has room for about 400 connections"
        crowd.append(Client())

    assert reply == "ERR busy", reply
    deadline = time.monotonic() + 10
    while '"msg":"refused","why":"busy"' not in read_log():
        assert time.monotonic() < deadline, "the refusal wasn't logged"
        time.sleep(0.01)
    assert len(crowd) > 100 and all(guest.ask("LEFT north") == totals(0, TONNES) for guest in crowd[:-1])


def check_one_person_leaves_room():
    """Someone who may only ask tries to take every connection, and hangs up on none of them."""
    crowd = []
    for _ in range(500):
        crowd.append(Client())
        assert crowd[-1].ask(login("viv")) in ["OK viv", "ERR busy"]

    Client().expect(login("max"), "OK max")


def fill(client):
    """Adds entries until every command but CLOSE is refused, and returns the tonnes drawn."""
    drawn = 0
    for number in itertools.count():
        reply = client.ask(f"CORRECT c{number} north +1 ".ljust(1024, "x"))
        if reply != "ERR unavailable":
            drawn += 1
            assert reply == totals(drawn, TONNES), reply
            continue

        assert client.ask("CLOSE north a dilution") == "OK closure=1"

        # A snapshot borrows memory for a while, so the first refusal may not last.
        others = [f"MODEL n{number} lh10 10", f"STOPE s{number} 1 0", f"REVISE r{number} north {TONNES} 0"]
        others += [f"POINT north p{number}", "REOPEN north b 1", f"REPORT t{number} north a lh10 1"]
        others += [f"PLAN p{number} north a=0", f"STRIKE k{number} north 1 typo"]
        if all(client.ask(request) == "ERR unavailable" for request in others):
            return drawn
        assert number < TONNES, "a command that adds data is never refused"


def is_on_disk(text):
    return any(text.encode() in file.read_bytes() for file in pathlib.Path("data").iterdir())


def check_shutdown_takes_snapshot(server, client):
    """Another build only starts if a snapshot has replaced the commands, even the refused ones."""
    assert client.ask("CLOSE nowhere a only-in-a-command") == "ERR unknown_stope"
    shut_down(server)
    assert not is_on_disk("only-in-a-command"), "the shutdown left commands in the log"


def check_any_full_mine_is_saved(template):
    """Fills a new mine with one kind of data. All that it accepts has to be saved, and loaded."""
    shutil.rmtree("data")
    server = start(MEGABYTES)
    client = Client("max")
    for request in ["MODEL m1 lh10 1", "STOPE north 1000000 0", "POINT north a"]:
        assert client.ask(request).startswith("OK")

    def send_until_refused(at):
        sender = Client("max")
        for number in itertools.count():
            request = template.format(f"{at}-{number}".rjust(64, "x"))
            if (reply := sender.ask(request)) == "ERR unavailable":
                return
            assert reply.startswith("OK") and number < 100_000, reply

    with ThreadPoolExecutor(60) as pool:
        list(pool.map(send_until_refused, range(60)))

    before = client.ask("LEFT north")
    check_shutdown_takes_snapshot(server, client)
    server = start(MEGABYTES)
    client = Client("max")
    assert client.ask("LEFT north") == before
    assert client.ask("CLOSE north a dilution") == "OK closure=1"
    kill(server)


def main():
    server = start(MEGABYTES)
    client = Client("max")
    assert client.ask(f"STOPE north {TONNES} 0") == totals(0, TONNES)
    for request in ["MODEL m1 lh10 10", "POINT north a", "POINT north b"]:
        assert client.ask(request) == "OK"

    check_one_person_leaves_room()
    check_crowd()
    drawn = fill(client)
    assert client.ask("LEFT north") == totals(drawn, TONNES)

    for stop in [kill, shut_down]:
        stop(server)
        server = start(MEGABYTES)
        client = Client("max")
        assert client.ask("LEFT north") == totals(drawn, TONNES)
        assert client.ask("CLOSE north b hung up") == "OK closure=2"

    check_shutdown_takes_snapshot(server, client)
    kinds = ["REPORT {} north a lh10 1", "STOPE {} 1 0", "POINT north {}", "MODEL m1 {} 1"]
    for request in kinds + ["MODEL {} lh10 1", "REVISE {} north 1000000 0", "PLAN {} north a=1"]:
        check_any_full_mine_is_saved(request)


main()
