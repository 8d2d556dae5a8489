#!/usr/bin/env python3
# Tries the built server on real sockets and a real disk: many loaders at once, a kill in the middle
# of their shift, and the largest values. The test runner sets PROGRAM and PORT.
import json
import os
import socket
import subprocess
from concurrent.futures import ThreadPoolExecutor

PORT = int(os.environ["PORT"])
PEOPLE = {"lou": 1, "lee": 1, "bo": 2, "sue": 3, "eve": 4}
LOADERS = 100
REPORTS_EACH = 30
ROOM = 2700  # The stope has room for this many buckets of 10 t, and 5 t more.
servers = []


def launch(port):
    command = [os.environ["PROGRAM"], "--listen", f"127.0.0.1:{port}"]
    command += ["--data", "data", "--tokens", "tokens"]
    with open("log", "a") as log:
        servers.append(subprocess.Popen(command, stdout=subprocess.PIPE, stderr=log, text=True))
    return servers[-1]


def start():
    server = launch(PORT)
    assert server.stdout.readline().startswith("listening on"), open("log").read()
    return server


class Client:
    def __init__(self, person):
        self.stream = socket.create_connection(("127.0.0.1", PORT), timeout=30).makefile("rw")
        self.expect(f"LOGIN {person}-0123456789abcdef", f"OK {person}")

    def read(self):
        line = self.stream.readline()
        if not line.endswith("\n"):
            raise ConnectionError("the server closed the connection")
        return line[:-1]

    def ask(self, request):
        self.stream.write(request + "\n")
        self.stream.flush()
        return self.read()

    def expect(self, request, expected):
        reply = self.ask(request)
        assert reply == expected, f"{request} got {reply}"

    def history(self, stope):
        entries = []
        while size := int(self.ask(f"HISTORY {stope} {len(entries)}").removeprefix("OK ")):
            entries += [self.read().split() for _ in range(size)]
        return entries


def run_shift(on_reply):
    """Has every loader send all of its reports, and returns the reply that each ticket got."""
    replies = {}

    def drive(loader, client):
        for number in range(REPORTS_EACH):
            ticket = f"{loader}-{number}"
            try:
                replies[ticket] = client.ask(f"REPORT {ticket} north p{loader % 4} lh10 1")
            except ConnectionError:
                return
            on_reply(len(replies))

    clients = [Client(["lou", "lee"][loader % 2]) for loader in range(LOADERS)]
    with ThreadPoolExecutor(LOADERS) as pool:
        list(pool.map(drive, range(LOADERS), clients))
    return replies


def check_shift_with_a_kill(server):
    engineer = Client("eve")
    engineer.expect("STOPE north 21604 250", "OK left=27005.000 drawn=0.000 allowance=27005.000")
    for request in ["MODEL m1 lh10 10"] + [f"POINT north p{point}" for point in range(4)]:
        engineer.expect(request, "OK")

    before = run_shift(lambda count: count >= 1000 and server.kill())
    server.wait()
    assert 1000 <= len(before) < ROOM and all(reply.startswith("OK") for reply in before.values())

    server = start()
    after = run_shift(lambda count: None)
    assert len(after) == LOADERS * REPORTS_EACH
    assert all(after[ticket] == "ERR already_counted" for ticket in before)

    counted = [ticket for ticket, reply in after.items() if reply != "ERR over_draw left=5.000"]
    assert len(counted) == ROOM
    assert sorted(entry[3] for entry in Client("bo").history("north")) == sorted(counted)
    return server


def check_largest_values():
    engineer, loader, boss = Client("eve"), Client("lou"), Client("bo")
    name = "n" * 64
    most = "1001000000000.000"
    engineer.expect(f"STOPE {name} 1000000000 1000000", f"OK left={most} drawn=0.000 allowance={most}")
    engineer.expect(f"MODEL {name} {name} 1000000000", "OK")
    engineer.expect(f"REVISE {name} {name} 1000000000 1000000", f"OK left={most} drawn=0.000 allowance={most}")
    engineer.expect(f"POINT {name} {name}", "OK")
    loader.expect(f"REPORT {name} {name} {name} {name} 1000000", f"ERR over_draw left={most}")
    loader.expect(f"REPORT {name} {name} {name} {name} 1001", f"OK left=0.000 drawn={most} allowance={most}")
    for number in range(100):
        assert boss.ask(f"CORRECT {number} {name} -1000000000 ".ljust(1024, "x")).startswith("OK")
    assert len(boss.history(name)) == 101


def check_data_is_private():
    for folder, _, files in os.walk("data"):
        for path in [folder] + [os.path.join(folder, name) for name in files]:
            assert os.stat(path).st_mode & 0o077 == 0, f"other users can open {path}"


def main():
    os.umask(0o022)
    with open("tokens", "w") as tokens:
        tokens.writelines(f"{name} {role} {name}-0123456789abcdef\n" for name, role in PEOPLE.items())

    server = check_shift_with_a_kill(start())
    check_largest_values()
    assert launch(PORT + 1).wait(30) == 3, "a second server mustn't open the same data"

    server.terminate()
    assert server.wait(30) == 0
    check_data_is_private()
    start()
    Client("lou").expect("LEFT north", "OK left=5.000 drawn=27000.000 allowance=27005.000")

    records = [json.loads(line) for line in open("log")]
    refusals = [record for record in records if record.get("why") == "over_draw"]
    assert len(refusals) == LOADERS * REPORTS_EACH - ROOM + 1


try:
    main()
finally:
    for started in servers:
        started.kill()
        started.wait()
