#!/usr/bin/env python3
# Tries the built server on real sockets and a real disk: many loaders at once, a kill in the middle
# of their shift, and the largest values.
import json
import os
import string
from concurrent.futures import ThreadPoolExecutor

from harness import PORT, Client, launch, read_log, shut_down, start

LOADERS = 100
REPORTS_EACH = 30
ROOM = 2700  # The stope has room for this many buckets of 10 t, and 5 t more.


def run_shift(stope, on_reply):
    """Has every loader send all of its reports, and returns the reply that each ticket got."""
    replies = {}

    def drive(loader, client):
        for number in range(REPORTS_EACH):
            ticket = f"{loader}-{number}"
            try:
                replies[ticket] = client.ask(f"REPORT {ticket} {stope} p{loader % 4} lh10 1")
            except ConnectionError:
                return
            on_reply(len(replies))

    clients = [Client(["lou", "lee"][loader % 2]) for loader in range(LOADERS)]
    with ThreadPoolExecutor(LOADERS) as pool:
        list(pool.map(drive, range(LOADERS), clients))
    return replies


def check_shift_with_a_kill(server):
    engineer = Client("eve")
    engineer.expect("STOPE north 21604 250", "OK left=27005.000 drawn=0.000 allowance=27005.000")
    for request in ["MODEL m1 lh10 10"] + [f"POINT north p{point}" for point in range(4)]:
        engineer.expect(request, "OK")

    before = run_shift("north", lambda count: count >= 1000 and server.kill())
    server.wait()
    assert 1000 <= len(before) < ROOM and all(reply.startswith("OK") for reply in before.values())

    server = start()
    after = run_shift("north", lambda count: None)
    assert len(after) == LOADERS * REPORTS_EACH
    assert all(after[ticket] == "ERR already_counted" for ticket in before)

    counted = [ticket for ticket, reply in after.items() if reply != "ERR over_draw left=5.000"]
    assert len(counted) == ROOM
    assert sorted(entry[3] for entry in Client("bo").list("HISTORY north")) == sorted(counted)
    return server


def check_quotas_with_a_kill(server):
    """Each point's loaders want 7,500 t, and p3 has no quota."""
    engineer = Client("eve")
    for request in ["STOPE south 100000 0"] + [f"POINT south p{point}" for point in range(4)]:
        assert engineer.ask(request).startswith("OK")
    engineer.expect("PLAN p1 south p0=7005 p1=5000 p2=19.999", "OK plan=1")

    before = run_shift("south", lambda count: count >= 1000 and server.kill())
    server.wait()
    server = start()
    after = run_shift("south", lambda count: None)
    assert all(after[ticket] == "ERR already_counted" for ticket in before if before[ticket].startswith("OK"))
    assert sum(not reply.startswith("ERR over_quota") for reply in after.values()) == 700 + 500 + 1

    engineer = Client("eve")
    engineer.expect("PLAN p1 south p0=7005 p1=5000 p2=19.999", "ERR already_counted")
    shares = ["p0=7000.000/7005.000", "p1=5000.000/5000.000", "p2=10.000/19.999"]
    assert [plan[3:] for plan in engineer.list("PLANS south")] == [shares]
    figures = [["7000.000", "5.000"], ["5000.000", "0.000"], ["10.000", "9.999"], ["0.000", "0.000"]]
    assert [point[3:] for point in engineer.list("POINTS south")] == figures
    return server


def check_strikes_with_a_kill(server):
    """Ten shift bosses each try to strike every one of south's reports."""
    reports = len(Client("bo").list("HISTORY south"))

    def race(on_reply):
        replies = {}

        def strike_all(boss, client):
            for number in range(1, reports + 1):
                try:
                    replies[boss, number] = client.ask(f"STRIKE {boss}-{number} south {number} typo")
                except ConnectionError:
                    return
                on_reply(len(replies))

        clients = [Client(["bo", "ben"][boss % 2]) for boss in range(10)]
        with ThreadPoolExecutor(len(clients)) as pool:
            list(pool.map(strike_all, range(len(clients)), clients))
        return replies

    before = race(lambda count: count >= 1000 and server.kill())
    server.wait()
    server = start()
    after = race(lambda count: None)
    assert all(after[sent] == "ERR already_counted" for sent in before if before[sent].startswith("OK"))
    assert sum(reply != "ERR already_struck" for reply in after.values()) == reports

    boss = Client("bo")
    assert sorted(int(entry[6]) for entry in boss.list("HISTORY south")[reports:]) == [*range(1, reports + 1)]
    boss.expect("LEFT south", "OK left=100000.000 drawn=0.000 allowance=100000.000")
    shares = ["p0=0.000/7005.000", "p1=0.000/5000.000", "p2=0.000/19.999"]
    assert [plan[3:] for plan in boss.list("PLANS south")] == [shares]
    return server


def check_largest_plans():
    """A page of 100 plans, each with as many quotas as fit on a line, has to fit a connection's memory."""
    engineer, boss = Client("eve"), Client("bo")
    letters = string.ascii_lowercase + string.digits + "-_./"
    points = ([*letters] + [first + second for first in letters for second in letters])[:211]
    for request in ["STOPE s 1000000000 1000000"] + [f"POINT s {point}" for point in points]:
        assert engineer.ask(request).startswith("OK")

    quotas = " ".join(f"{point}=1" for point in points)
    for number in range(100):
        engineer.expect(f"PLAN {number:02} s {quotas}", f"OK plan={number + 1}")
        corrections = [f"CORRECT {number}:{point} s point={point} +10000000 x" for point in points]
        assert all(reply.startswith("OK") for reply in boss.ask_all(corrections, len(points)))

    shares = [f"{point}=10000000.000/1.000" for point in points]
    assert [plan[3:] for plan in boss.list("PLANS s")] == [shares] * 100
    assert [point[1] for point in boss.list("POINTS s")] == points
    assert ",".join(f'"quota_kg.{point}":1000' for point in points) in read_log()


def check_largest_values():
    engineer, loader, boss = Client("eve"), Client("lou"), Client("bo")
    name = "n" * 64
    most = "1001000000000.000"
    engineer.expect(f"STOPE {name} 1000000000 1000000", f"OK left={most} drawn=0.000 allowance={most}")
    engineer.expect(f"MODEL {name} {name} 1000000000", "OK")
    engineer.expect(f"REVISE {name} {name} 1000000000 1000000", f"OK left={most} drawn=0.000 allowance={most}")
    engineer.expect(f"POINT {name} {name}", "OK")
    engineer.expect(f"PLAN {name} {name} {name}=1000000000", "OK plan=1")
    loader.expect(f"REPORT {name} {name} {name} {name} 1001", "ERR over_quota left=1000000000.000")
    engineer.expect(f"PLAN free {name} free", "OK plan=2")
    loader.expect(f"REPORT {name} {name} {name} {name} 1000000", f"ERR over_draw left={most}")
    loader.expect(f"REPORT {name} {name} {name} {name} 1001", f"OK left=0.000 drawn={most} allowance={most}")
    for number in range(100):
        assert boss.ask(f"CORRECT {number} {name} -1000000000 ".ljust(1024, "x")).startswith("OK")
    assert len(boss.list(f"HISTORY {name}")) == 101

    # The report weighs far more than a CORRECT could take back.
    strike = f"STRIKE {name} {name} 1 ".ljust(1024, "x")
    boss.expect(strike, "ERR below_zero drawn=901000000000.000")
    for number in range(100):
        assert boss.ask(f"CORRECT more{number} {name} +1000000000 x").startswith("OK")
    boss.expect(strike, f"OK left={most} drawn=0.000 allowance={most}")
    assert boss.list(f"HISTORY {name}")[-1][4:] == [f"-{most}", "strike", "1", name, strike.split()[-1]]


def check_data_is_private():
    for folder, _, files in os.walk("data"):
        for path in [folder] + [os.path.join(folder, name) for name in files]:
            assert os.stat(path).st_mode & 0o077 == 0, f"other users can open {path}"


def main():
    os.umask(0o022)
    server = check_shift_with_a_kill(start())
    server = check_quotas_with_a_kill(server)
    server = check_strikes_with_a_kill(server)
    check_largest_values()
    check_largest_plans()
    assert launch(port=PORT + 1).wait(30) == 3, "a second server mustn't open the same data"

    shut_down(server)
    check_data_is_private()
    start()
    Client("lou").expect("LEFT north", "OK left=5.000 drawn=27000.000 allowance=27005.000")

    records = [json.loads(line) for line in read_log().splitlines()]
    assert any(record.get('quota_kg."' + "n" * 64 + '"') == 10**12 for record in records)
    refusals = [record for record in records if record.get("why") == "over_draw"]
    assert len(refusals) == LOADERS * REPORTS_EACH - ROOM + 1


main()
