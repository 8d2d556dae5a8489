#!/usr/bin/env python3
# Starts the built server on data that barely fits its memory limit, or doesn't. It must either
# answer people or say that it can't, and it must start under the limit that it saved the data under.
from full_mine import LONG_CLOSURES, LONG_CORRECTIONS, REPORTS, TONNES, fill, new_mine, send_all, server, survey
from harness import Client, kill, shut_down, start, totals


def check_start_under_a_lower_limit():
    with new_mine(1000):
        assert send_all([f"REPORT t{n} north a one 1" for n in range(200_000)]) == 200_000

    with server(32) as running:
        assert not running, "it says that it's listening, with no room to answer"

    for megabytes in range(40, 61, 4):
        with server(megabytes) as running:
            assert not running or Client("max").ask("LEFT north") == totals(200_000, TONNES)

    with server(64) as running:
        assert running
        assert Client("max").ask_all(["LEFT north", "CLOSE north a wet"]) == [totals(200_000, TONNES), "OK closure=1"]

    # This start frees its spare memory, which the next one finds in the log and does again. The
    # development build that scripts run has more code, and so no room for a CLOSE at 56 MB.
    running = start(60)
    Client("sue").expect("CLOSE south a hung up", "OK closure=1")
    kill(running)
    running = start(DATA_NEW_RULES="1")
    Client("viv").expect("LEFT north", totals(200_000, TONNES))
    assert Client("viv").page("CLOSURES south") == ["1 a sue hung up"]
    shut_down(running)


# Each fills 64 MB in its own way. A start loads north before south, so if north was filled last, its
# tables are loaded with more room to grow into than they had when they were saved.
FILLINGS = [
    [(REPORTS,)],
    [("POINT south p{}", 6_000), (LONG_CORRECTIONS, 21_500), (REPORTS,), (LONG_CLOSURES, 6_000)],
    [(LONG_CORRECTIONS, 24_000), ("POINT north {:x>64}",)],
    [("STOPE s{} 1 0", 17_000), ("MODEL {0:x>64} {0:x>64} 1",)],
]


def check_any_start_answers_or_fails(filling):
    with new_mine(64):
        for step in filling:
            fill(*step)
        saved = survey()

    for megabytes in [16, *range(44, 65, 4)]:
        with server(megabytes) as running:
            assert running or megabytes < 64, f"{filling} doesn't start where it was saved"
            assert not running or survey() == saved


check_start_under_a_lower_limit()
for each in FILLINGS:
    check_any_start_answers_or_fails(each)
