#!/usr/bin/env python3
# Goes on closing points when the built server's memory is too full for other changes. CLOSE must be
# the last to be refused, and people must still be able to sign in and ask after that (rule 13).
from full_mine import LONG_CLOSURES, LONG_CORRECTIONS, REPORTS, fill, new_mine, server, survey
from harness import Client, kill


def check_closures_that_overfill():
    with new_mine(64):
        fill("POINT south p{}", 1_500)
        fill(LONG_CORRECTIONS)
        viv = Client("viv")
        left = viv.ask("LEFT south")

        closures = [(f"p{n // 10}", f"{n}".ljust(900, "x")) for n in range(15_000)]
        replies = Client("max").ask_all([f"CLOSE south {point} {reason}" for point, reason in closures])
        assert "ERR unavailable" in replies and "ERR unavailable" not in replies[:1_000]
        assert viv.ask("LEFT south") == left and Client("max").ask("LEFT south") == left

    accepted = [(reply, *sent) for reply, sent in zip(replies, closures) if reply != "ERR unavailable"]
    with server(64) as running:
        assert running
        listed = Client("viv").list("CLOSURES south")
        assert [(f"OK closure={number}", point, reason) for number, point, _, reason in listed] == accepted


def check_any_closures_leave_room(megabytes, filling, closure):
    """Many supervisors close points until they're refused, and then the server is killed."""
    with new_mine(megabytes) as process:
        viv = Client("viv")
        for step in filling + [(closure,)]:
            fill(*step)

        changes = ["MODEL m2 one 1", "STOPE west 1 0", "REVISE r1 north 1 0", "POINT north b", "PLAN p1 north free"]
        changes += ["REPORT last north a one 1", "CORRECT last north +1 x", "STRIKE last north 1 x", "REOPEN south p0 1"]
        assert set(Client("max").ask_all(changes)) == {"ERR unavailable"}, "a CLOSE was refused before another change"
        saved = survey()
        assert viv.ask("LEFT north") == saved[0]
        kill(process)

    with server(megabytes) as running:
        assert running and survey() == saved


check_closures_that_overfill()

# Long closures fill the memory a little at a time. Short ones make a long list, which grows in jumps.
check_any_closures_leave_room(64, [("POINT south p{}", 16_000), (REPORTS,)], LONG_CLOSURES)
check_any_closures_leave_room(32, [("POINT south p{}", 150_000)], "CLOSE south p{} wet")
