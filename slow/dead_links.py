#!/usr/bin/env python3
"""Kills players' links without closing them. This takes real sockets, since the simulated network
ignores the options that the server sets on them."""
import time
from clients import ROUND_OPENS, join, run


def dead_link_frees_the_seat(port, room, talks_at):
    ann, bob = join(port, "ann", room), join(port, "bob", room)
    ann.send("rails elm 30\ndone")
    bob.ask("bay zoo 1\ndone", ROUND_OPENS)
    totals = ann.read_until(ROUND_OPENS).partition("Totals\n")[2].partition("Type")[0]
    assert "-$" in totals

    ann.cut_link()
    died = time.monotonic()
    for second in talks_at:
        time.sleep(max(died + second - time.monotonic(), 0))
        bob.send("say are you there?")
    bob.read_until("ann leaves.\n", died + 120 - time.monotonic())
    waited = time.monotonic() - died
    assert f"Round 2 of 5\n{totals}" in join(port, "ann", room).ask("who", "Waiting for")
    return f"left within {waited:.0f} s"


run([(dead_link_frees_the_seat, talks_at) for talks_at in [[], [0]]])
