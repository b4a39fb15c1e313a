#!/usr/bin/env python3
"""Kills players' links without closing them. This takes real sockets, since the simulated network
ignores the options that the server sets on them."""
import time
from clients import ROUND_OPENS, Client, join, run


def dead_link_frees_the_seat(port, room, talks_at):
    ann, bob = join(port, "ann", room), join(port, "bob", room)
    ann.send("rails elm 30\ndone")
    bob.ask("bay zoo 1\ndone", ROUND_OPENS)
    totals = ann.read_until(ROUND_OPENS).partition("Totals\n")[2].partition("Type")[0]
    assert "-$" in totals

    ann.cut_link()
    died = time.monotonic()
    for second in talks_at:
        time.sleep(max(died + second - time.monotonic(), 0))
        bob.send("say are you there?")
    bob.read_until("ann leaves.\n", died + 120 - time.monotonic())
    waited = time.monotonic() - died
    assert f"Round 2 of 5\n{totals}" in join(port, "ann", room).ask("who", "Waiting for")
    return f"left within {waited:.0f} s"


def dead_link_is_noticed_behind_a_backlog(port, room, line, count):
    ann, bob = join(port, "ann", room), join(port, "bob", room)
    ann.send("\n".join([line] * count))
    time.sleep(20)
    ann.cut_link()
    bob.read_until("ann leaves.\n", 120)


def outage_drops_nobody(port, room, quiet_seconds, is_talked_to):
    ann, bob = join(port, "ann", room), join(port, "bob", room)
    ann.ask("rails deli 7", "That earns")
    time.sleep(quiet_seconds)
    ann.cut_link()
    if is_talked_to:
        bob.send("say are you there?")
    time.sleep(10)
    ann.mend_link()
    time.sleep(120)
    told = ann.ask("plan", "That earns")
    assert "8:05-8:12  Deli" in told and ("are you there?" in told) == is_talked_to


def quiet_player_keeps_the_seat(port, room):
    ann = join(port, "ann", room)
    ann.ask("rails deli 7", "That earns")
    time.sleep(300)
    Client(port).ask(f"join ann {room}", "That name is taken in this room.\n")
    assert "8:05-8:12  Deli" in ann.ask("plan", "That earns")


# Talk may begin at any point while the server is waiting for a sign of life, or never stop.
talk_times = [[], range(100)] + [[second] for second in range(0, 115, 3)]
run(
    [(dead_link_frees_the_seat, talks_at) for talks_at in talk_times]
    + [(dead_link_is_noticed_behind_a_backlog, line, count)
       for line in ["", "who", "rules"] for count in [100, 2000]]
    + [(outage_drops_nobody, quiet_seconds, is_talked_to)
       for quiet_seconds in range(0, 70, 4) for is_talked_to in [False, True]]
    + [(quiet_player_keeps_the_seat,)]
)
