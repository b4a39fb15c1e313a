#!/usr/bin/env python3
"""Floods clients that read 1 KB a second, through the system's own buffers and timeouts."""
import threading
import time
from clients import ROUND_OPENS, Client, in_background, join, run


def keep_saying(client, letters):
    while True:
        client.send("say " + "x" * letters)
        time.sleep(0.2)


def keep_reading(client):
    while client.socket.recv(1 << 16):
        pass


def slow_reader_has_report_and_seat(port, room, letters):
    ann = join(port, "ann", room)
    ann.ask("rails deli 7", "That earns")
    ann.is_slow = True
    rivals = [join(port, f"r{seat}", room) for seat in range(7)]
    began, ran = time.monotonic(), []

    def time_the_round(rival):
        rival.read_until("=== Report of round 1", 400)
        ran.append(time.monotonic())
        keep_reading(rival)

    for seat, rival in enumerate(rivals):
        in_background(keep_saying, rival, letters[seat % len(letters)])
        in_background(time_the_round, rival)
    threading.Timer(20, ann.send, ["done"]).start()

    ann.read_until("=== Report of round 1", 400)
    ann.read_until(ROUND_OPENS)
    late = time.monotonic() - min(ran)
    assert late < 60, f"the report was {late:.0f} s late"
    while time.monotonic() - began < 420:
        ann.read_until("\n")
    Client(port).ask(f"join ann {room}", "That name is taken in this room.\n")
    ann.ask("who", "Round 2 of 5\n", 60)
    return f"the report was {late:.0f} s late"


run([(slow_reader_has_report_and_seat, letters) for letters in [[500], [80], [20], [1], [1, 508]]])
