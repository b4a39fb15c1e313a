#!/usr/bin/env python3
"""Times countdowns while a hundred full rooms all ask for their forecasts together."""
import time
from clients import in_background, join, run

PLACES = ["deli", "florist", "inn", "kiosk", "library", "printer", "union", "zoo"]


def fill_rooms(port, count):
    rooms = [[join(port, place, f"busy{room}") for place in PLACES] for room in range(count)]
    for drivers in rooms:
        for place, driver in zip(PLACES, drivers):
            driver.ask(f"rails {place} 30", "That earns")
        for place, driver in zip(PLACES, drivers):
            driver.ask(f"promise {place} 30", f"{place} promises")
    return rooms


def keep_planning(rooms):
    while True:
        for drivers in rooms:
            for driver in drivers:
                driver.send("plan")
        time.sleep(5)


def countdown_follows_the_clock(port, room):
    ann, _bob = join(port, "ann", room), join(port, "bob", room)
    ann.ask("bay zoo 1", "That earns")
    rooms = fill_rooms(port, 100)
    for drivers in rooms:
        drivers[0].ask("done", "is done.")
    in_background(keep_planning, rooms)

    ann.ask("done", "for 120 s at most.\n", 60)
    accepted = time.monotonic()
    told = ann.read_until("=== Report of round 1", 400)
    waited = time.monotonic() - accepted
    assert 119 <= waited <= 125, f"the round ran after {waited:.1f} s"
    assert told.count("Waiting for bob") == 1
    return f"ran after {waited:.1f} s"


run([(countdown_follows_the_clock,)])
