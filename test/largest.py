#!/usr/bin/env python3
# Runs the built server on the largest plan that the quotas allow. Most of its time goes on laying
# that out, so give a check that doesn't need it a script of its own.
import random
import statistics
import sys

from harness import NAMES, Client, Server, check_licence, check_restart, time_settings, timed

# How many of the areas get head counts. slow/counted.sh asks for all 32.
COUNTED = int(sys.argv[1]) if len(sys.argv) > 1 else 2


def lay_out_largest_plan(client, rng):
    """A 500 m field with every quota used up."""
    client.do("field 500 500")
    slots = [(x, y) for x in range(10, 490, 10) for y in range(10, 490, 10)]
    clearings = [(20 + 80 * (i % 6), 20 + 80 * (i // 6)) for i in range(32)]
    slots = [(x, y) for x, y in slots if not any(0 <= x - a < 30 and 0 <= y - b < 20 for a, b in clearings)]
    rng.shuffle(slots)
    for kind, count in [("stall", 1000), ("fence", 1000), ("stage", 32)]:
        for i in range(count):
            x, y = slots.pop()
            client.do(f"place {kind} {kind}{i} {x} {y} {rng.randrange(1, 7)} {rng.randrange(1, 7)}")
    for i in range(32):
        along = 20 + 60 * (i // 4)
        rect = [f"{along} 0 12 1", f"{along} 499 12 1", f"0 {along} 1 12", f"499 {along} 1 12"][i % 4]
        client.do(f"place gate gate{i} {rect}")
    for i in range(32):
        client.do("place aid aid{} {} {} 4 4".format(i, *slots.pop()))
    for i, (x, y) in enumerate(clearings):
        client.do(f"place crowd crowd{i} {x} {y} 26 16")


def check_flow_targets(client):
    """Eight crowd areas need four gates of 12 m each, so one more person a minute is too many."""
    leaving = [f"crowd{i}" for i in range(0, 32, 4)]
    for name in leaving:
        client.do(f"target {name} flow {48 * 66}")
    assert all(client.plan[name][1].endswith(" met\n") for name in leaving)
    timed("a target", lambda: client.do(f"target crowd0 flow {48 * 66 + 1}"))
    assert all(client.plan[name][1].endswith(" missed-together\n") for name in leaving)


def check_drag(client):
    """A drag gets its preview, and its drop is accepted."""

    def preview():
        seen = client.previews
        client.do("drag move stall0 20 1 6 1")
        while client.previews == seen:
            client.read()

    timed("a preview", preview)
    timed("a drop", lambda: client.do("drop"))


def check_refusals(client):
    """There's no room for another stall, or for a fence across the field."""

    def cut_off():
        assert client.ask("move fence0 0 8 500 1").startswith("error cuts-off")

    assert client.ask("place stall extra 1 1 1 1") == "error too-many stall"
    timed("a refusal", cut_off)


def check_resizing(client):
    """The largest field's 16 gates on the east and south edges go in and out with them."""

    def places():
        return {name: lines[0].split()[3:7] for name, lines in client.plan.items()}

    before = places()
    inside = {name: ["495" if word == "499" else word for word in rect] for name, rect in before.items()}
    assert sum(inside[name] != before[name] for name in before) == 16
    timed("a smaller field", lambda: client.do("field 496 496"))
    assert places() == inside
    timed("a larger field", lambda: client.do("field 500 500"))
    assert places() == before


def check_settings(client):
    """A setting takes far less time than a change that has to be measured."""
    measuring = timed("a move", lambda: client.do("move stall0 20 2"))
    assert statistics.median(time_settings(client, "crowd0")) < measuring / 3, "settings hold everyone up"


with Server() as server:
    client, rng = Client(NAMES[0]), random.Random(1)
    lay_out_largest_plan(client, rng)
    check_flow_targets(client)
    check_drag(client)
    check_refusals(client)
    timed("show and map", lambda: (client.do("show"), client.do("map")))
    check_resizing(client)

    for i in range(COUNTED):
        timed("a head count", lambda: client.do(f"people crowd{i} {rng.randrange(1000, 2081)}"))
    check_licence(client, "crowd0")
    check_resizing(client)

    # The restart shows that the settings leave the same lines as measuring afresh does.
    check_settings(client)
    check_restart(server, client)
    server.stop()
