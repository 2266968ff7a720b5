#!/usr/bin/env python3
# Runs the built server on a plan of a typical size, with head counts and a limit.
import random

from harness import NAMES, Client, Server, check_licence, check_restart, timed


def lay_out_typical_plan(client, rng):
    """A 300 by 200 m field with 200 stalls, 8 crowd areas and 8 gates."""
    client.do("field 300 200")
    while len(client.plan) < 200:
        x, y = rng.randrange(2, 290), rng.choice([2, 82, 162]) + rng.randrange(32)
        client.ask(f"place stall stall{len(client.plan)} {x} {y} 4 3")
    for i in range(8):
        along, width = 40 + 100 * (i // 4), 8 + i
        rect = [f"{along} 0 {width} 1", f"{along} 199 {width} 1", f"0 {along} 1 {width}", f"299 {along} 1 {width}"]
        client.do(f"place gate gate{i} {rect[i % 4]}")
        client.do(f"place crowd crowd{i} {20 + 70 * (i % 4)} {45 + 80 * (i // 4)} 40 30")


def check_emptying(client):
    """Everything can be removed under the limit, the areas first, and the times go with them."""
    for name in sorted(client.plan, key=lambda name: not name.startswith("crowd")):
        client.do(f"remove {name}")
    assert client.times == []
    client.do("clear-limit none")


with Server() as server:
    client, rng = Client(NAMES[0]), random.Random(1)
    lay_out_typical_plan(client, rng)
    for i in range(8):
        timed("a head count", lambda: client.do(f"people crowd{i} {rng.randrange(2000, 6000)}"))
    check_licence(client, "crowd0")
    check_emptying(client)
    check_restart(server, client)
