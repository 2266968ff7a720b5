#!/usr/bin/env python3
# Times the built server on the slowest plans that are known. Each takes minutes to set up, so the
# gate leaves this out. Run `stet build` first, on four cores.
import os
import pathlib
import random
import sys
import tempfile

TOP = pathlib.Path(__file__).resolve().parent.parent
os.environ["PROGRAM"] = str(TOP / "tmp/main")
os.environ.setdefault("PORT", "7391")
sys.dont_write_bytecode = True
sys.path.insert(0, str(TOP / "test"))
from harness import NAMES, Client, Server, check_restart, time_settings, timed


def place_fences(client, count):
    for i in range(count):
        client.do(f"place fence f{i} {150 + 50 * i} {55 * (i % 2)} 1 445")


def place_crowds(client, counts):
    for i in range(32):
        client.do(f"place crowd c{i} {5 + 50 * (i % 2)} {5 + 30 * (i // 2)} 40 25")
    for i, people in enumerate(counts):
        client.do(f"people c{i} {people}")


def uneven_counts(rng):
    return [rng.randrange(500, 5001) for _ in range(32)]


def lay_out_winding_plan(client, counts=(3000,) * 32):
    """Everyone has to wind past six long fences."""
    for i in range(32):
        client.do(f"place gate g{i} 499 {15 * i} 1 12")
    place_fences(client, 6)
    place_crowds(client, counts)


def lay_out_uneven_plan(client):
    """The winding plan, with uneven head counts."""
    lay_out_winding_plan(client, uneven_counts(random.Random(1)))


def lay_out_scattered_plan(client, fences=0):
    """Nearly 300 scattered stalls, and gates of 4 to 27 m on the east and south."""
    rng = random.Random(1)
    for i in range(32):
        along, width = 21 + 30 * (i // 2), rng.randrange(4, 28)
        client.do(f"place gate g{i} " + [f"499 {along} 1 {width}", f"{along} 499 {width} 1"][i % 2])
    place_fences(client, fences)
    while len(client.plan) < 32 + fences + 290:
        rect = f"{rng.randrange(100, 485)} {rng.randrange(2, 485)} {rng.randrange(2, 13)} {rng.randrange(2, 13)}"
        client.ask(f"place stall s{len(client.plan)} {rect}")
    place_crowds(client, uneven_counts(rng))


def lay_out_fenced_plan(client):
    """The scattered plan, with three long fences."""
    lay_out_scattered_plan(client, 3)


def check_winding_plan(client):
    """Its times are known, and settings under the tightest limit are answered within 2 s."""
    shown = [" ".join(words).split(" for ")[0] for words in client.times if words[0] != "bottleneck"]
    assert shown == ["clear 1782 width 49", "clear-without g0 1782 width 49"], shown
    for command in ["clear-limit 1782", "target c0 walk 100", "target c0 flow 500", "lane-width 5", "clear-limit none"]:
        assert timed(command, lambda: client.do(command)) < 2, f"{command} held everyone up"


def check_changes(client):
    """Settings are answered within 2 s, even while someone's preview is being worked out."""
    timed("placing a stall", lambda: client.do("place stall extra 2 2 1 1"))
    assert max(time_settings(client, "c0")) < 2, "a setting held everyone up"
    timed("removing it, under the tightest limit", lambda: client.do("remove extra"))
    other = Client(NAMES[1])
    other.do("drag place stall extra 2 2 1 1")
    assert max(time_settings(client, "c1")) < 2, "a setting waited for a preview"
    other.do("cancel")


PLANS = [
    (lay_out_winding_plan, [check_winding_plan, check_changes]),
    (lay_out_uneven_plan, [check_changes]),
    (lay_out_scattered_plan, [check_changes]),
    (lay_out_fenced_plan, [check_changes]),
]

for lay_out, checks in PLANS:
    print(f"## {lay_out.__doc__}", flush=True)
    with tempfile.TemporaryDirectory() as folder:
        os.chdir(folder)
        with Server() as server:
            client = Client(NAMES[0])
            client.do("field 500 500")
            lay_out(client)
            for check in checks:
                check(client)
            check_restart(server, client)
