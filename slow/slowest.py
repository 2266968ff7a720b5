#!/usr/bin/env python3
# Times the built server on the slowest plans that are known. Each takes minutes to set up, so the
# gate leaves this out. Run `stet build` first, on four cores.
import os
import pathlib
import sys
import tempfile

TOP = pathlib.Path(__file__).resolve().parent.parent
os.environ["PROGRAM"] = str(TOP / "tmp/main")
os.environ.setdefault("PORT", "7391")
sys.dont_write_bytecode = True
sys.path.insert(0, str(TOP / "test"))
from largest import NAMES, Client, start_server, timed


def place_fences(client, count):
    for i in range(count):
        client.do(f"place fence f{i} {150 + 50 * i} {55 * (i % 2)} 1 445")


def place_crowds(client, counts):
    for i in range(32):
        client.do(f"place crowd c{i} {5 + 50 * (i % 2)} {5 + 30 * (i // 2)} 40 25")
    for i, people in enumerate(counts):
        client.do(f"people c{i} {people}")


def check_winding_plan(client):
    """Everyone has to wind past six long fences."""
    for i in range(32):
        client.do(f"place gate g{i} 499 {15 * i} 1 12")
    place_fences(client, 6)
    place_crowds(client, [3000] * 32)
    shown = [" ".join(words).split(" for ")[0] for words in client.times if words[0] != "bottleneck"]
    assert shown == ["clear 1782 width 49", "clear-without g0 1782 width 49"], shown
    for command in ["clear-limit 1782", "target c0 walk 100", "target c0 flow 500", "lane-width 5", "clear-limit none"]:
        assert timed(command, lambda: client.do(command)) < 2, f"{command} held everyone up"


for check in [check_winding_plan]:
    print(f"## {check.__doc__}", flush=True)
    with tempfile.TemporaryDirectory() as folder:
        os.chdir(folder)
        server = start_server()
        try:
            client = Client(NAMES[0])
            client.do("field 500 500")
            check(client)
        finally:
            server.kill()
            server.wait()
