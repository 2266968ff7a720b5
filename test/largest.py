#!/usr/bin/env python3
# Runs the built server on real sockets: the largest plan, many organizers at once, a client that
# never reads, and a kill. The test runner sets PROGRAM and PORT.
import os
import random
import socket
import statistics
import subprocess
import sys
import threading
import time

PORT = int(os.environ["PORT"])
# How many of the largest plan's areas get head counts. slow/counted.sh asks for all 32.
COUNTED = int(sys.argv[1]) if len(sys.argv) > 1 else 2
NAMES = [f"team{i}" for i in range(20)]


def start_server():
    tokens = ",".join(f"{name}:{name}-0123456789abcdef" for name in NAMES)
    server = subprocess.Popen(
        [os.environ["PROGRAM"], "--listen", f"127.0.0.1:{PORT}", "--data", "data"],
        env={**os.environ, "TOKENS": tokens},
        stdout=subprocess.PIPE,
    )
    assert server.stdout.readline().startswith(b"listening"), "the server didn't start"
    return server


class Client:
    """Keeps its own copy of the plan from the news, as README.md says to."""

    def __init__(self, name):
        self.socket = socket.create_connection(("127.0.0.1", PORT), timeout=120)
        self.lines = self.socket.makefile("r")
        self.plan, self.revision, self.block, self.previews = {}, None, None, 0
        self.plans_received, self.times = 0, []
        assert self.ask(f"hello {name}-0123456789abcdef") == f"ok {name}"

    def read(self):
        line = self.lines.readline()
        assert line, "the server closed the connection"
        words = line.split()
        if words[0] in ("plan", "change", "preview", "map"):
            self.block = words[0]
            if self.block == "plan":
                self.plan, self.times, self.revision = {}, [], int(words[1])
                self.plans_received += 1
            if self.block == "change":
                self.revision += 1
                assert int(words[1]) == self.revision, "a change was skipped"
        elif words[0] == "end":
            self.previews += self.block == "preview"
            self.block = None
        elif self.block in ("plan", "change"):
            if words[0] == "thing":
                self.plan[words[2]] = [line]
            elif words[0] in ("people", "flow", "walk", "narrowest", "lane"):
                self.plan[words[1]].append(line)
            elif words[0] == "removed":
                del self.plan[words[1]]
            elif words[0] == "clear":
                self.times = [] if words[1] == "none" else [words]
            elif words[0] in ("clear-without", "bottleneck"):
                self.times.append(words)
        return line.strip()

    def ask(self, command):
        self.socket.sendall(f"{command}\n".encode())
        while True:
            line = self.read()
            if line.split()[0] in ("ok", "error"):
                return line

    def do(self, command):
        reply = self.ask(command)
        assert reply.startswith("ok"), f"{command}: {reply}"

    def catch_up(self):
        self.do("cancel")
        return self.plan

    def worst_loss(self):
        """The gate and the seconds of the `clear-without` line."""
        return next((words[1], int(words[2])) for words in self.times if words[0] == "clear-without")


def timed(label, work):
    began = time.monotonic()
    work()
    took = time.monotonic() - began
    print(f"{label}: {took:.2f} s", flush=True)
    return took


def check_many_organizers():
    """Everyone moves stalls around a small field at once, and all end up with the same plan."""
    clients = [Client(name) for name in NAMES]
    for command in ["field 30 20", "place gate g 29 8 1 5", "place crowd c 2 2 5 5", "place aid a 0 17 3 3"]:
        clients[0].do(command)
    for i, client in enumerate(clients):
        client.do(f"place stall s{i} {8 + i} 0 1 1")

    finished = []

    def shuffle(i):
        rng = random.Random(i)
        for _ in range(30):
            clients[i].do(f"drag move s{i} {rng.randrange(29)} {rng.randrange(16)} 1 {rng.randrange(1, 5)}")
            clients[i].ask("drop")
        finished.append(i)

    threads = [threading.Thread(target=shuffle, args=(i,)) for i in range(len(clients))]
    for thread in threads:
        thread.start()
    for thread in threads:
        thread.join()
    assert len(finished) == len(clients)
    plan = Client(NAMES[0]).plan
    assert all(client.catch_up() == plan for client in clients), "a client's copy is wrong"
    for name in sorted(plan, key=lambda name: name == "g"):
        clients[0].do(f"remove {name}")


def check_client_that_never_reads():
    """It holds nobody up, and gets the whole plan again when it wakes."""
    sleeper, busy = Client(NAMES[0]), Client(NAMES[1])
    batch = "".join(f"drag place stall {'x' * 32} {i % 30} 0 1 1\n" for i in range(500)).encode()
    for _ in range(400):
        busy.socket.sendall(batch)
        for _ in range(500):
            while not busy.read().startswith("ok"):
                pass
    busy.do("drop")
    assert sleeper.catch_up() == busy.plan and sleeper.plans_received > 1
    busy.do(f"remove {'x' * 32}")


def check_licence(client, crowd):
    """The limit binds just at the time that's shown, and checking it holds nobody else up."""
    gate, seconds = client.worst_loss()
    assert client.ask(f"clear-limit {seconds - 1}") == f"error too-slow {gate} {seconds}"
    timed("the tightest limit", lambda: client.do(f"clear-limit {seconds}"))

    # Unlike a limit, a new flow rate has to be measured. Half the rate takes twice as long.
    other, replies, waits = Client(NAMES[1]), [], []
    asking = threading.Thread(target=lambda: replies.append(client.ask("flow-rate 33")))
    began = time.monotonic()
    asking.start()
    while asking.is_alive():
        asked = time.monotonic()
        other.do("cancel")
        waits.append(time.monotonic() - asked)
        time.sleep(0.01)
    took = time.monotonic() - began
    print(f"a refusal for the limit: {took:.2f} s", flush=True)
    [(error, reason, _, doubled)] = [reply.split() for reply in replies]
    assert (error, reason, (int(doubled) + 1) // 2) == ("error", "too-slow", seconds), replies
    assert max(waits, default=0) < max(took / 2, 0.5), "the server stood still"

    assert client.ask(f"people {crowd} 1000000") == f"error overcrowded {crowd}"


def check_resizing(client):
    """The largest field's 16 gates on the east and south edges go in and out with them."""

    def places():
        return {name: lines[0].split()[3:7] for name, lines in client.plan.items()}

    before = places()
    inside = {name: ["495" if word == "499" else word for word in rect] for name, rect in before.items()}
    assert sum(inside[name] != before[name] for name in before) == 16
    timed("a smaller field", lambda: client.do("field 496 496"))
    assert places() == inside
    timed("a larger field", lambda: client.do("field 500 500"))
    assert places() == before


def time_settings(client, crowd):
    """How long each kind of target, lane width and limit takes, with no limit and the tightest."""
    _, seconds = client.worst_loss()
    targets = [f"target {crowd} {words}" for words in ["walk none", "flow none", "walk 100", "flow 500"]]
    waits = []
    for command in ["clear-limit none", *targets, "lane-width 2", f"clear-limit {seconds}", *targets, "lane-width 3"]:
        began = time.monotonic()
        client.do(command)
        waits.append(time.monotonic() - began)
    print(f"the slowest setting: {max(waits):.2f} s", flush=True)
    return waits


def check_licensed_field():
    """A 300 by 200 m field with 200 stalls, 8 counted areas and 8 gates."""
    client, rng = Client(NAMES[0]), random.Random(1)
    client.do("field 300 200")
    while len(client.plan) < 200:
        x, y = rng.randrange(2, 290), rng.choice([2, 82, 162]) + rng.randrange(32)
        client.ask(f"place stall stall{len(client.plan)} {x} {y} 4 3")
    for i in range(8):
        along, width = 40 + 100 * (i // 4), 8 + i
        rect = [f"{along} 0 {width} 1", f"{along} 199 {width} 1", f"0 {along} 1 {width}", f"299 {along} 1 {width}"]
        client.do(f"place gate gate{i} {rect[i % 4]}")
        client.do(f"place crowd crowd{i} {20 + 70 * (i % 4)} {45 + 80 * (i // 4)} 40 30")
    for i in range(8):
        timed("a head count", lambda: client.do(f"people crowd{i} {rng.randrange(2000, 6000)}"))
    check_licence(client, "crowd0")
    for name in sorted(client.plan, key=lambda name: not name.startswith("crowd")):
        client.do(f"remove {name}")
    assert client.times == []
    client.do("clear-limit none")


def check_largest_plan():
    """A 500 m field with every quota used up."""
    client, rng = Client(NAMES[0]), random.Random(1)
    client.do("field 500 500")
    slots = [(x, y) for x in range(10, 490, 10) for y in range(10, 490, 10)]
    clearings = [(20 + 80 * (i % 6), 20 + 80 * (i // 6)) for i in range(32)]
    slots = [(x, y) for x, y in slots if not any(0 <= x - a < 30 and 0 <= y - b < 20 for a, b in clearings)]
    rng.shuffle(slots)
    for kind, count in [("stall", 1000), ("fence", 1000), ("stage", 32)]:
        for i in range(count):
            x, y = slots.pop()
            client.do(f"place {kind} {kind}{i} {x} {y} {rng.randrange(1, 7)} {rng.randrange(1, 7)}")
    for i in range(32):
        along = 20 + 60 * (i // 4)
        rect = [f"{along} 0 12 1", f"{along} 499 12 1", f"0 {along} 1 12", f"499 {along} 1 12"][i % 4]
        client.do(f"place gate gate{i} {rect}")
    for i in range(32):
        client.do("place aid aid{} {} {} 4 4".format(i, *slots.pop()))
    for i, (x, y) in enumerate(clearings):
        client.do(f"place crowd crowd{i} {x} {y} 26 16")

    # Eight crowd areas need four gates of 12 m each, so one more person a minute is too many.
    leaving = [f"crowd{i}" for i in range(0, 32, 4)]
    for name in leaving:
        client.do(f"target {name} flow {48 * 66}")
    assert all(client.plan[name][1].endswith(" met\n") for name in leaving)
    timed("a target", lambda: client.do(f"target crowd0 flow {48 * 66 + 1}"))
    assert all(client.plan[name][1].endswith(" missed-together\n") for name in leaving)
    assert client.ask("place stall extra 1 1 1 1") == "error too-many stall"

    def preview():
        seen = client.previews
        client.do("drag move stall0 20 1 6 1")
        while client.previews == seen:
            client.read()

    def refusal():
        assert client.ask("move fence0 0 8 500 1").startswith("error cuts-off")

    timed("a preview", preview)
    timed("a drop", lambda: client.do("drop"))
    timed("a refusal", refusal)
    timed("show and map", lambda: (client.do("show"), client.do("map")))
    check_resizing(client)

    for i in range(COUNTED):
        timed("a head count", lambda: client.do(f"people crowd{i} {rng.randrange(1000, 2081)}"))
    check_licence(client, "crowd0")
    check_resizing(client)

    # The restart that follows shows that they leave the same lines as measuring afresh does.
    measuring = timed("a move", lambda: client.do("move stall0 20 2"))
    assert statistics.median(time_settings(client, "crowd0")) < measuring / 3, "settings hold everyone up"
    return client.plan, client.times


def main():
    server = start_server()
    try:
        timed("many organizers", check_many_organizers)
        timed("a client that never reads", check_client_that_never_reads)
        check_licensed_field()
        plan = check_largest_plan()
        server.kill()
        server.wait()
        server = start_server()
        newcomer = Client(NAMES[1])
        assert (newcomer.plan, newcomer.times) == plan, "the plan changed across a kill"
        server.terminate()
        assert server.wait(timeout=20) == 0, "the server didn't stop cleanly"
    finally:
        server.kill()


if __name__ == "__main__":
    main()
