# What the scripts in test/ and slow/ share: the built server, a client on a real socket, and the
# checks that more than one of them makes. PROGRAM and PORT have to be set, as the test runner does.
import os
import socket
import subprocess
import threading
import time

PORT = int(os.environ["PORT"])
NAMES = [f"team{i}" for i in range(20)]


class Server:
    """Runs for the length of a `with` block, with its data in the current folder."""

    def __enter__(self):
        self.start()
        return self

    def __exit__(self, *_):
        self.kill()

    def start(self):
        tokens = ",".join(f"{name}:{name}-0123456789abcdef" for name in NAMES)
        self.process = subprocess.Popen(
            [os.environ["PROGRAM"], "--listen", f"127.0.0.1:{PORT}", "--data", "data"],
            env={**os.environ, "TOKENS": tokens},
            stdout=subprocess.PIPE,
        )
        assert self.process.stdout.readline().startswith(b"listening"), "the server didn't start"

    def kill(self):
        self.process.kill()
        self.process.wait()

    def stop(self):
        self.process.terminate()
        assert self.process.wait(timeout=20) == 0, "the server didn't stop cleanly"


class Client:
    """Keeps its own copy of the plan from the news, as README.md says to."""

    def __init__(self, name):
        self.socket = socket.create_connection(("127.0.0.1", PORT), timeout=120)
        self.lines = self.socket.makefile("r")
        self.plan, self.revision, self.block, self.previews = {}, None, None, 0
        self.plans_received, self.times = 0, []
        assert self.ask(f"hello {name}-0123456789abcdef") == f"ok {name}"

    def read(self):
        line = self.lines.readline()
        assert line, "the server closed the connection"
        words = line.split()
        if words[0] in ("plan", "change", "preview", "map"):
            self.block = words[0]
            if self.block == "plan":
                self.plan, self.times, self.revision = {}, [], int(words[1])
                self.plans_received += 1
            if self.block == "change":
                self.revision += 1
                assert int(words[1]) == self.revision, "a change was skipped"
        elif words[0] == "end":
            self.previews += self.block == "preview"
            self.block = None
        elif self.block in ("plan", "change"):
            if words[0] == "thing":
                self.plan[words[2]] = [line]
            elif words[0] in ("people", "flow", "walk", "narrowest", "lane"):
                self.plan[words[1]].append(line)
            elif words[0] == "removed":
                del self.plan[words[1]]
            elif words[0] == "clear":
                self.times = [] if words[1] == "none" else [words]
            elif words[0] in ("clear-without", "bottleneck"):
                self.times.append(words)
        return line.strip()

    def ask(self, command):
        self.socket.sendall(f"{command}\n".encode())
        while True:
            line = self.read()
            if line.split()[0] in ("ok", "error"):
                return line

    def do(self, command):
        reply = self.ask(command)
        assert reply.startswith("ok"), f"{command}: {reply}"

    def catch_up(self):
        self.do("cancel")
        return self.plan

    def worst_loss(self):
        """The gate and the seconds of the `clear-without` line."""
        return next((words[1], int(words[2])) for words in self.times if words[0] == "clear-without")


def timed(label, work):
    began = time.monotonic()
    work()
    took = time.monotonic() - began
    print(f"{label}: {took:.2f} s", flush=True)
    return took


def time_settings(client, crowd):
    """How long each kind of target, lane width and limit takes, with no limit and the tightest."""
    _, seconds = client.worst_loss()
    targets = [f"target {crowd} {words}" for words in ["walk none", "flow none", "walk 100", "flow 500"]]
    waits = []
    for command in ["clear-limit none", *targets, "lane-width 2", f"clear-limit {seconds}", *targets, "lane-width 3"]:
        began = time.monotonic()
        client.do(command)
        waits.append(time.monotonic() - began)
    print(f"the slowest setting: {max(waits):.2f} s", flush=True)
    return waits


def check_licence(client, crowd):
    """The limit binds just at the time that's shown, and checking it holds nobody else up."""
    gate, seconds = client.worst_loss()
    assert client.ask(f"clear-limit {seconds - 1}") == f"error too-slow {gate} {seconds}"
    timed("the tightest limit", lambda: client.do(f"clear-limit {seconds}"))

    # Unlike a limit, a new flow rate has to be measured. Half the rate takes twice as long.
    other, replies, waits = Client(NAMES[1]), [], []
    asking = threading.Thread(target=lambda: replies.append(client.ask("flow-rate 33")))
    began = time.monotonic()
    asking.start()
    while asking.is_alive():
        asked = time.monotonic()
        other.do("cancel")
        waits.append(time.monotonic() - asked)
        time.sleep(0.01)
    took = time.monotonic() - began
    print(f"a refusal for the limit: {took:.2f} s", flush=True)
    [(error, reason, _, doubled)] = [reply.split() for reply in replies]
    assert (error, reason, (int(doubled) + 1) // 2) == ("error", "too-slow", seconds), replies
    assert max(waits, default=0) < max(took / 2, 0.5), "the server stood still"

    assert client.ask(f"people {crowd} 1000000") == f"error overcrowded {crowd}"


def check_restart(server, client):
    """After a kill, the server measures afresh, and has to show what the client already has."""
    server.kill()
    timed("starting", server.start)
    newcomer = Client(NAMES[1])
    assert (newcomer.plan, newcomer.times) == (client.plan, client.times), "the plan changed across a kill"
