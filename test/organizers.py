#!/usr/bin/env python3
# Runs the built server with many organizers at once, and with a client that never reads.
import random
import threading

from harness import NAMES, Client, Server, timed


def check_many_organizers():
    """Everyone moves stalls around a small field at once, and all end up with the same plan."""
    clients = [Client(name) for name in NAMES]
    for command in ["field 30 20", "place gate g 29 8 1 5", "place crowd c 2 2 5 5", "place aid a 0 17 3 3"]:
        clients[0].do(command)
    for i, client in enumerate(clients):
        client.do(f"place stall s{i} {8 + i} 0 1 1")

    finished = []

    def shuffle(i):
        rng = random.Random(i)
        for _ in range(30):
            clients[i].do(f"drag move s{i} {rng.randrange(29)} {rng.randrange(16)} 1 {rng.randrange(1, 5)}")
            clients[i].ask("drop")
        finished.append(i)

    threads = [threading.Thread(target=shuffle, args=(i,)) for i in range(len(clients))]
    for thread in threads:
        thread.start()
    for thread in threads:
        thread.join()
    assert len(finished) == len(clients)
    plan = Client(NAMES[0]).plan
    assert all(client.catch_up() == plan for client in clients), "a client's copy is wrong"

    # The gate goes last, since the crowd and the post need it.
    for name in sorted(plan, key=lambda name: name == "g"):
        clients[0].do(f"remove {name}")


def check_client_that_never_reads():
    """It holds nobody up, and gets the whole plan again when it wakes."""
    sleeper, busy = Client(NAMES[0]), Client(NAMES[1])
    batch = "".join(f"drag place stall {'x' * 32} {i % 30} 0 1 1\n" for i in range(500)).encode()
    for _ in range(400):
        busy.socket.sendall(batch)
        for _ in range(500):
            while not busy.read().startswith("ok"):
                pass
    busy.do("drop")
    assert sleeper.catch_up() == busy.plan and sleeper.plans_received > 1
    busy.do(f"remove {'x' * 32}")


with Server():
    timed("many organizers", check_many_organizers)
    timed("a client that never reads", check_client_that_never_reads)
