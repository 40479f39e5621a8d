#!/usr/bin/env python3
"""Checks that a slow publish ends while other clients keep changing what it depends on."""
import itertools
import time
from concurrent.futures import ThreadPoolExecutor

from running import TOKEN, Client, start

SLOTS = 11
MANUALS = 60


def crowding_rules():
    """No machine can be crowded, but that is too hard for the solver to show."""
    for board in range(SLOTS + 1):
        yield "crowded requires " + " or ".join(f"board{board} in{slot}" for slot in range(SLOTS))
        for slot in range(SLOTS):
            earlier = "".join(f" or board{other} in{slot}" for other in range(board))
            yield f"board{board} in{slot} excludes never{earlier}"


def publish_during(change):
    """Makes one change after another, for as long as a publish takes."""
    with ThreadPoolExecutor() as pool:
        reply = pool.submit(Client().ask, "PUBLISH care crowded\n.")
        deadline = time.monotonic() + 30
        for count in itertools.takewhile(lambda _: not reply.done(), itertools.count()):
            assert time.monotonic() < deadline, f"the publish outlasted {count} changes"
            change()
    assert reply.result() == f"OK 0 matched {MANUALS} undecided", reply.result()


server = start()
try:
    engineer, editor = Client(), Client()
    engineer.expect(f"SIGNIN {TOKEN}")
    for at, rule in enumerate(crowding_rules()):
        engineer.expect(f"RULE r{at} {rule}")
    for at in range(MANUALS):
        editor.expect(f"SUBSCRIBE m{at} always")

    publish_during(lambda: engineer.expect("RULE fill tank requires pump"))
finally:
    server.kill()
