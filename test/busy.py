#!/usr/bin/env python3
"""Checks that a slow publish ends while other clients keep changing what it depends on."""
import itertools
import time
from concurrent.futures import ThreadPoolExecutor

from running import Broker, Client, crowding_rules, new_engineer

MANUALS = 60

drafts = itertools.count()


def keep_asking(requests, reply):
    """Repeats some requests for as long as a publish takes."""
    client, deadline = new_engineer(), time.monotonic() + 30
    while not reply.done():
        assert time.monotonic() < deadline, f"the publish is held up by {requests}"
        for request in requests:
            client.expect(request)


def publish_during(*clients_requests):
    with ThreadPoolExecutor(1 + len(clients_requests)) as pool:
        reply = pool.submit(Client().ask, f"PUBLISH care crowded\nDraft {next(drafts)}.\n.")
        list(pool.map(lambda requests: keep_asking(requests, reply), clients_requests))
    assert reply.result() == f"OK 0 matched {MANUALS} undecided", reply.result()


with Broker(rules=crowding_rules()):
    editor = Client()
    for at in range(MANUALS):
        editor.expect(f"SUBSCRIBE m{at} always")

    publish_during(["RULE fill tank requires pump"])
    publish_during(*([f"RULE fill{at} tank requires pump", f"DROP fill{at}"] for at in range(8)))
    publish_during(*[["SUBSCRIBE spare no crowded", "UNSUBSCRIBE spare"]] * 4, ["RULE fill always"])
