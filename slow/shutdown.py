#!/usr/bin/env python3
"""Stops a broker of full size while an editor's own request is running or waiting."""
import os
import sys
import time

sys.path.insert(0, os.path.join(os.path.dirname(__file__), "..", "test"))
from running import Broker, Client

TEXT = "Unplug it first.\n"


def check(broker, request, name):
    crowd = [Client() for _ in range(31)]
    for client in crowd:
        client.send("\n".join(f"SUBSCRIBE m{at} no pump" for at in range(64)))
    assert all(client.line() == "OK" for client in crowd for _ in range(64))
    editor, author, others = Client(), Client(), [Client() for _ in range(3)]
    editor.expect("SUBSCRIBE m always")

    author.send(f"PUBLISH {name} pump\n{TEXT}.")
    time.sleep(1)
    for at, other in enumerate(others):
        other.send(f"PUBLISH {name}-{at} pump\n{TEXT}.")
    editor.send(request)
    assert author.line() == "OK 1 matched 0 undecided"

    began = time.monotonic()
    broker.begin_shutdown()
    lines = editor.rest()
    broker.expect_clean_exit()
    took = time.monotonic() - began
    print(f"{request.split()[0]}: stopped in {took:.2f} s", flush=True)

    assert lines[0] == "ERR down the broker is stopping", lines
    assert lines[1].startswith(f"CHANGE {name} m "), lines
    assert lines[2:] == ["IF pump", "EXAMPLE pump", TEXT.strip(), ".", "BYE stopping"], lines
    assert took < 3.4


with Broker(rules=(f"o{at} requires q{at}" for at in range(5_000))) as broker:
    check(broker, f"PUBLISH mine pump\n{TEXT}.", "warn")
    broker.restart()
    check(broker, "WITHDRAW warn", "next")
