#!/usr/bin/env python3
"""Times a full broker's contents alone, and after other editors have asked and hung up."""
import os
import sys
import time

sys.path.insert(0, os.path.join(os.path.dirname(__file__), "..", "test"))
from running import Broker, Client, add_rules


def time_contents(editor):
    began = time.monotonic()
    assert editor.ask("CONTENTS m") == "OK 20000"
    assert all(editor.line().startswith("p") for _ in range(20_000))
    took = time.monotonic() - began
    print(f"contents: {took:.1f} s", flush=True)
    return took


with Broker():
    author, live = Client(), Client()
    for at in range(20_000):
        author.expect(f"PUBLISH p{at} o{at % 5_000}\nUnplug it first.\n.")
    add_rules(f"o{at} requires q{at}" for at in range(5_000))
    live.expect("SUBSCRIBE m pump")
    alone = time_contents(live)

    for hang_up in Client.reset, Client.close:
        for _ in range(4):
            time.sleep(1)
            other = Client()
            other.expect("SUBSCRIBE m pump")
            other.send("CONTENTS m")
            hang_up(other)
        time.sleep(10)
        author.expect(f"PUBLISH p1 pump\n{hang_up.__name__}\n.", "OK 1 matched 0 undecided")
        live.notice()
        assert time_contents(live) < 1.5 * alone
