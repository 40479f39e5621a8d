#!/usr/bin/env python3
"""Stops the built broker while more notices wait than a real socket holds."""
import time

from running import Broker, Client

MANUALS = 64


def read_to_end(editor, pause):
    output = b""
    try:
        while piece := editor.stream.read1(1 << 16):
            output += piece
            time.sleep(pause)
    except ConnectionResetError:
        pass
    return output


def stop_while_reading(request, size, pause):
    """Returns whether the editor got every notice, and whether they got BYE stopping."""
    text = "x" * size
    with Broker() as broker:
        editor = Client()
        for at in range(MANUALS):
            editor.expect(f"SUBSCRIBE m{at} always")
        editor.send(request)
        for at in range(2):
            Client().expect(f"PUBLISH p{at} pump\n{text}\n.", f"OK {MANUALS} matched")
        broker.begin_shutdown()
        output = read_to_end(editor, pause)
        broker.expect_clean_exit()
        return output.count(f"{text}\n.\n".encode()) == 2 * MANUALS, b"BYE stopping" in output


# Notices wait behind this until the time is up, and then have just a moment.
UNFINISHED = "PUBLISH draft never"

assert stop_while_reading("", 60_000, 0.002) == (True, True)
assert stop_while_reading(UNFINISHED, 1_000, 0) == (True, True)

# An editor who reads too slowly gets no goodbye after the gap.
for request in "", UNFINISHED:
    has_all, has_goodbye = stop_while_reading(request, 60_000, 0.08)
    assert has_all or not has_goodbye, request
