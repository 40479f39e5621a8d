#!/usr/bin/env python3
"""Fills the built broker with passages, to each of its limits, and has editors catch up."""
import itertools
import time
from concurrent.futures import ThreadPoolExecutor

from running import SMALL_MACHINE, TANGLED, Broker, Client, Gone, timed

MAX_PASSAGES = 20_000
MAX_SIZE = 64 << 20


def check_restart(broker, **settings):
    broker.kill()
    began = time.monotonic()
    broker.restart(**settings)
    assert time.monotonic() - began < 10, "kept passages slow the start"


def publish_all(passages, reply="OK 0 matched"):
    author = Client()
    for name, condition, text in passages:
        author.expect(f"PUBLISH {name} {condition}\n{text}.", reply)


def follow(editor, request, numbers):
    """Asks for contents, and brings `numbers` up to date with the notices that come first."""
    notices, lines = editor.ask_for_list(request)
    for notice in notices:
        if isinstance(notice, Gone):
            del numbers[notice.passage]
        else:
            numbers[notice.passage] = notice.number
    return [(passage, int(number)) for passage, number in map(str.split, lines)]


def check_count():
    """A full broker takes repeats and replacements, and a new passage only after a withdrawal."""
    passages = [(f"p{at}", "always", "Drain it.\n") for at in range(1, MAX_PASSAGES + 1)]
    publish_all(passages)
    author, editor = Client(), Client()
    editor.expect("SUBSCRIBE all always")
    publish_all(passages, "OK unchanged")
    author.expect("PUBLISH extra always\n.", "ERR full ")
    author.expect("PUBLISH p1 always\n.", "OK 1 matched")
    author.expect("WITHDRAW p2")
    author.expect("PUBLISH extra always\n.", "OK 1 matched")
    rest = ["IF always", "EXAMPLE", "."]
    notices = ["CHANGE p1 all 20001", *rest, "GONE p2 all", "CHANGE extra all 20002", *rest]
    assert [editor.line() for _ in notices] == notices


def check_busy_contents():
    """Contents finish while authors publish, and agree with the notices around them."""
    editor = Client()
    editor.expect("SUBSCRIBE manual pump")
    numbers = dict(follow(editor, "CONTENTS manual", {}))
    assert len(numbers) == MAX_PASSAGES

    def catch_up():
        for _ in range(3):
            assert follow(editor, "CONTENTS manual", numbers) == sorted(numbers.items())

    def keep_publishing(first):
        """The odd passages keep their text, so only their conditions move them in and out."""
        author = Client()
        for at in itertools.takewhile(lambda _: not caught_up.done(), itertools.count(first)):
            condition = ["fan", "no pump", "tank"][at % 3]
            text = f"Draft {first}-{at}." if at % 2 else "Drain it."
            author.expect(f"PUBLISH p{3 + at % 50} {condition}\n{text}\n.")

    with ThreadPoolExecutor(4) as pool:
        caught_up = pool.submit(catch_up)
        list(pool.map(keep_publishing, range(3)))
        caught_up.result()


# Each condition takes long to read, and has a normal form that's far larger than its text.
LARGE = [(f"p{at}", f"{TANGLED} or o{at:04}") for at in range(1_024)]
TEXT = "x" * (MAX_SIZE // len(LARGE) - len(LARGE[0][1]) - 1) + "\n"


def check_size():
    author, editor = Client(), Client()
    author.expect("PUBLISH extra a\n.", "ERR full ")
    author.expect(f"PUBLISH p0 {LARGE[0][1]}\nx{TEXT}.", "ERR full ")
    editor.expect("SUBSCRIBE manual pump")
    author.expect(f"PUBLISH p0 ({LARGE[0][1]})\n{TEXT}.", "ERR full ")
    author.expect(f"PUBLISH p0 {LARGE[0][1].upper()}\n{TEXT}.", "OK unchanged")
    contents = follow(editor, "CONTENTS manual", {})
    assert contents == sorted((name, at + 1) for at, (name, _) in enumerate(LARGE))
    editor.send("FETCH p7 manual")
    assert editor.notice().text == TEXT and editor.line() == "OK"
    author.expect("WITHDRAW p7")
    assert editor.line() == "GONE p7 manual"
    author.expect("PUBLISH extra a\n.", "OK 1 matched")


def check_shutdown(broker):
    """A shutdown doesn't wait for contents, and the notices behind them still go out."""
    editors = [Client() for _ in range(12)]
    for editor in editors:
        editor.expect("SUBSCRIBE manual pump")
    for editor in editors:
        editor.send("CONTENTS manual")
    Client().expect("WITHDRAW p8")
    broker.begin_shutdown()
    refused = 0
    for editor in editors:
        lines = editor.rest()
        assert "GONE p8 manual" in lines and lines[-1] == "BYE stopping", lines[-3:]
        refused += "ERR down the broker is stopping" in lines
    assert refused > 0
    broker.expect_clean_exit()


with Broker() as broker:
    timed("20,000 passages", check_count)
    check_restart(broker)
    timed("their contents, while authors publish", check_busy_contents)

with Broker(**SMALL_MACHINE) as broker:
    timed("64 MiB of passages", lambda: publish_all((*passage, TEXT) for passage in LARGE))
    check_restart(broker, **SMALL_MACHINE)
    timed("their contents", check_size)
    check_shutdown(broker)
