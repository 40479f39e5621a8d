#!/usr/bin/env python3
"""Checks that a broker with little memory serves requests that are each cheap to send."""
import random

from running import SMALL_MACHINE, TANGLED, Broker, Client, ask_at_once

PUBLISH = ("PUBLISH care tank\nDraft {at}.\n.", "OK 0 matched 0 undecided")
SUBSCRIBE = ("SUBSCRIBE manual no tank", "OK")
RULES = ("RULES", "OK 1")


def check_crowd(exchanges):
    """Whatever a crowd asks for at once, each client gets the reply that it would get alone."""
    with Broker(rules=[TANGLED], **SMALL_MACHINE):
        editor = Client()
        for at in range(4):
            editor.expect(f"SUBSCRIBE m{at} no tank")
        requests, replies = zip(*exchanges)
        requests = [request.format(at=at) for at, request in enumerate(requests)]
        assert ask_at_once(requests) == list(replies)


for exchange in PUBLISH, SUBSCRIBE, RULES:
    check_crowd([exchange] * 900)
check_crowd(([PUBLISH, RULES] * 44 + [SUBSCRIBE]) * 10)


def check_backlog(passages):
    """Passages that wait for an editor take about their own size, so the broker has room."""
    passages = [(condition, f"{at}\n{text}") for at, (condition, text) in enumerate(passages)]
    with Broker(**SMALL_MACHINE):
        editor, author = Client(), Client()
        editor.expect("SUBSCRIBE manual always")
        editor.send("PUBLISH draft never")  # Notices wait until this is finished.
        for condition, text in passages:
            editor.send("more")
            author.expect(f"PUBLISH care {condition}\n{text}.", "OK 1 matched")
        editor.send(".")
        assert all(editor.notice().text == text for _, text in passages)


def draw_passage(rng):
    """Draws a list of variants and a text. Either can be short or long."""
    width, count = rng.choice([(1, 1), (1, 900), (2, 10), (2, 12), (3, 10), (2, 13)])
    variants = (" and ".join(f"{kind}{at}" for kind in "abc"[:width]) for at in range(count))
    return " or ".join(variants), "Drain it.\n" * rng.choice([0, 10, 500])


check_backlog([(TANGLED, "")] * 600)
rng = random.Random(1)
check_backlog([draw_passage(rng) for _ in range(1_500)])
