#!/usr/bin/env python3
"""Closes connections to the built broker in each way, behind each kind of unfinished work."""
import time
from concurrent.futures import ThreadPoolExecutor

from running import Broker, Client, add_rules, crowding_rules

PASSAGES = 3_000
REFUSAL = "ERR down you have closed the connection"
SLOW = "CONTENTS slow"  # Every match uses up the allowance, so this would take minutes.


def editor(*requests):
    client = Client()
    client.expect("SUBSCRIBE slow pump")
    client.expect("SUBSCRIBE quick no crowded")
    client.send("\n".join(requests))
    return client


def check_others_go_on(hang_up):
    """However they leave, and whatever else they had asked for, they're soon gone."""
    asked = [SLOW], [SLOW], [SLOW] * 9, ["FETCH p0 slow", SLOW], [SLOW, "RULES"], [SLOW]
    others = [editor(*requests) for requests in asked]
    time.sleep(0.5)
    for other in others:
        hang_up(other)
    began = time.monotonic()
    live = editor("CONTENTS quick")
    assert live.line() == "OK 0" and time.monotonic() - began < 20
    time.sleep(max(0, began + 9 - time.monotonic()))
    Client().expect(f"PUBLISH {hang_up.__name__} fan\n.", "OK 2 matched")
    Client().expect(f"WITHDRAW {hang_up.__name__}")
    live.close()


def check_time_counts_from_close():
    client = editor(SLOW, SLOW)
    time.sleep(6)
    began = time.monotonic()
    client.close_sending()
    assert client.rest() == [REFUSAL] and 5 <= time.monotonic() - began < 10


def check_time_is_not_renewed():
    client = editor(*["CONTENTS quick"] * 2_000)
    client.close_sending()
    *answers, last = client.rest()
    assert last == REFUSAL and set(answers) <= {"OK 0"} and len(answers) < 1_999


def check_publishes_are_answered():
    client = Client()
    client.expect("SUBSCRIBE slow pump")
    client.send(f"{SLOW}\nPUBLISH a never\n.\nRULES\nPUBLISH b never\n.\n{SLOW}")
    client.close_sending()
    published = "OK 0 matched 0 undecided"
    assert client.rest() == [REFUSAL, published, REFUSAL, published]


def check_skipped_withdrawals_change_nothing():
    client = Client()
    client.send(f"SUBSCRIBE slow pump\n{SLOW}\nWITHDRAW p0\nPUBLISH a fan\n.\nWITHDRAW p1")
    client.close_sending()
    assert client.rest() == ["OK", REFUSAL, REFUSAL, "OK 0 matched 0 undecided"]
    for passage in "p0", "p1", "a":
        Client().expect(f"WITHDRAW {passage}")


def check_short_contents():
    Client().expect("PUBLISH warn pump\nUnplug it first.\n.")
    client = Client()
    client.send("SUBSCRIBE m pump\nCONTENTS m")
    client.close_sending()
    assert client.rest() == ["OK", "OK 1", "warn 1"]
    Client().expect("WITHDRAW warn")


with Broker("--allowance", "10000000"):
    check_short_contents()
    add_rules(crowding_rules())

    author = Client()
    author.send("\n".join(f"PUBLISH p{at} crowded\n." for at in range(PASSAGES)))
    author.close_sending()
    assert author.rest() == ["OK 0 matched 0 undecided"] * PASSAGES

    for hang_up in Client.reset, Client.close, Client.close_sending:
        check_others_go_on(hang_up)
    with ThreadPoolExecutor() as pool:
        checks = check_time_counts_from_close, check_time_is_not_renewed, check_publishes_are_answered
        list(pool.map(lambda check: check(), checks))
    check_skipped_withdrawals_change_nothing()
