#!/usr/bin/env python3
"""Holds the built broker to what README.md says of lists of variants, under "The allowance"."""
import random

from running import Broker, Client

# README.md's table: models, markets, the length that's decided, and a length that can run out.
CATALOGS = [
    (20, 10, 100, None),
    (50, 10, 12, 100),
    (100, 10, 5, 50),
    (200, 4, 2, 20),
    (400, 4, 1, 5),
]
FULL_LINE = 280

rng = random.Random(1)


def allow_only_one(kind, count):
    for at in range(count - 1):
        later = " or ".join(f"{kind} {other}" for other in range(at + 1, count))
        yield f"{kind} {at} excludes {later}"


def catalog_rules(models, markets):
    return [*allow_only_one("model", models), *allow_only_one("market", markets)]


def worded(variants):
    return " or ".join(f"model {model} and market {market}" for model, market in variants)


def is_decided(passage, subscription):
    """Matches two lists. Decided or not, the editor mustn't be missed or get a wrong example."""
    fitting = set(passage) & set(subscription)
    editor = Client()
    editor.expect(f"SUBSCRIBE manual {worded(subscription)}")
    reply = Client().ask(f"PUBLISH care {worded(passage)}\n.")
    if reply == "OK 0 matched 0 undecided":
        assert not fitting
    elif reply == "OK 0 matched 1 undecided":
        assert editor.notice().example is None
    else:
        assert reply == "OK 1 matched 0 undecided", reply
        assert editor.notice().example in [{f"model {a}", f"market {b}"} for a, b in fitting]
    editor.expect("UNSUBSCRIBE manual")
    editor.expect("WITHDRAW care")  # Otherwise the next manual could be told that it's gone.
    return not reply.endswith(" 1 undecided")


def draw_pairs(models, markets, length, other_length):
    """Yields two lists that share no variant, and then two that share one."""
    variants = [(model, market) for model in range(models) for market in range(markets)]
    drawn = rng.sample(variants, min(length + other_length, len(variants)))
    one, other = drawn[:-other_length], drawn[-other_length:]
    yield one, other
    other[rng.randrange(other_length)] = rng.choice(one)
    yield one, other


def count_undecided(models, markets, lengths):
    pairs = (pair for two in lengths for pair in draw_pairs(models, markets, *two))
    return sum(not is_decided(*pair) for pair in pairs)


for models, markets, decided, too_long in CATALOGS:
    rules, ran_out = catalog_rules(models, markets), 0
    for ordered in rules, rules[::-1], rng.sample(rules, len(rules)):
        with Broker(rules=ordered):
            lengths = [(decided, decided)] * 6 + [(FULL_LINE, 1)] * 2
            lengths += [(rng.randint(1, decided), rng.randint(1, decided)) for _ in range(2)]
            assert count_undecided(models, markets, lengths) == 0, models
            if too_long:
                ran_out += count_undecided(models, markets, [(too_long, too_long)] * 4)
    assert ran_out > 0 or not too_long, models

# One list is decided by itself, though a different rule bans each of its variants.
banned = [(model, model % 4) for model in range(100)]
with Broker(rules=catalog_rules(200, 4) + [f"model {a} excludes market {b}" for a, b in banned]):
    assert Client().ask(f"SUBSCRIBE manual {worded(banned)}") == "OK unbuildable"
