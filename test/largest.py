#!/usr/bin/env python3
"""Drives the built broker at the sizes that its quotas allow, and checks every notice."""
import random

from running import (
    SMALL_MACHINE, Broker, Change, Client, Gone, add_rules, ask_at_once, new_engineer, timed,
)

OPTIONS = 2_500

rng = random.Random(1)
rules = [
    (rng.randrange(OPTIONS), "requires" if at % 3 == 0 else "excludes", rng.randrange(OPTIONS))
    for at in range(5_000)
]


def least_machine(options):
    """Returns the smallest buildable machine that has these options, or None."""
    machine, waiting = set(), list(options)
    while waiting:
        option = waiting.pop()
        if option not in machine:
            machine.add(option)
            waiting += needs.get(option, [])
    clashes = any(other in machine for option in machine for other in bans.get(option, []))
    return None if clashes else machine


needs, bans = {}, {}
for one, verb, other in rules:
    (needs if verb == "requires" else bans).setdefault(one, []).append(other)


def load_rules():
    add_rules(f"o{one} {verb} o{other}" for one, verb, other in rules)
    new_engineer().expect("RULE extra always", "ERR full")


def subscribe_at_once():
    """Every editor does this after a restart."""
    replies = ask_at_once([f"SUBSCRIBE manual o{option}" for option in range(600)])
    for option, reply in enumerate(replies):
        assert reply == ("OK" if least_machine([option]) else "OK unbuildable"), reply


editors = []


def subscribe():
    for first in range(0, 2_000, 50):
        editors.append((Client(), range(first, first + 50)))
        for option in editors[-1][1]:
            editors[-1][0].expect(f"SUBSCRIBE m{option} o{option}")
    Client().expect("SUBSCRIBE extra always", "ERR full")


def publish():
    buildable = [option for option in range(OPTIONS) if least_machine([option])]
    subject = max(buildable, key=lambda option: len(least_machine([option])))
    condition = f"o{subject}" + f" and o{subject}" * (8_000 // len(f" and o{subject}"))
    text = ("x" * 63 + "\n") * 1_024
    expected = {option: least_machine([subject, option]) for option in range(2_000)}
    matched = sum(machine is not None for machine in expected.values())
    assert 0 < matched < 2_000
    Client().expect(f"PUBLISH care {condition}\n{text}.", f"OK {matched} matched 0 undecided")

    for editor, options in editors:
        for option in filter(expected.get, options):
            machine = {f"o{number}" for number in expected[option]}
            assert editor.notice() == Change("care", f"m{option}", 1, machine, text), option
        editor.expect_no_notice()

    # The repeat is only reworded. The correction takes the passage out of a few manuals.
    Client().expect(f"PUBLISH care {condition.upper()}\n{text}.", "OK unchanged")
    banned = max(filter(expected.get, expected.keys() - least_machine([subject])))
    kept = sum(banned not in machine for machine in filter(None, expected.values()))
    corrected = f"{condition} and no o{banned}"
    Client().expect(f"PUBLISH care {corrected}\n{text}.", f"OK {kept} matched 0 undecided")

    for editor, options in editors:
        for option in filter(expected.get, options):
            if banned in expected[option]:
                assert editor.notice() == Gone("care", f"m{option}"), option
            else:
                machine = {f"o{number}" for number in expected[option]}
                assert editor.notice() == Change("care", f"m{option}", 2, machine, text), option
        editor.expect_no_notice()


def publish_list():
    variants = [rng.sample(range(OPTIONS), 2) for _ in range(430)]  # About a line's worth.
    condition = " or ".join(f"o{one} and o{other}" for one, other in variants)
    fits = [any(least_machine([option, *pair]) for pair in variants) for option in range(2_000)]
    assert 0 < sum(fits) < 2_000
    Client().expect(f"PUBLISH variants {condition}\n.", f"OK {sum(fits)} matched 0 undecided")

    for editor, options in editors:
        for option in filter(fits.__getitem__, options):
            notice = editor.notice()
            machine = {int(name.removeprefix("o")) for name in notice.example}
            assert notice.manual == f"m{option}" and option in machine, option
            assert any(machine.issuperset(pair) for pair in variants), option
            assert least_machine(machine) == machine, option
        editor.expect_no_notice()


with Broker() as broker:
    timed("5,000 rules", load_rules)
    broker.restart(**SMALL_MACHINE)
    timed("600 editors at once, with little memory", subscribe_at_once)
    broker.restart()
    timed("2,000 subscriptions", subscribe)
    timed("the largest passage, a repeat and a correction", publish)
    timed("the longest list of variants", publish_list)
    broker.begin_shutdown()
    broker.expect_clean_exit()
