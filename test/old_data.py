#!/usr/bin/env python3
"""Starts the built broker on data that an earlier build saved.

That build was given these requests, and was then killed.
    RULE heating heated tank requires thermostat
    PUBLISH draining heated tank, with the text "Let it cool."
    PUBLISH scrap always, with no text
    WITHDRAW scrap
"""
import os
import shutil

from running import Broker, Change, Client

OLD_DATA = os.path.join(os.path.dirname(__file__), "old_data.tar.gz")

with Broker() as broker:
    broker.kill()
    shutil.rmtree(broker.data.name)
    shutil.unpack_archive(OLD_DATA, broker.data.name)
    broker.restart(DATA_THERE="1")

    editor = Client()
    assert editor.ask_for_list("RULES") == ([], ["heating heated tank requires thermostat"])
    editor.expect("SUBSCRIBE m pump")
    editor.expect("PUBLISH draining (Heated Tank)\nLet it cool.\n.", "OK unchanged")
    assert editor.ask_for_list("CONTENTS m") == ([], ["draining 1"])
    Client().expect("PUBLISH scrap always\n.", "OK 1 matched")
    assert editor.notice() == Change("scrap", "m", 3, {"pump"}, "")
