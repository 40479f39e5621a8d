"""Starts the built broker and talks to it, for the scripts in test/ and slow/."""
import os
import socket
import struct
import subprocess
import tempfile
import time
from collections import namedtuple

PORT = int(os.environ["PORT"])
TOKEN = "a-token-that-is-only-for-tests"
SLOTS = 11
SMALL_MACHINE = {"STET_MEMORY": "256M", "STET_CORES": "4"}

# It has under 300 bytes, and its normal form has 8,190 nodes.
TANGLED = " or ".join(f"model {at} and market {at}" for at in range(12))


def crowding_rules():
    """No machine can be crowded, but that is too hard for the solver to show."""
    for board in range(SLOTS + 1):
        yield "crowded requires " + " or ".join(f"board{board} in{slot}" for slot in range(SLOTS))
        for slot in range(SLOTS):
            earlier = "".join(f" or board{other} in{slot}" for other in range(board))
            yield f"board{board} in{slot} excludes never{earlier}"


class Broker:
    """Runs the broker on new data during a `with` block. `settings` go in its environment."""

    def __init__(self, *options, rules=(), **settings):
        self.options, self.rules, self.settings = options, list(rules), settings
        self.data = tempfile.TemporaryDirectory(prefix="data-", dir=".")
        self.process = None

    def __enter__(self):
        try:
            self.restart(**self.settings)
            if self.rules:
                add_rules(self.rules)
        except BaseException:
            self.__exit__()
            raise
        return self

    def __exit__(self, *_):
        self.kill()
        self.data.cleanup()

    def kill(self):
        if self.process:
            self.process.kill()
            self.process.wait()

    def restart(self, **settings):
        """Kills the broker if it's running, and starts it on the same data with these settings."""
        self.kill()
        options = "--listen", f"127.0.0.1:{PORT}", "--data", self.data.name, *self.options
        self.process = subprocess.Popen(
            [os.environ["PROGRAM"], *options],
            env={**os.environ, "ENGINEERS": f"eve:{TOKEN}", **settings},
            stdout=subprocess.PIPE,
        )
        assert self.process.stdout.readline().startswith(b"listening")

    def begin_shutdown(self):
        self.process.terminate()

    def expect_clean_exit(self):
        assert self.process.wait(10) == 0


# The notices about a passage. An example is a set of options, or None if it's undecided.
Change = namedtuple("Change", "passage manual number example text")
Gone = namedtuple("Gone", "passage manual")


class Client:
    def __init__(self):
        self.connection = socket.create_connection(("127.0.0.1", PORT), timeout=120)
        self.stream = self.connection.makefile("rwb")

    def close(self):
        self.stream.close()
        self.connection.close()

    def close_sending(self):
        self.connection.shutdown(socket.SHUT_WR)

    def reset(self):
        self.connection.setsockopt(socket.SOL_SOCKET, socket.SO_LINGER, struct.pack("ii", 1, 0))
        self.close()

    def line(self):
        return self.stream.readline().decode().removesuffix("\n")

    def rest(self):
        """Returns the lines up to the end of the connection."""
        return list(iter(self.line, ""))

    def send(self, request):
        self.stream.write(f"{request}\n".encode())
        self.stream.flush()

    def ask(self, request):
        self.send(request)
        return self.line()

    def expect(self, request, start="OK"):
        reply = self.ask(request)
        assert reply.startswith(start), (request[:80], reply)

    def notice(self, heading=None):
        """Reads a Change or a Gone. Pass its first line if that has been read."""
        kind, *words = (heading or self.line()).split()
        if kind == "GONE":
            return Gone(*words)
        assert kind == "CHANGE", (kind, words)
        passage, manual, number = words
        _, reason = self.line(), self.line()
        text = "".join(f"{line}\n" for line in iter(self.line, "."))
        if reason == "UNDECIDED":
            return Change(passage, manual, int(number), None, text)
        label, _, options = reason.partition(" ")
        assert label == "EXAMPLE", reason
        example = set(options.split(", ")) if options else set()
        return Change(passage, manual, int(number), example, text)

    def ask_for_list(self, request):
        """Returns the notices that come before a reply such as "OK 2", and the lines after it."""
        notices, line = [], self.ask(request)
        while not line.startswith("OK "):
            notices.append(self.notice(line))
            line = self.line()
        return notices, [self.line() for _ in range(int(line.removeprefix("OK ")))]

    def expect_no_notice(self):
        """The reply to RULES follows every notice that was waiting, while an ERR may not."""
        notices, _ = self.ask_for_list("RULES")
        assert not notices, notices[0][:2]


def new_engineer():
    engineer = Client()
    engineer.expect(f"SIGNIN {TOKEN}")
    return engineer


def add_rules(rules):
    """Names the rules so that the solver gets them in this order."""
    engineer = new_engineer()
    # Each new rule is solved with those before it, so it's quicker to begin with short ones.
    for at, rule in sorted(enumerate(rules), key=lambda item: len(item[1])):
        engineer.expect(f"RULE r{at:04} {rule}")


def ask_at_once(requests):
    """Sends each request on a connection of its own, and returns the replies' first lines."""
    clients = [Client() for _ in requests]
    for client in clients:
        client.expect("UNSUBSCRIBE none", "ERR missing")  # The broker has now accepted it.
    for client, request in zip(clients, requests):
        client.send(request)
    return [client.line() for client in clients]


def timed(name, work):
    began = time.monotonic()
    work()
    print(f"{name}: {time.monotonic() - began:.2f} s", flush=True)
