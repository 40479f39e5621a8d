"""Starts the built broker and talks to it, for the scripts in test/ and slow/."""
import os
import socket
import struct
import subprocess
import tempfile
import time

PORT = int(os.environ["PORT"])
TOKEN = "a-token-that-is-only-for-tests"
SLOTS = 11
SMALL_MACHINE = {"STET_MEMORY": "256M", "STET_CORES": "4"}

# It has under 300 bytes, and its normal form has 8,190 nodes.
TANGLED = " or ".join(f"model {at} and market {at}" for at in range(12))


def crowding_rules():
    """No machine can be crowded, but that is too hard for the solver to show."""
    for board in range(SLOTS + 1):
        yield "crowded requires " + " or ".join(f"board{board} in{slot}" for slot in range(SLOTS))
        for slot in range(SLOTS):
            earlier = "".join(f" or board{other} in{slot}" for other in range(board))
            yield f"board{board} in{slot} excludes never{earlier}"


class Broker:
    """Runs the broker on new data during a `with` block. `settings` go in its environment."""

    def __init__(self, *options, rules=(), **settings):
        self.options, self.rules, self.settings = options, list(rules), settings
        self.data = tempfile.TemporaryDirectory(prefix="data-", dir=".")
        self.process = None

    def __enter__(self):
        try:
            self.restart(**self.settings)
            if self.rules:
                add_rules(self.rules)
        except BaseException:
            self.__exit__()
            raise
        return self

    def __exit__(self, *_):
        self.kill()
        self.data.cleanup()

    def kill(self):
        if self.process:
            self.process.kill()
            self.process.wait()

    def restart(self, **settings):
        """Kills the broker if it's running, and starts it on the same data with these settings."""
        self.kill()
        options = "--listen", f"127.0.0.1:{PORT}", "--data", self.data.name, *self.options
        self.process = subprocess.Popen(
            [os.environ["PROGRAM"], *options],
            env={**os.environ, "ENGINEERS": f"eve:{TOKEN}", **settings},
            stdout=subprocess.PIPE,
        )
        assert self.process.stdout.readline().startswith(b"listening")

    def begin_shutdown(self):
        self.process.terminate()

    def expect_clean_exit(self):
        assert self.process.wait(10) == 0


class Client:
    def __init__(self):
        self.connection = socket.create_connection(("127.0.0.1", PORT), timeout=120)
        self.stream = self.connection.makefile("rwb")

    def close(self):
        self.stream.close()
        self.connection.close()

    def close_sending(self):
        self.connection.shutdown(socket.SHUT_WR)

    def reset(self):
        self.connection.setsockopt(socket.SOL_SOCKET, socket.SO_LINGER, struct.pack("ii", 1, 0))
        self.close()

    def line(self):
        return self.stream.readline().decode().removesuffix("\n")

    def send(self, request):
        self.stream.write(f"{request}\n".encode())
        self.stream.flush()

    def ask(self, request):
        self.send(request)
        return self.line()

    def expect(self, request, start="OK"):
        reply = self.ask(request)
        assert reply.startswith(start), (request[:80], reply)

    def notice(self):
        """Returns a notice's manual, its example or None if it's undecided, and its text."""
        heading, _, reason = self.line(), self.line(), self.line()
        text = "".join(f"{line}\n" for line in iter(self.line, "."))
        if reason == "UNDECIDED":
            return heading.split()[2], None, text
        assert reason.startswith("EXAMPLE "), reason
        return heading.split()[2], set(reason.removeprefix("EXAMPLE ").split(", ")), text


def new_engineer():
    engineer = Client()
    engineer.expect(f"SIGNIN {TOKEN}")
    return engineer


def add_rules(rules):
    """Names the rules so that the solver gets them in this order."""
    engineer = new_engineer()
    # Each new rule is solved with those before it, so it's quicker to begin with short ones.
    for at, rule in sorted(enumerate(rules), key=lambda item: len(item[1])):
        engineer.expect(f"RULE r{at:04} {rule}")


def ask_at_once(requests):
    """Sends each request on a connection of its own, and returns the replies' first lines."""
    clients = [Client() for _ in requests]
    for client in clients:
        client.expect("UNSUBSCRIBE none", "ERR missing")  # The broker has now accepted it.
    for client, request in zip(clients, requests):
        client.send(request)
    return [client.line() for client in clients]


def timed(name, work):
    began = time.monotonic()
    work()
    print(f"{name}: {time.monotonic() - began:.2f} s", flush=True)
