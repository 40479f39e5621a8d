"""Starts the built broker and talks to it, for the scripts in this folder."""
import os
import socket
import subprocess

PORT = int(os.environ["PORT"])
TOKEN = "a-token-that-is-only-for-tests"


class Client:
    def __init__(self):
        self.stream = socket.create_connection(("127.0.0.1", PORT), timeout=120).makefile("rwb")

    def line(self):
        return self.stream.readline().decode().removesuffix("\n")

    def ask(self, request):
        self.stream.write(f"{request}\n".encode())
        self.stream.flush()
        return self.line()

    def expect(self, request, start="OK"):
        reply = self.ask(request)
        assert reply.startswith(start), (request[:80], reply)

    def notice(self):
        """Returns a notice's manual, its example or None if it's undecided, and its text."""
        heading, _, reason = self.line(), self.line(), self.line()
        text = "".join(f"{line}\n" for line in iter(self.line, "."))
        if reason == "UNDECIDED":
            return heading.split()[2], None, text
        assert reason.startswith("EXAMPLE "), reason
        return heading.split()[2], set(reason.removeprefix("EXAMPLE ").split(", ")), text


def start(*options):
    server = subprocess.Popen(
        [os.environ["PROGRAM"], "--listen", f"127.0.0.1:{PORT}", *options],
        env={**os.environ, "ENGINEERS": f"eve:{TOKEN}"},
        stdout=subprocess.PIPE,
    )
    assert server.stdout.readline().startswith(b"listening")
    return server
