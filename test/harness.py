# The launcher, tokens and client that the scripts share. The test runner starts each script in an
# empty folder, and sets PROGRAM and PORT. It doesn't run this file, which has no #! line.
import atexit
import os
import socket
import subprocess

PORT = int(os.environ["PORT"])
GUESTS = [f"guest{number}" for number in range(10)]
ROLES = {"lou": [1], "lee": [1], "bo": [2], "ben": [2], "sue": [3], "eve": [4], "max": [1, 2, 3, 4]}
ROLES |= {person: [0] for person in ["viv", *GUESTS]}


def token(person, role):
    return f"{person}-{role}-0123456789abcdef"


def login(person):
    return f"LOGIN {token(person, ROLES[person][0])}"


def read_log():
    """Returns what all of this script's servers have logged."""
    with open("log") as log:
        return log.read()


def launch(megabytes=None, port=PORT, **settings):
    """Returns the server's process, which is killed when the script ends."""
    with open("tokens", "w") as tokens:
        tokens.writelines(f"{person} {role} {token(person, role)}\n" for person in ROLES for role in ROLES[person])

    if megabytes:
        settings["STET_MEMORY"] = f"{megabytes}M"
    command = [os.environ["PROGRAM"], "--listen", f"127.0.0.1:{port}", "--data", "data", "--tokens", "tokens"]
    with open("log", "a") as log:
        server = subprocess.Popen(command, env=os.environ | settings, stdout=subprocess.PIPE, stderr=log)
    atexit.register(kill, server)
    return server


def is_listening(server):
    """Waits until the server listens or exits."""
    return server.stdout.readline().startswith(b"listening on")


def start(megabytes=None, **settings):
    server = launch(megabytes, **settings)
    assert is_listening(server), read_log()[-2000:]
    return server


def shut_down(server):
    server.terminate()
    assert server.wait(30) == 0


def kill(server):
    server.kill()
    server.wait()


class Client:
    """A connection, which is signed in if it's given a person."""

    def __init__(self, person=None):
        self.stream = socket.create_connection(("127.0.0.1", PORT), timeout=30).makefile("rw")
        if person:
            self.expect(login(person), f"OK {person}")

    def read(self):
        line = self.stream.readline()
        if not line.endswith("\n"):
            raise ConnectionError("the server closed the connection")
        return line[:-1]

    def ask_all(self, requests, batch_size=50):
        """Sends each batch without waiting for its replies."""
        replies = []
        for at in range(0, len(requests), batch_size):
            batch = requests[at : at + batch_size]
            self.stream.write("\n".join(batch) + "\n")
            self.stream.flush()
            replies += [self.read() for _ in batch]
        return replies

    def ask(self, request):
        return self.ask_all([request])[0]

    def expect(self, request, expected):
        reply = self.ask(request)
        assert reply == expected, f"{request} got {reply}"

    def page(self, query):
        return [self.read() for _ in range(int(self.ask(query).removeprefix("OK ")))]

    def list(self, query):
        """Returns the words of each line, from every page."""
        lines = []
        while page := self.page(f"{query} {len(lines)}"):
            lines += [line.split() for line in page]
        return lines


def totals(drawn, allowance):
    """The reply that gives a stope's totals, in whole tonnes."""
    return f"OK left={allowance - drawn}.000 drawn={drawn}.000 allowance={allowance}.000"
