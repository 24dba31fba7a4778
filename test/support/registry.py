"""Runs the built program, whose path is in PROGRAM, on the port in PORT, and calls it."""
import json
import os
import socket
import subprocess
import time
from concurrent.futures import ThreadPoolExecutor

PORT = int(os.environ["PORT"])
REGULATORS = [f"reg-{n}" for n in range(6)]
SPONSORS = [f"sponsor-{n}" for n in range(20)]
LARGE_SCHEDULE = [{"name": "🦆" * 200, "percent": 5}] * 20  # 16 KB
LEAST_MEMORY = "128M"  # as SPEC.md says

# Refusals, as `Client.call` returns them.
BAD_JSON = (400, {"error": "bad_json"})
HAS_RESERVATION = (409, {"error": "has_reservation"})
LIMIT_REACHED = (409, {"error": "limit_reached"})
TOO_LARGE = (413, {"error": "too_large"})
STORAGE_FULL = (507, {"error": "storage_full"})


def token(name):
    return f"token-of-{name}-0123456789"


def environment(memory=None):
    """The program's settings, with its data in the folder `data` in the current one."""
    tokens = ",".join(f"{name}:{token(name)}" for name in REGULATORS + SPONSORS + ["holder"])
    settings = {"PORT": str(PORT), "DATA": "data", "TOKENS": tokens}
    return os.environ | settings | ({"STET_MEMORY": memory} if memory else {})


class Server:
    """Runs for the length of a `with`, under a memory limit if it's given one."""

    def __init__(self, memory=None):
        self.memory = memory

    def __enter__(self):
        with open("server.log", "ab") as log:
            self.process = subprocess.Popen(
                [os.environ["PROGRAM"]], env=environment(self.memory), stdout=log, stderr=log
            )
        while self.process.poll() is None:
            try:
                Client("holder").close()
                return self
            except ConnectionRefusedError:
                time.sleep(0.05)
        raise SystemExit(f"the server exited with {self.process.returncode}")

    def __exit__(self, *_):
        self.kill()

    def kill(self):
        self.process.kill()
        self.process.wait()


class Client:
    """One caller's connection. A call returns the status and the JSON of its reply."""

    def __init__(self, name):
        self.name = name
        self.socket = socket.create_connection(("127.0.0.1", PORT), timeout=60)
        self.replies = self.socket.makefile("rb")

    def close(self):
        self.replies.close()
        self.socket.close()

    def call(self, method, path, body=b""):
        self.socket.sendall(
            f"{method} {path} HTTP/1.1\r\nHost: 127.0.0.1\r\nContent-Length: {len(body)}\r\n"
            f"Authorization: Bearer {token(self.name)}\r\n\r\n".encode() + body
        )
        status = self.read_line().split()[1]
        headers = dict(line.lower().split(b": ", 1) for line in iter(self.read_line, b""))
        length = int(headers[b"content-length"])
        reply = self.replies.read(length)
        if len(reply) < length:
            raise ConnectionError("the reply was cut short")
        return int(status), json.loads(reply)

    def read_line(self):
        line = self.replies.readline()
        if not line.endswith(b"\r\n"):
            raise ConnectionError("the reply was cut short")
        return line[:-2]

    def post(self, path, fields):
        return self.call("POST", path, json.dumps(fields, ensure_ascii=False).encode())

    def create(self, path, fields):
        status, record = self.post(path, fields)
        assert status == 201, (status, record)
        return record

    def list_all(self, path):
        after = 0
        while after is not None:
            status, page = self.call("GET", f"{path}?limit=200&after={after}")
            assert status == 200, (status, page)
            yield from page["items"]
            after = page["next"]


def create_many(name, path, count, fields_of, connections=16):
    def create_share(first):
        client = Client(name)
        for n in range(first, count, connections):
            client.create(path, fields_of(n))
        client.close()

    with ThreadPoolExecutor(connections) as pool:
        list(pool.map(create_share, range(connections)))


def fill_with(replies):
    """Makes writes until one is refused, which has to be for lack of room."""
    refusal = next((reply for reply in replies if reply[0] != 201), "none was refused")
    assert refusal == STORAGE_FULL, refusal


def bank(ref, sponsor=SPONSORS[0], **changes):
    milestones = [{"name": "All", "percent": 100}]
    return dict(
        ref=ref, name="Marsh", sponsor=sponsor, watershed="02", total=10**9, milestones=milestones
    ) | changes


def permit(ref):
    return dict(ref=ref, holder="holder", watershed="02" * 6, required=10**9, sellers=SPONSORS)


def first_pass(ref):
    return dict(ref=ref, result="pass", milestone=1)
