"""What the scripts here share: the built server, an operator, and turbines on real sockets.

The test runner sets PROGRAM and PORT. The turbines share no code with the server.
"""
import http.client
import json
import os
import socket
import struct
import subprocess
import time
from contextlib import contextmanager

TURBINE_PORT = int(os.environ["PORT"])
HTTP_PORT = TURBINE_PORT + 1
TOKEN = "0123456789abcdef0123456789abcdef"
WRAP = 32768

# No timer runs out during a check that uses these.
PATIENT = ["--t1", "200s", "--t2", "100s", "--t3", "300s"]


@contextmanager
def server(data, *flags, **variables):
    process = subprocess.Popen(
        [os.environ["PROGRAM"], "--listen", f"127.0.0.1:{TURBINE_PORT}",
         "--http", f"127.0.0.1:{HTTP_PORT}", "--data", data, *flags],
        env={**os.environ, "OPERATOR_TOKENS": f"ann:{TOKEN}", **variables},
        stdout=subprocess.PIPE, stderr=open(f"{data}.log", "ab"))
    try:
        assert process.stdout.readline() and process.stdout.readline(), "the server didn't start"
        yield process
    finally:
        process.kill()
        process.wait()


class Operator:
    def __init__(self):
        self.connection = http.client.HTTPConnection("127.0.0.1", HTTP_PORT, timeout=60)

    def call(self, method, path, status=200):
        self.connection.request(method, path, headers={"Authorization": f"Bearer {TOKEN}"})
        reply = self.connection.getresponse()
        body = reply.read()
        assert reply.status == status, (path, reply.status, body)
        return json.loads(body)

    def logged(self, turbine):
        asdus, after = [], 0
        while True:
            page = self.call("GET", f"/events?turbine={turbine}&after={after}&limit=1000")
            if not page["entries"]:
                return asdus
            asdus += [bytes.fromhex(entry["asdu"]) for entry in page["entries"]]
            after = page["next"]


class Link:
    """A turbine's end of a link, once data transfer has started."""

    def __init__(self, acknowledges=True):
        self.socket = socket.create_connection(("127.0.0.1", TURBINE_PORT), timeout=60)
        self.socket.setsockopt(socket.IPPROTO_TCP, socket.TCP_NODELAY, 1)
        self.input = self.socket.makefile("rb")
        self.sent = self.received = 0
        assert self.read() == b"\x07\0\0\0"
        self.write([b"\x0b\0\0\0"])
        self.expect_interrogation(0xFFFF)
        if acknowledges:
            self.acknowledge()

    def read(self):
        head = self.input.read(2)
        assert head[:1] == b"\x68", head
        return self.input.read(head[1])

    def write(self, bodies):
        self.socket.sendall(b"".join(bytes([0x68, len(body)]) + body for body in bodies))

    def send(self, asdus):
        self.write(numbers(self.sent + i, self.received) + asdu for i, asdu in enumerate(asdus))
        self.sent += len(asdus)

    def acknowledge(self):
        self.write([acknowledgment(self.received)])

    def send_in_windows(self, asdus, window):
        for first in range(0, len(asdus), window):
            self.send(asdus[first:first + window])
            assert self.read() == acknowledgment(self.sent)

    def expect_interrogation(self, turbine):
        request = struct.pack("<BBBBH3xB", 100, 1, 6, 0, turbine, 20)
        assert self.read() == numbers(self.received, self.sent) + request
        self.received += 1

    def expect_nothing_but_a_test_reply(self):
        self.write([b"\x43\0\0\0"])
        assert self.read() == b"\x83\0\0\0"


def numbers(sent, received):
    return struct.pack("<HH", sent % WRAP * 2, received % WRAP * 2)


def acknowledgment(count):
    return struct.pack("<HH", 1, count % WRAP * 2)


def reading(turbine, power):
    return struct.pack("<BBBBHHxfB", 13, 1, 3, 0, turbine, 100, power, 0)


def largest_asdu(turbine, point):
    """48 readings in 249 bytes."""
    return struct.pack("<BBBBHHx", 13, 0x80 | 48, 3, 0, turbine, point) + b"\0\x90\xbb\x44\xf1" * 48


def most_points(turbine, first):
    """127 single points in a row."""
    return struct.pack("<BBBBH", 1, 0xFF, 3, 0, turbine) + first.to_bytes(3, "little") + b"\1" * 127


def run(*checks):
    for check in checks:
        began = time.monotonic()
        check()
        print(f"{check.__name__}: {time.monotonic() - began:.1f} s")
