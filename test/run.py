#!/usr/bin/env python3
"""Runs the built server over real sockets, with its largest frames, windows and pages.

The test runner sets PROGRAM and PORT. The turbines here share no code with the server.
"""
import http.client
import json
import os
import signal
import socket
import struct
import subprocess
import time
from concurrent.futures import ThreadPoolExecutor
from contextlib import contextmanager, suppress

TURBINE_PORT = int(os.environ["PORT"])
HTTP_PORT = TURBINE_PORT + 1
TOKEN = "0123456789abcdef0123456789abcdef"
WRAP = 32768


@contextmanager
def server(data, *flags, **variables):
    process = subprocess.Popen(
        [os.environ["PROGRAM"], "--listen", f"127.0.0.1:{TURBINE_PORT}",
         "--http", f"127.0.0.1:{HTTP_PORT}", "--data", data, *flags],
        env={**os.environ, "OPERATOR_TOKENS": f"ann:{TOKEN}", **variables},
        stdout=subprocess.PIPE, stderr=open(f"{data}.log", "ab"))
    try:
        assert process.stdout.readline() and process.stdout.readline(), "the server didn't start"
        yield process
    finally:
        process.kill()
        process.wait()


class Operator:
    def __init__(self):
        self.connection = http.client.HTTPConnection("127.0.0.1", HTTP_PORT, timeout=60)

    def call(self, method, path, status=200):
        self.connection.request(method, path, headers={"Authorization": f"Bearer {TOKEN}"})
        reply = self.connection.getresponse()
        body = reply.read()
        assert reply.status == status, (path, reply.status, body)
        return json.loads(body)

    def logged(self, turbine):
        asdus, after = [], 0
        while True:
            page = self.call("GET", f"/events?turbine={turbine}&after={after}&limit=1000")
            if not page["entries"]:
                return asdus
            asdus += [bytes.fromhex(entry["asdu"]) for entry in page["entries"]]
            after = page["next"]


class Link:
    """A turbine's end of a link, once data transfer has started."""

    def __init__(self, acknowledges=True):
        self.socket = socket.create_connection(("127.0.0.1", TURBINE_PORT), timeout=60)
        self.socket.setsockopt(socket.IPPROTO_TCP, socket.TCP_NODELAY, 1)
        self.input = self.socket.makefile("rb")
        self.sent = self.received = 0
        assert self.read() == b"\x07\0\0\0"
        self.write([b"\x0b\0\0\0"])
        self.expect_interrogation(0xFFFF)
        if acknowledges:
            self.acknowledge()

    def read(self):
        head = self.input.read(2)
        assert head[:1] == b"\x68", head
        return self.input.read(head[1])

    def write(self, bodies):
        self.socket.sendall(b"".join(bytes([0x68, len(body)]) + body for body in bodies))

    def send(self, asdus):
        self.write(numbers(self.sent + i, self.received) + asdu for i, asdu in enumerate(asdus))
        self.sent += len(asdus)

    def acknowledge(self):
        self.write([acknowledgment(self.received)])

    def send_in_windows(self, asdus, window):
        for first in range(0, len(asdus), window):
            self.send(asdus[first:first + window])
            assert self.read() == acknowledgment(self.sent)

    def expect_interrogation(self, turbine):
        request = struct.pack("<BBBBH3xB", 100, 1, 6, 0, turbine, 20)
        assert self.read() == numbers(self.received, self.sent) + request
        self.received += 1

    def expect_nothing_but_a_test_reply(self):
        self.write([b"\x43\0\0\0"])
        assert self.read() == b"\x83\0\0\0"


def numbers(sent, received):
    return struct.pack("<HH", sent % WRAP * 2, received % WRAP * 2)


def acknowledgment(count):
    return struct.pack("<HH", 1, count % WRAP * 2)


def reading(turbine, power):
    return struct.pack("<BBBBHHxfB", 13, 1, 3, 0, turbine, 100, power, 0)


def largest_asdu(turbine, point):
    """48 readings in 249 bytes."""
    return struct.pack("<BBBBHHx", 13, 0x80 | 48, 3, 0, turbine, point) + b"\0\x90\xbb\x44\xf1" * 48


def most_points(turbine, first):
    """127 single points in a row."""
    return struct.pack("<BBBBH", 1, 0xFF, 3, 0, turbine) + first.to_bytes(3, "little") + b"\1" * 127


PATIENT = ["--t1", "200s", "--t2", "100s", "--t3", "300s"]


def a_farm_loses_nothing_in_a_kill():
    def play(turbine):
        Link().send_in_windows([reading(turbine, i) for i in range(160)], 8)

    turbines = range(1, 201)
    with server("farm", *PATIENT), ThreadPoolExecutor(len(turbines)) as pool:
        list(pool.map(play, turbines))
    with server("farm") as process:
        operator = Operator()
        for turbine in turbines:
            assert operator.logged(turbine) == [reading(turbine, i) for i in range(160)]
        process.terminate()
        assert process.wait(30) == 0


def the_largest_receive_window_wraps():
    with server("receive", "-w", "32767", *PATIENT):
        largest = [largest_asdu(1, i) for i in range(32767)]
        readings = [reading(2, i) for i in range(32767)]
        Link().send_in_windows(largest + readings, 32767)
        assert Operator().logged(2) == readings

        # The largest page has 127 events in each entry, each with every flag.
        Link().send([struct.pack("<BBBBH3x", 1, 0xFF, 3, 0, 3) + b"\xf1" * 127] * 1000)
        deadline = time.monotonic() + 60
        while len(Operator().logged(3)) < 1000:
            assert time.monotonic() < deadline


def the_largest_send_window_wraps():
    with server("send", "-k", "32767", "-w", "1024", *PATIENT):
        link, operator = Link(), Operator()
        link.send_in_windows([reading(turbine, 0) for turbine in range(1, 1025)], 1024)
        assert len(operator.call("GET", "/turbines")["turbines"]) == 1024
        for i in range(32767):
            operator.call("POST", f"/turbines/{i % 1024 + 1}/interrogation", 202)
            link.expect_interrogation(i % 1024 + 1)

        operator.call("POST", "/turbines/5/interrogation", 202)
        link.expect_nothing_but_a_test_reply()
        link.acknowledge()
        link.expect_interrogation(5)


def a_silent_link_closes():
    with server("silent", "--t1", "2s", "--t2", "1s", "--t3", "1s"):
        began = time.monotonic()
        link = Link()
        assert link.read() == b"\x43\0\0\0"
        assert link.input.read() == b""
        assert time.monotonic() - began >= 3


def a_reply_behind_a_burst_counts():
    with server("burst", "-w", "200", "--t1", "3s", "--t2", "2s") as process:
        link = Link(acknowledges=False)
        burst = [largest_asdu(1, i) for i in range(200)]
        process.send_signal(signal.SIGSTOP)  # So it reads none of this until after the deadline.
        link.write(numbers(i, 0) + asdu for i, asdu in enumerate(burst))
        link.acknowledge()
        time.sleep(3.5)
        process.send_signal(signal.SIGCONT)
        assert link.read() == acknowledgment(200)
        link.expect_nothing_but_a_test_reply()
        assert Operator().logged(1) == burst


def a_flood_with_no_reply_closes():
    def flood(link):
        # These are a full circle of sequence numbers, so they can be sent over and over.
        bodies = [numbers(i, 0) + largest_asdu(1, i) for i in range(WRAP)]
        with suppress(ConnectionError):
            while True:
                link.write(bodies)

    with ThreadPoolExecutor(1) as pool, server("flood", "--t1", "3s", "--t2", "2s", "--t3", "300s"):
        healthy = Link()
        began = time.monotonic()
        late = Link(acknowledges=False)
        pool.submit(flood, late)
        with suppress(ConnectionError):
            while late.input.read1():
                assert time.monotonic() - began < 20, "the link stayed open"
        assert time.monotonic() - began >= 3
        healthy.send_in_windows([reading(2, i) for i in range(8)], 8)
        assert "an acknowledgment was overdue" in open("flood.log").read()
        assert Operator().call("GET", "/events?turbine=1&limit=1")["entries"]


def millions_of_points_fit_and_hold_up_no_other_link():
    count = 16_000  # of 127 points each
    with ThreadPoolExecutor(1) as pool, server("points", "-w", "1000", *PATIENT, STET_MEMORY="128M"):
        healthy, operator = Link(), Operator()
        asdus = [most_points(1, i * 7919 % count * 127) for i in range(count)]  # in no order
        flood = pool.submit(Link().send_in_windows, asdus, 1000)
        while not flood.done():
            began = time.monotonic()
            healthy.send_in_windows([reading(2, i) for i in range(1000)], 1000)
            assert time.monotonic() - began < 15, "that's over the usual t1"
        flood.result()

        last = count * 127 - 1
        page = operator.call("GET", f"/turbines/1/state?limit=1000&after={last - 1001}")
        assert [each["point"] for each in page["points"]] == list(range(last - 1000, last))
        assert page["next"] == last - 1


def the_largest_page_of_the_farm():
    with server("state", "-w", "1000", *PATIENT):
        link = Link()
        link.send_in_windows([largest_asdu(turbine, 0) for turbine in range(1, 1001)], 1000)
        points = ",".join(str(point) for point in range(20))
        page = Operator().call("GET", f"/state?limit=1000&points={points}")
        assert page["as_of"] == 1000 and "next" not in page
        assert [len(turbine["points"]) for turbine in page["turbines"]] == [20] * 1000


def a_reset_is_told_from_a_turbine_that_stops_reading():
    def stop_reading(turbine):
        link = Link()
        link.send_in_windows([reading(turbine, 0)], 1)
        link.socket.settimeout(1)
        with suppress(socket.timeout, ConnectionError):
            while True:
                link.write([b"\x43\0\0\0"] * 10_000)
        return link

    def reason(turbine):
        deadline = time.monotonic() + 30
        while (state := Operator().call("GET", f"/turbines/{turbine}/state"))["is_connected"]:
            assert time.monotonic() < deadline
            time.sleep(0.1)
        return state["closed"]["reason"]

    with server("reset", "-w", "1", "--t1", "6s", "--t2", "1s", "--t3", "300s"):
        link = stop_reading(1)
        assert reason(1) == "overdue"

        link = stop_reading(2)
        link.input.close()
        link.socket.close()  # It has input that's unread, so this is a reset.
        assert reason(2) == "hung_up"


def a_farm_and_its_gateways_reconnect():
    def connect(turbines):
        link = Link()
        link.send_in_windows([reading(turbine, 0) for turbine in turbines], 1024)
        return link

    def reconnect(turbines):
        dead, alive = connect(turbines), connect(turbines[:1])
        logged_by = time.monotonic()
        new = connect(turbines)
        assert dead.read() == alive.read() == b"\x43\0\0\0"
        alive.write([b"\x83\0\0\0"])
        assert dead.input.read() == b""
        assert time.monotonic() - logged_by < 6
        for link, asked in [(alive, turbines[:1]), (new, turbines)]:
            for turbine in asked:
                link.expect_interrogation(turbine)
                link.acknowledge()
        return alive, new

    farm = [[turbine] for turbine in range(1, 101)]
    gateways = [range(first, first + 1024) for first in (1000, 65535 - 1024)]
    with server("reconnect", "-w", "1024", "--t1", "5s", "--t2", "200ms", "--t3", "300s"):
        with ThreadPoolExecutor(len(farm + gateways)) as pool:
            kept = list(pool.map(reconnect, farm + gateways))
        time.sleep(1)  # By now, a test that was sent on one of these would be overdue.
        for links in kept:
            for link in links:
                link.expect_nothing_but_a_test_reply()
        assert len(Operator().call("GET", "/turbines")["turbines"]) == 2 * 100 + 2 * 1025


def dead_links_go_however_their_entries_race():
    def race(turbine):
        dead, new = Link(), Link()
        dead.send([reading(turbine, 1500)])
        new.send([reading(turbine, 0)])
        assert {dead.read(), dead.read()} == {b"\x43\0\0\0", acknowledgment(1)}
        assert dead.input.read() == b""
        assert new.read() == acknowledgment(1)
        new.expect_interrogation(turbine)
        new.acknowledge()
        return new

    turbines = range(1, 201)
    with server("race", "-w", "1", "--t1", "5s", "--t2", "1s", "--t3", "300s"):
        with ThreadPoolExecutor(len(turbines)) as pool:
            kept = list(pool.map(race, turbines))
        for link in kept:
            link.expect_nothing_but_a_test_reply()
        assert len(Operator().call("GET", "/turbines")["turbines"]) == len(turbines)


if __name__ == "__main__":
    for check in [a_farm_loses_nothing_in_a_kill, the_largest_receive_window_wraps,
                  the_largest_send_window_wraps, a_silent_link_closes,
                  a_reply_behind_a_burst_counts, a_flood_with_no_reply_closes,
                  millions_of_points_fit_and_hold_up_no_other_link,
                  the_largest_page_of_the_farm, a_reset_is_told_from_a_turbine_that_stops_reading,
                  a_farm_and_its_gateways_reconnect, dead_links_go_however_their_entries_race]:
        began = time.monotonic()
        check()
        print(f"{check.__name__}: {time.monotonic() - began:.1f} s")
