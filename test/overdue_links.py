#!/usr/bin/env python3
"""Checks in real time that the built server closes the links that are late, and no others."""
import signal
import socket
import time
from concurrent.futures import ThreadPoolExecutor
from contextlib import suppress

from harness import (WRAP, Link, Operator, acknowledgment, largest_asdu, numbers, reading, run,
                     server)


def a_silent_link_closes():
    with server("silent", "--t1", "2s", "--t2", "1s", "--t3", "1s"):
        began = time.monotonic()
        link = Link()
        assert link.read() == b"\x43\0\0\0"
        assert link.input.read() == b""
        assert time.monotonic() - began >= 3


def a_reply_behind_a_burst_counts():
    with server("burst", "-w", "200", "--t1", "3s", "--t2", "2s") as process:
        link = Link(acknowledges=False)
        burst = [largest_asdu(1, i) for i in range(200)]
        process.send_signal(signal.SIGSTOP)  # So it reads none of this until after the deadline.
        link.write(numbers(i, 0) + asdu for i, asdu in enumerate(burst))
        link.acknowledge()
        time.sleep(3.5)
        process.send_signal(signal.SIGCONT)

        # t2 has run out too. The server knows that if it was stopped before it began to wait for
        # input, and then acknowledges each read's events as soon as they're logged.
        count = 0
        while count < 200:
            count = [acknowledgment(i) for i in range(201)].index(link.read(), count + 1)
        link.expect_nothing_but_a_test_reply()
        assert Operator().logged(1) == burst


def a_flood_with_no_reply_closes():
    def flood(link):
        # These are a full circle of sequence numbers, so they can be sent over and over.
        bodies = [numbers(i, 0) + largest_asdu(1, i) for i in range(WRAP)]
        with suppress(ConnectionError):
            while True:
                link.write(bodies)

    with ThreadPoolExecutor(1) as pool, server("flood", "--t1", "3s", "--t2", "2s", "--t3", "300s"):
        healthy = Link()
        began = time.monotonic()
        late = Link(acknowledges=False)
        pool.submit(flood, late)
        with suppress(ConnectionError):
            while late.input.read1():
                assert time.monotonic() - began < 20, "the link stayed open"
        assert time.monotonic() - began >= 3
        healthy.send_in_windows([reading(2, i) for i in range(8)], 8)
        assert "an acknowledgment was overdue" in open("flood.log").read()
        assert Operator().call("GET", "/events?turbine=1&limit=1")["entries"]


def a_reset_is_told_from_a_turbine_that_stops_reading():
    def stop_reading(turbine):
        link = Link()
        link.send_in_windows([reading(turbine, 0)], 1)
        link.socket.settimeout(1)
        with suppress(socket.timeout, ConnectionError):
            while True:
                link.write([b"\x43\0\0\0"] * 10_000)
        return link

    def reason(turbine):
        deadline = time.monotonic() + 30
        while (state := Operator().call("GET", f"/turbines/{turbine}/state"))["is_connected"]:
            assert time.monotonic() < deadline
            time.sleep(0.1)
        return state["closed"]["reason"]

    with server("reset", "-w", "1", "--t1", "6s", "--t2", "1s", "--t3", "300s"):
        link = stop_reading(1)
        assert reason(1) == "overdue"

        link = stop_reading(2)
        link.input.close()
        link.socket.close()  # It has input that's unread, so this is a reset.
        assert reason(2) == "hung_up"


run(
    a_silent_link_closes,
    a_reply_behind_a_burst_counts,
    a_flood_with_no_reply_closes,
    a_reset_is_told_from_a_turbine_that_stops_reading,
)
