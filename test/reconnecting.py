#!/usr/bin/env python3
"""Reconnects hundreds of turbines to the built server at once."""
import time
from concurrent.futures import ThreadPoolExecutor

from harness import Link, Operator, acknowledgment, reading, run, server


def a_farm_and_its_gateways_reconnect():
    def connect(turbines):
        link = Link()
        link.send_in_windows([reading(turbine, 0) for turbine in turbines], 1024)
        return link

    def reconnect(turbines):
        dead, alive = connect(turbines), connect(turbines[:1])
        logged_by = time.monotonic()
        new = connect(turbines)
        assert dead.read() == alive.read() == b"\x43\0\0\0"
        alive.write([b"\x83\0\0\0"])
        assert dead.input.read() == b""
        assert time.monotonic() - logged_by < 6
        for link, asked in [(alive, turbines[:1]), (new, turbines)]:
            for turbine in asked:
                link.expect_interrogation(turbine)
                link.acknowledge()
        return alive, new

    farm = [[turbine] for turbine in range(1, 101)]
    gateways = [range(first, first + 1024) for first in (1000, 65535 - 1024)]
    with server("reconnect", "-w", "1024", "--t1", "5s", "--t2", "200ms", "--t3", "300s"):
        with ThreadPoolExecutor(len(farm + gateways)) as pool:
            kept = list(pool.map(reconnect, farm + gateways))
        time.sleep(1)  # By now, a test that was sent on one of these would be overdue.
        for links in kept:
            for link in links:
                link.expect_nothing_but_a_test_reply()
        assert len(Operator().call("GET", "/turbines")["turbines"]) == 2 * 100 + 2 * 1025


def dead_links_go_however_their_entries_race():
    def race(turbine):
        dead, new = Link(), Link()
        dead.send([reading(turbine, 1500)])
        new.send([reading(turbine, 0)])
        assert {dead.read(), dead.read()} == {b"\x43\0\0\0", acknowledgment(1)}
        assert dead.input.read() == b""
        assert new.read() == acknowledgment(1)
        new.expect_interrogation(turbine)
        new.acknowledge()
        return new

    turbines = range(1, 201)
    with server("race", "-w", "1", "--t1", "5s", "--t2", "1s", "--t3", "300s"):
        with ThreadPoolExecutor(len(turbines)) as pool:
            kept = list(pool.map(race, turbines))
        for link in kept:
            link.expect_nothing_but_a_test_reply()
        assert len(Operator().call("GET", "/turbines")["turbines"]) == len(turbines)


run(
    a_farm_and_its_gateways_reconnect,
    dead_links_go_however_their_entries_race,
)
