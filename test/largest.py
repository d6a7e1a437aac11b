#!/usr/bin/env python3
"""Runs the built server with its largest frames, windows and pages, and with many links at once."""
import struct
import time
from concurrent.futures import ThreadPoolExecutor

from harness import PATIENT, Link, Operator, largest_asdu, reading, run, server


def a_farm_loses_nothing_in_a_kill():
    def play(turbine):
        Link().send_in_windows([reading(turbine, i) for i in range(160)], 8)

    turbines = range(1, 201)
    with server("farm", *PATIENT), ThreadPoolExecutor(len(turbines)) as pool:
        list(pool.map(play, turbines))
    with server("farm") as process:
        operator = Operator()
        for turbine in turbines:
            assert operator.logged(turbine) == [reading(turbine, i) for i in range(160)]
        process.terminate()
        assert process.wait(30) == 0


def the_largest_receive_window_wraps():
    with server("receive", "-w", "32767", *PATIENT):
        largest = [largest_asdu(1, i) for i in range(32767)]
        readings = [reading(2, i) for i in range(32767)]
        Link().send_in_windows(largest + readings, 32767)
        assert Operator().logged(2) == readings

        # The largest page has 127 events in each entry, each with every flag.
        Link().send([struct.pack("<BBBBH3x", 1, 0xFF, 3, 0, 3) + b"\xf1" * 127] * 1000)
        deadline = time.monotonic() + 60
        while len(Operator().logged(3)) < 1000:
            assert time.monotonic() < deadline


def the_largest_send_window_wraps():
    with server("send", "-k", "32767", "-w", "1024", *PATIENT):
        link, operator = Link(), Operator()
        link.send_in_windows([reading(turbine, 0) for turbine in range(1, 1025)], 1024)
        assert len(operator.call("GET", "/turbines")["turbines"]) == 1024
        for i in range(32767):
            operator.call("POST", f"/turbines/{i % 1024 + 1}/interrogation", 202)
            link.expect_interrogation(i % 1024 + 1)

        operator.call("POST", "/turbines/5/interrogation", 202)
        link.expect_nothing_but_a_test_reply()
        link.acknowledge()
        link.expect_interrogation(5)


def the_largest_page_of_the_farm():
    with server("state", "-w", "1000", *PATIENT):
        link = Link()
        link.send_in_windows([largest_asdu(turbine, 0) for turbine in range(1, 1001)], 1000)
        points = ",".join(str(point) for point in range(20))
        page = Operator().call("GET", f"/state?limit=1000&points={points}")
        assert page["as_of"] == 1000 and "next" not in page
        assert [len(turbine["points"]) for turbine in page["turbines"]] == [20] * 1000


run(
    a_farm_loses_nothing_in_a_kill,
    the_largest_receive_window_wraps,
    the_largest_send_window_wraps,
    the_largest_page_of_the_farm,
)
