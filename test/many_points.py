#!/usr/bin/env python3
"""Floods the built server with points, in little memory."""
import time
from concurrent.futures import ThreadPoolExecutor

from harness import PATIENT, Link, Operator, most_points, reading, run, server


def millions_of_points_fit_and_hold_up_no_other_link():
    count = 16_000  # of 127 points each
    with ThreadPoolExecutor(1) as pool, server("points", "-w", "1000", *PATIENT, STET_MEMORY="128M"):
        healthy, operator = Link(), Operator()
        asdus = [most_points(1, i * 7919 % count * 127) for i in range(count)]  # in no order
        flood = pool.submit(Link().send_in_windows, asdus, 1000)
        while not flood.done():
            began = time.monotonic()
            healthy.send_in_windows([reading(2, i) for i in range(1000)], 1000)
            assert time.monotonic() - began < 15, "that's over the usual t1"
        flood.result()

        last = count * 127 - 1
        page = operator.call("GET", f"/turbines/1/state?limit=1000&after={last - 1001}")
        assert [each["point"] for each in page["points"]] == list(range(last - 1000, last))
        assert page["next"] == last - 1


run(millions_of_points_fit_and_hold_up_no_other_link)
