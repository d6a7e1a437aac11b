#!/usr/bin/env python3
"""Gives bash all of README.md's example at once, and expects the output that the page shows."""
import os
import re
import signal
import subprocess
from contextlib import suppress

from harness import run
from readme import commands, make_project, section, with_own_ports


def without_times(lines):
    return [re.sub(r"\d{4}-\d\d-\d\dT[\d:.]+Z", "TIME", line.strip()) for line in lines]


def the_example_prints_what_it_shows():
    build, *lines = commands(with_own_ports(section("Running it")))
    assert build == "stet build"
    make_project("example")
    bash = subprocess.Popen(["bash"], cwd="example", text=True, start_new_session=True,
                            stdin=subprocess.PIPE, stdout=subprocess.PIPE)
    try:
        output, _ = bash.communicate("\n".join(lines + ["kill $SERVER; wait $SERVER\n"]), 120)
    finally:
        with suppress(ProcessLookupError):
            os.killpg(bash.pid, signal.SIGKILL)

    shown = [line.removeprefix("# ") for line in lines if line.startswith("# ")]
    assert without_times(output.splitlines()) == without_times(shown), output
    assert bash.returncode == 0


run(the_example_prints_what_it_shows)
