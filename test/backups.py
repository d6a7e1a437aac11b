#!/usr/bin/env python3
"""Runs README.md's steps for a backup and a restore in bash, changing nothing but their ports."""
import os
import signal
import socket
import subprocess
import time
from contextlib import chdir, contextmanager, suppress
from pathlib import Path

from run import HTTP_PORT, TOKEN, TURBINE_PORT, Link, Operator, reading

README = (Path(__file__).resolve().parent.parent / "README.md").read_text()


def section(title):
    _, found, rest = README.partition(f"# {title}\n")
    assert found, f"README.md has no section {title!r}"
    return rest.split("\n#")[0]


def commands(text):
    return [line.strip() for line in text.splitlines() if line.startswith("    ")]


class Shell:
    """An operator's shell, in which the server runs in the background."""

    def __init__(self):
        self.bash = subprocess.Popen(
            ["bash"], env={**os.environ, "TOKEN": TOKEN}, text=True, start_new_session=True,
            stdin=subprocess.PIPE, stdout=subprocess.PIPE, stderr=open("errors.log", "a"))

    def status(self, command):
        command = command.replace(":2404", f":{TURBINE_PORT}").replace(":8080", f":{HTTP_PORT}")
        print(f"{command}\necho status $?", file=self.bash.stdin, flush=True)
        return next(int(line[7:]) for line in self.bash.stdout if line.startswith("status "))

    def start(self):
        for command in commands(section("Running it").split("\n\n")[0])[2:]:
            assert self.status(command) == 0, command
        return self.is_serving()

    def follow(self, title):
        for command in commands(section(title)):
            assert self.status(command) == 0, command
        assert self.is_serving()

    def is_serving(self):
        """Waits for the server to listen or to exit."""
        while self.status("kill -0 $! 2> /dev/null") == 0:
            with suppress(ConnectionError):
                for port in (HTTP_PORT, TURBINE_PORT):
                    socket.create_connection(("127.0.0.1", port)).close()
                return True
            time.sleep(0.02)
        return False


@contextmanager
def shell_in(folder):
    os.makedirs(f"{folder}/tmp")
    os.symlink(os.environ["PROGRAM"], f"{folder}/tmp/main")
    with chdir(folder):
        shell = Shell()
        try:
            yield shell
        finally:
            shell.status("kill -KILL $!; wait")
            os.killpg(shell.bash.pid, signal.SIGKILL)
            shell.bash.wait()


def log(asdus):
    """Logs these on a link that then closes."""
    link = Link()
    link.send(asdus)
    link.socket.shutdown(socket.SHUT_WR)
    link.input.read()


def a_restore_goes_back_to_the_last_backup():
    readings = [reading(7, i) for i in range(151)]
    with shell_in("restore") as shell:
        assert shell.start()
        log(readings[:40])
        shell.follow("Backing up")
        log(readings[40:100])
        time.sleep(1)  # A backup is named for its second.
        shell.follow("Backing up")
        log(readings[100:150])
        assert Operator().logged(7) == readings[:150]

        shell.follow("Restoring")
        operator = Operator()
        assert operator.logged(7) == readings[:100]
        state = operator.call("GET", "/turbines/7/state")
        assert state["as_of"] == 100
        assert [(each["value"], each["is_stale"]) for each in state["points"]] == [(99, True)]

        log(readings[150:])
        entries = operator.call("GET", "/events?after=100")["entries"]
        assert [(each["id"], each["asdu"]) for each in entries] == [(101, readings[150].hex())]


for check in [a_restore_goes_back_to_the_last_backup]:
    began = time.monotonic()
    check()
    print(f"{check.__name__}: {time.monotonic() - began:.1f} s")
