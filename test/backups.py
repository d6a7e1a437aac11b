#!/usr/bin/env python3
"""Runs README.md's steps for a backup and a restore in bash, changing nothing but their ports."""
import os
import shutil
import signal
import socket
import subprocess
import time
from contextlib import chdir, contextmanager, suppress
from pathlib import Path

from harness import HTTP_PORT, TOKEN, TURBINE_PORT, Link, Operator, most_points, reading, run
from readme import commands, make_project, section, with_own_ports


class Shell:
    """An operator's shell, in which the server runs in the background."""

    def __init__(self):
        self.bash = subprocess.Popen(
            ["bash"], env={**os.environ, "TOKEN": TOKEN}, text=True, start_new_session=True,
            stdin=subprocess.PIPE, stdout=subprocess.PIPE, stderr=open("errors.log", "a"))

    def status(self, command):
        print(f"{with_own_ports(command)}\necho status $?", file=self.bash.stdin, flush=True)
        return next(int(line[7:]) for line in self.bash.stdout if line.startswith("status "))

    def start(self):
        for command in commands(section("Running it")):
            if command.startswith(("OPERATOR_TOKENS=", "SERVER=")):
                assert self.status(command) == 0, command
        return self.is_serving()

    def follow(self, title):
        for command in commands(section(title)):
            if command.startswith("kill") and not self.is_running():
                continue
            assert self.status(command) == 0, command
        assert self.is_serving()

    def is_running(self):
        return self.status("kill -0 $! 2> /dev/null") == 0

    def is_serving(self):
        """Waits for the server to listen or to exit."""
        while self.is_running():
            with suppress(ConnectionError):
                for port in (HTTP_PORT, TURBINE_PORT):
                    socket.create_connection(("127.0.0.1", port)).close()
                return True
            time.sleep(0.02)
        return False


@contextmanager
def shell_in(folder):
    make_project(folder)
    with chdir(folder):
        shell = Shell()
        try:
            yield shell
        finally:
            shell.status("kill -KILL $!; wait")
            os.killpg(shell.bash.pid, signal.SIGKILL)
            shell.bash.wait()


def log(asdus):
    """Logs these on a link that then closes."""
    link = Link()
    link.send(asdus)
    link.socket.shutdown(socket.SHUT_WR)
    link.input.read()


def a_restore_goes_back_to_the_last_backup():
    readings = [reading(7, i) for i in range(151)]
    with shell_in("restore") as shell:
        assert shell.start()
        log(readings[:40])
        shell.follow("Backing up")
        log(readings[40:100])
        time.sleep(1)  # A backup is named for its second.
        shell.follow("Backing up")
        log(readings[100:150])
        assert Operator().logged(7) == readings[:150]

        shell.follow("Restoring")
        operator = Operator()
        assert operator.logged(7) == readings[:100]
        state = operator.call("GET", "/turbines/7/state")
        assert state["as_of"] == 100
        assert [(each["value"], each["is_stale"]) for each in state["points"]] == [(99, True)]

        log(readings[150:])
        entries = operator.call("GET", "/events?after=100")["entries"]
        assert [(each["id"], each["asdu"]) for each in entries] == [(101, readings[150].hex())]


def flip_a_bit(path):
    contents = bytearray(path.read_bytes())
    contents[len(contents.rstrip(b"\0")) // 2] ^= 4
    path.write_bytes(contents)


def cut_in_half(path):
    os.truncate(path, len(path.read_bytes().rstrip(b"\0")) // 2)


def statuses_of_all_reads(count):
    """Reads each of the first entries, and each of their points."""
    connection = Operator().connection
    for path in ([f"/events?turbine=7&limit=1000&after={i}" for i in range(0, count, 1000)]
                 + [f"/turbines/7/state?limit=1000&after={i}" for i in range(0, count * 127, 1000)]):
        connection.request("GET", path, headers={"Authorization": f"Bearer {TOKEN}"})
        reply = connection.getresponse()
        reply.read()
        yield reply.status


def expect_to_be_told(sign):
    assert sign in section("How damage shows"), sign
    deadline = time.monotonic() + 30  # The store reports a table file in the background.
    while sign not in Path("errors.log").read_text():
        assert time.monotonic() < deadline, sign
        time.sleep(0.1)


def journal():
    return [max(Path("data").glob("state.[01]"), key=lambda path: path.stat().st_size)]


def table_files():
    """All of them, since any one may be left over from a merge that didn't finish."""
    return [path for path in Path("data/store").glob("*.table") if path.stat().st_size]


def damage_and_restore(folder, asdus, files, cases):
    """Backs up these entries. For each case, it then logs more and damages the files."""
    later = [reading(7, i) for i in range(800)]
    with shell_in(folder) as shell:
        assert shell.start()
        log(asdus)
        shell.follow("Backing up")
        for stop, damage, outcome, sign in cases:
            log(later)
            shell.status(f"kill -{stop} $!; wait $!")
            for path in files():
                damage(path)
            os.truncate("errors.log", 0)
            assert shell.start() == (outcome != "won't start"), sign
            if outcome == "loses entries":
                assert len(Operator().logged(7)) < len(asdus + later)
            if outcome == "replies 500":
                assert 500 in statuses_of_all_reads(len(asdus))
            expect_to_be_told(sign)

            shell.follow("Restoring")
            assert Operator().logged(7) == asdus
            shutil.rmtree("data.~1~")


def a_damaged_journal_shows_as_described_and_a_restore_mends_it():
    damage_and_restore("journal", [reading(7, i) for i in range(800)], journal, [
        ("TERM", flip_a_bit, "won't start", "the journal is damaged"),
        ("TERM", Path.unlink, "won't start", "the journal is damaged"),
        ("TERM", cut_in_half, "won't start", "is cut short"),
        ("KILL", flip_a_bit, "won't start", "the journal is damaged"),
        ("KILL", cut_in_half, "loses entries", "weren't complete lines"),
    ])


def a_damaged_table_file_shows_as_described_and_a_restore_mends_it():
    damage_and_restore("table", [most_points(7, i * 127) for i in range(6000)], table_files, [
        ("TERM", flip_a_bit, "replies 500", ".table is damaged"),
        ("TERM", Path.unlink, "won't start", "folder is damaged or incomplete"),
        ("TERM", cut_in_half, "won't start", "folder is damaged or incomplete"),
    ])


run(
    a_restore_goes_back_to_the_last_backup,
    a_damaged_journal_shows_as_described_and_a_restore_mends_it,
    a_damaged_table_file_shows_as_described_and_a_restore_mends_it,
)
