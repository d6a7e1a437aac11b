"""Reads README.md's commands, for the scripts that run them."""
import os
import re
from pathlib import Path

from harness import HTTP_PORT, TURBINE_PORT

README = (Path(__file__).resolve().parent.parent / "README.md").read_text()
PORTS = {"2404": TURBINE_PORT, "8080": HTTP_PORT}


def section(title):
    _, found, rest = README.partition(f"# {title}\n")
    assert found, f"README.md has no section {title!r}"
    return rest.split("\n#")[0]


def commands(text):
    return [line.strip() for line in text.splitlines() if line.startswith("    ")]


def with_own_ports(text):
    return re.sub(r"(?<=127\.0\.0\.1[:/])(2404|8080)", lambda port: str(PORTS[port[0]]), text)


def make_project(folder):
    """Leaves the folder as `stet build` would."""
    os.makedirs(f"{folder}/tmp")
    os.symlink(os.environ["PROGRAM"], f"{folder}/tmp/main")
