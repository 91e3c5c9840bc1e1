"""Draws large parts, runs the built program, $PROGRAM, on them, and checks its reports."""
import os
import re
import subprocess
import sys
from dataclasses import dataclass
from pathlib import Path
from typing import Callable


@dataclass
class Shape:
    """A part in its own coordinates: u runs along it, v across it, and w upward."""

    name: str
    size: tuple[int, int, int]
    is_solid: Callable[[int, int, int], bool]


@dataclass
class Drawing:
    name: str
    text: str


def draw(shape, *, axes="xyz", flipped=""):
    """Lays u, v and w along these axes. Those that `flipped` names, as in "uv", run backward."""
    ranges = [range(n)[::-1] if name in flipped else range(n) for name, n in zip("uvw", shape.size)]
    xs, ys, zs = (ranges[axes.index(axis)] for axis in "xyz")
    u, v, w = ("xyz".index(axis) for axis in axes)
    text = []
    for z in zs:
        for y in ys:
            for x in xs:
                cube = (x, y, z)
                text.append("#" if shape.is_solid(cube[u], cube[v], cube[w]) else ".")
            text.append("\n")
        text.append("\n")
    return Drawing(f"{shape.name} ({axes=}, {flipped=})", "".join(text))


@dataclass
class Report:
    name: str
    text: str

    def fail(self, problem):
        sys.exit("\n".join([f"{self.name}: {problem}", *self.text.splitlines()[:6]]))

    def expect_line(self, pattern):
        """Returns the match of a regular expression with a whole line."""
        match = re.search(f"^{pattern}$", self.text, re.MULTILINE)
        if not match:
            self.fail(f"expected the line '{pattern}'")
        return match

    def expect_checksum(self, expected):
        """Takes what `cksum` prints for the whole report: its CRC, and its size in bytes."""
        found = subprocess.check_output(["cksum"], input=self.text, text=True).strip()
        if found != expected:
            self.fail(f"expected the checksum '{expected}', but got '{found}'")

    def expect_release(self, *, most_inserts):
        """Each of these axes has to need no filling, and no more inserts than is given for it."""
        for axis, most in most_inserts.items():
            inserts = int(self.expect_line(rf"{axis} .* (\d+) +0  releases with .*")[1])
            if inserts > most:
                self.fail(f"expected at most {most} inserts along {axis}")


def run(drawing, options="", *, max_seconds):
    """Returns the program's report, and fails unless it exits with 0 in time."""
    Path("part").write_text(drawing.text)
    command = ["timeout", str(max_seconds), os.environ["PROGRAM"], "part", *options.split()]
    ended = subprocess.run(command, stdout=subprocess.PIPE, text=True)
    report = Report(f"{drawing.name} with options '{options}'", ended.stdout)
    if ended.returncode != 0:
        report.fail(f"exit code {ended.returncode} (124 means over {max_seconds} seconds)")
    return report
