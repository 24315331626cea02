#!/usr/bin/env python3
"""Checks the exit code and the message when output is lost, for each thing that can be printed."""
import os

import program

COMMANDS = ["--seed 1", "--seed 1 --answers --explain", "--seed 1 --out book", "--help", "-h",
            "--book plan.txt"]

with open("plan.txt", "w") as plan:
    plan.write("2 easy 6x6 from 1\n")


def full_disk():
    return open("/dev/full", "wb")


def closed_pipe():
    reading, writing = os.pipe()
    os.close(reading)
    return open(writing, "wb")


for options in COMMANDS:
    for make_output, expected in [
        (full_disk, (1, 'tanks: "standard output": the disk is full\n')),
        (closed_pipe, (141, "")),
    ]:
        with make_output() as output:
            ended = program.run(options, stdout=output, check=False)
        found = (ended.returncode, ended.stderr)
        if found != expected:
            raise SystemExit(f"{options}, to a {make_output.__name__}: {found}, not {expected}")
