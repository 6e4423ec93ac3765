#!/usr/bin/env python3
"""Checks that the editors get their reports, through the real standard error."""
import resource
import subprocess
from pathlib import Path

from support import PROGRAM, zupu


def exit_code_with_room(room, arguments, data):
    """Runs the program as if the disk were full once the reports had `room` bytes."""
    with open("reports", "w") as reports:
        return subprocess.run(
            [PROGRAM, *arguments.split()], input=data, stdout=subprocess.PIPE, stderr=reports,
            preexec_fn=lambda: resource.setrlimit(resource.RLIMIT_FSIZE, (room, room)),
        ).returncode


def a_lost_report_fails_the_run():
    Path("list").write_text("old")
    assert exit_code_with_room(1000, "convert --list list", zupu("⿰王。") * 100) == 2
    assert Path("list").read_text() == "old"
    assert exit_code_with_room(0, "encode", b"\xFF") == 2
    assert exit_code_with_room(0, "decode", b"\xFF") == 2

    assert exit_code_with_room(1000, "convert --list list", zupu("⿰王。")) == 1
    assert exit_code_with_room(0, "decode", zupu("王")) == 0


a_lost_report_fails_the_run()
