#!/usr/bin/env python3
"""Checks that the editors get their reports, through the real standard error."""
import resource
import subprocess
from pathlib import Path

from support import OLD_LIST, PROGRAM, run_afresh, zupu


def exit_code_with_room(room, arguments, data):
    """Runs the program as if the disk were full once the reports had `room` bytes."""
    with open("reports", "w") as reports:
        return subprocess.run(
            [PROGRAM, *arguments.split()], input=data, stdout=subprocess.PIPE, stderr=reports,
            preexec_fn=lambda: resource.setrlimit(resource.RLIMIT_FSIZE, (room, room)),
        ).returncode


def a_lost_report_fails_the_run():
    Path("list").write_text(OLD_LIST)
    assert exit_code_with_room(1000, "convert --list list", zupu("⿰王。") * 100) == 2
    assert Path("list").read_text() == OLD_LIST
    assert exit_code_with_room(0, "encode", b"\xFF") == 2
    assert exit_code_with_room(0, "decode", b"\xFF") == 2

    assert exit_code_with_room(1000, "convert --list list", zupu("⿰王。")) == 1
    assert exit_code_with_room(0, "decode", zupu("王")) == 0


def a_report_quotes_any_part_as_it_was_typed():
    parts = [
        0x3005, 0x3007, *range(0x2E80, 0x2FE0), *range(0x31C0, 0x31EF), *range(0x3400, 0x4DC0),
        *range(0x4E00, 0xA000), *range(0xE000, 0xFB00), *range(0x20000, 0x40000),
        *range(0x100000, 0x10FFFE),
    ]
    selectors = [*range(0xFE00, 0xFE10), *range(0xE0100, 0xE01F0)]
    names = [f"⿰{chr(each)}" for each in parts] + [f"⿰邊{chr(each)}" for each in selectors]
    _, reports = run_afresh("convert --list list", zupu("。".join(names)), 1)
    assert len(reports) == len(names)
    for name, report in zip(names, reports):
        assert report.endswith(f": {name} is unfinished: ⿰ needs 1 more part"), (name, report)


a_lost_report_fails_the_run()
a_report_quotes_any_part_as_it_was_typed()
