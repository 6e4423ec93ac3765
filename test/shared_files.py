#!/usr/bin/env python3
"""Gives one file to every set of a run's jobs, under each kind of second name."""
import os
import subprocess
from itertools import combinations, product
from pathlib import Path

from support import HEADER, OLD_LIST, PROGRAM, zupu

# Each job's file is named after it. The book has something to report for every command.
BEFORE = {
    "book": zupu("⿰王林，⿰王") + b"\xFF",
    "table": "林 ⿰木木".encode(),
    "earlier": HEADER.encode(),
    "list": OLD_LIST.encode(),
    "new": OLD_LIST.encode(),
    "output": b"",
    "reports": b"",
}
JOBS = {
    "convert --components table --list list": ["book", "table", "list", "output", "reports"],
    "convert --components table --earlier earlier --list list --new new": list(BEFORE),
    "encode": ["book", "output", "reports"],
    "decode": ["book", "output", "reports"],
}


def run_sharing(command, is_book_named, sharers, link):
    """Returns the exit code, and the jobs whose files have changed."""
    for job, contents in BEFORE.items():
        Path(job).unlink(missing_ok=True)
        if job in sharers[1:]:
            link(sharers[0], job)
        else:
            Path(job).write_bytes(contents)

    before = {job: Path(job).read_bytes() for job in BEFORE}
    operands, source = (["book"], os.devnull) if is_book_named else ([], "book")
    with open(source) as stdin, open("output", "a") as stdout, open("reports", "a") as stderr:
        exit_code = subprocess.call(
            [PROGRAM, *command.split(), *operands], stdin=stdin, stdout=stdout, stderr=stderr
        )
    return exit_code, {job for job in BEFORE if Path(job).read_bytes() != before[job]}


def expected(jobs, sharers, link):
    """Only the output and the reports may share, as after 2>&1. An input is never changed,
    except that the list may replace the earlier one."""
    inputs = {"book", "table", "earlier"}
    if sharers == {"earlier", "list"}:
        return 1, jobs - inputs | ({"earlier"} if link is os.symlink else set())
    if len(sharers) == 1 or sharers == {"output", "reports"}:
        return 1, jobs - inputs
    if "reports" not in sharers:
        return 2, {"reports"}
    return 2, set() if sharers & inputs else sharers


for command, jobs in JOBS.items():
    groups = [group for count in range(len(jobs)) for group in combinations(jobs, count + 1)]
    for is_book_named, sharers, link in product([True, False], groups, [os.link, os.symlink]):
        ended = run_sharing(command, is_book_named, sharers, link)
        case = (command, is_book_named, sharers, ended)
        assert ended == expected(set(jobs), set(sharers), link), case
