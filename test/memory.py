#!/usr/bin/env python3
"""Measures the built program's peak memory. Each book, or what comes of it, is far over its limit.

The system counts this script's own peak as the program's too, so no book is ever held here.
"""
import os
import subprocess
import sys
from itertools import chain, repeat

from support import MAX_CODES, PROGRAM, zupu

MB = 1_000_000


def check(name, limit_mb, exit_code, pieces, arguments="convert --list /dev/null"):
    process = subprocess.Popen(
        [PROGRAM, *arguments.split()],
        stdin=subprocess.PIPE, stdout=subprocess.DEVNULL, stderr=subprocess.DEVNULL,
    )
    with process.stdin:
        process.stdin.writelines(pieces)
    _, status, usage = os.wait4(process.pid, 0)
    process.returncode = os.waitstatus_to_exitcode(status)
    peak_mb = usage.ru_maxrss * (1 if sys.platform == "darwin" else 1024) / MB
    print(f"{name}: {peak_mb:.0f} MB")
    assert process.returncode == exit_code, (name, process.returncode)
    assert peak_mb < limit_mb, (name, peak_mb)


def repeated(passage, size_mb):
    return repeat(passage * (MB // 10 // len(passage)), size_mb * 10)


line = "十七世⿰王⿱日月公，字德遠，生於光緒十九年，葬於祖山之陽。\n"
check("prose", 25, 0, repeated(zupu(line), 300))
check("one long line of names", 25, 0, repeated(zupu("⿰口土⿰口士"), 100))
check("an endless description", 25, 1, repeated(zupu("⿲"), 100))
check("endless selectors", 25, 1, chain([zupu("⿰木木")], repeated(zupu("\uFE00"), 100)))
check("endless damage", 25, 1, repeated(b"\xFF", 50))
check("encode", 25, 0, repeated(line.encode(), 100), "encode")
check("decode", 25, 0, repeated(zupu(line), 100), "decode")

with open("book", "wb") as book:
    book.writelines(repeated(zupu(line), 100))
check("prose in a file", 25, 0, [], "convert book --list /dev/null")

with open("book", "wb") as book:
    book.writelines(repeated(zupu("⿰口土"), 100))
check("a book of one line that's named as the list", 25, 2, [], "convert --list book")

check("a report for each byte", 50, 1, repeated(zupu("⿰") + b"\xFF", 3))

utf8 = "convert --utf8 --list /dev/null"
check("UTF-8 prose", 25, 0, repeated(line.encode(), 100), utf8)
check("an endless UTF-8 description", 25, 1, repeated("⿲".encode(), 100), utf8)
check("endless UTF-8 damage", 25, 1, repeated(b"\xFF", 50), utf8)
check("only mistakes in UTF-8", 50, 1, repeated("⿰".encode() + b"\xFF", 6), utf8)

forms = (zupu("⿰") + zupu("⿾") * 1016 + zupu("木" + chr(0x20000 + i)) for i in range(2 * MAX_CODES))
check("twice as many of the longest forms as there are codes", 200, 1, forms, "convert --list list")
check(
    "a later edition of that list", 280, 0, repeated(zupu("\U000F0000\U000FFFFD"), 100),
    "convert --earlier list --list list --new new",
)
