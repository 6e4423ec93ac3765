#!/usr/bin/env python3
"""Changes the list under a waiting run, and races runs to save it, on the real disk."""
import os
import shutil
import subprocess
from pathlib import Path

from support import HEADER, PROGRAM, listed, run

EARTH = HEADER + "U+F0000\t⿰口土\t1\t1\t⿰口土\n"


def start_waiting(options):
    process = subprocess.Popen(
        [PROGRAM, "convert", "--utf8", *options.split()],
        stdin=subprocess.PIPE, stdout=subprocess.PIPE, stderr=subprocess.PIPE,
    )
    process.stdin.write(b"\n")
    process.stdin.flush()
    assert process.stdout.readline() == b"\n"
    return process


def files():
    return {name: Path(name).read_bytes() for name in os.listdir()}


def clear():
    for name in os.listdir():
        os.remove(name)


def copy_and_move_back():
    shutil.copy2("list", "copy")
    os.rename("copy", "list")
    run("convert --utf8 --earlier list --list list --new new", "⿰水水".encode(), 0)


def edit_keeping_size_and_time():
    before = os.stat("list")
    Path("list").write_text(EARTH.replace("土", "士"), "utf-8")
    os.utime("list", ns=(before.st_atime_ns, before.st_mtime_ns))


def a_change_is_left_alone(change, options):
    clear()
    Path("list").write_text(EARTH, "utf-8")
    process = start_waiting(f"--earlier list --list list {options}")
    change()
    found = files()
    _, message = process.communicate("⿰金金".encode())
    assert process.returncode == 2 and b"changed during the run" in message, message
    assert files() == found


def one_of_many_first_editions_is_saved():
    clear()
    processes = {f"⿰口{part}": start_waiting("--list list --new new") for part in "金木水火土日月山"}
    for name, process in processes.items():
        process.stdin.write(name.encode())
    for process in processes.values():
        process.stdin.close()

    [winner] = [name for name, process in processes.items() if process.wait() == 0]
    for name, process in processes.items():
        assert name == winner or b"changed during the run" in process.stderr.read()
    assert listed() == listed("new") == [["U+F0000", winner, "1", "2", winner]]
    assert sorted(files()) == ["list", "new"]


def a_save_keeps_modes_and_links(name):
    clear()
    os.umask(0o027)
    os.symlink(name, "link")
    run("convert --utf8 --list link --new new", "⿰口土".encode(), 0)
    assert [os.stat(each).st_mode & 0o777 for each in (name, "new")] == [0o640, 0o640]
    os.chmod(name, 0o664)
    run(f"convert --utf8 --earlier link --list ./{name}", "⿰口士".encode(), 0)
    assert os.stat(name).st_mode & 0o777 == 0o664 and len(listed("link")) == 2


for options in ["", "--new new"]:
    for change in [copy_and_move_back, edit_keeping_size_and_time]:
        a_change_is_left_alone(change, options)
for _ in range(30):
    one_of_many_first_editions_is_saved()
for name in ["族譜.tsv", "x" * 255]:
    a_save_keeps_modes_and_links(name)
