"""What the scripts share: a second Zupu encoder, and a way to run the built program."""
import os
import subprocess
from pathlib import Path

PROGRAM = os.environ["PROGRAM"]
MAX_CODES = 65534
HEADER = "code\tform\tuses\tfirst line\tfirst typed as\n"
OLD_LIST = "\n" + HEADER  # a list that may be replaced, and that no run would save


def spell(point):
    if point < 0x80:
        return [point]
    if 0x2FF0 <= point <= 0x2FFF:
        return [0x80 + point - 0x2FF0]
    if point == 0x31EF:
        return [0x90]
    if point < 0x10000:
        return [0xA0 | point >> 12, 0xC0 | point >> 6 & 63, 0xC0 | point & 63]
    point -= 0x10000
    return [0xB0 | point >> 18] + [0xC0 | point >> shift & 63 for shift in (12, 6, 0)]


def zupu(text):
    return bytes(byte for character in text for byte in spell(ord(character)))


def run(arguments, data, exit_code):
    ended = subprocess.run([PROGRAM, *arguments.split()], input=data, capture_output=True)
    assert ended.returncode == exit_code, (arguments, ended.returncode, ended.stderr[-300:])
    return ended.stdout, ended.stderr.decode().splitlines()


def run_afresh(arguments, data, exit_code):
    """Deletes the file "list" first, since a first edition may not replace its rows."""
    Path("list").unlink(missing_ok=True)
    return run(arguments, data, exit_code)


def listed(name="list"):
    return [row.split("\t") for row in Path(name).read_text("utf-8").splitlines()[1:]]
