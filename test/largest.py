#!/usr/bin/env python3
"""Runs the built program at its limits, and checks it against a second Zupu encoder."""
import random
import re
from pathlib import Path

from support import MAX_CODES, listed, run, run_afresh, zupu

ENCODINGS = [("convert", zupu), ("convert --utf8", str.encode)]


def every_character():
    text = "".join(chr(point) for point in range(0x110000) if not 0xD800 <= point < 0xE000)
    assert run("encode", text.encode(), 0) == (zupu(text), [])
    assert run("decode", zupu(text), 0) == (text.encode(), [])

    special = [*range(0x2FF0, 0x3000), 0x31EF, *range(0xF0000, 0xF0000 + MAX_CODES)]
    prose = text.translate(dict.fromkeys(special))
    for convert, spell in ENCODINGS:
        assert run_afresh(f"{convert} --list list", spell(prose), 0) == (spell(prose), [])


def full_dictionary(convert, spell):
    """Each entry is filled to its last byte, and then there's one form too many."""
    wood = "⿾" * 1016 + "木"
    Path("known").write_text(f"林 {wood}", "utf-8")
    parts = [chr(0x20000 + i) for i in range(MAX_CODES + 1)]
    book = spell("".join(f"⿰林{part}\n" for part in parts))
    codes = "".join(f"{chr(0xF0000 + i)}\n" for i in range(MAX_CODES))
    output, reports = run_afresh(f"{convert} --list list --components known", book * 2, 1)
    assert output == spell(f"{codes}⿰林{parts[-1]}\n") * 2
    assert len(reports) == 2 and all(line.endswith("the dictionary is full") for line in reports)
    assert listed() == [
        [f"U+{0xF0000 + i:X}", f"⿰{wood}{part}", "2", str(i + 1), f"⿰林{part}"]
        for i, part in enumerate(parts[:-1])
    ]


def full_later_edition(convert, spell):
    """All but one of the codes are earlier ones, whose forms a grown table makes fill an entry."""
    wood = "⿾" * 1016 + "木"
    Path("known").write_text(f"林 {wood}", "utf-8")
    *parts, added, left_out = [chr(0x20000 + i) for i in range(MAX_CODES + 1)]
    run_afresh(f"{convert} --list list", spell("".join(f"⿰林{part}" for part in parts)), 0)

    codes = [chr(0xF0000 + i) for i in range(MAX_CODES)]
    lines = [f"⿰林{part}{code}\n" for part, code in zip(parts, codes)]
    book = spell(f"⿰林{added}⿰林{left_out}\n" + "".join(lines))
    converted = spell(f"{codes[-1]}⿰林{left_out}\n" + "".join(f"{code * 2}\n" for code in codes[:-1]))
    new_row = ["U+FFFFD", f"⿰{wood}{added}", "1", "1", f"⿰林{added}"]
    later = f"{convert} --earlier list --list list --components known"
    for text, new_rows in [(book, [new_row]), (converted, [])]:
        output, reports = run(f"{later} --new new", text, 1)
        assert output == converted
        assert len(reports) == 1 and reports[0].endswith("the dictionary is full")
        assert listed("new") == new_rows
        assert listed() == [
            [f"U+{0xF0000 + i:X}", f"⿰林{part}", "2", str(i + 2), f"⿰林{part}"]
            for i, part in enumerate(parts)
        ] + [new_row]

    Path("older").write_bytes(Path("list").read_bytes().rsplit(b"U+", 1)[0])
    assert run(f"{convert} --earlier older --list list", book, 2) == (b"", [
        "zupu: saving --list would lose the row on its line 65535: "
        "give that file as --earlier, or delete it to start afresh"
    ])

    with open("list", "a", encoding="utf-8") as rows:
        rows.write("U+FFFFE\t⿰口土\t1\t1\t⿰口土\n")
    assert run(later, book, 2) == (b"", [
        "zupu: earlier list, line 65536: there are more rows than --max-codes allows"
    ])


def large_table():
    """All of planes 2 and 3 are components, in chains that are 512 deep."""
    rows = []
    for point in range(0x20000, 0x40000):
        inner = 0x4E00 + (point - 0x20000) // 512 if point % 512 == 511 else point + 1
        rows.append(f"{chr(point)} ⿾{chr(inner)}")
    Path("known").write_text("\n".join(rows), "utf-8")
    run_afresh("convert --list list --components known", zupu("⿿𠀀"), 0)
    assert listed() == [["U+F0000", "⿿" + "⿾" * 512 + "一", "1", "1", "⿿𠀀"]]


def long_book(convert, spell):
    line, count = "十七世{}公，字德遠，生於光緒十九年，葬於祖山之陽。\n", 1_000_000
    output, _ = run_afresh(f"{convert} --list list", spell(line.format("⿰王⿱日月")) * count, 0)
    assert output == spell(line.format("\U000F0000")) * count
    assert listed() == [["U+F0000", "⿰王⿱日月", str(count), "1", "⿰王⿱日月"]]


def endless_description(convert, spell):
    book = spell("⿲") * 50_000_000
    assert run_afresh(f"{convert} --list list", book, 1) == (book, [
        "zupu: line 1, byte 0: a very long description is unfinished: "
        "it needs 100,000,001 more parts"
    ])


def noise():
    """Random bytes hold no description and no code once their lead bytes are taken out."""
    book = random.Random(1).randbytes(1_000_000).translate(None, bytes([*range(0x80, 0x91), 0xB3]))
    assert run_afresh("convert --list list", book, 1)[0] == book


def utf8_noise():
    """Python's decoder says where the damage is, among bytes at the edges of UTF-8's ranges."""
    edges = bytes.fromhex("0A 7F 80 8F 90 9E 9F A0 BF C0 C1 C2 DF E0 E1 ED EF F0 F1 F4 F5 FF")
    book = bytes(random.Random(1).choices(edges, k=1_000_000))
    expected, line, offset = [], 1, 0
    stretches = re.split("([\uDC80-\uDCFF]+)", book.decode(errors="surrogateescape"))
    for index, stretch in enumerate(stretches):
        if index % 2 == 1:
            expected.append(f"zupu: line {line}, byte {offset}: these bytes aren't UTF-8")
        line += stretch.count("\n")
        offset += len(stretch.encode(errors="surrogateescape"))
    assert run_afresh("convert --utf8 --list list", book, 1) == (book, expected)


every_character()
for encoding in ENCODINGS:
    full_dictionary(*encoding)
    full_later_edition(*encoding)
    long_book(*encoding)
    endless_description(*encoding)
large_table()
noise()
utf8_noise()
