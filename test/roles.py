#!/usr/bin/env python3
"""Tries each of Unicode's characters in each role, going by Python's copy of Unicode's data."""
import unicodedata

from support import MAX_CODES, listed, run_afresh, zupu

# By hand, since Python doesn't say how many parts an operator takes, and may lack the newest five.
OPERATORS = {1: "⿾⿿", 2: "⿰⿱⿴⿵⿶⿷⿸⿹⿺⿻⿼⿽㇯", 3: "⿲⿳"}
PART_NAMES = (
    "CJK UNIFIED IDEOGRAPH", "CJK COMPATIBILITY IDEOGRAPH", "CJK RADICAL", "KANGXI RADICAL",
    "CJK STROKE", "IDEOGRAPHIC ITERATION MARK", "IDEOGRAPHIC NUMBER ZERO",
)
CODES = [chr(0xF0000 + i) for i in range(MAX_CODES)]


def characters_by_role():
    parts, selectors, others = [], [], []
    reserved = {*CODES, *"".join(OPERATORS.values())}
    for character in map(chr, range(0x110000)):
        name, category = unicodedata.name(character, ""), unicodedata.category(character)
        if character in reserved or category in ("Cs", "Cn"):  # a surrogate, or not yet assigned
            continue
        if name.startswith(PART_NAMES) or category == "Co":
            parts.append(character)
        elif name.startswith("VARIATION SELECTOR"):
            selectors.append(character)
        else:
            others.append(character)
    return parts, selectors, others


def each_gets_its_own_code(forms):
    """The 公 after each form would be drawn into it if it still needed a part."""
    output, _ = run_afresh("convert --list list", zupu("公".join(forms) + "公"), 0)
    assert output == zupu("公".join(CODES[:len(forms)]) + "公")
    assert [row[1] for row in listed()] == forms


def each_ends_a_description(others):
    book = zupu("".join(f"⿰木{other}木⿰木木{other}" for other in others))
    output, reports = run_afresh("convert --list list", book, 1)
    assert output == zupu("".join(f"⿰木{other}木{CODES[0]}{other}" for other in others))
    assert len(reports) == len(others)
    assert all(line.endswith(": ⿰木 is unfinished: ⿰ needs 1 more part") for line in reports)


parts, selectors, others = characters_by_role()
assert len(parts) > 150_000 and len(selectors) == 256 and len(others) > 40_000

each_gets_its_own_code([each + "木" * count for count in OPERATORS for each in OPERATORS[count]])
for first in range(0, len(parts), MAX_CODES):
    each_gets_its_own_code([f"⿰王{part}" for part in parts[first:first + MAX_CODES]])
each_gets_its_own_code([f"⿰王邊{selector}" for selector in ["", *selectors]])
each_gets_its_own_code([f"⿰邊{selector}王" for selector in ["", *selectors]])
each_ends_a_description(others)
