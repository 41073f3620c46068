#!/usr/bin/env python3
"""Checks the color of each group of the evidence, in pictures that Chromium takes of the page.

A page test can only read the pixels of a canvas, so this is a script. It knows a color by how it
looks, and takes nothing from the style sheets.
"""
import colorsys
import re
import struct
import subprocess
import sys
import zlib
from collections import Counter
from pathlib import Path

COLORS = {
    "proof": "gold",
    "ending": "gold in a white ring",
    "before": "white",
    "equal": "blue",
    "better": "violet",
    "opening": "pink",
}
HUES = {"gold": (35, 55), "blue": (185, 220), "violet": (255, 285), "pink": (315, 345)}
MATCHES_ON_A_WALL = 873

# An address, a line to choose there, and how many matches each of its groups has.
SCENES = [
    (
        "/?team=glasshaven&venue=saltings",
        "Glasshaven have scored in their last 6 matches at Saltings, their joint-longest such run "
        "since 28 December 1996.",
        {"proof": 6, "before": 1, "equal": 6, "better": 10},
    ),
    (
        "/?team=glasshaven&venue=saltings",
        "Glasshaven’s 4–1 win over Brackwater on 19 December 2026 was the first time they had "
        "conceded at Saltings since 5 December 2020, ending a run of 5 such clean sheets.",
        {"proof": 5, "ending": 1, "before": 1},
    ),
    (
        "/?team=mirefield&opponent=brackwater",
        "Mirefield have gone unbeaten in their last 7 matches against Brackwater, their longest such "
        "run on record, though the data opens with a run of at least 6.",
        {"proof": 7, "before": 1, "opening": 6},
    ),
]


def photograph(address, line):
    """Gives a picture's rows, and the place, role and box of each cell and swatch in it."""
    call = f'photograph("{address}", "{line}", "colors")'
    printed = subprocess.check_output(["stet", "eval", "-v", "site/src/wall.stet", call], text=True)
    boxes = re.findall(r"<(wall|tab) (\w+) ([\d. ]+)>", printed)
    if not boxes:
        sys.exit(printed)
    return read_png(Path("tmp/screenshots/colors.png").read_bytes()), boxes


def read_png(png):
    width, height, *form = struct.unpack(">IIBBBBB", png[16:29])
    assert form == [8, 2, 0, 0, 0], "the picture should be 8-bit RGB, and not interlaced"
    at, packed = 8, b""
    while at < len(png):
        size, kind = struct.unpack(">I4s", png[at : at + 8])
        if kind == b"IDAT":
            packed += png[at + 8 : at + 8 + size]
        at += size + 12

    data, stride = zlib.decompress(packed), 1 + 3 * width
    rows = [bytes(3 * width)]
    for start in range(0, height * stride, stride):
        rows.append(unfilter(data[start], bytearray(data[start + 1 : start + stride]), rows[-1]))
    return rows[1:]


def unfilter(method, row, above):
    """A PNG stores each byte as its difference from a guess, which is made in one of five ways."""
    for i, up in enumerate(above):
        left, corner = (row[i - 3], above[i - 3]) if i >= 3 else (0, 0)
        if method == 4:
            guess = min(left, up, corner, key=lambda byte: abs(left + up - corner - byte))
        else:
            guess = (0, left, up, (left + up) // 2)[method]
        row[i] = (row[i] + guess) % 256
    return row


def color_at(rows, x, y):
    pixel = rows[int(y)][3 * int(x) : 3 * int(x) + 3]
    hue, saturation, brightness = colorsys.rgb_to_hsv(*(byte / 255 for byte in pixel))
    if brightness < 0.8:
        return "unlit"
    if saturation < 0.1:
        return "white"
    names = [name for name, (low, high) in HUES.items() if low <= 360 * hue <= high]
    return names[0] if names and saturation > 0.3 else f"#{pixel.hex()}"


def look_of(rows, x, y, width, height):
    inside = color_at(rows, x + width / 2, y + height / 2)
    has_ring = all(color_at(rows, edge, y + height / 2) == "white" for edge in (x - 1, x + width + 1))
    return f"{inside} in a white ring" if has_ring else inside


def check(address, line, sizes):
    expected = Counter({("wall", "none", "unlit"): MATCHES_ON_A_WALL - sum(sizes.values())})
    for role, size in sizes.items():
        expected["wall", role, COLORS[role]] = size
        expected["tab", role, COLORS[role]] = 1

    rows, boxes = photograph(address, line)
    drawn = Counter(
        (place, role, look_of(rows, *map(float, box.split()))) for place, role, box in boxes
    )
    if drawn != expected:
        sys.exit(f"{line}\n  expected {dict(expected - drawn)}\n  but drew {dict(drawn - expected)}")


assert {role for _, _, sizes in SCENES for role in sizes} == set(COLORS)
for scene in SCENES:
    check(*scene)
