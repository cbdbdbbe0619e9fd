#!/usr/bin/env python3
"""The guide prints the same from dark mode as from light, in dark ink on white.

This is a script that judges screenshots, because a page test can only read the colors of a canvas.
"""
import pathlib
import struct
import subprocess
import zlib

PROJECT = pathlib.Path(__file__).resolve().parents[2]

# The example has cuttings, waste and notes. With the warning, the guide uses all of its colors.
STEPS = [
    'tab = open_tab("/")',
    "tab.resize(720, 1100)",
    'tab.type("Leaves the parent needs", "25")',
    "tab.set_printing(true)",
    'tab.screenshot("printed-from-light-mode")',
    "tab.set_printing(false)",
    "tab.set_dark_mode(true)",
    'tab.screenshot("dark-mode")',
    "tab.set_printing(true)",
    'tab.screenshot("printed-from-dark-mode")',
]


def predicted(kind, left, above, corner):
    """What one of PNG's five filters has subtracted from a byte."""
    if kind < 4:
        return (0, left, above, (left + above) // 2)[kind]
    return min(left, above, corner, key=lambda byte: abs(left + above - corner - byte))


def pixels_of(png):
    """Each pixel's red, green and blue."""
    width, height, depth, color_type = struct.unpack_from(">IIBB", png, 16)
    channels = {(8, 2): 3, (8, 6): 4}[depth, color_type]

    packed, at = b"", 8
    while at < len(png):
        size, kind = struct.unpack_from(">I4s", png, at)
        if kind == b"IDAT":
            packed += png[at + 8 : at + 8 + size]
        at += size + 12

    # Each row begins with a black pixel, which the filters take to be left of the picture.
    filtered, pixels = iter(zlib.decompress(packed)), []
    above = [0] * (width + 1) * channels
    for _ in range(height):
        kind, row = next(filtered), [0] * channels
        for at in range(width * channels):
            guess = predicted(kind, row[at], above[at + channels], above[at])
            row.append((next(filtered) + guess) % 256)
        pixels += [bytes(row[at : at + 3]) for at in range(channels, len(row), channels)]
        above = row
    return pixels


def dark_share(pixels):
    return sum(max(pixel) < 80 for pixel in pixels) / len(pixels)


def take_pictures(*names):
    files = [PROJECT / "tmp" / "screenshots" / f"{name}.png" for name in names]
    for file in files:
        file.unlink(missing_ok=True)
    command = ["stet", "eval", "site/src/app.stet", "--for", "5m", "; ".join(STEPS)]
    subprocess.run(command, cwd=PROJECT, check=True)
    return [pixels_of(file.read_bytes()) for file in files]


on_screen, from_light, from_dark = take_pictures(
    "dark-mode", "printed-from-light-mode", "printed-from-dark-mode"
)
assert dark_share(on_screen) > 0.5, "dark mode wasn't on"
assert from_dark == from_light, "dark mode changes what's printed"
assert from_dark.count(b"\xff\xff\xff") / len(from_dark) > 0.75, "the paper isn't white"
assert dark_share(from_dark) > 0.005, "the ink isn't dark"
