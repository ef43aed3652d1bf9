#!/usr/bin/env python3
"""Checks that the parts of a polygon outside the screen or its clip take little time."""
import random

from timing import render, trim

PAGE = "fill blend ffffff 0 0 3840 2160"


def waveform(count):
    rng = random.Random(1)
    return [(0, 1080), *((x, rng.randrange(600, 1560)) for x in range(count)), (count, 1080)]


def numbers(corners):
    return " ".join(f"{x} {y}" for x, y in corners)


def outcome(name, corners):
    """Returns the report and the picture of a polygon on a page."""
    text = numbers(corners)
    report, trimmed = trim(name, [PAGE, f"polygon blend 2060c0 {text}"])
    assert f"polygon copy 2060c0 {text}\n" in trimmed, name
    return report, render(name)


assert outcome("long", waveform(2_880_000)) == outcome("short", waveform(4000))
