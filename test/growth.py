#!/usr/bin/env python3
"""Checks that the time goes by the size of the file, whichever of its lists are the long ones.

That should hold so long as no line has more than a few discounts or credits. Each invoice is timed
against a plain one, byte for byte, so the machine's speed doesn't matter.
"""

import json
import os
import random
import subprocess
import time
from itertools import product
from pathlib import Path

FILE_SIZE, SLOWDOWN = 1_000_000, 20
rng = random.Random(1)

# Each gives the lines that each discount covers.
DISCOUNTS = {
    "no discounts": lambda lines: [],
    "a few on everything": lambda lines: [lines] * 3,
    "one for each line": lambda lines: [[n] for n in lines],
    "one for each line, and then two on everything": lambda lines: [[n] for n in lines] + [lines] * 2,
    "overlapping groups": lambda lines: [rng.sample(lines, 4) for _ in lines[::2]],
}

# Each gives the lines that each credit note returns a unit of.
NOTES = {
    "no notes": lambda lines: [],
    "one long note": lambda lines: [lines],
    "a note for each line": lambda lines: [[n] for n in lines],
}


def invoice_json(size, discounts, notes):
    numbers = list(range(1, size + 1))
    return json.dumps({
        "number": "INV-1",
        "customer": "Ann",
        "date": "2026-03-02",
        "country": "GB",
        "currency": "GBP",
        "lines": [
            {"description": "Item", "category": "standard", "unit_price": rng.randint(100, 9999) / 100, "quantity": 3}
            for _ in numbers
        ],
        "discounts": [
            {"name": "Offer", "off": {"percent": rng.choice([10, 12.5, 50])}, "excludes": list(set(numbers) - set(on))}
            for on in discounts(numbers)
        ],
        "credit_notes": [
            {"number": f"CN-{at}", "date": "2026-04-01", "items": [{"line": n, "quantity": 1} for n in returned]}
            for at, returned in enumerate(notes(numbers))
        ],
    })


def seconds_per_byte(discounts, notes, limit):
    """Returns None if the program takes more than the limit."""
    size = 100
    while len(text := invoice_json(size, DISCOUNTS[discounts], NOTES[notes])) < FILE_SIZE:
        size += size // 4
    Path("invoice.json").write_text(text)

    start = time.monotonic()
    try:
        command = [os.environ["PROGRAM"], "invoice.json"]
        subprocess.run(command, stdout=subprocess.DEVNULL, check=True, timeout=limit and limit * len(text))
    except subprocess.TimeoutExpired:
        return None
    return (time.monotonic() - start) / len(text)


plain = seconds_per_byte("a few on everything", "no notes", limit=None)
slow = [shape for shape in product(DISCOUNTS, NOTES) if seconds_per_byte(*shape, SLOWDOWN * plain) is None]
assert not slow, f"over {SLOWDOWN} times as slow as a plain invoice: {slow}"
