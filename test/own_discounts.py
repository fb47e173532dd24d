#!/usr/bin/env python3
"""Runs the built program on a long invoice where each line has a discount of its own."""

import json
import os
import subprocess
from pathlib import Path

LINES = 1000

# Half of every other price ends in half a cent, which the older routine may round down.
prices = [1000 + 37 * at for at in range(LINES)]
numbers = range(1, LINES + 1)
invoice = {
    "number": "INV-1",
    "customer": "Ann",
    "date": "2026-03-02",
    "country": "GB",
    "currency": "GBP",
    "lines": [{"description": "Item", "category": "standard", "unit_price": price / 100} for price in prices],
    "discounts": [
        {"name": "Half price", "off": {"percent": 50}, "excludes": [n for n in numbers if n != own]} for own in numbers
    ],
}
Path("own.json").write_text(json.dumps(invoice))
command = [os.environ["PROGRAM"], "own.json"]
output = subprocess.run(command, stdout=subprocess.PIPE, text=True, check=True, timeout=60).stdout

# Each line whose half cent was lost has that penny traced to its own discount.
lost = [n for n, price in zip(numbers, prices) if round(round(price / 100 * 50 / 100, 2) * 100) != (price + 1) // 2]
traced = [int(row.split()[1].rstrip(",")) for row in output.splitlines() if "its share of" in row]
assert traced == lost and len(lost) > LINES / 10
