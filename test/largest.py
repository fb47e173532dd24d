#!/usr/bin/env python3
"""Runs the built program on a very long invoice whose prices come to exactly the limit, by line and by rate."""

import json
import os
import subprocess
import time
from decimal import Decimal
from pathlib import Path

LINES, DISCOUNTS, LIMIT_IN_CENTS = 20_000, 10, 10**14

prices = [1_000_000_007 + 7919 * at for at in range(LINES - 1)]
lines = [
    {
        "description": f"Item {at}",
        "category": ["standard", "reduced", "zero", "exempt"][at % 4],
        "unit_price": price / 100,
        "quantity": 3,
        "includes_tax": at % 3 == 0,
    }
    for at, price in enumerate(prices)
]
rest = LIMIT_IN_CENTS - 3 * sum(prices)
lines.append({"description": "The rest", "category": "standard", "unit_price": rest / 100})

units = [n for turn in range(3) for n, line in enumerate(lines, 1) if turn < line.get("quantity", 1)]
invoice = {
    "number": "INV-1",
    "customer": "Ann",
    "date": "2026-03-02",
    "country": "GB",
    "currency": "GBP",
    "cash_rounding": True,
    "lines": lines,
    "discounts": [
        {
            "name": "Offer",
            "off": {"percent": 3.3333} if at % 2 else {"amount": 1234567.89},
            "excludes": list(range(at + 1, LINES, 7)),
        }
        for at in range(DISCOUNTS)
    ],
    "credit_notes": [
        {"number": f"CN-{at}", "date": "2026-04-01", "items": [{"line": n, "quantity": 1} for n in units[at : at + 10]]}
        for at in range(0, len(units), 10)
    ],
}
Path("largest.json").write_text(json.dumps(invoice))


def run(*options):
    """Checks that the credit notes return what was charged and paid, and returns the output and the time it took."""
    start = time.monotonic()
    command = [os.environ["PROGRAM"], *options, "largest.json"]
    output = subprocess.run(command, stdout=subprocess.PIPE, text=True, check=True).stdout
    seconds = time.monotonic() - start

    rows = (row.split() for row in output.splitlines())
    charged, *credited = [[Decimal(cell.replace(",", "")) for cell in row[1:]] for row in rows if row[:1] == ["Totals"]]
    assert len(credited) == len(invoice["credit_notes"])
    assert [sum(column) for column in zip(*credited)] == charged

    paid, *refunds = [Decimal(row.split()[-1].replace(",", "")) for row in output.splitlines() if row.startswith("To ")]
    assert len(refunds) == len(credited) and sum(refunds) == paid
    return output, seconds


_, by_line = run()
output, by_rate = run("--tax-by-rate")
assert "Tax by rate" in output

# The two take about as long. The margin is for a machine that's busy during just one of them.
assert by_rate < 3 * by_line, (by_rate, by_line)
