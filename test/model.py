#!/usr/bin/env python3
"""Runs the built program on random invoices, and checks what it prints.

The corrected figures are compared with a plain model in exact fractions, and the old ones with the
older module, called directly. Each step's pennies are checked against what that step could cause.
"""

import json
import os
import random
import re
import subprocess
import sys
from collections import Counter
from datetime import date
from fractions import Fraction
from math import floor
from pathlib import Path

sys.dont_write_bytecode = True
sys.path.insert(0, str(Path(__file__).resolve().parent.parent / "legacy"))
import billing

RATES = {"standard": Fraction(20, 100), "reduced": Fraction(5, 100), "zero": 0, "exempt": 0}
HALF = Fraction(1, 2)
rng = random.Random(1)
steps_seen = Counter()


def nearest(cents):
    return floor(cents + HALF)


def cents(value):
    return int(Fraction(str(value).replace(",", "")) * 100)


def add_up(rows):
    return [sum(column) for column in zip(*rows)]


def share_out(amount, weights):
    """Hands out the spare cents one by one, each to the line that's furthest below its share."""
    exact = [Fraction(amount * weight, sum(weights)) if amount else 0 for weight in weights]
    shares = [floor(share) for share in exact]
    while sum(shares) < amount:
        shares[max(range(len(shares)), key=lambda at: exact[at] - shares[at])] += 1
    return shares


def exact_tax(line, amount):
    rate = RATES[line["category"]]
    return amount * Fraction(rate) / (1 + rate if line["includes_tax"] else 1)


def figures(line, left, units):
    amount = nearest(Fraction(left * units, line["quantity"]))
    tax = nearest(exact_tax(line, amount))
    net = amount - tax if line["includes_tax"] else amount
    return [cents(line["unit_price"]) * units - amount, net, tax, net + tax]


def random_case():
    """Returns an invoice, each document's rows, and the steps at which the routines disagree."""
    top = rng.choice([5, 300, 100_000, 10**12])
    lines = [
        {
            "description": "Item",
            "category": rng.choice(list(RATES)),
            "unit_price": rng.randint(0, top) / 100,
            "quantity": rng.randint(1, 7),
            "includes_tax": rng.random() < 0.4,
        }
        for _ in range(rng.randint(1, 8))
    ]
    left = [cents(line["unit_price"]) * line["quantity"] for line in lines]

    discounts, suspects = [], set()
    for number in range(1, rng.randint(1, 5)):
        excludes = [n for n in range(1, len(lines) + 1) if rng.random() < 0.25]
        weights = [0 if n in excludes else amount for n, amount in enumerate(left, 1)]
        if rng.random() < 0.5:
            off = {"percent": rng.choice([0, 5, 10, 12.5, 33.3333, 50, 100])}
            amount = nearest(sum(weights) * Fraction(str(off["percent"])) / 100)
        else:
            amount = rng.choice([rng.randint(0, sum(weights))] * 5 + [sum(weights)])
            off = {"amount": amount / 100}
        discounts.append({"name": "Offer", "off": off, "excludes": excludes})

        shares = share_out(amount, weights)
        old_amount, old_shares = billing.spread({**off, "excludes": excludes}, [each / 100 for each in left])
        if [cents(each) for each in [old_amount, *old_shares]] != [amount, *shares]:
            suspects.add(f"Discount {number}, Offer")
        left = [before - share for before, share in zip(left, shares)]

    # Every unit comes back, in a random order and in notes of random sizes.
    documents = [[figures(line, amount, line["quantity"]) for line, amount in zip(lines, left)]]
    notes, returned = [], [0] * len(lines)
    while unreturned := [at for at, line in enumerate(lines) if returned[at] < line["quantity"]]:
        if not notes or rng.random() < 0.5:
            notes.append({"number": f"CN-{len(notes)}", "date": "2026-04-01", "items": []})
            documents.append([])
        at = rng.choice(unreturned)
        units = rng.randint(1, lines[at]["quantity"] - returned[at])
        before, after = (figures(lines[at], left[at], returned[at] + more) for more in (0, units))
        notes[-1]["items"].append({"line": at + 1, "quantity": units})
        documents[-1].append([a - b for a, b in zip(after, before)])
        returned[at] += units

    # On the invoice itself, the routines can only disagree on tax of exactly half a cent.
    if any(exact_tax(line, amount) % 1 == HALF for line, amount in zip(lines, left)):
        suspects.add("Tax")

    header = {"number": "INV", "customer": "Ann", "date": "2026-03-02", "country": "GB", "currency": "GBP"}
    return {**header, "lines": lines, "discounts": discounts, "credit_notes": notes}, documents, suspects


def old_documents(invoice):
    priced = billing.price(
        {
            **invoice,
            "date": date.fromisoformat(invoice["date"]),
            "discounts": [{**each["off"], "excludes": each["excludes"]} for each in invoice["discounts"]],
            "credit_notes": [
                [(item["line"], item["quantity"]) for item in note["items"]] for note in invoice["credit_notes"]
            ],
        }
    )
    return [[[cents(figure) for figure in row] for row in rows] for rows in priced]


def read_trails(text):
    """Returns the account's blocks, each as its labeled rows of figures."""
    table = next((part for part in text.split("\n\n") if part.startswith("Where the pennies")), None)
    if table is None:
        assert "Every figure is the same" in text
        return []

    heading, *rows = table.splitlines()
    ends = [heading.index(name) + len(name) for name in ["Discount", "Net", "Tax", "Total"]]
    trails = []
    for row in rows:
        label = re.match(r" *(.*?)  ", row)
        starts = [label.end(), *ends]
        if label[1].endswith(", old"):
            trails.append([])
        trails[-1].append((label[1], [cents(row[a:b].strip() or 0) for a, b in zip(starts, ends)]))
    return trails


def check_document(text, expected, old, allowed_steps):
    table = text.split("\n\n")[1].splitlines()[1:]
    printed = [[cents(cell) for cell in row.split()[-4:]] for row in table]
    assert printed == [*expected, add_up(expected)]

    explained = []
    for (label, start), *moves, (_, end) in read_trails(text):
        steps = [step for step, _ in moves]
        assert add_up([start, *(change for _, change in moves)]) == end
        assert len(set(steps)) == len(steps) and set(steps) <= allowed_steps
        steps_seen.update(step.split()[0] for step in steps)
        if start != end:
            explained.append((label, start, end))

    names = [row.split()[0] for row in table]
    labels = [f"Line {name}, old" for name in names[:-1]] + ["Totals, old"]
    assert explained == [row for row in zip(labels, old, printed, strict=True) if row[1] != row[2]]
    return printed[-1]


cases = [random_case() for _ in range(1500)]
for at, (invoice, _, _) in enumerate(cases):
    Path(f"{at}.json").write_text(json.dumps(invoice))
command = [os.environ["PROGRAM"], *(f"{at}.json" for at in range(len(cases)))]
output = subprocess.run(command, stdout=subprocess.PIPE, text=True, check=True).stdout

for text, (invoice, documents, suspects) in zip(output.split("=== Invoice")[1:], cases, strict=True):
    try:
        allowed = suspects | {"Adding up"}
        totals = []
        for part, rows, old in zip(text.split("=== Credit note"), documents, old_documents(invoice), strict=True):
            totals.append(check_document(part, rows, old, allowed))
            allowed |= {"Part returned", "Tax"}
        assert add_up(totals[1:]) == totals[0]
    except AssertionError:
        print(json.dumps(invoice), text, sep="\n")
        raise

assert all(steps_seen[step] > 100 for step in ["Discount", "Part", "Adding", "Tax"]), steps_seen
