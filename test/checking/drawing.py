"""Draws invoices, as they're written in a file. It works out no answers."""

import random
from datetime import date, timedelta
from string import ascii_uppercase

from .model import RATES, room_for_discount

rng = random.Random(1)


def random_day(country):
    """Returns a day that has rates, and most often one on which they change, or the day before."""
    starts = [date.fromisoformat(start) for start in RATES[country]["standard"]]
    return max(starts[0], rng.choice(starts) + timedelta(rng.choice([-1, 0, rng.randint(1, 6000)])))


def random_discounts(lines, is_used_up):
    """A fixed discount has to fit, so this asks the model how much the earlier ones left."""
    discounts = []
    for name in ["Trade", "Voucher", "Sale", "Loyalty"][: 4 if is_used_up else rng.randint(0, 4)]:
        excludes = [n for n in range(1, len(lines) + 1) if rng.random() < 0.25 and not is_used_up]
        rng.shuffle(excludes)
        room = room_for_discount(lines, discounts, excludes)
        if is_used_up and name in ("Sale", "Loyalty"):
            off = {"amount": room / 100} if name == "Sale" else {"percent": 100}
        elif rng.random() < 0.5:
            off = {"percent": rng.choice([0, 5, 10, 12.5, 33.3333, 50, 100])}
        else:
            off = {"amount": rng.choice([rng.randint(0, room)] * 5 + [room]) / 100}
        discounts.append({"name": name, "off": off, "excludes": excludes})
    return discounts


def random_notes(lines, day):
    """Returns notes of random sizes that credit every unit in a random order."""
    notes, left = [], [line["quantity"] for line in lines]
    while unreturned := [at for at, units in enumerate(left) if units]:
        if not notes or rng.random() < 0.5:
            day += timedelta(rng.choice([0, 1, 200]))
            notes.append({"number": f"CN-{len(notes)}", "date": str(day), "items": []})
        at = rng.choice(unreturned)
        units = rng.randint(1, left[at])
        notes[-1]["items"].append({"line": at + 1, "quantity": units})
        left[at] -= units
    return notes


def random_invoice(number, is_crowded=False, is_used_up=False):
    """A crowded invoice has more lines and just one category, so that its groups are long.

    On one that's used up, the Sale takes all that's left, and Loyalty any penny that the older routine still has.
    """
    country = rng.choice(list(RATES))
    day = random_day(country)
    top = rng.choice([5, 300, 100_000, 10**12])
    categories = [rng.choice([*RATES[country]])] if is_crowded else [*RATES[country], "exempt"]
    lines = [
        {
            "description": f"Item {letter}",
            "category": rng.choice(categories),
            "unit_price": rng.randint(0, top) / 100,
            "quantity": rng.randint(1, 7),
            "includes_tax": rng.random() < 0.4,
        }
        for letter in ascii_uppercase[: rng.randint(1, 26 if is_crowded else 8)]
    ]
    header = {"number": number, "customer": "Ann", "date": str(day), "country": country, "currency": "EUR"}
    discounts = random_discounts(lines, is_used_up)
    return {**header, "lines": lines, "discounts": discounts, "credit_notes": random_notes(lines, day)}


def huge_invoice():
    """All of its 1,000 lines come back in one note, at prices that come close to the limit."""
    line = {"description": "Item", "category": "standard", "unit_price": rng.randint(9 * 10**10, 10**11) / 100}
    items = [{"line": n, "quantity": 1} for n in range(1, 1001)]
    percents = rng.choices([12.5, 33.3333, 50, 75], k=rng.randint(1, 2))
    header = {"number": "HUGE", "customer": "Ann", "date": "2026-03-02", "country": "GB", "currency": "GBP"}
    return {
        **header,
        "lines": [line] * len(items),
        "discounts": [{"name": "Offer", "off": {"percent": percent}} for percent in percents],
        "credit_notes": [{"number": "CN-1", "date": "2026-03-09", "items": items}],
    }
