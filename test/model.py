#!/usr/bin/env python3
"""Runs the built program on random invoices, and checks what it prints.

The corrected figures are compared with a plain model in exact fractions, and the old ones with the
older module, called directly. The model works out each step's pennies and its reason. Apart from
that, a step may only be named if it could have caused a difference, and each reason has to bear out
the pennies that are printed beside it. A discount's step has to match what the older module was seen
to give for it. Invoices are run by line, then by rate, and then both ways with cash rounding. Last
come some that are too long for the model, where only the reasons are checked.
"""

import json
import os
import random
import re
import subprocess
import sys
from collections import Counter, namedtuple
from datetime import date, timedelta
from fractions import Fraction
from itertools import pairwise
from math import floor
from pathlib import Path
from string import ascii_uppercase
from unittest.mock import patch

sys.dont_write_bytecode = True
sys.path.insert(0, str(Path(__file__).resolve().parent.parent / "legacy"))
import billing

# Percentages, by their first day. They're written out again so that a slip in billing.py shows.
RATES = {
    "CH": {
        "standard": {"2018-01-01": "7.7", "2024-01-01": "8.1"},
        "reduced": {"2018-01-01": "2.5", "2024-01-01": "2.6"},
        "lodging": {"2018-01-01": "3.7", "2024-01-01": "3.8"},
    },
    "DE": {
        "standard": {"2007-01-01": "19", "2020-07-01": "16", "2021-01-01": "19"},
        "reduced": {"2007-01-01": "7", "2020-07-01": "5", "2021-01-01": "7"},
    },
    "FR": {
        "standard": {"2014-01-01": "20"},
        "intermediate": {"2014-01-01": "10"},
        "reduced": {"2014-01-01": "5.5"},
    },
    "GB": {
        "standard": {"2010-01-01": "17.5", "2011-01-04": "20"},
        "reduced": {"2010-01-01": "5"},
        "zero": {"2010-01-01": "0"},
    },
}
HALF = Fraction(1, 2)
SEPARATELY = ", and the older routine rounds net, tax and total separately"
BY_LINE = "that would have been credited by line"
rng = random.Random(1)
seen = Counter()

# Amounts are in cents, and figures are a discount, a net amount, a tax and a total.
Charge = namedtuple("Charge", "description unit_price quantity percent includes_tax amount")
Spread = namedtuple("Spread", "amount weights shares left old_amount old_shares")
Row = namedtuple("Row", "index units earlier figures")
Case = namedtuple("Case", "invoice spreads charges by_line documents is_by_rate")


def nearest(cents):
    return floor(cents + HALF)


def cents(value):
    return int(Fraction(str(value).replace(",", "")) * 100)


def written(amount):
    return f"{'-' if amount < 0 else ''}{abs(amount) // 100:,}.{abs(amount) % 100:02}"


def add_up(rows):
    return [sum(column) for column in zip(*rows)]


def share_out(amount, weights):
    """Hands out the spare cents one by one, each to the line that's furthest below its share."""
    exact = [Fraction(amount * weight, sum(weights)) if amount else 0 for weight in weights]
    shares = [floor(share) for share in exact]
    while sum(shares) < amount:
        shares[max(range(len(shares)), key=lambda at: exact[at] - shares[at])] += 1
    return shares


def percent_on(day, country, category):
    """Returns None for a line that's exempt."""
    if category == "exempt":
        return None
    history = RATES[country][category]
    return history[max(start for start in history if start <= day)]


def exact_tax(charge, amount):
    rate = Fraction(charge.percent or 0) / 100
    return amount * rate / (1 + rate if charge.includes_tax else 1)


def exact_part(charge, units):
    return Fraction(charge.amount * units, charge.quantity)


def figures(charge, units):
    amount = nearest(exact_part(charge, units))
    tax = nearest(exact_tax(charge, amount))
    net = amount - tax if charge.includes_tax else amount
    return [charge.unit_price * units - amount, net, tax, net + tax]


def group_of(charge):
    return charge.percent, charge.includes_tax


def price_on(charge, row):
    """Returns the row's price after discounts."""
    return charge.unit_price * row.units - row.figures[0]


def in_group(charge, charges, rows):
    return [row for row in rows if group_of(charges[row.index]) == group_of(charge)]


def group_price(charge, charges, rows):
    return sum(price_on(charges[row.index], row) for row in in_group(charge, charges, rows))


def group_tax(charge, charges, rows):
    return sum(row.figures[2] for row in in_group(charge, charges, rows))


def round_by_rate(charges, rows, earlier):
    """Returns the rows with tax rounded by rate. `earlier` has the rows of the credit notes before them."""
    own = [charges[row.index] for row in rows]
    exact = [exact_tax(charge, price_on(charge, row)) for charge, row in zip(own, rows)]
    taxes = [floor(tax) for tax in exact]
    for charge in own:
        so_far = nearest(exact_tax(charge, group_price(charge, charges, earlier + rows)))
        members = [at for at, other in enumerate(own) if group_of(other) == group_of(charge)]
        while sum(taxes[at] for at in members) < so_far - group_tax(charge, charges, earlier):
            taxes[max(members, key=lambda at: exact[at] - taxes[at])] += 1

    rounded = []
    for charge, row, tax in zip(own, rows, taxes):
        net = price_on(charge, row) - (tax if charge.includes_tax else 0)
        rounded.append(row._replace(figures=[row.figures[0], net, tax, net + tax]))
    return rounded


def by_rate(case):
    charged, *notes = case.by_line
    credited = []
    for rows in notes:
        credited.append(round_by_rate(case.charges, rows, sum(credited, [])))
    return case._replace(documents=[round_by_rate(case.charges, charged, []), *credited], is_by_rate=True)


def in_cash(case):
    return case._replace(invoice={**case.invoice, "cash_rounding": True})


def random_day(country):
    """Returns a day that has rates, and most often one on which they change, or the day before."""
    starts = [date.fromisoformat(start) for start in RATES[country]["standard"]]
    return max(starts[0], rng.choice(starts) + timedelta(rng.choice([-1, 0, rng.randint(1, 6000)])))


def random_discounts(left, is_used_up):
    """Returns discounts for lines that stand at `left`, and how each is spread."""
    discounts, spreads, old_left = [], [], left
    for name in ["Trade", "Voucher", "Sale", "Loyalty"][: 4 if is_used_up else rng.randint(0, 4)]:
        excludes = [n for n in range(1, len(left) + 1) if rng.random() < 0.25 and not is_used_up]
        rng.shuffle(excludes)
        weights = [0 if n in excludes else amount for n, amount in enumerate(left, 1)]
        if is_used_up and name in ("Sale", "Loyalty"):
            amount = sum(weights)
            off = {"amount": amount / 100} if name == "Sale" else {"percent": 100}
        elif rng.random() < 0.5:
            off = {"percent": rng.choice([0, 5, 10, 12.5, 33.3333, 50, 100])}
            amount = nearest(sum(weights) * Fraction(str(off["percent"])) / 100)
        else:
            amount = rng.choice([rng.randint(0, sum(weights))] * 5 + [sum(weights)])
            off = {"amount": amount / 100}
        discounts.append({"name": name, "off": off, "excludes": excludes})

        shares = share_out(amount, weights)
        old_amount, old_shares = billing.spread({**off, "excludes": excludes}, [each / 100 for each in old_left])
        old_shares = [cents(each) for each in old_shares]
        left = [before - share for before, share in zip(left, shares)]
        old_left = [before - share for before, share in zip(old_left, old_shares)]
        spreads.append(Spread(amount, weights, shares, left, cents(old_amount), old_shares))
    return discounts, spreads


def random_notes(charges, day):
    """Returns notes of random sizes that credit every unit in a random order, and each one's rows."""
    notes, documents, returned = [], [], [0] * len(charges)
    while unreturned := [at for at, charge in enumerate(charges) if returned[at] < charge.quantity]:
        if not notes or rng.random() < 0.5:
            day += timedelta(rng.choice([0, 1, 200]))
            notes.append({"number": f"CN-{len(notes)}", "date": str(day), "items": []})
            documents.append([])
        at = rng.choice(unreturned)
        units = rng.randint(1, charges[at].quantity - returned[at])
        before, after = (figures(charges[at], returned[at] + more) for more in (0, units))
        notes[-1]["items"].append({"line": at + 1, "quantity": units})
        documents[-1].append(Row(at, units, returned[at], [a - b for a, b in zip(after, before)]))
        returned[at] += units
    return notes, documents


def random_case(number, is_crowded=False, is_used_up=False):
    """A crowded invoice has more lines and just one category, so that its groups are long.

    On one that's used up, the Sale takes all that's left, and Loyalty any penny that the older routine still has.
    """
    country = rng.choice(list(RATES))
    day = random_day(country)
    top = rng.choice([5, 300, 100_000, 10**12])
    categories = [rng.choice([*RATES[country]])] if is_crowded else [*RATES[country], "exempt"]
    lines = [
        {
            "description": f"Item {letter}",
            "category": rng.choice(categories),
            "unit_price": rng.randint(0, top) / 100,
            "quantity": rng.randint(1, 7),
            "includes_tax": rng.random() < 0.4,
        }
        for letter in ascii_uppercase[: rng.randint(1, 26 if is_crowded else 8)]
    ]
    listed = [cents(line["unit_price"]) * line["quantity"] for line in lines]
    discounts, spreads = random_discounts(listed, is_used_up)
    charges = [
        Charge(
            line["description"],
            cents(line["unit_price"]),
            line["quantity"],
            percent_on(str(day), country, line["category"]),
            line["includes_tax"],
            amount,
        )
        for line, amount in zip(lines, spreads[-1].left if spreads else listed)
    ]
    charged = [Row(at, charge.quantity, 0, figures(charge, charge.quantity)) for at, charge in enumerate(charges)]
    notes, credited = random_notes(charges, day)
    seen["a change of rate"] += len({percent_on(str(on), country, "standard") for on in (day, notes[-1]["date"])}) > 1

    header = {"number": number, "customer": "Ann", "date": str(day), "country": country, "currency": "EUR"}
    invoice = {**header, "lines": lines, "discounts": discounts, "credit_notes": notes}
    return Case(invoice, spreads, charges, [charged, *credited], [charged, *credited], is_by_rate=False)


def step_name(case, step):
    return f"Discount {step + 1}, {case.invoice['discounts'][step]['name']}" if isinstance(step, int) else step


def suspects(case):
    """Returns the steps at which the routines disagree on the invoice itself."""
    steps = {"Adding up"}
    for index, spread in enumerate(case.spreads):
        if (spread.old_amount, spread.old_shares) != (spread.amount, spread.shares):
            steps.add(step_name(case, index))

    # They can only disagree on tax of exactly half a cent.
    if any(exact_tax(charge, charge.amount) % 1 == HALF for charge in case.charges):
        steps.add("Tax")
    if case.is_by_rate:
        steps.add("Tax by rate")
    return steps


def rate_name(charge):
    return "exempt" if charge.percent is None else f"{charge.percent}%"


def heading(case, at):
    """`at` is 0 for the invoice, and counts its credit notes from 1."""
    invoice, ending = case.invoice, ", tax rounded by rate" if case.is_by_rate else ""
    if at == 0:
        return [[f"=== Invoice {invoice['number']} ==="], [f"Ann, {invoice['date']}, in EUR{ending}"]]
    note = invoice["credit_notes"][at - 1]
    details = f"Ann, {note['date']}, in EUR, against invoice {invoice['number']}{ending}"
    return [[f"=== Credit note {note['number']} ==="], [details]]


def rows_table(case, rows):
    table = [["Line", "Item", "Qty", "Price", "Rate", "Discount", "Net", "Tax", "Total"]]
    for row in rows:
        charge = case.charges[row.index]
        rate = ("incl. " if charge.includes_tax and charge.percent is not None else "") + rate_name(charge)
        item = [str(row.index + 1), charge.description, str(row.units), written(charge.unit_price), rate]
        table.append([*item, *map(written, row.figures)])
    return [*table, ["Totals", *map(written, add_up(row.figures for row in rows))]]


def discounts_table(case):
    table = [["Discount", "On", "Off"]]
    for number, (discount, spread) in enumerate(zip(case.invoice["discounts"], case.spreads), 1):
        terms = f"{number}. {discount['name']}"
        if "percent" in discount["off"]:
            terms += f", {discount['off']['percent']}%"
        if excludes := sorted(discount["excludes"]):
            terms += f", not on {'lines' if excludes[1:] else 'line'} {', '.join(map(str, excludes))}"
        table.append([terms, written(sum(spread.weights)), written(spread.amount)])
    return table


def rates_table(case, rows):
    table = [["Rate", "Net", "Tax"]]
    rates = [rate_name(case.charges[row.index]) for row in rows]
    for rate in dict.fromkeys(rates):
        _, net, tax, _ = add_up(row.figures for row, own in zip(rows, rates) if own == rate)
        table.append([rate, written(net), written(tax)])
    return table


def nearest_coin(amount):
    return next(near for near in range(amount - 2, amount + 3) if near % 5 == 0)


def cash_table(case, at):
    """Each refund brings the refunds so far to the nearest 0.05 of the credit notes so far."""
    totals = [sum(row.figures[3] for row in rows) for rows in case.documents[: at + 1]]
    amounts = [nearest_coin(totals[0])]
    for count in range(1, at + 1):
        amounts.append(nearest_coin(sum(totals[1 : count + 1])) - sum(amounts[1:]))
    change = amounts[at] - totals[at]
    return [
        ["Total", written(totals[at])],
        ["Rounding", ("+" if change > 0 else "") + written(change)],
        ["To refund" if at else "To pay", written(amounts[at])],
    ]


def old_invoice(invoice):
    return {
        **invoice,
        "date": date.fromisoformat(invoice["date"]),
        "discounts": [{**each["off"], "excludes": each["excludes"]} for each in invoice["discounts"]],
        "credit_notes": [
            [(item["line"], item["quantity"]) for item in note["items"]] for note in invoice["credit_notes"]
        ],
    }


def in_cents(rows):
    return [[cents(figure) for figure in row] for row in rows]


def stages(case):
    """Returns each document's figures by the last step that's done the new way, starting from "old".

    A discount's step is its index. The figures are those of the rows, and then the totals.
    """
    old = old_invoice(case.invoice)
    staged = [{"old": in_cents(rows)} for rows in billing.price(old)]

    for index in range(len(case.spreads)):
        mixed = [(each.amount, each.shares) for each in case.spreads[: index + 1]]
        mixed += [(each.old_amount, each.old_shares) for each in case.spreads[index + 1 :]]
        given = billing.add_up(amount / 100 for amount, _ in mixed)
        taken = add_up(shares for _, shares in mixed)
        left = [(charge.unit_price * charge.quantity - off) / 100 for charge, off in zip(case.charges, taken)]
        for by_step, rows in zip(staged, billing.documents(old, left, given), strict=True):
            by_step[index] = in_cents(rows)

    for by_step, rows, items in zip(staged[1:], case.by_line[1:], old["credit_notes"], strict=True):
        parts = [(case.charges[row.index].unit_price * row.units - row.figures[0]) / 100 for row in rows]
        by_step["Part returned"] = in_cents(billing.figures(old, items, parts))

    for by_step, by_line, corrected in zip(staged, case.by_line, case.documents, strict=True):
        *so_far, _ = list(by_step.values())[-1]
        by_step["Adding up"] = [*so_far, add_up(so_far)]
        for step, rows in [("Tax", by_line), ("Tax by rate", corrected)]:
            by_step[step] = [*(row.figures for row in rows), add_up(row.figures for row in rows)]
    return staged


def exactly(amount):
    """Writes cents as money with up to four places, and with dots if there are more."""
    more = amount % 1 * 100
    digits = f"{floor(more):02}"
    return written(floor(amount)) + (digits + "..." if more % 1 else digits.rstrip("0"))


def rounding(amount):
    return exactly(amount) + (f": {written(nearest(amount))}" if amount % 1 else "")


def share_reason(spread, index):
    share, old_share, base = spread.shares[index], spread.old_shares[index], sum(spread.weights)
    seen["a share of nothing"] += base == 0
    exact = Fraction(spread.amount * spread.weights[index], base) if base else 0
    outcome = f"{written(share)} with {'a' if share > exact else 'no'} spare cent, not {written(old_share)}"
    return f"its share of {written(spread.amount)} is {exactly(exact)}: {outcome}"


def tax_working(charge, amount):
    relation = "included in" if charge.includes_tax else "of"
    return f"{charge.percent}% {relation} {written(amount)} is {rounding(exact_tax(charge, amount))}"


def rate_reason(case, document, at):
    """`document` is 0 for the invoice, and counts its credit notes from 1. `at` is the row's index."""
    rows, earlier = case.documents[document], sum(case.documents[1:document], [])
    charge, tax = case.charges[rows[at].index], rows[at].figures[2]
    working = tax_working(charge, group_price(charge, case.charges, earlier + rows))
    if in_group(charge, case.charges, earlier):
        credited = group_tax(charge, case.charges, earlier)
        seen["a group's earlier tax" if credited else "a group's earlier 0.00"] += 1
        working += f", less {written(credited)} credited before"

    exact = exact_tax(charge, price_on(charge, rows[at]))
    outcome = f"{written(tax)} with {'a' if tax > exact else 'no'} spare cent"
    return f"{working}; its own tax is {exactly(exact)}: {outcome}, not {written(case.by_line[document][at].figures[2])}"


def row_reason(case, row, step, change):
    if isinstance(step, int):
        return share_reason(case.spreads[step], row.index)

    charge, units = case.charges[row.index], row.earlier + row.units
    if step == "Part returned":
        working = f"{units}/{charge.quantity} of {written(charge.amount)} is {rounding(exact_part(charge, units))}"
        credited = nearest(exact_part(charge, row.earlier))
    else:
        working = tax_working(charge, nearest(exact_part(charge, units)))
        _, _, credited, _ = figures(charge, row.earlier)
    if row.earlier and step == "Tax" and case.is_by_rate:
        working += f", less {written(credited)} {BY_LINE}"
    elif row.earlier:
        working += f", less {written(credited)} credited before"

    _, net, tax, total = change
    if step == "Tax" and net + tax != total:
        seen["separate rounding"] += 1
        return working + SEPARATELY
    return working


def totals_reason(case, step, moved):
    *lines, totals = moved
    if step == "Adding up":
        return "the totals are the sum of the rounded lines"
    percent = case.invoice["discounts"][step]["off"].get("percent") if isinstance(step, int) else None
    if percent and 0 != totals[0] == (spread := case.spreads[step]).amount - spread.old_amount:
        seen["a percentage"] += 1
        base = sum(spread.weights)
        outcome = f"{written(spread.amount)} off, not {written(spread.old_amount)}"
        return f"{percent}% of {written(base)} is {exactly(base * Fraction(str(percent)) / 100)}: {outcome}"
    if totals == add_up(lines):
        return "follows from the lines"
    seen["the totals' own rounding"] += 1
    return "it shifts the old totals, which are rounded on their own"


def changes(by_step):
    """Returns how far each step moves each row, and then the totals."""
    return {
        step: [[a - b for a, b in zip(new, old)] for new, old in zip(after, before)]
        for (_, before), (step, after) in pairwise(by_step.items())
    }


def trails(case, document, by_step):
    """Returns the account's blocks: one for each row that any step moves, and one for the totals."""
    blocks = []
    for at, row in enumerate([*case.documents[document], None]):
        moves = []
        for step, moved in changes(by_step).items():
            if any(moved[at]):
                if step == "Tax by rate":
                    reason = rate_reason(case, document, at) if row else "follows from the lines"
                elif row:
                    reason = row_reason(case, row, step, moved[at])
                else:
                    reason = totals_reason(case, step, moved)
                moves.append((step_name(case, step), moved[at], reason))
        if moves:
            name = f"Line {row.index + 1}" if row else "Totals"
            start, end = by_step["old"][at], by_step["Tax by rate"][at]
            blocks.append([(f"{name}, old", start, ""), *moves, (f"{name}, corrected", end, "")])
    return blocks


def old_gaps(old):
    *rows, totals = old
    return [
        f"The old lines' {name} came to {written(added)}, not {written(total)}."
        for name, added, total in zip(["discounts", "net amounts", "taxes", "totals"], add_up(rows), totals)
        if added != total
    ]


def read_trails(text):
    """Returns the account's blocks, each as its rows of a label, figures and a reason."""
    table = next((part for part in text.split("\n\n") if part.startswith("Where the pennies")), None)
    if table is None:
        assert "Every figure is the same" in text
        return []

    titles, *rows = table.splitlines()
    ends = [titles.index(name) + len(name) for name in ["Discount", "Net", "Tax", "Total"]]
    blocks = []
    for row in rows:
        label = re.match(r" *(.*?)  ", row)
        starts = [label.end(), *ends]
        if label[1].endswith(", old"):
            blocks.append([])
        amounts = [cents(row[a:b].strip() or 0) for a, b in zip(starts, ends)]
        blocks[-1].append((label[1], amounts, row[ends[-1] :].strip()))
    return blocks


def read_cells(section):
    return [re.split(r"  +", row.strip()) for row in section.splitlines()]


def explains_tax(reason, change, end):
    """A working for the tax accounts for a change in the tax, and for just that much in the net or the total.

    Any other penny needs the older routine's separate rounding, which may only be blamed where it shows.
    """
    _, old_net, old_tax, old_total = (figure - moved for figure, moved in zip(end, change))
    if reason.endswith(SEPARATELY):
        return old_net + old_tax != old_total
    tax = change[2]
    return tax != 0 and change in ([0, 0, tax, tax], [0, -tax, tax, 0])


def explains_rate(reason, change, end):
    """The step moves a cent of tax, from the by-line figure to the line's own tax rounded down or up."""
    found = re.fullmatch(r".*; its own tax is ([\d,]+\.\d\d)\S+: (\S+) with (a|no) spare cent, not (\S+)", reason)
    rounded_down, tax, by_line = (cents(found[group]) for group in (1, 2, 4))
    moved = tax - by_line
    return (
        end[2] == tax == rounded_down + (found[3] == "a")
        and abs(moved) == 1
        and change in ([0, 0, moved, moved], [0, -moved, moved, 0])
    )


def check_reasons(blocks, is_invoice, is_huge=False):
    """Reads each reason as an accountant would, against nothing but the printed figures."""
    line_moves = [move for block in blocks if block[0][0].startswith("Line") for move in block]
    for (label, _, _), *moves, (_, end, _) in blocks:
        # The other steps lead to the figures that this one starts from.
        if moves[-1][0] == "Tax by rate" and label.startswith("Line"):
            _, change, reason = moves.pop()
            assert explains_rate(reason, change, end), (label, change, reason)
            end = [figure - moved for figure, moved in zip(end, change)]

        for step, change, reason in moves:
            lines = add_up([[0] * 4, *(each for other, each, _ in line_moves if other == step)])
            working = reason.removesuffix(SEPARATELY)
            if "discount" in reason:
                # A penny belongs to the step that it's listed under, so no reason may pass the blame on.
                holds = False
            elif reason == "follows from the lines":
                holds = change == lines
            elif "rounded on their own" in reason:
                # Floats only lose a penny of discount in adding up a huge credit note.
                is_lost = change[0] not in (0, lines[0])
                seen["a penny lost in a sum"] += is_lost
                holds = change != lines and (not is_lost or (is_huge and not is_invoice))
            elif found := re.fullmatch(r".*: (\S+) .*, not (\S+)", reason):
                # A credit for part of a line may get only part of the difference in its share.
                part = Fraction(change[0], cents(found[1]) - cents(found[2]))
                holds = part == 1 or (0 < part < 1 and not is_invoice and label.startswith("Line"))
            elif found := re.fullmatch(rf".*? ([\d,.]+)(?:, less (\S+) (?:credited before|{BY_LINE}))?", working):
                holds = cents(found[1]) - cents(found[2] or 0) in ([end[2]] if step == "Tax" else [end[1], end[3]])
                holds = holds and (explains_tax(reason, change, end) if step == "Tax" else working == reason)
            else:
                holds = step == "Adding up"
            assert holds, (label, step, change, reason)


def really_given(invoice):
    """Watches the older module price the invoice by itself, and returns each discount's shares and then its amount."""
    given, spread = [], billing.spread

    def watched(*arguments):
        off, shares = spread(*arguments)
        given.append([cents(each) for each in (*shares, off)])
        return off, shares

    with patch.object(billing, "spread", watched):
        billing.price(old_invoice(invoice))
    return given


def check_discounts(parts, case):
    """Holds each discount's step against what was really given, as someone who has the old invoice would."""
    labels = [f"Line {at + 1}, old" for at in range(len(case.charges))] + ["Totals, old"]
    differences = {
        (step_name(case, index), label): (new, old)
        for index, (spread, given) in enumerate(zip(case.spreads, really_given(case.invoice), strict=True))
        for label, new, old in zip(labels, [*spread.shares, spread.amount], given, strict=True)
        if new != old
    }
    differing = {step for step, _ in differences}

    on_invoice = {}
    for at, part in enumerate(parts):
        for (label, _, _), *moves, _ in read_trails(part):
            for step, change, reason in moves:
                if not step.startswith("Discount"):
                    continue

                assert step in differing, (label, step, reason)
                quoted = re.fullmatch(r".*: (\S+) .*, not (\S+)", reason)
                if quoted or label.startswith("Line"):
                    assert quoted, (label, step, reason)
                    assert tuple(map(cents, quoted.groups())) == differences.get((step, label)), (label, step, reason)
                if at == 0 and change[0]:
                    on_invoice[step, label] = change[0]
    assert on_invoice == {place: new - old for place, (new, old) in differences.items()}


def check_document(text, case, at, staged, allowed_steps):
    rows, old = case.documents[at], staged[at]["old"]
    tables = [heading(case, at), rows_table(case, rows), rates_table(case, rows)]
    if at == 0 and case.spreads:
        tables.insert(2, discounts_table(case))
    if case.invoice.get("cash_rounding"):
        tables.append(cash_table(case, at))
    sections = text.strip().split("\n\n")
    assert [read_cells(section) for section in sections[: len(tables)]] == tables
    blocks = read_trails(text)
    assert blocks == trails(case, at, staged[at])
    assert "\n".join(sections[len(tables) + 1 :]).splitlines() == old_gaps(old)

    # The rest doesn't rely on the model's stages and reasons, which share their idea with the program's.
    check_reasons(blocks, at == 0)
    table = sections[1].splitlines()[1:]
    printed = [[cents(cell) for cell in row.split()[-4:]] for row in table]
    explained = []
    for (label, start, _), *moves, (_, end, _) in blocks:
        steps = [step for step, _, _ in moves]
        assert add_up([start, *(change for _, change, _ in moves)]) == end
        assert len(set(steps)) == len(steps) and set(steps) <= allowed_steps
        seen.update("by rate" if step == "Tax by rate" else step.split()[0] for step in steps)
        seen["discounts that cancel out"] += start == end and all(step.startswith("Discount") for step in steps)
        if start != end:
            explained.append((label, start, end))

    names = [row.split()[0] for row in table]
    labels = [f"Line {name}, old" for name in names[:-1]] + ["Totals, old"]
    assert explained == [row for row in zip(labels, old, printed, strict=True) if row[1] != row[2]]
    return printed[-1]


def check_credited_before(notes):
    """Looks up whatever a reason says was credited before, in the rows that were printed."""
    by_line, by_group = Counter(), Counter()
    for text in notes:
        # A line that's listed twice has a figure for each of its rows.
        credited, on_earlier_notes = set(), by_group.copy()
        for line, *_, rate, _, net, tax, total in read_cells(text.split("\n\n")[1])[1:-1]:
            label = f"Line {line}, old"
            for step, figure in [("Part returned", total if "incl." in rate else net), ("Tax", tax)]:
                credited.add((label, step, by_line[line, step]))
                by_line[line, step] += cents(figure)
            credited.add((label, "Tax by rate", on_earlier_notes[rate]))
            by_group[rate] += cents(tax)

        for (label, _, _), *moves, _ in read_trails(text):
            for step, _, reason in moves:
                if found := re.search(r"less (\S+) credited before", reason):
                    assert (label, step, cents(found[1])) in credited, (label, step, reason)


def printed_groups(text):
    """Adds up a printed document's rows by what's in their Rate column, such as "incl. 20%"."""
    groups = {}
    for *_, rate, discount, net, tax, total in read_cells(text.split("\n\n")[1])[1:-1]:
        figures = [cents(cell) for cell in (discount, net, tax, total)]
        assert min(figures) >= 0
        groups[rate] = add_up([groups.get(rate, [0] * 4), figures])
    return groups


def check_groups(parts):
    """Multiplies each group's printed amount by its rate, as a customer would, with no help from the model."""

    def is_rounded_once(rate, net, tax, total):
        percent = 0 if "exempt" in rate else Fraction(rate.split()[-1].rstrip("%"))
        return tax == nearest(total * percent / (100 + percent) if "incl." in rate else net * percent / Fraction(100))

    charged, *notes = map(printed_groups, parts)
    credited = {rate: [0] * 4 for rate in charged}
    for note in notes:
        for rate, figures in note.items():
            credited[rate] = add_up([credited[rate], figures])
            assert is_rounded_once(rate, *credited[rate][1:])
    assert credited == charged


def check_till(text):
    """Counts the printed cash in and out, as a cashier would, with no help from the model."""
    amounts = []
    for table in re.findall(r"^Total +(\S+)\nRounding +(\S+)\nTo \w+ +(\S+)$", text, re.MULTILINE):
        total, change, amount = map(cents, table)
        assert amount == total + change >= 0 and amount % 5 == 0 and abs(change) < 5
        seen["cash rounded by", change] += 1
        amounts.append(amount)
    paid, *refunds = amounts
    assert sum(refunds) == paid


def check_run(cases, options):
    for at, case in enumerate(cases):
        Path(f"{at}.json").write_text(json.dumps(case.invoice))
    command = [os.environ["PROGRAM"], *options, *(f"{at}.json" for at in range(len(cases)))]
    output = subprocess.run(command, stdout=subprocess.PIPE, text=True, check=True).stdout

    for text, case in zip(re.split(r"\n(?==== Invoice)", output), cases, strict=True):
        try:
            allowed = suspects(case)
            totals = []
            parts = re.split(r"\n(?==== Credit note)", text)
            staged = stages(case)
            assert len(parts) == len(staged)
            check_discounts(parts, case)
            check_credited_before(parts[1:])
            for at, part in enumerate(parts):
                totals.append(check_document(part, case, at, staged, allowed))
                allowed |= {"Part returned", "Tax"}
            assert add_up(totals[1:]) == totals[0]
            if case.is_by_rate:
                check_groups(parts)
            if case.invoice.get("cash_rounding"):
                check_till(text)
        except AssertionError:
            print(json.dumps(case.invoice), text, sep="\n")
            raise


def check_huge_invoice():
    """Returns all of 1,000 lines in one note, at prices that come close to the limit."""
    line = {"description": "Item", "category": "standard", "unit_price": rng.randint(9 * 10**10, 10**11) / 100}
    items = [{"line": n, "quantity": 1} for n in range(1, 1001)]
    percents = rng.choices([12.5, 33.3333, 50, 75], k=rng.randint(1, 2))
    header = {"number": "HUGE", "customer": "Ann", "date": "2026-03-02", "country": "GB", "currency": "GBP"}
    Path("huge.json").write_text(json.dumps({
        **header,
        "lines": [line] * len(items),
        "discounts": [{"name": "Offer", "off": {"percent": percent}} for percent in percents],
        "credit_notes": [{"number": "CN-1", "date": "2026-03-09", "items": items}],
    }))
    output = subprocess.run([os.environ["PROGRAM"], "huge.json"], stdout=subprocess.PIPE, text=True, check=True).stdout
    for at, part in enumerate(re.split(r"\n(?==== Credit note)", output)):
        check_reasons(read_trails(part), at == 0, is_huge=True)


cases = [random_case(f"INV-{at}") for at in range(2500)]
check_run(cases, [])
assert all(seen[kind] > 100 for kind in ["Discount", "Part", "Adding", "Tax", "a change of rate"]), seen
assert seen["separate rounding"] > 20, seen
assert all(seen[kind] > 20 for kind in ["a percentage", "the totals' own rounding", "discounts that cancel out"]), seen

crowded = [random_case(f"LONG-{at}", is_crowded=True) for at in range(200)]
check_run([by_rate(case) for case in cases[:1000] + crowded], ["--tax-by-rate"])
assert seen["by rate"] > 100 and seen["a group's earlier tax"] > 100 and seen["a group's earlier 0.00"] > 20, seen

check_run([in_cash(case) for case in cases[:300]], [])
check_run([in_cash(by_rate(case)) for case in cases[300:600]], ["--tax-by-rate"])
assert all(seen["cash rounded by", change] > 20 for change in range(-4, 5)), seen

check_run([random_case(f"FREE-{at}", is_used_up=True) for at in range(200)], [])
assert seen["a share of nothing"] > 5, seen

for _ in range(20):
    check_huge_invoice()
assert seen["a penny lost in a sum"] > 2, seen
