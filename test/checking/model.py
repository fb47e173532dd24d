"""Works out all that should be printed for an invoice, plainly and in exact fractions. It reads no output."""

from collections import namedtuple
from fractions import Fraction
from itertools import pairwise
from math import floor

import billing

from .common import BY_LINE, SEPARATELY, Move, Trail, add_up, cents, nearest
from .older import in_cents, old_figures, old_invoice

# Percentages, by their first day. They're written out again so that a slip in billing.py shows.
RATES = {
    "CH": {
        "standard": {"2018-01-01": "7.7", "2024-01-01": "8.1"},
        "reduced": {"2018-01-01": "2.5", "2024-01-01": "2.6"},
        "lodging": {"2018-01-01": "3.7", "2024-01-01": "3.8"},
    },
    "DE": {
        "standard": {"2007-01-01": "19", "2020-07-01": "16", "2021-01-01": "19"},
        "reduced": {"2007-01-01": "7", "2020-07-01": "5", "2021-01-01": "7"},
    },
    "FR": {
        "standard": {"2014-01-01": "20"},
        "intermediate": {"2014-01-01": "10"},
        "reduced": {"2014-01-01": "5.5"},
    },
    "GB": {
        "standard": {"2010-01-01": "17.5", "2011-01-04": "20"},
        "reduced": {"2010-01-01": "5"},
        "zero": {"2010-01-01": "0"},
    },
}

Charge = namedtuple("Charge", "description unit_price quantity percent includes_tax amount")
Spread = namedtuple("Spread", "percent amount weights shares old_amount old_shares")
Row = namedtuple("Row", "index units earlier figures")

# `spreads` goes by each discount's step. Both lists of documents have the invoice's rows first.
Case = namedtuple("Case", "invoice spreads charges by_line documents is_by_rate")


# ---- The corrected figures ----


def share_out(amount, weights):
    """Hands out the spare cents one by one, each to the line that's furthest below its share."""
    exact = [Fraction(amount * weight, sum(weights)) if amount else 0 for weight in weights]
    shares = [floor(share) for share in exact]
    while sum(shares) < amount:
        shares[max(range(len(shares)), key=lambda at: exact[at] - shares[at])] += 1
    return shares


def weights_of(left, excludes):
    return [0 if n in excludes else amount for n, amount in enumerate(left, 1)]


def spread_discounts(lines, discounts):
    """Returns how each discount is spread, and what's then left of each line."""
    spreads = {}
    left = old_left = [cents(line["unit_price"]) * line["quantity"] for line in lines]
    for number, discount in enumerate(discounts, 1):
        off, excludes = discount["off"], discount["excludes"]
        percent, weights = off.get("percent"), weights_of(left, excludes)
        amount = cents(off["amount"]) if percent is None else nearest(sum(weights) * Fraction(str(percent)) / 100)
        shares = share_out(amount, weights)
        left = [before - share for before, share in zip(left, shares)]

        old_amount, old_shares = billing.spread({**off, "excludes": excludes}, [each / 100 for each in old_left])
        old_shares = [cents(each) for each in old_shares]
        old_left = [before - share for before, share in zip(old_left, old_shares)]

        step = f"Discount {number}, {discount['name']}"
        spreads[step] = Spread(percent, amount, weights, shares, cents(old_amount), old_shares)
    return spreads, left


def room_for_discount(lines, earlier, excludes):
    _, left = spread_discounts(lines, earlier)
    return sum(weights_of(left, excludes))


def percent_on(day, country, category):
    """Returns None for a line that's exempt."""
    if category == "exempt":
        return None
    history = RATES[country][category]
    return history[max(start for start in history if start <= day)]


def exact_tax(charge, amount):
    rate = Fraction(charge.percent or 0) / 100
    return amount * rate / (1 + rate if charge.includes_tax else 1)


def exact_part(charge, units):
    return Fraction(charge.amount * units, charge.quantity)


def figures(charge, units):
    amount = nearest(exact_part(charge, units))
    tax = nearest(exact_tax(charge, amount))
    net = amount - tax if charge.includes_tax else amount
    return [charge.unit_price * units - amount, net, tax, net + tax]


def credit_rows(charges, notes):
    documents, returned = [], [0] * len(charges)
    for note in notes:
        documents.append([])
        for item in note["items"]:
            at, units = item["line"] - 1, item["quantity"]
            before, after = (figures(charges[at], returned[at] + more) for more in (0, units))
            documents[-1].append(Row(at, units, returned[at], [a - b for a, b in zip(after, before)]))
            returned[at] += units
    return documents


def group_of(charge):
    return charge.percent, charge.includes_tax


def price_on(charge, row):
    """Returns the row's price after discounts."""
    return charge.unit_price * row.units - row.figures[0]


def in_group(charge, charges, rows):
    return [row for row in rows if group_of(charges[row.index]) == group_of(charge)]


def group_price(charge, charges, rows):
    return sum(price_on(charges[row.index], row) for row in in_group(charge, charges, rows))


def group_tax(charge, charges, rows):
    return sum(row.figures[2] for row in in_group(charge, charges, rows))


def round_by_rate(charges, rows, earlier):
    """Returns the rows with tax rounded by rate. `earlier` has the rows of the credit notes before them."""
    own = [charges[row.index] for row in rows]
    exact = [exact_tax(charge, price_on(charge, row)) for charge, row in zip(own, rows)]
    taxes = [floor(tax) for tax in exact]
    for charge in own:
        so_far = nearest(exact_tax(charge, group_price(charge, charges, earlier + rows)))
        members = [at for at, other in enumerate(own) if group_of(other) == group_of(charge)]
        while sum(taxes[at] for at in members) < so_far - group_tax(charge, charges, earlier):
            taxes[max(members, key=lambda at: exact[at] - taxes[at])] += 1

    rounded = []
    for charge, row, tax in zip(own, rows, taxes):
        net = price_on(charge, row) - (tax if charge.includes_tax else 0)
        rounded.append(row._replace(figures=[row.figures[0], net, tax, net + tax]))
    return rounded


def price(invoice, is_by_rate):
    spreads, left = spread_discounts(invoice["lines"], invoice["discounts"])
    charges = [
        Charge(
            line["description"],
            cents(line["unit_price"]),
            line["quantity"],
            percent_on(invoice["date"], invoice["country"], line["category"]),
            line["includes_tax"],
            amount,
        )
        for line, amount in zip(invoice["lines"], left)
    ]
    charged = [Row(at, charge.quantity, 0, figures(charge, charge.quantity)) for at, charge in enumerate(charges)]
    notes = credit_rows(charges, invoice["credit_notes"])
    by_line = documents = [charged, *notes]
    if is_by_rate:
        credited = []
        for rows in notes:
            credited.append(round_by_rate(charges, rows, sum(credited, [])))
        documents = [round_by_rate(charges, charged, []), *credited]
    return Case(invoice, spreads, charges, by_line, documents, is_by_rate)


# ---- The documents' tables ----


def written(amount):
    return f"{'-' if amount < 0 else ''}{abs(amount) // 100:,}.{abs(amount) % 100:02}"


def rate_name(charge):
    return "exempt" if charge.percent is None else f"{charge.percent}%"


def heading(case, at):
    """`at` is 0 for the invoice, and counts its credit notes from 1."""
    invoice, ending = case.invoice, ", tax rounded by rate" if case.is_by_rate else ""
    if at == 0:
        return [[f"=== Invoice {invoice['number']} ==="], [f"Ann, {invoice['date']}, in EUR{ending}"]]
    note = invoice["credit_notes"][at - 1]
    details = f"Ann, {note['date']}, in EUR, against invoice {invoice['number']}{ending}"
    return [[f"=== Credit note {note['number']} ==="], [details]]


def rows_table(case, rows):
    table = [["Line", "Item", "Qty", "Price", "Rate", "Discount", "Net", "Tax", "Total"]]
    for row in rows:
        charge = case.charges[row.index]
        rate = ("incl. " if charge.includes_tax and charge.percent is not None else "") + rate_name(charge)
        item = [str(row.index + 1), charge.description, str(row.units), written(charge.unit_price), rate]
        table.append([*item, *map(written, row.figures)])
    return [*table, ["Totals", *map(written, add_up(row.figures for row in rows))]]


def discounts_table(case):
    table = [["Discount", "On", "Off"]]
    for number, (discount, spread) in enumerate(zip(case.invoice["discounts"], case.spreads.values()), 1):
        terms = f"{number}. {discount['name']}"
        if "percent" in discount["off"]:
            terms += f", {discount['off']['percent']}%"
        if excludes := sorted(discount["excludes"]):
            terms += f", not on {'lines' if excludes[1:] else 'line'} {', '.join(map(str, excludes))}"
        table.append([terms, written(sum(spread.weights)), written(spread.amount)])
    return table


def rates_table(case, rows):
    table = [["Rate", "Net", "Tax"]]
    rates = [rate_name(case.charges[row.index]) for row in rows]
    for rate in dict.fromkeys(rates):
        _, net, tax, _ = add_up(row.figures for row, own in zip(rows, rates) if own == rate)
        table.append([rate, written(net), written(tax)])
    return table


def nearest_coin(amount):
    return next(near for near in range(amount - 2, amount + 3) if near % 5 == 0)


def cash_table(case, at):
    """Each refund brings the refunds so far to the nearest 0.05 of the credit notes so far."""
    totals = [sum(row.figures[3] for row in rows) for rows in case.documents[: at + 1]]
    amounts = [nearest_coin(totals[0])]
    for count in range(1, at + 1):
        amounts.append(nearest_coin(sum(totals[1 : count + 1])) - sum(amounts[1:]))
    change = amounts[at] - totals[at]
    return [
        ["Total", written(totals[at])],
        ["Rounding", ("+" if change > 0 else "") + written(change)],
        ["To refund" if at else "To pay", written(amounts[at])],
    ]


def tables(case, at):
    rows = case.documents[at]
    sections = [heading(case, at), rows_table(case, rows), rates_table(case, rows)]
    if at == 0 and case.spreads:
        sections.insert(2, discounts_table(case))
    if case.invoice.get("cash_rounding"):
        sections.append(cash_table(case, at))
    return sections


# ---- The accounts ----


def stages(case):
    """Returns each document's figures by the last step that's done the new way, starting from "old".

    The figures are those of the rows, and then the totals.
    """
    old = old_invoice(case.invoice)
    staged = [{"old": rows} for rows in old_figures(case.invoice)]

    spreads = list(case.spreads.values())
    for index, step in enumerate(case.spreads):
        mixed = [(each.amount, each.shares) for each in spreads[: index + 1]]
        mixed += [(each.old_amount, each.old_shares) for each in spreads[index + 1 :]]
        given = billing.add_up(amount / 100 for amount, _ in mixed)
        taken = add_up(shares for _, shares in mixed)
        left = [(charge.unit_price * charge.quantity - off) / 100 for charge, off in zip(case.charges, taken)]
        for by_step, rows in zip(staged, billing.documents(old, left, given), strict=True):
            by_step[step] = in_cents(rows)

    for by_step, rows, items in zip(staged[1:], case.by_line[1:], old["credit_notes"], strict=True):
        parts = [(case.charges[row.index].unit_price * row.units - row.figures[0]) / 100 for row in rows]
        by_step["Part returned"] = in_cents(billing.figures(old, items, parts))

    for by_step, by_line, corrected in zip(staged, case.by_line, case.documents, strict=True):
        *so_far, _ = list(by_step.values())[-1]
        by_step["Adding up"] = [*so_far, add_up(so_far)]
        for step, rows in [("Tax", by_line), ("Tax by rate", corrected)]:
            by_step[step] = [*(row.figures for row in rows), add_up(row.figures for row in rows)]
    return staged


def exactly(amount):
    """Writes cents as money with up to four places, and with dots if there are more."""
    more = amount % 1 * 100
    digits = f"{floor(more):02}"
    return written(floor(amount)) + (digits + "..." if more % 1 else digits.rstrip("0"))


def fraction_working(amount):
    return exactly(amount) + (f": {written(nearest(amount))}" if amount % 1 else "")


def share_reason(spread, index):
    share, old_share, base = spread.shares[index], spread.old_shares[index], sum(spread.weights)
    exact = Fraction(spread.amount * spread.weights[index], base) if base else 0
    outcome = f"{written(share)} with {'a' if share > exact else 'no'} spare cent, not {written(old_share)}"
    return f"its share of {written(spread.amount)} is {exactly(exact)}: {outcome}"


def tax_working(charge, amount):
    relation = "included in" if charge.includes_tax else "of"
    return f"{charge.percent}% {relation} {written(amount)} is {fraction_working(exact_tax(charge, amount))}"


def rate_reason(case, document, at):
    """`document` is 0 for the invoice, and counts its credit notes from 1. `at` is the row's index."""
    rows, earlier = case.documents[document], sum(case.documents[1:document], [])
    charge, tax = case.charges[rows[at].index], rows[at].figures[2]
    working = tax_working(charge, group_price(charge, case.charges, earlier + rows))
    if in_group(charge, case.charges, earlier):
        credited = group_tax(charge, case.charges, earlier)
        working += f", less {written(credited)} credited before"

    exact = exact_tax(charge, price_on(charge, rows[at]))
    outcome = f"{written(tax)} with {'a' if tax > exact else 'no'} spare cent"
    return f"{working}; its own tax is {exactly(exact)}: {outcome}, not {written(case.by_line[document][at].figures[2])}"


def row_reason(case, row, step, change):
    if step in case.spreads:
        return share_reason(case.spreads[step], row.index)

    charge, units = case.charges[row.index], row.earlier + row.units
    if step == "Part returned":
        working = f"{units}/{charge.quantity} of {written(charge.amount)} is {fraction_working(exact_part(charge, units))}"
        credited = nearest(exact_part(charge, row.earlier))
    else:
        working = tax_working(charge, nearest(exact_part(charge, units)))
        _, _, credited, _ = figures(charge, row.earlier)
    if row.earlier and step == "Tax" and case.is_by_rate:
        working += f", less {written(credited)} {BY_LINE}"
    elif row.earlier:
        working += f", less {written(credited)} credited before"

    _, net, tax, total = change
    if step == "Tax" and net + tax != total:
        return working + SEPARATELY
    return working


def totals_reason(case, step, moved):
    *lines, totals = moved
    if step == "Adding up":
        return "the totals are the sum of the rounded lines"
    spread = case.spreads.get(step)
    if spread and (percent := spread.percent) and 0 != totals[0] == spread.amount - spread.old_amount:
        base = sum(spread.weights)
        outcome = f"{written(spread.amount)} off, not {written(spread.old_amount)}"
        return f"{percent}% of {written(base)} is {exactly(base * Fraction(str(percent)) / 100)}: {outcome}"
    if totals == add_up(lines):
        return "follows from the lines"
    return "it shifts the old totals, which are rounded on their own"


def changes(by_step):
    """Returns how far each step moves each row, and then the totals."""
    return {
        step: [[a - b for a, b in zip(new, old)] for new, old in zip(after, before)]
        for (_, before), (step, after) in pairwise(by_step.items())
    }


def trails(case, document, by_step):
    """Returns the account's trails: one for each row that any step moves, and one for the totals."""
    account = []
    for at, row in enumerate([*case.documents[document], None]):
        moves = []
        for step, moved in changes(by_step).items():
            if any(moved[at]):
                if step == "Tax by rate":
                    reason = rate_reason(case, document, at) if row else "follows from the lines"
                elif row:
                    reason = row_reason(case, row, step, moved[at])
                else:
                    reason = totals_reason(case, step, moved)
                moves.append(Move(step, moved[at], reason))
        if moves:
            name = f"Line {row.index + 1}" if row else "Totals"
            account.append(Trail(name, by_step["old"][at], moves, by_step["Tax by rate"][at]))
    return account


def old_gaps(old):
    *rows, totals = old
    return [
        f"The old lines' {name} came to {written(added)}, not {written(total)}."
        for name, added, total in zip(["discounts", "net amounts", "taxes", "totals"], add_up(rows), totals)
        if added != total
    ]
