"""The accounts team's older billing module.

It looks up tax rates, and prices invoices and credit notes in floats. Its figures don't always add
up. Don't mend that here: they're the old figures that every difference is measured from.

An invoice is a dict:

    country, date
    lines          [{category, quantity, unit_price, includes_tax}]
    discounts      [{percent or amount, excludes: {line number}}]
    credit_notes   [[(line number, quantity)]]
"""

from datetime import date

# For each country and category, the rates and the days on which they began, oldest first.
RATES = {
    "CH": {
        "standard": [(date(2018, 1, 1), 0.077), (date(2024, 1, 1), 0.081)],
        "reduced": [(date(2018, 1, 1), 0.025), (date(2024, 1, 1), 0.026)],
        "lodging": [(date(2018, 1, 1), 0.037), (date(2024, 1, 1), 0.038)],
    },
    "DE": {
        "standard": [(date(2007, 1, 1), 0.19), (date(2020, 7, 1), 0.16), (date(2021, 1, 1), 0.19)],
        "reduced": [(date(2007, 1, 1), 0.07), (date(2020, 7, 1), 0.05), (date(2021, 1, 1), 0.07)],
    },
    "FR": {
        "standard": [(date(2014, 1, 1), 0.2)],
        "intermediate": [(date(2014, 1, 1), 0.1)],
        "reduced": [(date(2014, 1, 1), 0.055)],
    },
    "GB": {
        "standard": [(date(2010, 1, 1), 0.175), (date(2011, 1, 4), 0.2)],
        "reduced": [(date(2010, 1, 1), 0.05)],
        "zero": [(date(2010, 1, 1), 0.0)],
    },
}


def tax_rate(country, category, day):
    """Returns the rate as a fraction, or None for a line that's exempt from tax."""
    if country not in RATES:
        raise LookupError(f"there are no tax rates for the country {country}")
    if category == "exempt":
        return None
    if category not in RATES[country]:
        raise LookupError(f"{country} has no tax category {category}")

    begun = [rate for start, rate in RATES[country][category] if start <= day]
    if not begun:
        raise LookupError(f"{country} has no {category} rate for {day}")
    return begun[-1]


def add_up(amounts):
    # Not sum(), which treats floats differently from Python 3.12 on.
    total = 0.0
    for amount in amounts:
        total += amount
    return total


def spread(discount, amounts):
    """Returns the size of one discount, and each line's share of it."""
    weights = [0.0 if n in discount["excludes"] else a for n, a in enumerate(amounts, 1)]
    base = round(add_up(weights), 2)
    if base <= 0:
        return 0.0, [0.0] * len(amounts)

    if "percent" in discount:
        off = round(base * discount["percent"] / 100, 2)
    else:
        off = discount["amount"]
    return off, [round(off * weight / base, 2) for weight in weights]


def apply_discounts(discounts, amounts, given=0.0):
    """Returns what's left of each line, and the discount that has been given in all."""
    for discount in discounts:
        off, shares = spread(discount, amounts)
        amounts = [round(amount - share, 2) for amount, share in zip(amounts, shares)]
        given += off
    return amounts, given


def figures(invoice, items, amounts, discount=None):
    """Prices (line number, quantity) items, which come to these amounts after discounts.

    Returns (discount, net, tax, total) for each item, and then for the whole document.
    """
    rows = []
    subtotal = row_discounts = included_tax = added_tax = 0.0
    for (number, quantity), amount in zip(items, amounts):
        line = invoice["lines"][number - 1]
        rate = tax_rate(invoice["country"], line["category"], invoice["date"]) or 0.0
        listed = quantity * line["unit_price"]
        if line["includes_tax"]:
            net = amount / (1 + rate)
            tax = amount - net
            included_tax += tax
        else:
            net = amount
            tax = amount * rate
            added_tax += tax

        rows.append((listed - amount, net, tax, net + tax))
        subtotal += listed
        row_discounts += listed - amount

    if discount is None:
        discount = row_discounts
    due = subtotal - discount
    rows.append((discount, due - included_tax, included_tax + added_tax, due + added_tax))
    return [tuple(round(figure, 2) for figure in row) for row in rows]


def documents(invoice, amounts, discount):
    """Returns the figures of the invoice, and then those of each of its credit notes."""
    lines = invoice["lines"]
    everything = [(n, line["quantity"]) for n, line in enumerate(lines, 1)]
    priced = [figures(invoice, everything, amounts, discount)]
    for items in invoice["credit_notes"]:
        parts = [round(amounts[n - 1] * units / lines[n - 1]["quantity"], 2) for n, units in items]
        priced.append(figures(invoice, items, parts))
    return priced


def price(invoice):
    """Prices an invoice and its credit notes from start to finish."""
    amounts = [round(line["quantity"] * line["unit_price"], 2) for line in invoice["lines"]]
    return documents(invoice, *apply_discounts(invoice["discounts"], amounts))
