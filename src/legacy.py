"""The Python side of legacy.stet, which converts values for the older module and back."""

from decimal import Decimal

import billing
from stet import Figures, Off, OldBooks, OldSpread, Priced, UnknownRate

# Cents have to fit in 64 bits, with room to add and subtract them.
MAX_FIGURES = 1e16


def to_floats(amounts):
    return [float(amount) for amount in amounts]


def to_discount(discount):
    match discount.off:
        case Off.percent(percent):
            return {"percent": float(percent), "excludes": discount.excludes}
        case Off.amount(amount):
            return {"amount": float(amount), "excludes": discount.excludes}


def to_invoice(invoice):
    return {
        "country": invoice.country,
        "date": invoice.date,
        "lines": [
            {
                "category": line.category,
                "quantity": line.quantity,
                "unit_price": float(line.unit_price),
                "includes_tax": line.includes_tax,
            }
            for line in invoice.lines
        ],
        "discounts": [to_discount(discount) for discount in invoice.discounts],
        "credit_notes": [[(item.line, item.quantity) for item in note.items] for note in invoice.credit_notes],
    }


def to_money(figures):
    """Takes the figures as the older module would print them."""
    if not sum(map(abs, figures)) <= MAX_FIGURES:
        raise OverflowError("its figures are too large to compare")
    return [Decimal(f"{figure:.2f}") for figure in figures]


def to_priced(rows):
    money = to_money([figure for row in rows for figure in row])
    *lines, totals = [Figures(*money[at : at + 4]) for at in range(0, len(money), 4)]
    return Priced(lines, totals)


def to_books(documents):
    invoice, *credit_notes = map(to_priced, documents)
    return OldBooks(invoice, credit_notes)


def tax_rate(country, category, date):
    try:
        return billing.tax_rate(country, category, date)
    except LookupError as error:
        raise UnknownRate(str(error))


def take_off(amounts, shares):
    for at, share in shares.items():
        amounts[at] = round(amounts[at] - share, 2)


class OldInvoice:
    def __init__(self, invoice):
        self.invoice = to_invoice(invoice)

        # Each discount's size, and its shares by the line's index. Lines that get nothing are left
        # out, since going through them all is slow where each line has its own discount.
        self.spreads = []
        amounts = [round(line["quantity"] * line["unit_price"], 2) for line in self.invoice["lines"]]
        for discount in self.invoice["discounts"]:
            off, shares = billing.spread(discount, amounts)
            shares = {at: share for at, share in enumerate(shares) if share}
            take_off(amounts, shares)
            self.spreads.append((off, shares))

    @staticmethod
    def new(invoice):
        return OldInvoice(invoice)

    def price(self):
        return to_books(billing.price(self.invoice))

    def spread(self, index):
        off, shares = self.spreads[index]
        amount, *shares = to_money([off, *(shares.get(at, 0.0) for at in range(len(self.invoice["lines"])))])
        return OldSpread(amount, shares)

    def price_after(self, given, left):
        amounts, total = to_floats(left), billing.add_up(to_floats(given))
        for off, shares in self.spreads[len(given) :]:
            take_off(amounts, shares)
            total += off
        return to_books(billing.documents(self.invoice, amounts, total))

    def price_credits(self, amounts):
        notes = zip(self.invoice["credit_notes"], amounts, strict=True)
        return [to_priced(billing.figures(self.invoice, items, to_floats(parts))) for items, parts in notes]
