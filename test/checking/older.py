"""Asks the older module for its figures directly, and not through the program."""

from datetime import date
from unittest.mock import patch

import billing

from .common import cents


def old_invoice(invoice):
    return {
        **invoice,
        "date": date.fromisoformat(invoice["date"]),
        "discounts": [{**each["off"], "excludes": each["excludes"]} for each in invoice["discounts"]],
        "credit_notes": [
            [(item["line"], item["quantity"]) for item in note["items"]] for note in invoice["credit_notes"]
        ],
    }


def in_cents(rows):
    return [[cents(figure) for figure in row] for row in rows]


def old_figures(invoice):
    """Returns each document's figures: those of its rows, and then its totals."""
    return [in_cents(rows) for rows in billing.price(old_invoice(invoice))]


def really_given(invoice):
    """Watches the older module price the invoice by itself, and returns each discount's shares and then its amount."""
    given, spread = [], billing.spread

    def watched(*arguments):
        off, shares = spread(*arguments)
        given.append([cents(each) for each in (*shares, off)])
        return off, shares

    with patch.object(billing, "spread", watched):
        billing.price(old_invoice(invoice))
    return given
