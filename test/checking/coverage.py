"""Names each kind of case that came up, so that a check can't pass by never being reached."""

import re

from .common import SEPARATELY
from .model import percent_on
from .without_model import is_lost_in_sum

REASONS = {
    "separate rounding": SEPARATELY,
    "a percentage": " off, not ",
    "the totals' own rounding": "rounded on their own",
    "a group's earlier tax": r"less (?!0\.00)\S+ credited before; its own tax",
    "a group's earlier 0.00": r"less 0\.00 credited before; its own tax",
}


def kinds_in_account(trails):
    for _, start, moves, end in trails:
        if start == end and all(move.step.startswith("Discount") for move in moves):
            yield "discounts that cancel out"
        for move in moves:
            yield "Discount" if move.step.startswith("Discount") else move.step
            yield from (kind for kind, pattern in REASONS.items() if re.search(pattern, move.reason))
            if "rounded on their own" in move.reason and is_lost_in_sum(trails, move):
                yield "a penny lost in a sum"


def kinds_in(documents, case):
    invoice = case.invoice
    days = invoice["date"], invoice["credit_notes"][-1]["date"]
    if len({percent_on(day, invoice["country"], "standard") for day in days}) > 1:
        yield "a change of rate"

    off_nothing = {step for step, spread in case.spreads.items() if sum(spread.weights) == 0}
    for document in documents:
        yield from kinds_in_account(document.trails)
        line_moves = (move for trail in document.trails if trail.name.startswith("Line") for move in trail.moves)
        yield from ("a share of nothing" for move in line_moves if move.step in off_nothing)
        if document.cash:
            yield f"cash rounded by {document.cash.rounding}"
