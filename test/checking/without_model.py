"""The checks that use only what's printed and the older module's own figures.

They catch a mistake that the model shares with the program, so this file must not import the model.
"""

import re
from collections import Counter
from fractions import Fraction

from .common import BY_LINE, SEPARATELY, add_up, cents, nearest
from .older import old_figures


def check(documents, invoice, is_by_rate):
    charged, *notes = documents
    assert add_up(note.totals for note in notes) == charged.totals
    for document, old in zip(documents, old_figures(invoice), strict=True):
        check_pennies(document, old)
        check_reasons(document.trails, is_invoice=document is charged)
    check_credited_before(notes)
    if is_by_rate:
        check_groups(documents)
    if invoice.get("cash_rounding"):
        check_till(documents)


def check_pennies(document, old):
    """Each row that differs from its old figures is led from those to what's printed, and no other is."""
    for _, start, moves, end in document.trails:
        assert add_up([start, *(move.change for move in moves)]) == end
        assert len({move.step for move in moves}) == len(moves)

    printed = [(row.name, row.figures) for row in document.rows] + [("Totals", document.totals)]
    differing = [(name, start, end) for start, (name, end) in zip(old, printed, strict=True) if start != end]
    assert [(name, start, end) for name, start, _, end in document.trails if start != end] == differing


def explains_tax(reason, change, end):
    """A working for the tax accounts for a change in the tax, and for just that much in the net or the total.

    Any other penny needs the older routine's separate rounding, which may only be blamed where it shows.
    """
    _, old_net, old_tax, old_total = (figure - moved for figure, moved in zip(end, change))
    if reason.endswith(SEPARATELY):
        return old_net + old_tax != old_total
    tax = change[2]
    return tax != 0 and change in ([0, 0, tax, tax], [0, -tax, tax, 0])


def explains_rate(reason, change, end):
    """The step moves a cent of tax, from the by-line figure to the line's own tax rounded down or up."""
    found = re.fullmatch(r".*; its own tax is ([\d,]+\.\d\d)\S+: (\S+) with (a|no) spare cent, not (\S+)", reason)
    rounded_down, tax, by_line = (cents(found[group]) for group in (1, 2, 4))
    moved = tax - by_line
    return (
        end[2] == tax == rounded_down + (found[3] == "a")
        and abs(moved) == 1
        and change in ([0, 0, moved, moved], [0, -moved, moved, 0])
    )


def change_in_lines(trails, step):
    moves = (move for trail in trails if trail.name.startswith("Line") for move in trail.moves)
    return add_up([[0] * 4, *(move.change for move in moves if move.step == step)])


def is_lost_in_sum(trails, move):
    """Says whether a step moves the totals' discount, and by other than it moves the lines'."""
    return move.change[0] not in (0, change_in_lines(trails, move.step)[0])


def check_reasons(trails, is_invoice, is_huge=False):
    """Reads each reason as an accountant would, against nothing but the printed figures."""
    for name, _, moves, end in trails:
        # The other steps lead to the figures that this one starts from.
        if moves[-1].step == "Tax by rate" and name.startswith("Line"):
            *moves, (_, change, reason) = moves
            assert explains_rate(reason, change, end), (name, change, reason)
            end = [figure - moved for figure, moved in zip(end, change)]

        for move in moves:
            step, change, reason = move
            working = reason.removesuffix(SEPARATELY)
            if "discount" in reason:
                # A penny belongs to the step that it's listed under, so no reason may pass the blame on.
                holds = False
            elif reason == "follows from the lines":
                holds = change == change_in_lines(trails, step)
            elif "rounded on their own" in reason:
                # Floats only lose a penny of discount in adding up a huge credit note.
                may_lose = is_huge and not is_invoice
                holds = change != change_in_lines(trails, step) and (may_lose or not is_lost_in_sum(trails, move))
            elif found := re.fullmatch(r".*: (\S+) .*, not (\S+)", reason):
                # A credit for part of a line may get only part of the difference in its share.
                part = Fraction(change[0], cents(found[1]) - cents(found[2]))
                holds = part == 1 or (0 < part < 1 and not is_invoice and name.startswith("Line"))
            elif found := re.fullmatch(rf".*? ([\d,.]+)(?:, less (\S+) (?:credited before|{BY_LINE}))?", working):
                holds = cents(found[1]) - cents(found[2] or 0) in ([end[2]] if step == "Tax" else [end[1], end[3]])
                holds = holds and (explains_tax(reason, change, end) if step == "Tax" else working == reason)
            else:
                holds = step == "Adding up"
            assert holds, (name, step, change, reason)


def check_credited_before(notes):
    """Looks up whatever a reason says was credited before, in the rows that were printed."""
    by_line, by_group = Counter(), Counter()
    for note in notes:
        # A line that's listed twice has a figure for each of its rows.
        credited, on_earlier_notes = set(), by_group.copy()
        for name, rate, (_, net, tax, total) in note.rows:
            for step, figure in [("Part returned", total if "incl." in rate else net), ("Tax", tax)]:
                credited.add((name, step, by_line[name, step]))
                by_line[name, step] += figure
            credited.add((name, "Tax by rate", on_earlier_notes[rate]))
            by_group[rate] += tax

        for name, _, moves, _ in note.trails:
            for step, _, reason in moves:
                if found := re.search(r"less (\S+) credited before", reason):
                    assert (name, step, cents(found[1])) in credited, (name, step, reason)


def printed_groups(document):
    """Adds up a document's rows by what's in their Rate column, such as "incl. 20%"."""
    groups = {}
    for _, rate, figures in document.rows:
        assert min(figures) >= 0
        groups[rate] = add_up([groups.get(rate, [0] * 4), figures])
    return groups


def check_groups(documents):
    """Multiplies each group's printed amount by its rate, as a customer would."""

    def is_rounded_once(rate, net, tax, total):
        percent = 0 if "exempt" in rate else Fraction(rate.split()[-1].rstrip("%"))
        return tax == nearest(total * percent / (100 + percent) if "incl." in rate else net * percent / Fraction(100))

    charged, *notes = map(printed_groups, documents)
    credited = {rate: [0] * 4 for rate in charged}
    for note in notes:
        for rate, figures in note.items():
            credited[rate] = add_up([credited[rate], figures])
            assert is_rounded_once(rate, *credited[rate][1:])
    assert credited == charged


def check_till(documents):
    """Counts the printed cash in and out, as a cashier would."""
    for total, rounding, amount in (document.cash for document in documents):
        assert amount == total + rounding >= 0 and amount % 5 == 0 and abs(rounding) < 5
    paid, *refunds = (document.cash.amount for document in documents)
    assert sum(refunds) == paid
