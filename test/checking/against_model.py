"""The checks that rely on the model."""

import re

from . import model
from .common import HALF, cents
from .older import really_given


def check(documents, case):
    for at, (document, by_step) in enumerate(zip(documents, model.stages(case), strict=True)):
        assert document.tables == model.tables(case, at)
        assert document.trails == model.trails(case, at, by_step)
        assert document.gaps == model.old_gaps(by_step["old"])

    # These use the model's prices, but not its stages and reasons, which share their idea with the program's.
    check_steps(documents, case)
    check_discounts(documents, case)


def suspects(case):
    """Returns the steps at which the routines disagree on the invoice itself."""
    steps = {"Adding up"}
    for step, spread in case.spreads.items():
        if (spread.old_amount, spread.old_shares) != (spread.amount, spread.shares):
            steps.add(step)

    # They can only disagree on tax of exactly half a cent.
    if any(model.exact_tax(charge, charge.amount) % 1 == HALF for charge in case.charges):
        steps.add("Tax")
    if case.is_by_rate:
        steps.add("Tax by rate")
    return steps


def check_steps(documents, case):
    """A step may only be named if it could have caused a difference."""
    on_invoice = suspects(case)
    for at, document in enumerate(documents):
        allowed = on_invoice if at == 0 else on_invoice | {"Part returned", "Tax"}
        assert {move.step for trail in document.trails for move in trail.moves} <= allowed


def check_discounts(documents, case):
    """Holds each discount's step against what was really given, as someone who has the old invoice would."""
    names = [f"Line {at + 1}" for at in range(len(case.charges))] + ["Totals"]
    differences = {
        (step, name): (new, old)
        for (step, spread), given in zip(case.spreads.items(), really_given(case.invoice), strict=True)
        for name, new, old in zip(names, [*spread.shares, spread.amount], given, strict=True)
        if new != old
    }
    differing = {step for step, _ in differences}

    on_invoice = {}
    for at, document in enumerate(documents):
        for name, _, moves, _ in document.trails:
            for step, change, reason in moves:
                if not step.startswith("Discount"):
                    continue

                assert step in differing, (name, step, reason)
                quoted = re.fullmatch(r".*: (\S+) .*, not (\S+)", reason)
                if quoted or name.startswith("Line"):
                    assert quoted, (name, step, reason)
                    assert tuple(map(cents, quoted.groups())) == differences.get((step, name)), (name, step, reason)
                if at == 0 and change[0]:
                    on_invoice[step, name] = change[0]
    assert on_invoice == {place: new - old for place, (new, old) in differences.items()}
