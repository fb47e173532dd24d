#!/usr/bin/env python3
"""Runs the built program on random invoices, and checks what it prints, with a model and without.

Invoices are run by line, then by rate, and then both ways with cash rounding. Then come some whose
discounts leave nothing, and last some that are too long for the model, where only the reasons are
checked. Each job has its own module in checking/.
"""

import json
import os
import subprocess
import sys
from collections import Counter
from pathlib import Path

sys.dont_write_bytecode = True
sys.path.insert(0, str(Path(__file__).resolve().parent.parent / "legacy"))
from checking import against_model, coverage, model, without_model
from checking.drawing import huge_invoice, random_invoice
from checking.reading import read_documents, split_files


def run(invoices, is_by_rate=False):
    """Returns what the program prints for each invoice."""
    names = [f"{at}.json" for at in range(len(invoices))]
    for name, invoice in zip(names, invoices):
        Path(name).write_text(json.dumps(invoice))
    command = [os.environ["PROGRAM"], *(["--tax-by-rate"] if is_by_rate else []), *names]
    return split_files(subprocess.run(command, stdout=subprocess.PIPE, text=True, check=True).stdout)


def check_run(invoices, is_by_rate=False):
    """Returns how often each kind of case came up."""
    seen = Counter()
    for invoice, text in zip(invoices, run(invoices, is_by_rate), strict=True):
        try:
            documents, case = read_documents(text), model.price(invoice, is_by_rate)
            against_model.check(documents, case)
            without_model.check(documents, invoice, is_by_rate)
        except Exception:
            print(json.dumps(invoice), text, sep="\n")
            raise
        seen.update(coverage.kinds_in(documents, case))
    return seen


def check_huge_runs(invoices):
    """Like `check_run`, checking only the reasons."""
    seen = Counter()
    for invoice in invoices:
        [text] = run([invoice])
        for at, document in enumerate(read_documents(text)):
            without_model.check_reasons(document.trails, is_invoice=at == 0, is_huge=True)
            seen.update(coverage.kinds_in_account(document.trails))
    return seen


def expect_more_than(count, kinds, seen):
    assert all(seen[kind] > count for kind in kinds), seen


def main():
    invoices = [random_invoice(f"INV-{at}") for at in range(2500)]
    seen = check_run(invoices)
    expect_more_than(100, ["Discount", "Part returned", "Adding up", "Tax", "a change of rate"], seen)
    rarer = ["separate rounding", "a percentage", "the totals' own rounding", "discounts that cancel out"]
    expect_more_than(20, rarer, seen)

    crowded = [random_invoice(f"LONG-{at}", is_crowded=True) for at in range(200)]
    seen = check_run(invoices[:1000] + crowded, is_by_rate=True)
    expect_more_than(100, ["Tax by rate", "a group's earlier tax"], seen)
    expect_more_than(20, ["a group's earlier 0.00"], seen)

    in_cash = [{**invoice, "cash_rounding": True} for invoice in invoices[:600]]
    seen = check_run(in_cash[:300]) + check_run(in_cash[300:], is_by_rate=True)
    expect_more_than(20, [f"cash rounded by {change}" for change in range(-4, 5)], seen)

    seen = check_run([random_invoice(f"FREE-{at}", is_used_up=True) for at in range(200)])
    expect_more_than(5, ["a share of nothing"], seen)

    seen = check_huge_runs([huge_invoice() for _ in range(20)])
    expect_more_than(2, ["a penny lost in a sum"], seen)


main()
