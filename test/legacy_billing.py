#!/usr/bin/env python3
"""Pins what the older module does, faults included, since every difference is measured from it."""

import sys
import unittest
from datetime import date
from pathlib import Path

sys.dont_write_bytecode = True
sys.path.insert(0, str(Path(__file__).resolve().parent.parent / "legacy"))
import billing


def line(unit_price, quantity=1, category="zero", includes_tax=False):
    return dict(unit_price=unit_price, quantity=quantity, category=category, includes_tax=includes_tax)


def price(lines, discounts=(), credit_notes=()):
    return billing.price(
        dict(country="GB", date=date(2026, 3, 2), lines=lines, discounts=discounts, credit_notes=credit_notes)
    )


class Lookup(unittest.TestCase):
    def test_a_rate_applies_from_its_first_day(self):
        days = [date(2020, 6, 30), date(2020, 7, 1), date(2020, 12, 31), date(2021, 1, 1)]
        self.assertEqual([billing.tax_rate("DE", "standard", day) for day in days], [0.19, 0.16, 0.16, 0.19])

    def test_exempt_is_not_a_rate_of_zero(self):
        self.assertIsNone(billing.tax_rate("GB", "exempt", date(2026, 3, 2)))
        self.assertEqual(billing.tax_rate("GB", "zero", date(2026, 3, 2)), 0.0)

    def test_a_missing_rate_is_an_error(self):
        for country, category, year in [("XX", "exempt", 2026), ("DE", "zero", 2026), ("GB", "zero", 1999)]:
            with self.assertRaises(LookupError):
                billing.tax_rate(country, category, date(year, 1, 1))


class Faults(unittest.TestCase):
    def test_shares_of_a_discount_lose_a_penny(self):
        [rows] = price([line(10.0)] * 3, [dict(amount=10.0, excludes=set())])
        self.assertEqual(rows, [(3.33, 6.67, 0.0, 6.67)] * 3 + [(10.0, 20.0, 0.0, 20.0)])

    def test_tax_on_the_lines_is_not_the_tax_on_the_total(self):
        [rows] = price([line(0.12, category="standard")] * 3)
        self.assertEqual(rows, [(0.0, 0.12, 0.02, 0.14)] * 3 + [(0.0, 0.36, 0.07, 0.43)])

    def test_separate_credit_notes_return_more_than_was_charged(self):
        invoice, *notes = price([line(10.0, 3)], [dict(amount=10.0, excludes=set())], [[(1, 1)]] * 3)
        self.assertEqual(invoice[-1], (10.0, 20.0, 0.0, 20.0))
        self.assertEqual([note[-1] for note in notes], [(3.33, 6.67, 0.0, 6.67)] * 3)


unittest.main()
