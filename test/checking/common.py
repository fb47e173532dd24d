"""The few terms that the model shares with the checks that don't use it.

Amounts are in cents, and figures are a discount, a net amount, a tax and a total. A step always goes
by the name that it's printed with, such as "Discount 2, Voucher" or "Tax".
"""

from collections import namedtuple
from fractions import Fraction
from math import floor

HALF = Fraction(1, 2)
SEPARATELY = ", and the older routine rounds net, tax and total separately"
BY_LINE = "that would have been credited by line"

# An account has a trail for each row that moves. Its name is "Totals", or one such as "Line 2".
Trail = namedtuple("Trail", "name start moves end")
Move = namedtuple("Move", "step change reason")


def nearest(cents):
    return floor(cents + HALF)


def cents(value):
    return int(Fraction(str(value).replace(",", "")) * 100)


def add_up(rows):
    return [sum(column) for column in zip(*rows)]
