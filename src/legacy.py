"""The Python side of legacy.stet, which only converts values for the older module and back."""

import billing
from stet import UnknownRate


def tax_rate(country, category, date):
    try:
        return billing.tax_rate(country, category, date)
    except LookupError as error:
        raise UnknownRate(str(error))
