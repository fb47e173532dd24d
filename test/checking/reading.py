"""Reads what the program printed into values. It knows the layout, and nothing about what's right."""

import re
from collections import namedtuple

from .common import Move, Trail, cents

# `tables` has the cells of each section ahead of the account, starting with the heading. `rows`, `totals`
# and `cash` are read from those. `trails` is the account, and `gaps` the sentences under it.
Document = namedtuple("Document", "tables rows totals cash trails gaps")
Row = namedtuple("Row", "name rate figures")
Cash = namedtuple("Cash", "total rounding amount")


def read_cells(section):
    return [re.split(r"  +", row.strip()) for row in section.splitlines()]


def read_trails(table):
    if table == "Every figure is the same as the old one.":
        return []

    titles, *rows = table.splitlines()
    ends = [titles.index(name) + len(name) for name in ["Discount", "Net", "Tax", "Total"]]
    blocks = []
    for row in rows:
        label = re.match(r" *(.*?)  ", row)
        starts = [label.end(), *ends]
        if label[1].endswith(", old"):
            blocks.append([])
        amounts = [cents(row[a:b].strip() or 0) for a, b in zip(starts, ends)]
        blocks[-1].append((label[1], amounts, row[ends[-1] :].strip()))

    trails = []
    for (first, start, after_start), *moves, (last, end, after_end) in blocks:
        name = first.removesuffix(", old")
        assert last == f"{name}, corrected" and after_start == after_end == ""
        trails.append(Trail(name, start, [Move(*move) for move in moves], end))
    return trails


def read_document(text):
    body, account = re.split(r"\n\n(?=Where the pennies|Every figure)", text.strip())
    tables = [read_cells(section) for section in body.split("\n\n")]
    _, *lines, totals = tables[1]
    has_cash = tables[-1][0][0] == "Total"
    table, _, gaps = account.partition("\n\n")
    return Document(
        tables=tables,
        rows=[Row(f"Line {cells[0]}", cells[-5], [cents(cell) for cell in cells[-4:]]) for cells in lines],
        totals=[cents(cell) for cell in totals[-4:]],
        cash=Cash(*(cents(amount) for _, amount in tables[-1])) if has_cash else None,
        trails=read_trails(table),
        gaps=gaps.splitlines(),
    )


def read_documents(text):
    """Returns one file's invoice, and then its credit notes."""
    return [read_document(part) for part in re.split(r"\n(?==== Credit note)", text)]


def split_files(output):
    return re.split(r"\n(?==== Invoice)", output)
