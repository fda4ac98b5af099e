#!/usr/bin/env python3
"""Settles a large wholesaler's books through the built program, $PROGRAM, and checks each figure.

Every tenth company has an agreement, and takes over the next nine, as a chain, in July. Then the
agreements are given 24 different first months, and are explained. It's all done on each group basis.
"""
import json
import os
import subprocess
from collections import Counter
from decimal import Decimal

COMPANIES, PRODUCTS, PURCHASES, GROUP_SIZE = 20_000, 5_000, 1_000_000, 10
GROUPS = COMPANIES // GROUP_SIZE
BASES = ["last_day", "while_owned"]

volumes, compared = Counter(), Counter()  # By basis, year and group.
overall = Counter()  # By group. Every product is covered in January, and every company is bought.
purchases, returns = [], []
for n in range(PURCHASES):
    company, product = n % COMPANIES, n * 7 % PRODUCTS
    year, month = 2025 + n // COMPANIES % 2, 1 + n % 11
    amount = 100 + n % 997
    returned = 60 if n % 13 == 0 else 0
    purchases.append({"id": f"P{n}", "company": f"c{company}", "product": f"p{product}",
                      "date": f"{year}-{month:02}-15", "amount": amount})
    if returned:
        returns.append({"id": f"R{n}", "purchase": f"P{n}", "date": "2027-01-04", "amount": returned})
    overall[company // GROUP_SIZE] += (amount - returned) * (1 if year == 2026 else -1)
    for basis in BASES:
        is_all_year = basis == "last_day" or company % GROUP_SIZE == 0
        if (product % 3 != 0 or month < 7) and (is_all_year or month >= 7):
            volumes[basis, year, company // GROUP_SIZE] += amount - returned
        if product % 3 != 0 and is_all_year:
            compared[basis, year, company // GROUP_SIZE] += amount - returned

books = {
    "categories": ["tools", "clearance"],
    "products": [{"id": f"p{n}", "category": "tools"} for n in range(PRODUCTS)],
    "reclassifications": [{"product": f"p{n}", "category": "clearance", "date": "2026-07-01"}
                          for n in range(0, PRODUCTS, 3)],
    "companies": [{"id": f"c{n}"} for n in range(COMPANIES)],
    "ownership_changes": [{"company": f"c{n}", "owner": f"c{n - 1}", "date": "2026-07-01"}
                          for n in range(COMPANIES) if n % GROUP_SIZE != 0],
    "purchases": purchases,
    "returns": returns,
    "agreements": [{"id": f"A{n}", "customers": [f"c{n * GROUP_SIZE}"], "first_month": "2026-01",
                    "categories": ["tools"], "tiers": [{"from": 0, "rate": 2}],
                    "advances": [{"quarter": 4, "amount": 2500}]} for n in range(GROUPS)],
}


def save_books():
    with open("books.json", "w") as file:
        file.write(json.dumps(books))


def run(*options):
    """Returns the statements, and the processor time that they took."""
    before = os.times().children_user
    output = subprocess.check_output([os.environ["PROGRAM"], "--json", *options, "books.json"])
    return json.loads(output, parse_float=Decimal), os.times().children_user - before


def amounts(figures):
    return [figures["volume"], *figures["like_for_like"].values(), figures["overall_change"]]


def check_statements(basis):
    """Returns the processor time that they took."""
    for agreement in books["agreements"]:
        agreement |= {"group_basis": basis, "first_month": "2026-01"}
    save_books()
    statements, seconds = run()
    assert len(statements) == GROUPS
    for n, statement in enumerate(statements):
        assert statement["volume"] == volumes[basis, 2026, n], statement
        assert statement["last_year_volume"] == volumes[basis, 2025, n], statement
        assert statement["like_for_like"] == {"volume": compared[basis, 2026, n],
                                              "last_year_volume": compared[basis, 2025, n]}, statement
        assert statement["overall_change"] == overall[n], statement
        assert statement["settlement"] == volumes[basis, 2026, n] * Decimal("0.02") - 2500, statement
    return seconds


def check_explanations(basis):
    for n, agreement in enumerate(books["agreements"]):
        agreement |= {"group_basis": basis, "first_month": f"{2025 + n // 12 % 2}-{1 + n % 12:02}"}
    save_books()
    statements, plain_seconds = run()
    explained, seconds = run("--explain")
    assert seconds < 8 * plain_seconds, f"explained in {seconds:.1f} s, settled in {plain_seconds:.1f} s"
    for each, statement in zip(explained, statements, strict=True):
        steps = each.pop("explanation")
        assert each == statement, each
        assert sum(step["effect"] for step in steps) == statement["settlement"], steps
        assert amounts(steps[3]["figures"]) == amounts(statement), steps
        for before, after in zip(steps, steps[1:]):
            parts = [before["figures"]] + [cause["change"] for cause in after["causes"]]
            assert list(map(sum, zip(*map(amounts, parts)))) == amounts(after["figures"]), after


plain, dated = map(check_statements, BASES)
assert dated < 4 * plain, f"settled while owned in {dated:.1f} s, on the last day in {plain:.1f} s"
for basis in BASES:
    check_explanations(basis)
