#!/usr/bin/env python3
"""Settles a large wholesaler's books through the built program, $PROGRAM, and checks each figure.

Every tenth company has an agreement, and takes over the next nine, as a chain, in July.
"""
import json
import os
import subprocess
from decimal import Decimal

COMPANIES, PRODUCTS, PURCHASES, GROUP_SIZE = 20_000, 5_000, 1_000_000, 10
GROUPS = COMPANIES // GROUP_SIZE

volumes = {2025: [0] * GROUPS, 2026: [0] * GROUPS}
compared = {2025: [0] * GROUPS, 2026: [0] * GROUPS}
purchases, returns = [], []
for n in range(PURCHASES):
    company, product = n % COMPANIES, n * 7 % PRODUCTS
    year, month = 2025 + n // COMPANIES % 2, 1 + n % 11
    amount = 100 + n % 997
    returned = 60 if n % 13 == 0 else 0
    purchases.append({"id": f"P{n}", "company": f"c{company}", "product": f"p{product}",
                      "date": f"{year}-{month:02}-15", "amount": amount})
    if returned:
        returns.append({"id": f"R{n}", "purchase": f"P{n}", "date": "2027-01-04", "amount": returned})
    if product % 3 != 0 or month < 7:
        volumes[year][company // GROUP_SIZE] += amount - returned
    if product % 3 != 0:
        compared[year][company // GROUP_SIZE] += amount - returned

books = {
    "categories": ["tools", "clearance"],
    "products": [{"id": f"p{n}", "category": "tools"} for n in range(PRODUCTS)],
    "reclassifications": [{"product": f"p{n}", "category": "clearance", "date": "2026-07-01"}
                          for n in range(0, PRODUCTS, 3)],
    "companies": [{"id": f"c{n}"} for n in range(COMPANIES)],
    "ownership_changes": [{"company": f"c{n}", "owner": f"c{n - 1}", "date": "2026-07-01"}
                          for n in range(COMPANIES) if n % GROUP_SIZE != 0],
    "purchases": purchases,
    "returns": returns,
    "agreements": [{"id": f"A{n}", "customers": [f"c{n * GROUP_SIZE}"], "first_month": "2026-01",
                    "categories": ["tools"], "tiers": [{"from": 0, "rate": 2}],
                    "advances": [{"quarter": 4, "amount": 2500}]} for n in range(GROUPS)],
}
with open("books.json", "w") as file:
    file.write(json.dumps(books))

output = subprocess.check_output([os.environ["PROGRAM"], "--json", "books.json"])
statements = json.loads(output, parse_float=Decimal)
assert len(statements) == GROUPS
for n, statement in enumerate(statements):
    assert statement["volume"] == volumes[2026][n], statement
    assert statement["last_year_volume"] == volumes[2025][n], statement
    assert statement["like_for_like"] == {"volume": compared[2026][n],
                                          "last_year_volume": compared[2025][n]}, statement
    assert statement["settlement"] == volumes[2026][n] * Decimal("0.02") - 2500, statement
