#!/usr/bin/env python3
"""Checks that the built program, $PROGRAM, takes about as long on books of one size, whatever their
shape. Each run is held against one on plain books, so the machine's speed doesn't matter."""
import json
import math
import os
import random
import resource
import subprocess
from collections import Counter

PURCHASES, STORES = 200_000, 50_000


def run(books, seconds=60):
    """Returns how the run ended, and the processor time that it took. It's killed at `seconds`."""
    with open("books.json", "w") as file:
        file.write(json.dumps(books))

    before = os.times()
    ended = subprocess.run(
        [os.environ["PROGRAM"], "--json", "books.json"], capture_output=True, text=True,
        preexec_fn=lambda: resource.setrlimit(resource.RLIMIT_CPU, (seconds, seconds)))
    after = os.times()
    return ended, (after.children_user + after.children_system
                   - before.children_user - before.children_system)


def run_as_fast_as(plain_books, books, shape):
    plain, seconds = run(plain_books)
    assert plain.returncode == 0, plain.stderr
    limit = math.ceil(10 * seconds) + 1
    ended, _ = run(books, limit)
    assert ended.returncode >= 0, f"{shape}: stopped at {limit} s, and plain books took {seconds:.1f} s"
    return ended


def agreement(id, customers, categories):
    return {"id": id, "customers": customers, "first_month": "2026-01", "categories": categories,
            "advances": []}


def check_sharing_out(customers, members, categories):
    """Each customer is a group of `members`, and has an agreement for each category. So however the
    purchases are shared out, each counts just once, as it would under one agreement for them all."""
    draw = random.Random(1).randrange
    # Product n starts in category n, and moves to the next in July.
    moved = [(n + 1) % categories for n in range(categories)]
    purchases, volumes = [], Counter()
    for n in range(PURCHASES):
        customer, product = draw(customers), draw(categories)
        year, month = 2025 + draw(2), 1 + draw(12)
        purchases.append({"id": f"P{n}", "company": f"c{customer}-{draw(members)}",
                          "product": f"p{product}", "date": f"{year}-{month:02}-15", "amount": 1})
        volumes[f"A{customer}-{product if month < 7 else moved[product]}", year] += 1

    books = {
        "categories": [f"k{n}" for n in range(categories)],
        "products": [{"id": f"p{n}", "category": f"k{n}"} for n in range(categories)],
        "reclassifications": [{"product": f"p{n}", "category": f"k{moved[n]}", "date": "2026-07-01"}
                              for n in range(categories)],
        "companies": [{"id": f"c{n}-{member}", "owner": f"c{n}-0" if member > 0 else None}
                      for n in range(customers) for member in range(members)],
        "purchases": purchases,
        "agreements": [agreement(f"A{n}-{category}", [f"c{n}-0"], [f"k{category}"])
                       for n in range(customers) for category in range(categories)],
    }
    heads = [f"c{n}-0" for n in range(customers)]
    plain_books = books | {"agreements": [agreement("all", heads, None)]}
    shape = f"{customers} customers of {members} companies, in {categories} categories"
    statements = json.loads(run_as_fast_as(plain_books, books, shape).stdout)
    assert len(statements) == customers * categories
    for each in statements:
        assert each["volume"] == volumes[each["agreement"], 2026], each
        assert each["last_year_volume"] == volumes[each["agreement"], 2025], each


def check_circle():
    stores = [{"id": f"store{n}", "owner": "office"} for n in range(STORES)]
    books = {"categories": [], "products": [], "purchases": [], "agreements": []}
    ended = run_as_fast_as(books | {"companies": stores + [{"id": "office"}]},
                           books | {"companies": stores + [{"id": "office", "owner": "office"}]},
                           "a head office that owns itself")
    assert ended.returncode == 1 and 'company "office" would own itself' in ended.stderr, ended


check_circle()
for customers, categories in [(1000, 1), (100, 10), (30, 30), (10, 100), (1, 1000)]:
    for members in [1, 50]:
        check_sharing_out(customers, members, categories)
