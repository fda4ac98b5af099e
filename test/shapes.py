#!/usr/bin/env python3
"""Checks that the built program, $PROGRAM, takes about as long on books of one size, whatever their
shape. Each run is held against one on plain books, so the machine's speed doesn't matter."""
import json
import math
import os
import random
import resource
import subprocess
from collections import Counter
from datetime import date, timedelta

PURCHASES, STORES, LINES = 200_000, 50_000, 100_000


def run(books, options, seconds=60):
    """Returns how the run ended, and the processor time that it took. It's killed at `seconds`."""
    with open("books.json", "w") as file:
        file.write(json.dumps(books))

    before = os.times()
    ended = subprocess.run(
        [os.environ["PROGRAM"], "--json", *options, "books.json"], capture_output=True, text=True,
        preexec_fn=lambda: resource.setrlimit(resource.RLIMIT_CPU, (seconds, seconds)))
    after = os.times()
    return ended, (after.children_user + after.children_system
                   - before.children_user - before.children_system)


def run_as_fast_as(plain_books, books, shape, options=()):
    plain, seconds = run(plain_books, options)
    assert plain.returncode == 0, plain.stderr
    limit = math.ceil(10 * seconds) + 1
    ended, _ = run(books, options, limit)
    assert ended.returncode >= 0, f"{shape}: stopped at {limit} s, and plain books took {seconds:.1f} s"
    return ended


def agreement(id, customers, categories):
    return {"id": id, "customers": customers, "first_month": "2026-01", "categories": categories,
            "advances": []}


def check_sharing_out(customers, members, categories):
    """Each customer is a group of `members`, and has an agreement for each category. So however the
    purchases are shared out, each counts just once, as it would under one agreement for them all."""
    draw = random.Random(1).randrange
    # Product n starts in category n, and moves to the next in July.
    moved = [(n + 1) % categories for n in range(categories)]
    purchases, volumes, unmoved, overall = [], Counter(), Counter(), Counter()
    for n in range(PURCHASES):
        customer, product = draw(customers), draw(categories)
        year, month = 2025 + draw(2), 1 + draw(12)
        purchases.append({"id": f"P{n}", "company": f"c{customer}-{draw(members)}",
                          "product": f"p{product}", "date": f"{year}-{month:02}-15", "amount": 1})
        volumes[f"A{customer}-{product if month < 7 else moved[product]}", year] += 1
        unmoved[f"A{customer}-{product}", year] += 1
        for category in {product, moved[product]}:
            overall[f"A{customer}-{category}"] += 1 if year == 2026 else -1

    books = {
        "categories": [f"k{n}" for n in range(categories)],
        "products": [{"id": f"p{n}", "category": f"k{n}"} for n in range(categories)],
        "reclassifications": [{"product": f"p{n}", "category": f"k{moved[n]}", "date": "2026-07-01"}
                              for n in range(categories)],
        "companies": [{"id": f"c{n}-{member}", "owner": f"c{n}-0" if member > 0 else None}
                      for n in range(customers) for member in range(members)],
        "purchases": purchases,
        "agreements": [agreement(f"A{n}-{category}", [f"c{n}-0"], [f"k{category}"])
                       for n in range(customers) for category in range(categories)],
    }
    heads = [f"c{n}-0" for n in range(customers)]
    plain_books = books | {"agreements": [agreement("all", heads, None)]}
    shape = f"{customers} customers of {members} companies, in {categories} categories"
    statements = json.loads(run_as_fast_as(plain_books, books, shape).stdout)
    assert len(statements) == customers * categories
    for each in statements:
        assert each["volume"] == volumes[each["agreement"], 2026], each
        assert each["last_year_volume"] == volumes[each["agreement"], 2025], each
        assert each["overall_change"] == overall[each["agreement"]], each

    if members > 1:  # Explaining those too would take this script over a minute.
        return
    explained = run_as_fast_as(plain_books, books, f"{shape}, explained", ["--explain"])
    for each, statement in zip(json.loads(explained.stdout), statements, strict=True):
        steps = [step["figures"]["volume"] for step in each.pop("explanation")]
        assert each == statement, each
        assert steps == 2 * [unmoved[each["agreement"], 2026]] + 2 * [each["volume"]], each


def ownership_books(owners, by_change):
    """`owners` holds from the start, except for the companies that get theirs `by_change`."""
    return {
        "categories": [], "products": [], "purchases": [], "agreements": [],
        "companies": [{"id": id, "owner": None if id in by_change else owner}
                      for id, owner in owners.items()],
        "ownership_changes": [{"company": id, "owner": owner, "date": "2026-07-01"}
                              for id, owner in owners.items() if id in by_change],
    }


def check_circle(length, distance, comes_by_change):
    """The stores are `distance` holding companies below a circle of `length`, and are listed before
    it, so that each is looked at before the fault is found."""
    owners = {f"store{n}": "holding0" for n in range(STORES)}
    top = distance + length - 1
    owners |= {f"holding{n}": f"holding{n + 1}" for n in range(top)}
    by_change = {*owners, f"holding{top}"} if comes_by_change else set()
    ended = run_as_fast_as(
        ownership_books(owners | {f"holding{top}": None}, by_change),
        ownership_books(owners | {f"holding{top}": f"holding{distance}"}, by_change),
        f"a circle of {length} at distance {distance}, by change: {comes_by_change}")
    assert ended.returncode == 1, ended
    assert f'company "holding{distance}" would own itself' in ended.stderr, ended


def check_busy_year():
    """Each of a chain's stores is bought on one day of the year, and is sold on a later one or in the
    next year. So the group is another on every day, under each of several agreements."""
    def day(number):
        return str(date(2026, 1, 1) + timedelta(number))

    stores = [(f"store{n}", n % 365, n % 365 + 1 + n % 200) for n in range(STORES)]
    books = {
        "categories": ["k"], "products": [{"id": "p", "category": "k"}],
        "companies": [{"id": "chain"}] + [{"id": id} for id, _, _ in stores],
        "ownership_changes": [{"company": id, "owner": owner, "date": day(number)}
                              for id, bought, sold in stores
                              for owner, number in [("chain", bought), (None, sold)]],
        "purchases": [{"id": id, "company": id, "product": "p", "date": day(180), "amount": 1}
                      for id, _, _ in stores],
        "agreements": [agreement(f"A{n}", ["chain"], None) for n in range(4)],
    }
    dated = [each | {"group_basis": "while_owned"} for each in books["agreements"]]
    ended = run_as_fast_as(books, books | {"agreements": dated}, "a change on every day")
    statements = json.loads(ended.stdout)
    assert len(statements) == len(dated)
    for each in statements:
        assert len(each["companies"]) == 1 + STORES
        assert each["volume"] == sum(bought <= 180 < sold for _, bought, sold in stores)


def check_repeat(term, line, refusal):
    """One agreement lists all the lines, and then the first again. Plain books share them out."""
    def books_of(lists):
        return {"categories": ["k"], "products": [], "companies": [{"id": "c"}], "purchases": [],
                "agreements": [agreement(f"A{n}", ["c"], None) | {term: lines}
                               for n, lines in enumerate(lists)]}

    lines = [line(n) for n in range(LINES)]
    ended = run_as_fast_as(books_of(lines[n:n + 100] for n in range(0, LINES, 100)),
                           books_of([lines + lines[:1]]), f"{LINES} lines like {lines[0]}")
    assert ended.returncode == 1 and refusal in ended.stderr, ended


check_repeat("advances", lambda n: {"id": f"N{n}", "quarter": 1, "amount": 1}, 'advance "N0" twice')
check_repeat("advances", lambda n: {"quarter": 1, "amount": n}, "advance of 0.00 for quarter 1 twice")
check_repeat("mix", lambda n: {"categories": ["k"], "share": n / 10_000}, 'mix of 0% in "k"')

check_busy_year()

for length, distance in [(1, 0), (1, 5), (2, 1), (7, 0), (7, 9)]:
    for comes_by_change in [False, True]:
        check_circle(length, distance, comes_by_change)

for customers, categories in [(1000, 1), (100, 10), (30, 30), (10, 100), (1, 1000)]:
    for members in [1, 50]:
        check_sharing_out(customers, members, categories)
