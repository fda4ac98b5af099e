#!/usr/bin/env python3
"""Checks that the built program, $PROGRAM, takes about as long on books of one size, whatever their
shape. Each run is held against one on plain books, so the machine's speed doesn't matter."""
import json
import math
import os
import resource
import subprocess

PURCHASES = 200_000


def run(books, seconds=60):
    """Returns how the run ended, and the processor time that it took. It's killed at `seconds`."""
    with open("books.json", "w") as file:
        file.write(json.dumps(books))

    before = os.times()
    ended = subprocess.run(
        [os.environ["PROGRAM"], "--json", "books.json"], capture_output=True, text=True,
        preexec_fn=lambda: resource.setrlimit(resource.RLIMIT_CPU, (seconds, seconds)))
    after = os.times()
    return ended, (after.children_user + after.children_system
                   - before.children_user - before.children_system)


def run_as_fast_as(plain_books, books, shape):
    plain, seconds = run(plain_books)
    assert plain.returncode == 0, plain.stderr
    limit = math.ceil(10 * seconds) + 1
    ended, _ = run(books, limit)
    assert ended.returncode >= 0, f"{shape}: stopped at {limit} s, and plain books took {seconds:.1f} s"
    return ended


def agreement(id, customers, categories):
    return {"id": id, "customers": customers, "first_month": "2026-01", "categories": categories,
            "advances": []}


def check_an_agreement_for_each_category():
    names = [f"k{n}" for n in range(1000)]
    books = {
        "categories": names,
        "products": [{"id": name, "category": name} for name in names],
        "companies": [{"id": "acme"}],
        "purchases": [{"id": f"P{n}", "company": "acme", "product": names[n % 1000],
                       "date": "2026-03-01", "amount": 1} for n in range(PURCHASES)],
        "agreements": [agreement(name, ["acme"], [name]) for name in names],
    }
    plain_books = books | {"agreements": [agreement("all", ["acme"], None)]}
    ended = run_as_fast_as(plain_books, books, "an agreement for each category")
    assert [each["volume"] for each in json.loads(ended.stdout)] == [PURCHASES // 1000] * 1000


check_an_agreement_for_each_category()
