#!/bin/sh
# Adds the library to another project, as README.md says to, and calls it from there.
set -eu

project=$(cd "$(dirname "$0")/.." && pwd)
stet new caller tool empty > /dev/null
cd caller
stet add "$project/src" finance/true_up
cp "$project/demo/books.json" .

cat > src/main.stet << 'END'
import json
import time { YearMonth }
import finance/true_up { Advance, Agreement, Books, Company, GroupBasis, Refusal, Step, Tier }

const demo_books: [u8] = embed "../books.json"

fn print_settlements(books: Books) {
  statements = true_up.settle(books) catch Refusal(refusal) { return Console.print("{refusal}") }
  for statement in statements { Console.print("{statement.agreement}: {statement.settlement}") }
}

fn print_step(step: Step) {
  Console.print("{step.step.name}: {step.effect} ({step.causes.map(cause => cause.id).join(", ")})")
}

fn main() {
  var books = json.decode_strict<Books>(demo_books)
  books.agreements.push(Agreement {
    id: "in-code",
    customers: ["cedar"],
    first_month: YearMonth { year: 2026, month: 1 },
    tiers: [Tier { from: 0, rate: 2 }],
    advances: [Advance { quarter: 1, amount: 1000 }],
  })

  books.agreements.push(
    Agreement { ..books.agreements[0], id: "dated", group_basis: GroupBasis.while_owned }
  )

  print_settlements(books)
  explained = true_up.explain(books)[0]
  for step in explained.explanation { print_step(step) }
  Console.print(json.parse(json.encode(explained)).at("settlement").json())
  books.companies.push(Company { id: "acme" })
  print_settlements(books)
}
END

stet run > printed
diff - printed << 'END'
acme-2026: -3611.25
cedar-2026: 462.51
in-code: 450.01
dated: -2766.25
purchases: -4260.00 ()
ownership: 4210.00 (bolt)
reclassifications: -750.00 (drill)
returns: -2811.25 (R1)
-3611.25
company "acme" is listed twice
END
