# Volume Rebate True-Up

A library that settles rebates which were advanced on a forecast. It takes the finance team's books, and rebuilds each customer group's qualifying volume after returns, reclassifications and mergers. For each agreement it returns the top-up or clawback, and how narrowly each threshold was met or missed. A small command drives it.

NOTES.md lists the choices that were made where the spec is silent.

## The command

    stet build
    tmp/main demo/books.json           # a report for people
    tmp/main --json demo/books.json    # the same statements as JSON

In the demo, Acme takes over Bolt in July, and a return in January costs the group its second tier. This is part of [the report](demo/statements.txt):

    Threshold      Rate      Needed      Actual  Outcome
    Tier 1           1%  250,000.00  499,750.00  met by 249,750.00
    Tier 2           2%  500,000.00  499,750.00  missed by 250.00
    Growth of 5%     3%  493,500.00  499,750.00  met by 6,250.00
    Growth of 10%    5%  517,000.00  499,750.00  missed by 17,250.00
    25% in garden  0.5%  124,937.50  126,000.00  met by 1,062.50

    For volume   4,997.50
    For growth     892.50
    For mix      2,498.75
    Earned       8,388.75
    Advanced    12,000.00
    Clawback     3,611.25

With no file, it reads standard input. It exits with 1 if the books are refused, with 2 for a wrong option or a file that can't be read, and with 3 if output was lost. A million purchases under 2,000 agreements take about 1.5 seconds and 550 MB.

## The library

`true_up.settle` takes `Books`, and returns a `Statement` for each agreement, or fails with a `Refusal` that names the record at fault. It uses no files and no clock. Build the books in code, or read them as the command does:

```stet
import json
import /src/true_up { Books }

pub fn print_settlements(books_json: Str) {
  for statement in true_up.settle(json.decode_strict<Books>(books_json)) {
    // A top-up is positive, and a clawback is negative.
    Console.print("{statement.agreement}: {statement.settlement}")
  }
}
```

## The books

[demo/books.json](demo/books.json) shows every kind of record. Money has up to two decimal places. A rate, a share or a growth is a percentage with up to four. What's in brackets below may be left out.

| List | Each record has |
|-|-|
| `categories` | just its name |
| `products` | `id`, and the `category` that it started in |
| [`reclassifications`] | `product`, its new `category`, and the first `date` in it |
| `companies` | `id`, and the [`owner`] that it started with |
| [`ownership_changes`] | `company`, its new [`owner`], and the first `date` under it. With no owner, it stands alone |
| `purchases` | `id`, `company`, `product`, `date`, `amount`. Include last year's |
| [`returns`] | `id`, the id of the `purchase`, `date`, `amount` |
| `agreements` | the terms below |

| Term | Meaning |
|-|-|
| `id` | The agreement's name |
| `customers` | The group is these companies, and all that they own on the agreement's last day |
| `first_month` | Such as `"2026-04"`. The agreement runs for twelve months |
| [`categories`] | The categories that qualify. Otherwise all do |
| [`tiers`] | Each has the volume that it starts `from` and a `rate`, from low to high |
| [`tier_basis`] | `"whole_volume"`, the default, pays the highest tier reached on everything. `"each_band"` pays each tier on its own band |
| [`growth_targets`] | Each has a `growth` and a `rate`, from low to high. The highest that's met pays |
| [`growth_basis`] | `"increase"`, the default, pays that rate on the rise over last year, and `"whole_volume"` on everything |
| [`mix`] | Each asks for a `share` of the qualifying volume in some `categories`. With a [`bonus`], meeting it pays that rate on everything. Without one, missing it forfeits the whole rebate |
| `advances` | What was paid, each with a `quarter` from 1 to 4 and an `amount` |

If a return comes in after an agreement was settled, add that settlement to its advances (negative for a clawback), and run it again to get the difference.

## What's proved and what's tested

These are proved for every statement that `settle` returns:

- The advances plus the settlement equal the earned rebate. A clawback is never more than was advanced, and a top-up never more than was earned.
- A year's volume counts each qualifying purchase once, less the returns that name it. The purchase's date alone decides the year, and no more comes back than was bought.
- Both years are measured on one set of companies. Finding that set, and building each product's history of categories, are only tested.
- Each threshold is met just when the exact figures reach it, and what it shows as needed is right to the cent. Adding up the part of the volume that's in a mix's categories is only tested.

The rest is only tested, by examples and by comparing statements with a plain model on generated books: the size of the rebate for volume, growth and mix, the figures by quarter and by company, that a merger or a reclassification alone never looks like growth, and that sound books are accepted. The other refusals, the JSON and the report are tested by examples.

Arithmetic is checked at run time, and books with a figure that's too large to hold are refused.
