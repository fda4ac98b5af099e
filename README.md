# Volume Rebate True-Up

This program works out what a wholesaler owes its customers in rebates at the end of a year, or what they owe it. It's for the wholesaler's finance team, and for programmers who build that team's tools.

A wholesaler pays rebates each quarter, on the assumption that a customer will reach a yearly target. Later on, goods come back, products move to other categories and customers merge, so the target may not have been met after all. You give the program your **books**, which list the purchases, those changes and the rebate agreements. For each agreement it works out the rebate that was really earned, and compares it with what was paid in advance. The difference is a **top-up** if the customer is owed more, and a **clawback** if it was paid too much.

It's a library written in Stet, with a small command that drives it.

## A first run

Acme earns 1% on all that it buys in 2026 if that comes to 50,000, and 2% if it comes to 100,000. It bought 101,000 and was advanced 2%, but then it sent 1,500 back in January. These are its books, which are in [demo/small.json](demo/small.json):

```json
{
  "categories": ["tools"],
  "products": [{"id": "saw", "category": "tools"}],
  "companies": [{"id": "acme"}],
  "purchases": [
    {"id": "P1", "company": "acme", "product": "saw", "date": "2025-03-03", "amount": 80000},
    {"id": "P2", "company": "acme", "product": "saw", "date": "2026-03-02", "amount": 60000},
    {"id": "P3", "company": "acme", "product": "saw", "date": "2026-12-01", "amount": 41000}
  ],
  "returns": [{"id": "R1", "purchase": "P3", "date": "2027-01-04", "amount": 1500}],
  "agreements": [{
    "id": "acme-2026",
    "customers": ["acme"],
    "first_month": "2026-01",
    "tiers": [{"from": 50000, "rate": 1}, {"from": 100000, "rate": 2}],
    "advances": [{"quarter": 1, "amount": 1200}, {"quarter": 4, "amount": 820}]
  }]
}
```

Build the command and run it, from the top of this repository:

```sh
stet build
tmp/main demo/small.json
```

It prints this report:

```text
Agreement acme-2026, 2026-01-01 to 2026-12-31

Company         Volume  Last year
acme         99,500.00  80,000.00
Whole group  99,500.00  80,000.00
Growth         24.375%

Quarter     Bought  Returned     Volume  Last year  Advanced
Q1       60,000.00      0.00  60,000.00  80,000.00  1,200.00
Q2            0.00      0.00       0.00       0.00      0.00
Q3            0.00      0.00       0.00       0.00      0.00
Q4       41,000.00  1,500.00  39,500.00       0.00    820.00

Threshold  Rate      Needed     Actual  Outcome
Tier 1       1%   50,000.00  99,500.00  met by 49,500.00
Tier 2       2%  100,000.00  99,500.00  missed by 500.00

For volume    995.00
For growth      0.00
For mix         0.00
Earned        995.00
Advanced    2,020.00
Clawback    1,025.00
```

The volume is what was bought and kept. The return counts against the December purchase that it came from, so Acme misses the second tier by 500 and has to pay back 1,025.

## The command

    tmp/main BOOKS              # a report for people
    tmp/main --json BOOKS       # the same statements as JSON
    tmp/main --explain BOOKS    # how each settlement came about, with or without --json

With no file, it reads standard input. It exits with 1 if the books are refused, with 2 for a wrong option or a file that can't be read, and with 3 if output was lost.

## The books

[demo/books.json](demo/books.json) is a larger example, with every kind of record. Money has up to two decimal places. A rate, a share or a growth is a percentage with up to four. What's in square brackets below may be left out.

| List | Each record has |
|-|-|
| `categories` | just its name |
| `products` | `id`, and the `category` that it started in |
| [`reclassifications`] | `product`, its new `category`, and the first `date` in it |
| `companies` | `id`, and the [`owner`] that it started with |
| [`ownership_changes`] | `company`, its new [`owner`], and the first `date` under it. With no owner, it stands alone |
| `purchases` | `id`, `company`, `product`, `date`, `amount`. Include last year's |
| [`returns`] | `id`, the id of the `purchase`, `date`, `amount` |
| `agreements` | the terms below |

| Term | Meaning |
|-|-|
| `id` | The agreement's name |
| `customers` | The group is these companies, and all that they own, directly or not |
| [`group_basis`] | `"last_day"`, the default, or `"while_owned"`. See [Groups](#groups) |
| `first_month` | Such as `"2026-04"`. The agreement runs for twelve months |
| [`categories`] | The categories that qualify. Otherwise all do |
| [`tiers`] | Each has the volume that it starts `from` and a `rate`, from low to high |
| [`tier_basis`] | `"whole_volume"`, the default, pays the highest tier reached on everything. `"each_band"` pays each tier on its own band |
| [`growth_targets`] | Each has a `growth` and a `rate`, from low to high. The highest that's met pays |
| [`growth_basis`] | `"increase"`, the default, pays that rate on the [rise that counts](#growth), and `"whole_volume"` on everything |
| [`mix`] | Each asks for a `share` of the qualifying volume in some `categories`. With a [`bonus`], meeting it pays that rate on everything. Without one, missing it forfeits the whole rebate |
| `advances` | What was really paid, and not a forecast, each with a `quarter` from 1 to 4, an `amount` and an [`id`], such as its credit note's number |

A purchase qualifies under an agreement if the group made it, and its product was in one of the agreement's categories on that day. The latest reclassification up to that day decides, so one may be dated in the past to correct a mistake. A purchase of last year is classed as on the same day of this year. A return always reduces the period of its purchase.

Books that contradict themselves are refused, with the record at fault. So are books in which one agreement lists any of these:

- Two advances with the same id, whatever their quarters and amounts. Two agreements may use the same id.
- Two advances with no id that have the same quarter and amount. If both were paid, ids tell them apart.
- Two mixes with the same categories, the same share, and the same bonus or both none. The order of the categories doesn't matter, and nor does naming one twice.

If a return comes in after an agreement was settled, add that settlement to its advances (negative for a clawback), and run it again to get the difference. Give it an id, in case an advance has the same quarter and amount.

[NOTES.md](NOTES.md) lists every fault, and the finer rules, such as how rebates are rounded.

## Groups

By default, with `"last_day"`, the group is taken as it stands on the agreement's last day, and is used for the whole of both years. So a company that was bought in July brings all of its year and all of last year, and one that was sold takes both away.

With `"while_owned"`, a company counts only while it's in the group:

- A purchase counts only if its company was in the group on the day of the purchase. An ownership change applies from its own date, and a company may come and go more than once.
- A purchase of last year goes by the group on the same day of this year, whoever owned its company then.
- A return follows its purchase, whoever owns the company when the goods come back.
- The statement lists each company that was in the group on any day of the twelve months, with the volumes that counted, even if they're zero.

## Growth

Growth is measured **like for like**, which means on the same products and the same companies in both years. A product is compared if it's in one of the agreement's categories on every day of the twelve months, the first and last included. Moving between two of those categories doesn't matter, and nor does its category last year. If the agreement lists no categories, every product is compared. **So real growth in a product that joins or leaves during the year isn't measured.**

With `"while_owned"`, the same goes for companies: one is compared if it's in the group on every day of the twelve months. So a company that joins or leaves during the year counts toward the volume, but its own growth isn't measured.

A statement's `like_for_like` has the compared companies' purchases of the compared products in each year, less their returns. The report has a row "Like for like" when either figure differs from the whole group's.

Orders can move into or out of what's compared, so the like-for-like rise is held against the statement's `overall_change`. That's this year's purchases less last year's, each less its returns. With either `group_basis`, it takes the companies that are in the group on the last day, and the products that are in the agreement's categories on any day of the twelve months, all for the whole of both years.

- **The rise that counts** is the like-for-like rise or the overall change, whichever is nearer zero. If one is positive and the other negative, it's zero. The report has a row "Overall change" when the rise that counts isn't the like-for-like one.
- The growth that's shown is that rise over last year's like-for-like volume, rounded down. Each target's actual is that volume plus that rise. If that volume is zero, no growth is shown and every target is missed.
- `"increase"` pays on that rise. Everything else uses all the qualifying volume.

This has two limits:

- **A fall in what joins during the year, or in a product that leaves, can cancel real growth in the rest.**
- **A company that's gone by the last day isn't measured,** though with `"while_owned"`, `"whole_volume"` pays on what it bought while owned.

## How much more would meet a threshold

The report says by how much each tier, growth target and mix was met or missed. Buying what a mix or a growth target was missed by isn't always enough, so the report then adds a bracket. With 10,000 of 100,000 in garden, a share of 25% is "missed by 15,000.00 (20,000.00 more would meet it)".

The bracket has the least new purchase that would meet the threshold. For a mix that's a purchase in its categories, and for a growth target it's one that counts like for like. The bracket is left out if the margin is enough, if no amount would do, or if the amount is too large to hold. JSON has just the margins.

## What the books can't settle

Nothing warns of these, so look for them before you pay.

- **A purchase that isn't in the books counts as none.** So export from twelve months before the earliest agreement's first day. Flat buying under an April agreement, exported only from that January, shows 300% growth.
- **Each agreement is settled alone.** When Acme sells Bolt to Cedar, one purchase can earn under both of their agreements or neither, if their group bases or years differ.
- **After a takeover, two agreements can pay on the same purchases.** If the buyer's agreement and the bought company's own are both in the books, both count what the bought company purchased. With `"while_owned"`, the buyer's only counts it from the day of the takeover, but a bought company's own agreement still counts all its purchases.
- **Orders that move to a bought company are growth under its own agreement,** even if it and its buyer together buy no more than before.

## Explanations

With `--explain`, the program also shows how much of each settlement is due to ownership changes, to reclassifications and to returns. It settles each agreement four times, under the same rules:

1. `purchases`: without the ownership changes and reclassifications dated after the agreement's first day, or the returns dated on or after it.
2. `ownership`: with the ownership changes put back.
3. `reclassifications`: with those put back too.
4. `returns`: with everything, as in the statement.

In [demo/books.json](demo/books.json), Acme takes over Bolt in July, and a return in January costs the group its second tier. With `--explain`, the clawback of 3,611.25 in [its report](demo/statements.txt) is followed by this:

    Step                   Volume  Like for like  Growth base  Overall change   In garden     Earned     Effect
    Purchases          346,000.00     346,000.00   295,000.00       51,000.00  126,000.00   7,740.00  -4,260.00
    Ownership          536,000.00     536,000.00   495,000.00       41,000.00  126,000.00  11,950.00   4,210.00
    Reclassifications  506,000.00     506,000.00   470,000.00       41,000.00  126,000.00  11,200.00    -750.00
    Returns            499,750.00     499,750.00   470,000.00       34,750.00  126,000.00   8,388.75  -2,811.25

    Step       Threshold      Outcome
    Ownership  Tier 2         now met
    Ownership  Growth of 10%  now missed
    Ownership  25% in garden  now missed
    Returns    Tier 2         now missed
    Returns    25% in garden  now met

    Step               Cause      Volume  Like for like  Growth base  Overall change  In garden
    Ownership          bolt   190,000.00     190,000.00   200,000.00      -10,000.00       0.00
    Reclassifications  drill  -30,000.00     -30,000.00   -25,000.00            0.00       0.00
    Returns            R1      -6,250.00      -6,250.00         0.00       -6,250.00       0.00

- A step's effect is its earned less the previous step's, or for the first step, less what was advanced. The four add up to the settlement. "Growth base" is last year's like-for-like volume.
- The second table has each threshold that went from met to missed, or back, at that step.
- A cause is a company that joined or left the group, even with its owner, or a product, or a return. Each has its part of the step's change in every figure, which for a company is what its coming or going added or took away. One that changes none is left out. They're listed by their largest change in any figure, ignoring its sign, and then by id.

The report shows a step's first five causes and sums any others, and leaves out a table with no rows. In JSON, each statement ends with `explanation`, which has every cause ([an example](src/tests/golden/takeover.json)).

**The split between the steps depends on their fixed order.** If it takes both a reclassification and a return to lose a tier, the loss of the tier is put down to the return, whichever happened first. Another order would give other effects, with the same total.

Books that are refused without an explanation are refused in the same way with one. Otherwise, if a figure of an earlier step doesn't fit, that agreement is refused as too large, but only when an explanation is asked for.

## The library

`true_up.settle` takes `Books`, and returns a `Statement` for each agreement, or fails with a `Refusal` that names the record at fault. It uses no files and no clock. Add it to your project, giving the path of this repository's src folder:

    stet add ../volume-rebate/src finance/true_up

Then build the books in code, or read them as the command does:

```stet
import json
import finance/true_up { Books }

pub fn print_settlements(books_json: Str) {
  for statement in true_up.settle(json.decode_strict<Books>(books_json)) {
    // A top-up is positive, and a clawback is negative.
    Console.print("{statement.agreement}: {statement.settlement}")
  }
}
```

Ranges, such as a rate from 0 to 100 or tiers that rise, are checked at run time. A value that's out of range is refused as JSON is read, but panics if it's built in code.

`true_up.explain` takes the same books, and returns an `ExplainedStatement` for each agreement, with its `statement` and its `explanation`.

## Speed

A million purchases under 2,000 agreements are settled in about 1.5 seconds and 400 MB, with either `group_basis`. Explaining them takes about twice as long, whatever months the agreements start in, or about five times as long if a customer has dozens of agreements or mixes.

A purchase is read for every agreement that covers its product on any day of the year. So if each of twelve categories has an agreement, and every product passes through them all, settling takes about 4 seconds. With a hundred categories it takes about a minute.

## What's proved and what's tested

The compiler proves these of every answer that `settle` or `explain` gives, for any books:

- **The money adds up.** The advances plus the settlement equal the earned rebate. A clawback is never more than was advanced, and a top-up is never more than was earned.
- **The right purchases count.** The agreement's days and its group are as this page says, on either `group_basis`. Each year's volume has every qualifying purchase once, less its returns, and so do the figures by company, by quarter and by mix. A purchase that's repeated on the same day a year later, with as much returned, adds the same to both years. With `"while_owned"`, no later change of ownership alters what a purchase of this year adds to the volume, though it can alter the growth rebate.
- **Only real growth counts.** The like-for-like volumes, the overall change and the growth that's shown are as [Growth](#growth) says. Unless the overall change is a rise, no growth is shown, no target above zero is met, and `"increase"` pays nothing. Unless it's a fall, no decline is shown. If the last day's group, or the companies that are compared, buy and keep as much of each product as last year, that's neither growth nor decline.
- **Thresholds and rebates are exact.** A threshold is met just when the exact figures reach it, and what it shows as needed is right to the cent. Each rebate is what the agreement's rates pay, to the nearest cent. Nothing is earned if a required mix was missed, or on no volume.
- **A bracket has the least amount that would do,** when it's added to the statement's figures. One is found whenever any amount that fits would do.
- **Faulty books are refused.** That goes for a repeated id, a name that isn't in the books, a return that's too early or too much, two changes on one day, a circle of owners, a mix that isn't covered, an advance or a mix that's listed twice, advances below zero, and purchases whose total doesn't fit. A refusal is true of the record that it names, unless it says that an agreement's figures are too large.
- **An explanation adds up.** Its statement is the one that `settle` gives. Each step's figures are those of its own books, and its earned and turned thresholds follow from them. The four effects add up to the settlement. After the first step, a step's causes add up to its change in every figure, and none is listed twice.

These are only tested:

- An agreement is refused as too large only when a figure really doesn't fit. So it isn't proved that sound books are always settled.
- `settle` and `explain` never panic or hang. A check that failed at run time would stop the program, and not give a wrong statement.
- An explanation names the right causes, each with its own part of the change. Its causes and turned thresholds are in order, with no threshold listed twice, and `explain` gives the same refusal as `settle`.
- The report prints each figure and bracket correctly, and settling again with a bracket's purchase in the books meets its threshold.
- JSON is read and written correctly, and the wording of refusals and the exit codes are right.
- The order of the records doesn't matter.

The tests use worked examples, and compare the program with a plain model on generated books of up to 30 companies. Scripts run the built command on a million purchases and on books of many shapes, and call the library from another project.
