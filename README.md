# Volume Rebate True-Up

A library that settles rebates which were advanced on a forecast. It takes the finance team's books, and rebuilds each customer group's qualifying volume after returns, reclassifications and mergers. For each agreement it returns the top-up or clawback, and how narrowly each threshold was met or missed. A small command drives it.

NOTES.md lists the rules that hold where the spec is silent.

## The command

    stet build
    tmp/main demo/books.json              # a report for people
    tmp/main --json demo/books.json       # the same statements as JSON
    tmp/main --explain demo/books.json    # how each settlement came about, with or without --json

In the demo, Acme takes over Bolt in July, and a return in January costs the group its second tier. This is part of [the report](demo/statements.txt):

    Threshold      Rate      Needed      Actual  Outcome
    Tier 1           1%  250,000.00  499,750.00  met by 249,750.00
    Tier 2           2%  500,000.00  499,750.00  missed by 250.00
    Growth of 5%     3%  493,500.00  499,750.00  met by 6,250.00
    Growth of 10%    5%  517,000.00  499,750.00  missed by 17,250.00
    25% in garden  0.5%  124,937.50  126,000.00  met by 1,062.50

    For volume   4,997.50
    For growth     892.50
    For mix      2,498.75
    Earned       8,388.75
    Advanced    12,000.00
    Clawback     3,611.25

Buying what a mix or a growth target was missed by isn't always enough. With 10,000 of 100,000 in garden, a share of 25% is "missed by 15,000.00 (20,000.00 more would meet it)". The bracket has the least new purchase that would meet the threshold: in its categories for a mix, and like for like for a growth target. It's left out if the margin is enough, if no amount would do, or if the amount doesn't fit. JSON has just the margins.

With no file, it reads standard input. It exits with 1 if the books are refused, with 2 for a wrong option or a file that can't be read, and with 3 if output was lost. A million purchases under 2,000 agreements take about 1.5 seconds and 400 MB, with either `group_basis`. A purchase is read for every agreement that covers its product on any day of the year. So if each of twelve categories has an agreement, and every product passes through them all, that's 3.5 seconds, and with a hundred it's 35.

## The library

`true_up.settle` takes `Books`, and returns a `Statement` for each agreement, or fails with a `Refusal` that names the record at fault. It uses no files and no clock. Add it to your project, giving the path of this repository's src folder:

    stet add ../volume-rebate/src finance/true_up

Then build the books in code, or read them as the command does:

```stet
import json
import finance/true_up { Books }

pub fn print_settlements(books_json: Str) {
  for statement in true_up.settle(json.decode_strict<Books>(books_json)) {
    // A top-up is positive, and a clawback is negative.
    Console.print("{statement.agreement}: {statement.settlement}")
  }
}
```

`true_up.explain` takes the same books, and returns an `ExplainedStatement` for each agreement, with its `statement` and its `explanation`.

## Explanations

An explanation settles each agreement four times, under the same rules:

1. `purchases`: without the ownership changes and reclassifications dated after the agreement's first day, or the returns dated on or after it.
2. `ownership`: with the ownership changes put back.
3. `reclassifications`: with those put back too.
4. `returns`: with everything, as in the statement.

With `--explain`, the demo's clawback of 3,611.25 is followed by:

    Step                   Volume  Like for like  Growth base  Overall change   In garden     Earned     Effect
    Purchases          346,000.00     346,000.00   295,000.00       51,000.00  126,000.00   7,740.00  -4,260.00
    Ownership          536,000.00     536,000.00   495,000.00       41,000.00  126,000.00  11,950.00   4,210.00
    Reclassifications  506,000.00     506,000.00   470,000.00       41,000.00  126,000.00  11,200.00    -750.00
    Returns            499,750.00     499,750.00   470,000.00       34,750.00  126,000.00   8,388.75  -2,811.25

    Step       Threshold      Outcome
    Ownership  Tier 2         now met
    Ownership  Growth of 10%  now missed
    Ownership  25% in garden  now missed
    Returns    Tier 2         now missed
    Returns    25% in garden  now met

    Step               Cause      Volume  Like for like  Growth base  Overall change  In garden
    Ownership          bolt   190,000.00     190,000.00   200,000.00      -10,000.00       0.00
    Reclassifications  drill  -30,000.00     -30,000.00   -25,000.00            0.00       0.00
    Returns            R1      -6,250.00      -6,250.00         0.00       -6,250.00       0.00

- A step's effect is its earned less the previous step's, or for the first step, less what was advanced. The four add up to the settlement. "Growth base" is last year's like-for-like volume, and "Overall change" is under [Growth](#growth).
- The second table has each threshold that went from met to missed, or back, at that step.
- A cause is a company that joined or left the group, even with its owner, or a product, or a return. Each has its part of the step's change in every figure, which for a company is what its coming or going added or took away. One that changes none is left out. They're listed by their largest change in any figure, ignoring its sign, and then by id.

The report shows a step's first five causes and sums any others, and leaves out a table with no rows. In JSON, each statement ends with `explanation`, which has every cause ([an example](src/tests/golden/takeover.json)).

**The split between the steps depends on their fixed order.** If it takes both a reclassification and a return to lose a tier, the loss of the tier is put down to the return, whichever happened first. Another order would give other effects, with the same total.

Books that are refused without an explanation are refused in the same way with one. Otherwise, if a figure of an earlier step doesn't fit, that agreement is refused as too large, but only when an explanation is asked for. Explaining the million purchases takes about twice as long as settling them, whatever months the agreements start in.

## The books

[demo/books.json](demo/books.json) shows every kind of record. Money has up to two decimal places. A rate, a share or a growth is a percentage with up to four. What's in brackets below may be left out.

| List | Each record has |
|-|-|
| `categories` | just its name |
| `products` | `id`, and the `category` that it started in |
| [`reclassifications`] | `product`, its new `category`, and the first `date` in it |
| `companies` | `id`, and the [`owner`] that it started with |
| [`ownership_changes`] | `company`, its new [`owner`], and the first `date` under it. With no owner, it stands alone |
| `purchases` | `id`, `company`, `product`, `date`, `amount`. Include last year's |
| [`returns`] | `id`, the id of the `purchase`, `date`, `amount` |
| `agreements` | the terms below |

| Term | Meaning |
|-|-|
| `id` | The agreement's name |
| `customers` | The group is these companies, and all that they own, directly or not |
| [`group_basis`] | `"last_day"`, the default, takes the group as it stands on the agreement's last day, for the whole of both years. `"while_owned"` counts a company only while it's in the group |
| `first_month` | Such as `"2026-04"`. The agreement runs for twelve months |
| [`categories`] | The categories that qualify. Otherwise all do |
| [`tiers`] | Each has the volume that it starts `from` and a `rate`, from low to high |
| [`tier_basis`] | `"whole_volume"`, the default, pays the highest tier reached on everything. `"each_band"` pays each tier on its own band |
| [`growth_targets`] | Each has a `growth` and a `rate`, from low to high. The highest that's met pays |
| [`growth_basis`] | `"increase"`, the default, pays that rate on the [rise that counts](#growth), and `"whole_volume"` on everything |
| [`mix`] | Each asks for a `share` of the qualifying volume in some `categories`. With a [`bonus`], meeting it pays that rate on everything. Without one, missing it forfeits the whole rebate |
| `advances` | What was paid, each with a `quarter` from 1 to 4, an `amount` and an [`id`], such as its credit note's number |

With `"while_owned"`:

- A purchase counts only if its company was in the group on the day of the purchase. An ownership change applies from its own date, and a company may come and go more than once.
- A purchase of last year goes by the group on the same day of this year.
- A return follows its purchase, whoever owns the company when the goods come back.
- The statement lists each company that was in the group on any day of the twelve months, with the volumes that counted, even if they're zero.

The books are refused if one agreement lists any of these:

- Two advances with the same id, whatever their quarters and amounts. Two agreements may use the same id.
- Two advances with no id that have the same quarter and amount. If both were paid, ids tell them apart.
- Two mixes with the same categories, the same share, and the same bonus or both none. The order of the categories doesn't matter, and nor does naming one twice.

If a return comes in after an agreement was settled, add that settlement to its advances (negative for a clawback), and run it again to get the difference. Give it an id, in case an advance has the same quarter and amount.

## Growth

Growth is measured like for like. A product is compared if it's in one of the agreement's categories on every day of the twelve months, the first and last included. Moving between two of those categories doesn't matter, and nor does its category last year. If the agreement lists no categories, every product is compared. **So real growth in a product that joins or leaves during the year isn't measured.**

With `"while_owned"`, the same goes for companies: one is compared if it's in the group on every day of the twelve months. So a company that joins or leaves during the year counts toward the volume, but its own growth isn't measured.

A statement's `like_for_like` has the compared companies' purchases of the compared products in each year, less their returns. The report has a row "Like for like" when either figure differs from the whole group's.

Orders can move into or out of what's compared, so the like-for-like rise is held against the statement's `overall_change`. That's this year's purchases less last year's, each less its returns. With either `group_basis`, it takes the companies that are in the group on the last day, and the products that are in the agreement's categories on any day of the twelve months, all for the whole of both years.

- **The rise that counts** is the like-for-like rise or the overall change, whichever is nearer zero. If one is positive and the other negative, it's zero. The report has a row "Overall change" when the rise that counts isn't the like-for-like one.
- The growth that's shown is that rise over last year's like-for-like volume, and each target's actual is that volume plus that rise. If that volume is zero, no growth is shown and every target is missed.
- `"increase"` pays on that rise. Everything else uses all the qualifying volume.

This has two limits:

- **A fall in what joins during the year, or in a product that leaves, can cancel real growth in the rest.**
- **A company that's gone by the last day isn't measured,** though with `"while_owned"`, `"whole_volume"` pays on what it bought while owned.

## What the books can't settle

Nothing warns of these, so look for them before you pay.

- **A purchase that isn't in the books counts as none.** So export from twelve months before the earliest agreement's first day. Flat buying under an April agreement, exported only from that January, shows 300% growth.
- **Each agreement is settled alone.** When Acme sells Bolt to Cedar, one purchase can earn under both of their agreements or neither, if their group bases or years differ.
- **After a takeover, two agreements can pay on the same purchases.** If the buyer's agreement and the bought company's own are both in the books, both count what the bought company purchased. With `"while_owned"`, the buyer's only counts it from the day of the takeover, but a bought company's own agreement still counts all its purchases.
- **Orders that move to a bought company are growth under its own agreement,** even if it and its buyer together buy no more than before.

## What's proved and what's tested

These are proved for every statement that `settle` returns, in terms of the records in the books:

- The advances plus the settlement equal the earned rebate. A clawback is never more than was advanced, and a top-up never more than was earned.
- The statement's first and last days are those of the agreement's twelve months.
- With `"last_day"`, the group is the customers and just what they own on the last day, however large or deep it is. Both years are measured on that one group.
- With `"while_owned"`, the volume has just the qualifying purchases that were made while their company was in the group. Last year's purchases go by the group on the same day of this year. The statement lists just the companies that were in the group on some day of the twelve months.
- With `"while_owned"`, no change of ownership after a purchase of this year alters what it adds to the volume. It can still alter the growth rebate, since that depends on who is in the group all year, and on the last day.
- Within an agreement, a year's volume counts each qualifying purchase once, less the returns that name it. The purchase's date alone decides the year, and no more comes back than was bought. Its category comes from the latest reclassification up to that date, or for last year up to the same day of this year.
- The same goes for the figures by company and by quarter, and for the part of the volume that's in a mix's categories.
- A purchase that's repeated on the same day a year later, with as much returned, adds the same to both years' volumes, whatever the mergers and reclassifications.
- The like-for-like volumes are what was bought and kept in each year, of just the products and by just the companies that are compared. The overall change is as [Growth](#growth) defines it. The growth that's shown and the growth targets are judged on the rise that counts.
- Unless the overall change is a rise, no growth is shown, no growth target above zero is met, and `"increase"` pays nothing. Unless it's a fall, no decline is shown.
- With either `group_basis`, if the last day's group buys and keeps as much of each product as last year, it shows neither growth nor decline, whatever the days of its purchases, its mergers and the reclassifications. It meets no growth target above zero, and `"increase"` pays it nothing. The same goes if the companies that are compared do so.
- Each threshold is met just when the exact figures reach it, and what it shows as needed is right to the cent. The growth that's shown is rounded down.
- The rebates for volume, growth and mix are what the agreement's rates pay for the thresholds that were met, to the nearest cent. Their total is earned, unless a required mix was missed, and then nothing is. Nothing is earned on no volume.

It's also proved that `settle` refuses books with any of these faults, wherever it stands: a repeated id, a name that isn't in the books, a return that's too early or too much, two changes on one day, a circle of owners on any day, a mix that isn't covered, an advance or a mix that's listed twice, advances below zero, or purchases whose total doesn't fit. A refusal is true of the record that it names, so no other books are refused, unless it's for an agreement's figures being too large (see below).

These are proved for every explanation that `explain` returns:

- Its statement is the one that `settle` returns.
- Each effect is the step's earned less the previous step's, or less the advances, and the four add up to the settlement.
- Each step's figures are what that step's books add up to. Its earned, and which thresholds have turned, follow from those figures by the rules that are proved of a statement.
- After the first step, a step's causes add up to its change in every figure, and no id is listed twice.

The rest of an explanation is only tested: which companies, products or returns are named as causes, each one's part of the change, the order of the causes and of the turned thresholds, and that no threshold is listed twice in a step. So is that `explain` gives the same refusal as `settle`.

For a bracket, it's proved that adding its amount to the statement's figures meets the threshold, that no smaller amount does, and that one is found whenever any that fits would do. That the report prints it, and that settling again with the purchase in the books agrees, is only tested, on generated books.

The proofs stop at these places:

- **They don't show that sound books are always settled,** since they'd let any agreement be refused as too large. That it only happens when a figure really doesn't fit is tested, by examples near the limit and on generated books.
- **They cover the calls that finish.** That `settle` and `explain` never panic or hang is only tested. A guard that failed would stop the program, and not give a wrong statement.
- **Apart from the brackets, they start at `Books` and end at `Statement` or `ExplainedStatement`.** Ranges, such as a rate from 0 to 100 or tiers that rise, are checked at run time: a value that's out of range is refused as JSON is read, but panics if it's built in code. Reading and writing JSON, the wording of refusals and the exit codes are tested by examples. The report is also held against its statement and its explanation on generated books.

Apart from the proofs, statements are compared with a plain model on generated books of up to 30 companies, with either `group_basis`, and that the order of the records doesn't matter is tested on them too. Each step of an explanation is compared with settling its books, and its turns and causes with the model. Scripts settle and explain a million purchases with the built program, time it on books of many shapes, and call the library from another project.
