# Notes

## Open questions about the spec
SPEC.md is a short brief. Each of these changes what a customer is paid, so the owner should confirm the answer that the program takes.

1. **From when does a company that changes hands count?** The group is taken as it stands on the agreement's last day, and is used for the whole of both years. So a company that was bought in July brings all of its year and all of last year, and one that was sold takes both away.
2. **May one purchase earn under two agreements?** Yes, since the spec forbids counting twice only within one. If a customer buys another, and both agreements are still in the books, both count the bought company's purchases.
3. **Does a customer that is bought gain its buyer's volume?** No. A group is the customers that the agreement names and all that they own. To pool two merged customers, name both.
4. **Can a group that bought nothing last year meet a growth target?** No, as there's nothing to measure growth against. But a cent last year is enough, and all the purchases of a bought company that had none last year are growth.
5. **Is volume money or units?** Money, in one currency with two decimal places.
6. **Are advances worked out from a forecast?** No. Each agreement lists what was really paid, since that's what has to be settled.

## Rules that must always hold
1. The advances plus the settlement equal the earned rebate, to the cent.
2. No purchase counts twice within one agreement, and none that qualifies is left out.
3. A return reduces the period of the original purchase, whenever the goods came back, and never by more than was bought.
4. Growth is measured on the same companies and the same products in both years. A group that buys and keeps as much of each product as last year shows neither growth nor decline, whatever the days of its purchases, its mergers and the reclassifications.
5. A threshold is met exactly when it was really reached, with no help from rounding, and the margin shown is right to the cent.
6. Books that contradict themselves are refused, with the record at fault. They're never settled on a guess.
7. An advance or a mix that's listed twice is never settled, and books with no such repeat are never refused for one.

## Other rules
- The rebate for volume, the rebate for growth and each mix bonus are rounded once each, to the nearest cent. Half a cent goes to the customer.
- The growth that's shown is rounded down, so it never seems to reach a target that was missed.
- A mix's margin is how much of the same volume could move out of its categories, or would have to move in. With no volume, every mix is met and nothing is earned.
- A reclassification reaches back to its own date, which may be in the past. In last year's figures for the whole group, its companies and its quarters, a purchase is classed as on the same day of this year.
- A return takes the category of its purchase, even if the product has moved since.
- A company that an agreement names stays in its group, whoever buys it.
- The program doesn't know today's date. It settles on the records that it's given, even if the year isn't over.
- Ids are compared exactly, so `Acme` isn't `acme`. Within an agreement, naming a customer or a category twice changes nothing. An empty id is still an id.
- One fault refuses all of the books, and only the first that's found is reported. The faults are:
  - an unknown field, a value that's out of range, a repeated id, or a name that isn't in the books
  - a return that's dated before its purchase, or returns that add up to more than it
  - two changes to one product or one company on the same day, or a company that owns itself at the start or on any day
  - an advance or a mix that's listed twice, as README.md defines it. The refusal gives the later of the two, and a bonus of 0 isn't the same as none
  - a mix of a category that its agreement doesn't cover, or advances that add up to less than zero
  - a figure that doesn't fit, which for money is about 92 quadrillion
