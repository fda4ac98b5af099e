# Notes

## Open questions about the spec
None.

## Rules that must always hold
1. The advances plus the settlement equal the earned rebate, to the cent.
2. No purchase counts twice within one agreement, and none that qualifies is left out.
3. A return reduces the period of the original purchase, whenever the goods came back, and never by more than was bought.
4. Growth is measured on the same companies and the same products in both years. With either `group_basis`, if the last day's group buys and keeps as much of each product as last year, it shows neither growth nor decline, whatever the days of its purchases, its mergers and the reclassifications.
5. A threshold is met exactly when it was really reached, with no help from rounding, and the margin shown is right to the cent.
6. Books that contradict themselves are refused, with the record at fault. They're never settled on a guess.
7. An advance or a mix that's listed twice is never settled, and books with no such repeat are never refused for one.
8. An explanation's four effects add up to the settlement, to the cent, and explaining a statement changes nothing in it.
9. Each step's figures, earned and turns are just what settling that step's books gives.
10. After the first step, a step's causes add up to its change in every figure, with none left out or listed twice.
11. With `"while_owned"`, the volume has just the qualifying purchases that were made while their company was in the group, less their returns.
12. Growth is only shown, or a target above zero met, if the overall change is a rise, and decline is only shown if it's a fall.
13. Buying the amount in a missed threshold's bracket meets it, and a cent less doesn't.

## Other rules
- With `"last_day"`, the group is taken as it stands on the agreement's last day, and is used for the whole of both years. So a company that was bought in July brings all of its year and all of last year, and one that was sold takes both away.
- With `"while_owned"`, a purchase of last year goes by the group on the same day of this year, so who owned its company last year doesn't matter. For that, as for categories, 29 February stands for the 28th.
- A company that moves from one owner in the group to another has never left it.
- One purchase may earn under two agreements.
- A customer that is bought doesn't gain its buyer's volume. A group is the customers that the agreement names and all that they own. To pool two merged customers, name both.
- A group with no like-for-like volume last year meets no growth target. But a cent last year is enough, and with `"last_day"` a bought company that had no purchases last year adds only to this year, which is growth.
- Volume is money, in one currency with two decimal places.
- Advances aren't worked out from a forecast. Each agreement lists what was really paid.
- The rebate for volume, the rebate for growth and each mix bonus are rounded once each, to the nearest cent. Half a cent goes to the customer.
- The growth that's shown is rounded down, so it never seems to reach a target that was missed.
- A mix's margin is how much of the same volume could move out of its categories, or would have to move in. With no volume, every mix is met and nothing is earned.
- A bracket is given whenever its own amount fits, even if the books' total then wouldn't, and for a mix even if no product is in its categories yet.
- A reclassification reaches back to its own date, which may be in the past. In last year's figures for the whole group, its companies and its quarters, a purchase is classed as on the same day of this year.
- A return takes the category of its purchase, even if the product has moved since.
- A company that an agreement names stays in its group, whoever buys it.
- The program doesn't know today's date. It settles on the records that it's given, even if the year isn't over.
- Ids are compared exactly, so `Acme` isn't `acme`. Within an agreement, naming a customer or a category twice changes nothing. An empty id is still an id.
- A cause is measured on its own step's books. So a company that left takes away its purchases before the year's returns, and those returns are then no cause.
- With `"while_owned"`, a company that leaves during the year takes away the volume from that day on, but all of its like-for-like figures and its overall change. One that joins brings no like-for-like figures, but all of its overall change.
- The report's row "Overall change" follows its rule even when no growth is shown, for want of a last year.
- The report's row of other causes is there even for "1 more", or if they add up to nothing.
- An earlier step is too large whenever settling its books would be, even for a figure that an explanation doesn't show, such as the growth. That's only reported if the books have no other fault, in any agreement.
- One fault refuses all of the books, and only the first that's found is reported. The faults are:
  - an unknown field, a value that's out of range, a repeated id, or a name that isn't in the books
  - a return that's dated before its purchase, or returns that add up to more than it
  - two changes to one product or one company on the same day, or a company that owns itself at the start or on any day
  - an advance or a mix that's listed twice, as README.md defines it. The refusal gives the later of the two, and a bonus of 0 isn't the same as none
  - a mix of a category that its agreement doesn't cover, or advances that add up to less than zero
  - a figure that doesn't fit, which for money is about 92 quadrillion
