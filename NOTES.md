# Notes

## Open questions about the spec
None.

## Rules that must always hold
1. The advances plus the settlement equal the earned rebate, to the cent.
2. An agreement's volume has each qualifying purchase just once, less its returns, and nothing else. With `"while_owned"`, a purchase only qualifies if it was made while its company was in the group.
3. A return reduces the period of the original purchase, whenever the goods came back, and never by more than was bought.
4. Only real change is shown as growth or decline, and it's measured on the same companies and the same products in both years. Growth is only shown, or a target above zero met, if the overall change is a rise, and decline is only shown if it's a fall. So with either `group_basis`, if the last day's group buys and keeps as much of each product as last year, it shows neither, whatever the days of its purchases, its mergers and the reclassifications.
5. A threshold is met exactly when it was really reached, with no help from rounding, and the margin shown is right to the cent. Buying the amount in a missed threshold's bracket meets it, and a cent less doesn't.
6. Books that contradict themselves, or list an advance or a mix twice, are refused with the record at fault, and are never settled on a guess. Books with no such repeat are never refused for one.
7. An explanation accounts for the whole settlement, and changes nothing in the statement. Each step's figures, earned and turns are just what settling that step's books gives, and the four effects add up to the settlement, to the cent. After the first step, a step's causes add up to its change in every figure, with none left out or listed twice.

## Other rules
### Groups
- A customer that is bought doesn't gain its buyer's volume. To pool two merged customers, name both.
- A company that an agreement names stays in its group, whoever buys it.
- A company that moves from one owner in the group to another has never left it.

### Dates and categories
- The program doesn't know today's date. It settles on the records that it's given, even if the year isn't over.
- Where a purchase of last year goes by the same day of this year, for its group or its category, 29 February stands for the 28th.
- A return takes the category of its purchase, even if the product has moved since.

### Money and thresholds
- All money is in one currency.
- The rebate for volume, the rebate for growth and each mix bonus are rounded once each, to the nearest cent. Half a cent goes to the customer.
- A cent of like-for-like volume last year is enough to measure growth from. With `"last_day"`, a bought company that had no purchases last year adds only to this year, which is growth.
- A mix's margin is how much of the same volume could move out of its categories, or would have to move in. With no volume, every mix is met.

### The report
- A bracket is given whenever its own amount fits, even if the books' total then wouldn't, and for a mix even if no product is in its categories yet.
- The row "Overall change" follows its rule even when no growth is shown, for want of a last year.
- The row of other causes is there even for "1 more", or if they add up to nothing.

### Explanations
- A cause is measured on its own step's books. So a company that left takes away its purchases before the year's returns, and those returns are then no cause.
- With `"while_owned"`, a company that leaves during the year takes away the volume from that day on, but all of its like-for-like figures and its overall change. One that joins brings no like-for-like figures, but all of its overall change.
- An earlier step is too large whenever settling its books would be, even for a figure that an explanation doesn't show, such as the growth. That's only reported if the books have no other fault, in any agreement.

### Names and faults
- Ids are compared exactly, so `Acme` isn't `acme`. Within an agreement, naming a customer or a category twice changes nothing. An empty id is still an id.
- One fault refuses all of the books, and only the first that's found is reported. The faults are:
  - an unknown field, a value that's out of range, a repeated id, or a name that isn't in the books
  - a return that's dated before its purchase, or returns that add up to more than it
  - two changes to one product or one company on the same day, or a company that owns itself at the start or on any day
  - an advance or a mix that's listed twice, as README.md defines it. The refusal gives the later of the two, and a bonus of 0 isn't the same as none
  - a mix of a category that its agreement doesn't cover, or advances that add up to less than zero
  - a figure that doesn't fit, which for money is about 92 quadrillion
