# Reviews

## 2027-01-06, an independent review

I read the spec, the code and the claims, and ran the built program. I tried odd numbers, dates, names and JSON, figures at the limit, input that's empty, doubled or the program's own output, a closed output, and books that are large in one way at a time. I also tried the library from another project, and each gap that README.md, NOTES.md or the last closing note names. No statement broke a rule of SPEC.md, and nothing panicked.

### Bugs
All three are fixed, and test/library.sh and test/shapes.py hold them.

1. **No other project can use the library.** In a new project, run `stet add` on this repository or on its src/. It should be added, since SPEC.md asks for a library. Both are refused, the second with "None of the source's modules is marked `pub module`".
2. **A customer with an agreement for each category takes minutes.** Give one customer a million purchases in 2,000 categories, and an agreement for each. README.md says that a million purchases under 2,000 agreements take about 1.5 seconds, and here too each purchase counts just once. It took 5 minutes, and 66 seconds with 500 categories.
3. **One wrong owner takes minutes to report.** List 100,000 stores, and then their head office as its own owner. That should be refused about as fast as the corrected books are settled, in 0.1 seconds. It took 3.5 minutes, and 9 seconds with 20,000 stores.

### For the owner to decide
SPEC.md allows each of these, so the review left them as they were. The numbers in brackets are the open questions that NOTES.md had then. The owner has since had 4 and 8 mended, and confirmed the other answers as rules.

- **A reclassification can look like growth (4).** A customer buys 100,000 of tools and 50,000 of hoses in each year, the hoses on 30 June 2025 and 1 July 2026. If hoses become tools on 1 July 2026, it shows 50% growth, and earns 2,500 at 5%. With no reclassification, or one dated 1 January, it shows none. The alternative is to measure growth with each product in the category that it has on the last day, for the whole of both years.
- **A merger can pay twice for one purchase (2).** A and B each buy 100,000 at 2%, and A buys B on 31 December. A earns 4,000, and B still earns 2,000. The alternative is to refuse such books, or to let an agreement leave a company out.
- **A sale on the last day takes away a whole year (1).** If A sells B on 31 December, the 2,000 that was advanced on B's purchases is clawed back. The alternative is to count a company for the months that it was owned, in both years.
- **Buying a new customer is growth (5).** If A is flat at 100,000, and buys B, which bought 100,000 this year and nothing last year, that's 100% growth. And a cent bought last year lets a group meet any growth target, where nothing at all lets it meet none. The alternative is a least volume for last year.
- **An advance or a mix that's listed twice counts twice (8).** Neither has an id. An advance of 2,000 that's pasted twice is clawed back, with no warning. The alternative is to give advances ids, and to refuse a repeated mix.
- **Two shapes that real books shouldn't have are still slow.** A chain of 20,000 companies, each owning the next, takes 6.5 seconds, and that grows with the square of the depth. A million purchases of a product that was reclassified 1,000 times take 11 seconds, where they took 3 before the fix for bug 2.

## 2027-01-07, a review after `--explain` and `group_basis`

I read the spec, the code and the claims, and ran the built program. I compared it with a model of my own on 3,000 generated books, on both group bases, with leap days, changes on a year's first and last days, and companies that come and go. That covered the settlement, the volumes by company and by quarter, and each step's figures, earned, turns and causes. I also tried odd numbers, dates, names and values of `group_basis`, figures at the limit, input that's cut short, doubled or the program's own output, a link, a full disk, the library from another project, and a million purchases in a dozen shapes. On two of those shapes, without the term, the output is the same as before the ticket, in about the same time.

### Bugs
I found none.

### For the owner to decide
The first three are what open question 1 in NOTES.md can cost. In each, the agreement is Acme's for 2026, with `"while_owned"` and a growth target of 5% that pays 5%.

1. **A flat merger earns a growth rebate.** Acme and Bolt each buy 100,000 of saws on 1 September 2025. Acme buys Bolt on 1 July 2026, and orders all 200,000 itself on 1 September. The statement has 200,000 for the whole group in both years, yet shows 100% growth and pays 5,000. With `"last_day"` it shows 0% and pays nothing. An earlier ticket asked for rule 4 "back in full", and this one didn't ask to narrow it, but NOTES.md now holds it only of the companies that are in the group all year. One alternative is to meet a target only if the whole group's two volumes meet it too.
2. **A sale on the last day still takes away a year's growth rebate.** Acme buys nothing itself, and its subsidiary Bolt goes from 100,000 to 150,000, which earns 2,500. If Bolt is sold on 31 December, its purchases all still count toward the volume, but the 2,500 is lost, with "missed: no volume last year". That's the kind of clawback that the ticket set out to end. The alternative is to compare a company on the days that it's in the group, where an order that slips past the date of a change looks like growth or decline.
3. **A group that halves can be paid for growth on all that it buys.** Acme goes from 100 to 110, and Bolt, which is sold on 31 December, from 1,000,000 to 500,000. With `"growth_basis": "whole_volume"`, Acme's 10% earns 25,005.50, nearly all on the purchases of Bolt, whose decline isn't measured. The alternative is that of 1, or to pay only on the compared companies' volume.
4. **Some large books are slow to explain.** Each of these has a million purchases, and none counts under two agreements. Only the last needs `"while_owned"`. I don't call them bugs, since those that take a minute or more aren't likely books.

   | Agreements | Settled | Explained |
   |-|-|-|
   | One for each of 2,000 customers, as in README.md | 2 s | 5 s |
   | One for each of 40 customers in each of 50 categories, so also 2,000 | 5 s | 17 to 22 s |
   | The same, with 200 customers and 100 categories | 9 s | 54 s |
   | The same, with 300 and 300 | 25 s | 113 s |
   | One for each of 2,000 customers, which lists all but one of 2,000 categories | 11 s | 21 s |
   | Just one, which lists all but one of 20,000 categories | 15 s | 67 s |
   | Just one, whose holding company of 20,000 stores moves within the group daily | 8 s | 35 s, in 2.5 GB |
