# Reviews

## 2027-01-06, an independent review

I read the spec, the code and the claims, and ran the built program. I tried odd numbers, dates, names and JSON, figures at the limit, input that's empty, doubled or the program's own output, a closed output, and books that are large in one way at a time. I also tried the library from another project, and each gap that README.md, NOTES.md or the last closing note names. No statement broke a rule of SPEC.md, and nothing panicked.

### Bugs
All three are fixed, and test/library.sh and test/shapes.py hold them.

1. **No other project can use the library.** In a new project, run `stet add` on this repository or on its src/. It should be added, since SPEC.md asks for a library. Both are refused, the second with "None of the source's modules is marked `pub module`".
2. **A customer with an agreement for each category takes minutes.** Give one customer a million purchases in 2,000 categories, and an agreement for each. README.md says that a million purchases under 2,000 agreements take about 1.5 seconds, and here too each purchase counts just once. It took 5 minutes, and 66 seconds with 500 categories.
3. **One wrong owner takes minutes to report.** List 100,000 stores, and then their head office as its own owner. That should be refused about as fast as the corrected books are settled, in 0.1 seconds. It took 3.5 minutes, and 9 seconds with 20,000 stores.

### For the owner to decide
SPEC.md allows each of these, so the review left them as they were. The numbers in brackets are the open questions that NOTES.md had then. The owner has since had 4 and 8 mended, and confirmed the other answers as rules.

- **A reclassification can look like growth (4).** A customer buys 100,000 of tools and 50,000 of hoses in each year, the hoses on 30 June 2025 and 1 July 2026. If hoses become tools on 1 July 2026, it shows 50% growth, and earns 2,500 at 5%. With no reclassification, or one dated 1 January, it shows none. The alternative is to measure growth with each product in the category that it has on the last day, for the whole of both years.
- **A merger can pay twice for one purchase (2).** A and B each buy 100,000 at 2%, and A buys B on 31 December. A earns 4,000, and B still earns 2,000. The alternative is to refuse such books, or to let an agreement leave a company out.
- **A sale on the last day takes away a whole year (1).** If A sells B on 31 December, the 2,000 that was advanced on B's purchases is clawed back. The alternative is to count a company for the months that it was owned, in both years.
- **Buying a new customer is growth (5).** If A is flat at 100,000, and buys B, which bought 100,000 this year and nothing last year, that's 100% growth. And a cent bought last year lets a group meet any growth target, where nothing at all lets it meet none. The alternative is a least volume for last year.
- **An advance or a mix that's listed twice counts twice (8).** Neither has an id. An advance of 2,000 that's pasted twice is clawed back, with no warning. The alternative is to give advances ids, and to refuse a repeated mix.
- **Two shapes that real books shouldn't have are still slow.** A chain of 20,000 companies, each owning the next, takes 6.5 seconds, and that grows with the square of the depth. A million purchases of a product that was reclassified 1,000 times take 11 seconds, where they took 3 before the fix for bug 2.

## 2027-01-07, a review after `--explain` and `group_basis`

I read the spec, the code and the claims, and ran the built program. I compared it with a model of my own on 3,000 generated books, on both group bases, with leap days, changes on a year's first and last days, and companies that come and go. That covered the settlement, the volumes by company and by quarter, and each step's figures, earned, turns and causes. I also tried odd numbers, dates, names and values of `group_basis`, figures at the limit, input that's cut short, doubled or the program's own output, a link, a full disk, the library from another project, and a million purchases in a dozen shapes. On two of those shapes, without the term, the output is the same as before the ticket, in about the same time.

### Bugs
I found none.

### For the owner to decide
The first three are what open question 1 in NOTES.md can cost. In each, the agreement is Acme's for 2026, with `"while_owned"` and a growth target of 5% that pays 5%.

1. **A flat merger earns a growth rebate.** Acme and Bolt each buy 100,000 of saws on 1 September 2025. Acme buys Bolt on 1 July 2026, and orders all 200,000 itself on 1 September. The statement has 200,000 for the whole group in both years, yet shows 100% growth and pays 5,000. With `"last_day"` it shows 0% and pays nothing. An earlier ticket asked for rule 4 "back in full", and this one didn't ask to narrow it, but NOTES.md now holds it only of the companies that are in the group all year. One alternative is to meet a target only if the whole group's two volumes meet it too.
2. **A sale on the last day still takes away a year's growth rebate.** Acme buys nothing itself, and its subsidiary Bolt goes from 100,000 to 150,000, which earns 2,500. If Bolt is sold on 31 December, its purchases all still count toward the volume, but the 2,500 is lost, with "missed: no volume last year". That's the kind of clawback that the ticket set out to end. The alternative is to compare a company on the days that it's in the group, where an order that slips past the date of a change looks like growth or decline.
3. **A group that halves can be paid for growth on all that it buys.** Acme goes from 100 to 110, and Bolt, which is sold on 31 December, from 1,000,000 to 500,000. With `"growth_basis": "whole_volume"`, Acme's 10% earns 25,005.50, nearly all on the purchases of Bolt, whose decline isn't measured. The alternative is that of 1, or to pay only on the compared companies' volume.
4. **Some large books are slow to explain.** Each of these has a million purchases, and none counts under two agreements. Only the last needs `"while_owned"`. I don't call them bugs, since those that take a minute or more aren't likely books.

   | Agreements | Settled | Explained |
   |-|-|-|
   | One for each of 2,000 customers, as in README.md | 2 s | 5 s |
   | One for each of 40 customers in each of 50 categories, so also 2,000 | 5 s | 17 to 22 s |
   | The same, with 200 customers and 100 categories | 9 s | 54 s |
   | The same, with 300 and 300 | 25 s | 113 s |
   | One for each of 2,000 customers, which lists all but one of 2,000 categories | 11 s | 21 s |
   | Just one, which lists all but one of 20,000 categories | 15 s | 67 s |
   | Just one, whose holding company of 20,000 stores moves within the group daily | 8 s | 35 s, in 2.5 GB |

## 2027-01-07, a second review of the same program

I looked where the last review didn't. On 1,500 generated books, I read the report's figures back and held them against the JSON. I also changed those books in ways that shouldn't matter: shuffled, moved by 400 years, put beside another firm's, with every category listed, with changes that change nothing, and run again with the settlement as an advance. I tried repeated JSON keys, nulls, other encodings, control characters in the report, slow pipes, 4.4 GB of padded input, ten million purchases, and 17 more large shapes, such as ten years of books, every purchase returned, and a million products. From another project, I read the library's JSON back into its types, and tried the years 0 and 9999.

### Bugs
I found none.

### For the owner to decide
Each of these follows the rules as they're written, and none gives a warning. Agreements are for 2026 and have the default terms, unless it says otherwise. In 1 to 3, a growth target of 5% pays 5%.

1. **Retiring a product can turn flat buying into growth.** Acme's agreement covers tools. It buys 100,000 each of saws and drills in 2025, and 200,000 of saws in 2026, which earns nothing. If drills then move to clearance on 31 December 2026, the volume is still 200,000 in both years, but it shows 100% growth and pays 5,000. With `"growth_basis": "whole_volume"`, saws that go from 100 to 110 and drills that go from 1,000,000 to 500,000 earn 25,005.50. These are the last review's 1 and 3, but they don't need `"while_owned"`, and a product that's no longer bought is a likely one to move. README.md only warns that real growth goes unmeasured. The alternative is the same: meet a target only if the whole group's two volumes meet it too.
2. **A flat merger can earn a growth rebate under the bought company's agreement.** Acme and Bolt each buy 100,000 in 2025. Acme buys Bolt on 1 July 2026, and Bolt then orders all 200,000. Acme's agreement shows 0%, but Bolt's shows 100% and pays 5,000. Naming both companies in Bolt's agreement avoids it. The alternative is to point out an agreement whose customer changed hands.
3. **Books that start too late look like growth.** Acme buys 10,000 every month, and its agreement starts in April 2026. If the purchases were exported from January 2026, and not April 2025, it shows 300% growth and pays 4,500. The only sign is three quarters with nothing last year. The alternative is to let the books say which day they start on.
4. **A sale between two customers can pay twice, or not at all.** Bolt buys 100,000 on 1 March, and Acme sells it to Cedar on 1 July. Acme and Cedar each get 2%. If only Acme's agreement has `"while_owned"`, both earn 2,000, and if only Cedar's has, neither does. Without the term, both earn it if Cedar's year starts in April, the purchase is on 1 September, and the sale is on 1 February 2027. A renewal that starts three months early also pays twice on those months. NOTES.md lets a purchase earn under two agreements, but README.md only warns of the bought company's own. The alternative is to show how much of a volume also counts under another agreement.
5. **Buying what a mix was "missed by" doesn't meet it.** With 10,000 of 100,000 in garden, a share of 25% is "missed by 15,000.00". Buy 15,000 more of garden, and it's still missed by 3,750, since it takes 20,000. NOTES.md defines the margin as volume that moves, but the report words it just as it does a tier's. The alternative is to say so in the report.
6. **Many mixes in one agreement are slow to explain.** A million purchases under one agreement with 50 mixes are settled in 2 seconds and explained in 10. With 500 mixes, which isn't likely, that's 9 seconds and about a minute.
