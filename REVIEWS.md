# Reviews

## 2027-01-06, an independent review

I read the spec, the code and the claims, and ran the built program. I tried odd numbers, dates, names and JSON, figures at the limit, input that's empty, doubled or the program's own output, a closed output, and books that are large in one way at a time. I also tried the library from another project, and each gap that README.md, NOTES.md or the last closing note names. No statement broke a rule of SPEC.md, and nothing panicked.

### Bugs
All three are fixed, and test/library.sh and test/shapes.py hold them.

1. **No other project can use the library.** In a new project, run `stet add` on this repository or on its src/. It should be added, since SPEC.md asks for a library. Both are refused, the second with "None of the source's modules is marked `pub module`".
2. **A customer with an agreement for each category takes minutes.** Give one customer a million purchases in 2,000 categories, and an agreement for each. README.md says that a million purchases under 2,000 agreements take about 1.5 seconds, and here too each purchase counts just once. It took 5 minutes, and 66 seconds with 500 categories.
3. **One wrong owner takes minutes to report.** List 100,000 stores, and then their head office as its own owner. That should be refused about as fast as the corrected books are settled, in 0.1 seconds. It took 3.5 minutes, and 9 seconds with 20,000 stores.

### For the owner to decide
SPEC.md allows each of these, so the review left them as they were. The numbers in brackets are the open questions that NOTES.md had then. The owner has since had 4 and 8 mended, and confirmed the other answers as rules.

- **A reclassification can look like growth (4).** A customer buys 100,000 of tools and 50,000 of hoses in each year, the hoses on 30 June 2025 and 1 July 2026. If hoses become tools on 1 July 2026, it shows 50% growth, and earns 2,500 at 5%. With no reclassification, or one dated 1 January, it shows none. The alternative is to measure growth with each product in the category that it has on the last day, for the whole of both years.
- **A merger can pay twice for one purchase (2).** A and B each buy 100,000 at 2%, and A buys B on 31 December. A earns 4,000, and B still earns 2,000. The alternative is to refuse such books, or to let an agreement leave a company out.
- **A sale on the last day takes away a whole year (1).** If A sells B on 31 December, the 2,000 that was advanced on B's purchases is clawed back. The alternative is to count a company for the months that it was owned, in both years.
- **Buying a new customer is growth (5).** If A is flat at 100,000, and buys B, which bought 100,000 this year and nothing last year, that's 100% growth. And a cent bought last year lets a group meet any growth target, where nothing at all lets it meet none. The alternative is a least volume for last year.
- **An advance or a mix that's listed twice counts twice (8).** Neither has an id. An advance of 2,000 that's pasted twice is clawed back, with no warning. The alternative is to give advances ids, and to refuse a repeated mix.
- **Two shapes that real books shouldn't have are still slow.** A chain of 20,000 companies, each owning the next, takes 6.5 seconds, and that grows with the square of the depth. A million purchases of a product that was reclassified 1,000 times take 11 seconds, where they took 3 before the fix for bug 2.
