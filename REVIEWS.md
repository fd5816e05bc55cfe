# Reviews

## 2027-01-08, at 1fb0d5d (floors)

I called the released library from C. Unless a case says otherwise, the engine rounds each line to the cent and adds no tax, lines allow 2 places, and the options are the defaults.

I tried cases from each of the ticket's eight, arguments on and past their limits, a million lines, and engines that fail or decline. I also tried about 195,000 invoices built from a known answer, with floors, discounts, returns, finer places, a withholding's threshold and limits on the total. No draft went under a floor or changed a floor, a quantity or a locked price, and nothing crashed. Without floors, 6,000 invoices on four threads got the same drafts and answers as at a6cbbaa. A caller that's compiled with the old header fails to link.

### Bug: with a discount, a floor loses an exact invoice that doesn't go under it

Each of these is exact if its floors are left out, at prices that keep to those floors. That invoice is the right answer with the floors too, since it's in proportion, its discount has shrunk, and a price may be right on its floor. Instead the answer has nothing below and isn't `is_cut_short`, which is just how a target that the floors put out of reach looks. Allowing ten million calls changes nothing.

| Lines | Target | Exact without floors | With floors, only above |
|-|-|-|-|
| 3 × 35.00 with a floor of 28.00, and 1 × −26.78 | 62.57 | 28.00, −21.43 | 62.58, at 28.00, −21.42 |
| 10 × 100.00 with a floor of 90.00, and 1 × −100.00 | 809.99 | 90.00, −90.01 | 810.00, at 90.00, −90.00 |
| 10,000 × 24.37 with a floor of 23.00, and 1 × −5,000.00 | 225,270.00 | 23.00, −4,730.00 | 225,280.06, at 23.00, −4,719.94 |
| 1,000 × 18.79 with a floor of 17.49, 250 × 27.02 with a floor of 25.54, and 1 × −6,532.97, the last two with 16% tax | 17,734.23 | 17.49, 25.54, −6,174.46 | 17,841.68, at 17.49, 25.54, −6,081.83 |

The first is plain scaling, by 0.8001, and README.md says that totals which scaling reaches are found, given enough calls. The second is one cent on one line from the invoice that's returned. So NOTES.md's open question, on whether a discount should grow, doesn't excuse them.

It takes a target near the lowest total that the floors allow. I solved drawn invoices with no floors, and again with floors at or up to 0.10 under the answer's prices. With a discount, 1,070 of 22,431 stopped being exact, and 1,031 stayed so with ten million calls. With no discount or return, 10 of 8,676 did.

### For the owner to decide

These look deliberate or are documented, but could hurt a user. I saw each one.

1. **A discount can grow to make up a cut,** within the drift, although README.md and NOTES.md say that it doesn't. 100.00 with a floor of 99.00, less 10.00, is exact for 88.80 at 99.00 and −10.20. Yet with a floor of 90.00 it doesn't reach 80.90, even at a drift of 10%.
2. **An exact invoice can have prices that nobody would agree to,** and nothing flags it. 100.00 with a floor of 95.50, and 200.00 with none, come to 95.51 with the second at 0.01. 100.00 less 99.99 comes to 1.00 at 9,850.04 and −9,849.04. With 4.65% withheld above 5,000.00, 3 × 1,633.00 goes to 1,712.99 to add 1.01.
3. **Floors can use up the calls before the last stage is done.** Take 16 lines of 1,000 × 1,000.00 that allow 6 places, with floors of 950.000123, 930.000123 and so on. The floors' own total, 12,800,001.92, takes 2,554 calls, and with the default it's cut short, 0.16 above. Four such lines aren't exact in the 500 calls that README.md suggests for six places.
4. **A floor near a threshold can use them up too.** Take 3 × 80.48 with a floor of 80.48, and 1 × −17.41 with 16% tax, and withhold 4.65% of a subtotal above 228.18. A target of 217.94 is cut short between 215.43 and 219.76. It takes 11,129 calls, and without the floor it's exact within the default.
5. **With more than 16 floors, the lowest total can be missed,** with no warning. Take 20 lines of 100.00 with floors of 99.00, 97.00 and so on, of which the second has 1,000 units, less 10,000.00. For a target of 50,000.00, above is 89,160.21, although scaling gives 89,145.00.
6. **With both a lowest and a highest total, a target between them can be missed by far,** with no warning. Take 988.00 and −524.21, and with 16% tax, 0.25 × 3,418.00 on its floor and −1 × 615.02 with a floor of 448.96. If the engine prices only 708.92 to 742.59, a target of 709.92 gets just 738.62, although 510.19, −270.70, 3,418.00 and 448.96 is exact. 8 of 16,000 such invoices were missed by over 1.00.
7. **Other declines hide exact invoices too.** With 4.65% withheld above 5,000.00, 3 × 1,000.00 is exact for 4,799.00 at 1,677.68, but that's missed if totals over 4,800.00 are declined. An engine that declined a fifth of all totals, with no pattern, got an exact invoice for 1,582 of 2,000, which is about as many as it would price.
8. **A total that stands still ends the search.** If the engine gives zero for a negative total, 10,000.00 against a locked −30,000.00 gets only 0.00 for a target of 1,000.00.
9. **An engine mustn't write a draft's prices into the array that was passed to `solve`,** as an adapter for code that prices an invoice in place might. The header forbids it, but nothing notices. With 16% tax and 6 places, 1 × 100.00 then gets 86.21174 and 86.21826 for a target of 100.01, in place of 86.21 and 86.22.
