# Reviews

## 2027-01-08, at 1fb0d5d (floors)

I called the released library from C. Unless a case says otherwise, the engine rounds each line to the cent and adds no tax, lines allow 2 places, and the options are the defaults.

I tried cases from each of the ticket's eight, arguments on and past their limits, a million lines, and engines that fail or decline. I also tried about 195,000 invoices built from a known answer, with floors, discounts, returns, finer places, a withholding's threshold and limits on the total. No draft went under a floor or changed a floor, a quantity or a locked price, and nothing crashed. Without floors, 6,000 invoices on four threads got the same drafts and answers as at a6cbbaa. A caller that's compiled with the old header fails to link.

### Bug: with a discount, a floor loses an exact invoice that doesn't go under it

Each of these is exact if its floors are left out, at prices that keep to those floors. That invoice is the right answer with the floors too, since it's in proportion, its discount has shrunk, and a price may be right on its floor. Instead the answer has nothing below and isn't `is_cut_short`, which is just how a target that the floors put out of reach looks. Allowing ten million calls changes nothing.

| Lines | Target | Exact without floors | With floors, only above |
|-|-|-|-|
| 3 × 35.00 with a floor of 28.00, and 1 × −26.78 | 62.57 | 28.00, −21.43 | 62.58, at 28.00, −21.42 |
| 10 × 100.00 with a floor of 90.00, and 1 × −100.00 | 809.99 | 90.00, −90.01 | 810.00, at 90.00, −90.00 |
| 10,000 × 24.37 with a floor of 23.00, and 1 × −5,000.00 | 225,270.00 | 23.00, −4,730.00 | 225,280.06, at 23.00, −4,719.94 |
| 1,000 × 18.79 with a floor of 17.49, 250 × 27.02 with a floor of 25.54, and 1 × −6,532.97, the last two with 16% tax | 17,734.23 | 17.49, 25.54, −6,174.46 | 17,841.68, at 17.49, 25.54, −6,081.83 |

The first is plain scaling, by 0.8001, and README.md says that totals which scaling reaches are found, given enough calls. The second is one cent on one line from the invoice that's returned. So NOTES.md's open question, on whether a discount should grow, doesn't excuse them.

It takes a target near the lowest total that the floors allow. I solved drawn invoices with no floors, and again with floors at or up to 0.10 under the answer's prices. With a discount, 1,070 of 22,431 stopped being exact, and 1,031 stayed so with ten million calls. With no discount or return, 10 of 8,676 did.

### For the owner to decide

These look deliberate or are documented, but could hurt a user. I saw each one.

1. **A discount can grow to make up a cut,** within the drift, although README.md and NOTES.md say that it doesn't. 100.00 with a floor of 99.00, less 10.00, is exact for 88.80 at 99.00 and −10.20. Yet with a floor of 90.00 it doesn't reach 80.90, even at a drift of 10%.
2. **An exact invoice can have prices that nobody would agree to,** and nothing flags it. 100.00 with a floor of 95.50, and 200.00 with none, come to 95.51 with the second at 0.01. 100.00 less 99.99 comes to 1.00 at 9,850.04 and −9,849.04. With 4.65% withheld above 5,000.00, 3 × 1,633.00 goes to 1,712.99 to add 1.01.
3. **Floors can use up the calls before the last stage is done.** Take 16 lines of 1,000 × 1,000.00 that allow 6 places, with floors of 950.000123, 930.000123 and so on. The floors' own total, 12,800,001.92, takes 2,554 calls, and with the default it's cut short, 0.16 above. Four such lines aren't exact in the 500 calls that README.md suggests for six places.
4. **A floor near a threshold can use them up too.** Take 3 × 80.48 with a floor of 80.48, and 1 × −17.41 with 16% tax, and withhold 4.65% of a subtotal above 228.18. A target of 217.94 is cut short between 215.43 and 219.76. It takes 11,129 calls, and without the floor it's exact within the default.
5. **With more than 16 floors, the lowest total can be missed,** with no warning. Take 20 lines of 100.00 with floors of 99.00, 97.00 and so on, of which the second has 1,000 units, less 10,000.00. For a target of 50,000.00, above is 89,160.21, although scaling gives 89,145.00.
6. **With both a lowest and a highest total, a target between them can be missed by far,** with no warning. Take 988.00 and −524.21, and with 16% tax, 0.25 × 3,418.00 on its floor and −1 × 615.02 with a floor of 448.96. If the engine prices only 708.92 to 742.59, a target of 709.92 gets just 738.62, although 510.19, −270.70, 3,418.00 and 448.96 is exact. 8 of 16,000 such invoices were missed by over 1.00.
7. **Other declines hide exact invoices too.** With 4.65% withheld above 5,000.00, 3 × 1,000.00 is exact for 4,799.00 at 1,677.68, but that's missed if totals over 4,800.00 are declined. An engine that declined a fifth of all totals, with no pattern, got an exact invoice for 1,582 of 2,000, which is about as many as it would price.
8. **A total that stands still ends the search.** If the engine gives zero for a negative total, 10,000.00 against a locked −30,000.00 gets only 0.00 for a target of 1,000.00.
9. **An engine mustn't write a draft's prices into the array that was passed to `solve`,** as an adapter for code that prices an invoice in place might. The header forbids it, but nothing notices. With 16% tax and 6 places, 1 × 100.00 then gets 86.21174 and 86.21826 for a target of 100.01, in place of 86.21 and 86.22.

## 2027-01-08, at 3c3ebc5 (a second look, away from floors)

The code is the same as above, so that review's bug stands. I called the released library from C, with the same defaults for a case. "With 16% tax" is the engine of hosts/c/mexico.c, on goods.

I tried about 160,000 invoices of 2 to 200 lines, most of them built from a known answer. They had original prices of 2 to 6 places, very small quantities, or many equal lines. There were twelve engines, including ones with cash rounding, truncation, a tax on a tax, and several withholdings with thresholds. I compared answers after changing just the lines' order, the drift, the calls or the allowed places. Nothing went wrong with an empty invoice, totals at the ends of 64 bits, or an engine that itself calls `solve`. A reply of no known kind, or a limit on memory, stops the call in a way that `backsolve_TRY` catches.

### Bug 1: if the original prices use 4 to 6 places, easy exact invoices are missed

Take 1 × 86.206897 and 1 × 215.517241, allowing 6 places, with 16% tax. Those are shelf prices of 100.00 and 250.00 with the tax taken out, so they come to 350.00. The target is 315.00, which is 10% off.

- **The right answer** is exact, as at 77.58 and 193.97. Each is under a cent from 90% of its original, so they're well within the drift. The library finds those very prices in 40 calls if the originals are written as 86.21 and 215.52. SPEC.md has it search small combinations of cent changes where rounding makes the total jump, and this one only rounds a share the other way.
- **The library** gives 314.99 and 315.01, and is cut short after all 2,000 calls. With ten million allowed, it makes 200,161 and gives the same totals, and isn't `is_cut_short`.

Those lines miss 7 of the 50 whole targets from 300.00 to 349.00, at either limit, and in cents they miss none. Written as 86.2069 and 215.5172, they miss 5 by default. One is 349.00, which is exact at 85.95 and 214.91, and takes 10,263 calls.

These are the misses among totals that are known to be reachable, on lines of about 17.00 to 1,700.00 that allow 6 places, with 16% tax:

| Places in the original prices | 2 | 3 | 4 | 5 | 6 |
|-|-|-|-|-|-|
| Of 1,000 invoices, with two lines of one unit | 0 | 0 | 90 | 104 | 129 |
| Of 5,000, with two to six lines of 1 to 10 units | 0 | 0 | 37 | 90 | 170 |

None of them is among the cases where README.md says that misses are likeliest, and it reports no miss at all for finer prices.

Prices in cents are missed in the same way if the quantities are very small. With 16% tax, 0.002 × 12,000.00 and 0.001 × 39,000.00 are exact for 65.77 at 10,790.00 and 35,120.00. The library gives 65.76 and 65.78, even with ten million calls allowed.

### Bug 2: the engine loses the caller's rounding mode, so an "exact" invoice can be a cent out

This only affects an engine that uses floating point, in a program that sets the rounding mode. The sample engine is in integers, and is safe.

The program calls `fesetround(FE_TOWARDZERO)` once, at its start, and is compiled with `-frounding-math`. Its engine adds `llrint(cents * 16 / 100.0)` to each line's amount, so the tax is truncated. The invoice is 1 × 100.00, and the target is 100.02.

- **The right answer** is exact at 86.23, with a tax of 13.79. SPEC.md makes the caller's tax and rounding code the only authority.
- **The library** calls 86.22 exact. When the program then prices that invoice with the same engine, it comes to 100.01. During `solve`, the engine runs with rounding to the nearest, and so gives a total that it gives nowhere else.

Of the 1,000 targets from 100.00 to 109.99, 862 were called exact, and 414 of those weren't. With `FE_UPWARD`, 413 weren't. If the adapter sets the mode again for each draft, all are right. Neither README.md nor backsolve.h warns of this. A comment in backsolve_rt.h says that a call sets the mode, but not that the engine runs in it.

### For the owner to decide

README.md allows for misses and for using all the calls, but these could surprise a user. I saw each one.

1. **Allowing finer prices can lose an exact invoice altogether.** NOTES.md says that it "gets a finer price", but there may be none. Let the engine add 16% to the unit price, and round that to the cent before it multiplies. 137 × 120.00 and 92 × 290.00 are exact for 45,000.00 at 108.62 and 259.91, in 513 calls. If they allow 6 places, the search is cut short a cent either side. With such an engine, letting one line have 6 places lost 255 of 1,256 exact invoices. With the other eleven engines it lost none.
2. **A wider drift can lose one,** with no warning. 2,124 × 25.97 and 127 × 1,577.28 are exact for 206,398.00 at 2%, at 20.57 and 1,281.16. At 10% they get 206,397.97 and 206,398.01. That change lost about 1 exact invoice in 120, on lines of up to 5,000 units.
3. **So can the order of the lines.** 1,585 × 114.37, 1,605 × 992.32 and 57 × 301.08 are exact for 1,567,759.00, but in reverse they miss by a cent. That's about 1 in 400.
4. **An invoice three cents from the original can be missed,** with no warning. Take 6 × 303.26, 346 × 66.37, 185 × 14.61, 6 × 1,873.60 and 12 × 1,585.89. They're exact for 57,760.50 with the last three at 14.62, 1,873.61 and 1,585.88, but get 57,760.45 and 57,760.51.
5. **The largest invoice takes minutes if it can't be exact.** A million lines of 2 × 100.00, with a target of 180,000,000.01, took 139 s for their 2,000 calls, of which about 17 s was the engine's. An exact invoice of that size took 2 to 5 s.
