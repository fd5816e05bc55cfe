# Notes

## Open questions
- **What is "adjustment"?** SPEC.md doesn't say. Here it's the money moved before tax: each line's change of unit price times its quantity, without signs, added up. A tie goes to the invoice that was found first.
- **How close is "close to the original proportions"?** Here, there's one factor for the whole invoice, and each adjustable price is within two cents plus a drift of its original times that factor. The caller chooses the drift. An exact invoice that would stray further isn't returned.
- **How hard should it look?** SPEC.md says "small combinations". With several lines of thousands of units, the search misses about 3% of the totals that nearly proportional prices could reach, and returns the nearest that it found. Trying combinations a second time, from the prices that scaling first gave, halved that in a trial. It would about double the work on a target that can't be reached, so it isn't done.
- **Can the engine refuse a draft?** SPEC.md says that it prices any, so one refusal fails the whole call. An engine that refuses a negative total fails on 3 × 10.00, 4 × 9.00 and a locked −5.00, for a target of 65.01, although 10.63 and 9.53 are exact. The alternative is a reply that means "not this draft", which the search would steer around.
- **Should the common factor have a limit?** It has none. To add 0.99 to a charge of 100.00 and a discount of 99.99, both go to about 9,850.00. The alternative is to move them apart within the drift first, which gives 100.99 but is less proportional.
- **How far should prices rise while the total stands still?** The search turns back once the highest has both doubled and risen by 10,000.00. So if the engine stops at zero, 10,000.00 against a locked credit of 30,000.00 is never brought to 1,000.00. Going on would hand the engine prices of up to 10 billion.
- **May prices cross a withholding's threshold to be exact?** Here they may. With 4.65% withheld above 5,000.00, three units can only come to 4,900.01 by being 4.9% dearer and withheld from. The alternative is the nearest total, a cent away.
- **Are unit prices whole cents?** SPEC.md speaks of cent changes, so they are, although a Mexican CFDI allows six places. Quantities have six.

## Rules that must always hold
1. An invoice is called exact only if my engine returned the target, to the cent, for those very lines.
2. My locked prices, quantities and tax categories never change, and no line is added, dropped or moved.
3. If any draft hit the target, and my engine didn't fail, I get an exact invoice, and none that hit it needed less adjustment.
4. Otherwise I get the nearest totals that my engine returned below and above the target, each with the lines that gave it.
5. My prices stay close to their original proportions. A charge never becomes free or a discount, and a discount never becomes free or a charge.
6. My engine is called no more often than I allowed, and never again after it fails. If it fails, I'm told.
7. Unless it runs out of calls, the search doesn't give up until it has narrowed a jump over my target to one cent on one line, or has tried both the lowest prices and much higher ones.
8. If my arguments are in range, there's enough memory and my engine returns, the call returns too, and doesn't abort my program.

## Other rules
- An unlocked line whose price or quantity is zero is left as it is.
- A price can be negative, for a discount, and so can a quantity, for a return. Such lines are scaled by the same factor as the others, so charges and discounts that nearly cancel can both move a long way.
- The original lines are priced first. If they already hit the target, they're the answer.
- Once scaling finds an exact invoice, no combinations are tried, even if a less proportional invoice would need less adjustment.
- Of two drafts with the same nearest total, the one with less adjustment is returned.
- A side on which no total was found is empty, as when the locked lines alone come to more than the target.
- If the engine fails on any draft, the whole call fails, and what was found before is dropped.
