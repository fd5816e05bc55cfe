# Notes

## Open questions
None.

## Rules that must always hold
1. An invoice is called exact only if my engine returned the target, to the cent, for those very lines, and it comes to the target again when my program prices it. So my engine runs in the floating-point rounding mode that my program has set, and the library never changes that mode.
2. If any draft hit the target, and my engine didn't fail, I get an exact invoice, and none that hit it needed less adjustment. Otherwise I get the nearest totals that my engine returned below and above the target, each with the lines that gave it.
3. I never get an invoice that my engine declined, unless it also gave a total for those very lines.
4. Every draft and answer keeps my terms. Locked prices, quantities, tax categories, allowed places and floors never change, and no line is added, dropped or moved. No price has more places than its line allows, or is below its line's floor.
5. My prices stay close to their original proportions in every draft and answer, even a price that's on its floor. A charge never becomes free or a discount, and a discount never becomes free or a charge.
6. Once an invoice is exact, my engine sees no draft from a later stage.
7. My engine is called no more often than I allowed. Declined drafts count toward that, and the answer says how many there were.
8. If my engine fails, or declines my original lines, it isn't called again, and the call fails with a problem that says which. No other decline fails the call.
9. If my arguments are in range, there's enough memory and my engine returns, the call returns too, and doesn't abort my program.
10. Unless it runs out of calls, the search doesn't give up until it has narrowed a jump over my target to one step on one line, or has tried both the lowest prices that my floors and my drift allow and much higher ones. Where declined drafts are in the way, it closes in on those instead, until a priced draft and a declined one differ by a step on one line. A step here is one in the last place that the line allows.
11. Within the limits that README.md gives, reachable totals are found as reliably for fine original prices and very small quantities as for whole units in whole cents. Near the floors, they're found as reliably with a discount or a return as without.
12. A caller or an engine that was written for prices in cents never silently reads the wrong amount. It fails to compile.

## Other rules
- If the original lines already hit the target, they're the answer, after one call.
- Once scaling finds an exact invoice, no combinations are tried, even if a less proportional invoice would need less adjustment.
- If a finer stage happens on an exact draft that an earlier stage could have made, the search ends there.
- A stage's first scaling may use any calls that are left, and so may a stage that has found an exact invoice. Calls that a stage doesn't use go to the later ones, and the search never returns to it.
- If an original price is finer than a cent, or a quantity is 0.2 or less, combinations of steps are followed by combinations of cents, first of each amount and then of each price. Each kind that's needed gets an equal part of the calls, and at least 100 if there are that many.
- From each place where a line meets its floor, and from the lowest prices, the search raises just the discounts and returns if the total is too high, or else just the charges.
