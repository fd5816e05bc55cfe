# Notes

## Open questions
None.

## Rules that must always hold
1. An invoice is called exact only if my engine returned the target, to the cent, for those very lines.
2. My locked prices, quantities, tax categories, allowed places and floors never change, and no line is added, dropped or moved.
3. If any draft hit the target, and my engine didn't fail, I get an exact invoice, and none that hit it needed less adjustment.
4. Otherwise I get the nearest totals that my engine returned below and above the target, each with the lines that gave it.
5. My prices stay close to their original proportions, in every draft and answer, with floors or without. A price on its floor is no exception. A charge never becomes free or a discount, and a discount never becomes free or a charge.
6. My engine is called no more often than I allowed, and never again after it fails. If it fails, I'm told.
7. Unless it runs out of calls, the search doesn't give up until it has narrowed a jump over my target to one step on one line, or has tried both the lowest prices and much higher ones. If my engine declines one of those two, the search also closes in on that side, until a priced draft and a declined one differ by a step on one line. If it declines drafts inside the jump, the search closes in on them from both sides instead. A step here is one in the last place that the line allows. The lowest prices are the lowest that both my floors and my drift allow, or one step each if there are no floors.
8. If my arguments are in range, there's enough memory and my engine returns, the call returns too, and doesn't abort my program.
9. I never get an invoice that my engine declined, unless it also gave a total for those very lines. Declined drafts count toward my limit on calls, and the answer says how many there were.
10. If my engine declines my original lines, the call fails after that one call, with a problem of its own. No other decline fails the call.
11. The handling of declines changes nothing for an engine that never declines.
12. No price, in a draft or an answer, has more places than its line allows.
13. Once an invoice is exact, my engine sees no draft from a later stage.
14. If every line allows 2 places and has no floor, I get the same drafts and the same answer as when prices were in cents, except as rule 19 says.
15. A caller or an engine that was written for prices in cents never silently reads the wrong amount. It fails to compile.
16. No price, in a draft or an answer, is below its line's floor. It may be right on it.
17. If no line has a floor, I get the same drafts and the same answer as before there were floors, except as rule 19 says.
18. An invoice that's called exact comes to the target when my program prices it again with the same engine. So my engine runs in the floating-point rounding mode that my program has set, and the library never changes that mode.
19. Rules 14 and 17 give way only as far as rules 18 and 20 need. For 18, a combination whose estimate is right on the edge of being worth a call may be tried or skipped differently. For 20, the drafts only change if an original price is finer than a cent or a quantity is 0.2 or less, and then not until combinations of steps have had their share of the calls, and none was exact.
20. Finer original prices and very small quantities come out exact as reliably as whole units in whole cents do, within the limits that README.md gives.
21. Near the floors, a total that's reachable in proportion is found as reliably with a discount or a return as without, within the limits that README.md gives.

## Other rules
- Adjustment is the money moved before tax: each line's change of unit price times its quantity, without signs, added up. A tie goes to the invoice that was found first.
- Prices are close to their proportions if there's one factor for the whole invoice, and each adjustable price is within two steps plus a drift of its original times that factor. These steps are in the last place that the line starts with. The caller chooses the drift. An exact invoice that would stray further isn't returned.
- In each stage, combinations of small changes are tried once around each crossing, so some totals that could be reached are missed. Allowing finer places, widening the drift or putting the lines in another order can each lose an exact invoice.
- If an original price is finer than a cent, or a quantity is 0.2 or less, combinations of steps are followed by combinations of cents, first of each amount and then of each price. Each kind that's needed has an equal share of the stage's calls, and at least 100 if there are that many.
- Unit prices and quantities have six places. Totals and the target are in cents.
- A line allows its price 2 to 6 places, and 2 if it leaves that unset, which from C is 0. Any other number is out of range. So is an original price that uses more places than its line allows, even a locked one. Trailing zeros aren't used places.
- A line starts with the places that its original price uses, and at least 2. The search works in stages, at 2 places, then 3, and so on to 6. At each a line has that many, but never fewer than it starts with, or more than it allows.
- A floor is a unit price, and one that's unset or zero is no floor. It's out of range if it's negative, is above its line's original price, or uses more places than the line allows, even on a locked line. So a discount can't have one.
- A floor doesn't change the places that its line starts with. While the line has fewer places than its floor uses, it stops at the next price above the floor.
- Once a line is on its floor, the others make up a cut only as far as they stay in proportion. Beyond that, the answer is the nearest totals.
- A line may sit above its floor to be exact, if it's in proportion.
- A discount or a return follows the common factor, and may use the drift to make up a cut, like any other line.
- A draft is from the first stage that could have made it, even if a finer stage happened on it. So it wins a tie against finer prices, and if it's exact, the search ends there.
- The search goes on to the next stage only if it has no exact invoice. A stage that gives no adjustable line another place costs no calls.
- The limit on calls covers all stages together. A stage's first scaling may use any that are left. After that it has an equal share with the stages still to come, unless it has found an exact invoice. What it doesn't use goes to those, and the search never returns to it. So a stage may end with more to try, although the answer isn't `is_cut_short`, and an invoice that whole cents would reach only after their share gets a finer price, or may not be exact at all.
- The common factor has no limit.
- While the total stands still, the search turns back once the highest price has both doubled and risen by 10,000.00.
- Prices may cross a withholding's threshold to be exact, since the engine is the only authority.
- An unlocked line whose price or quantity is zero is left as it is.
- A price can be negative, for a discount, and so can a quantity, for a return. Such lines are scaled by the same factor as the others, so charges and discounts that nearly cancel can both move a long way.
- The original lines are priced first. If they already hit the target, they're the answer.
- Once scaling finds an exact invoice, no combinations are tried, even if a less proportional invoice would need less adjustment.
- The nearest totals are the nearest from all stages. Of two drafts with the same nearest total, the one from the earlier stage is returned, and only then the one with less adjustment.
- A side on which no total was found is empty, as when the locked lines alone come to more than the target.
- If the engine fails on any draft, the whole call fails, and what was found before is dropped.
- If the engine declines the totals below a lowest or above a highest, a target between those limits, or right on one, is still reached or narrowed to a step on one line. For a target beyond a limit, the search closes in on that limit, until a priced draft and a declined one differ by a step on one line.
- If the engine both prices and declines the very same lines, the total stands.
- A withholding can split the drafts that the engine prices into two ranges, with declined ones between. A second range that's narrower than that gap may be missed.
- With floors, the total can turn back as prices fall. The search stops at each place where a line meets its floor, or at an even sample of 16 if there are more, and may miss a total that's only reached at another. From each of those, and from the lowest prices, it also tries raising just the discounts and returns, or just the charges, within the drift.
- If the engine has both a lowest and a highest total, a total that turns back can leave by one limit and cross to the other. A target that's only met on that way back may be missed.
- If the engine declines drafts with no pattern, the search needn't find an exact invoice.
