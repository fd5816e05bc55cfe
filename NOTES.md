# Notes

## Open questions
- **Can the engine both price and decline the very same lines?** The search sometimes asks about a draft twice, and has to keep doing so for an engine that never declines to get the same answers. If one reply is a total and the other a decline, rules 3 and 4 ask for that invoice and rule 9 forbids it. Here the total stands.
- **Can both of the engine's limits be within a few percent of a withholding's threshold?** The drafts that it prices then fall in two ranges with declined ones between, and the search can miss a second range that's narrower than that gap. With 4.65% withheld above 5,000.00, and limits of 4,980.00 and 5,050.00, a line of 4,990.00 isn't brought to 5,005.00. Finding every such range would mean trying every price.

## Rules that must always hold
1. An invoice is called exact only if my engine returned the target, to the cent, for those very lines.
2. My locked prices, quantities and tax categories never change, and no line is added, dropped or moved.
3. If any draft hit the target, and my engine didn't fail, I get an exact invoice, and none that hit it needed less adjustment.
4. Otherwise I get the nearest totals that my engine returned below and above the target, each with the lines that gave it.
5. My prices stay close to their original proportions. A charge never becomes free or a discount, and a discount never becomes free or a charge.
6. My engine is called no more often than I allowed, and never again after it fails. If it fails, I'm told.
7. Unless it runs out of calls, the search doesn't give up until it has narrowed a jump over my target to one cent on one line, or has tried both the lowest prices and much higher ones. If my engine declines one of those two, the search also closes in on that side, until a priced draft and a declined one differ by a cent on one line. If it declines drafts inside the jump, the search closes in on them from both sides instead.
8. If my arguments are in range, there's enough memory and my engine returns, the call returns too, and doesn't abort my program.
9. I never get an invoice that my engine declined, unless it also gave a total for those very lines. Declined drafts count toward my limit on calls, and the answer says how many there were.
10. If my engine declines my original lines, the call fails after that one call, with a problem of its own. No other decline fails the call.
11. The handling of declines changes nothing for an engine that never declines.

## Other rules
- Adjustment is the money moved before tax: each line's change of unit price times its quantity, without signs, added up. A tie goes to the invoice that was found first.
- Prices are close to their proportions if there's one factor for the whole invoice, and each adjustable price is within two cents plus a drift of its original times that factor. The caller chooses the drift. An exact invoice that would stray further isn't returned.
- Combinations of cents are tried once around each crossing, so some totals that could be reached are missed.
- Unit prices are whole cents. Quantities have six places.
- The common factor has no limit.
- While the total stands still, the search turns back once the highest price has both doubled and risen by 10,000.00.
- Prices may cross a withholding's threshold to be exact, since the engine is the only authority.
- An unlocked line whose price or quantity is zero is left as it is.
- A price can be negative, for a discount, and so can a quantity, for a return. Such lines are scaled by the same factor as the others, so charges and discounts that nearly cancel can both move a long way.
- The original lines are priced first. If they already hit the target, they're the answer.
- Once scaling finds an exact invoice, no combinations are tried, even if a less proportional invoice would need less adjustment.
- Of two drafts with the same nearest total, the one with less adjustment is returned.
- A side on which no total was found is empty, as when the locked lines alone come to more than the target.
- If the engine fails on any draft, the whole call fails, and what was found before is dropped.
- If the engine declines the totals below a lowest or above a highest, a target between those limits, or right on one, is still reached or narrowed to a cent on one line. For a target beyond a limit, the search closes in on that limit, until a priced draft and a declined one differ by a cent on one line.
- If the engine declines drafts with no pattern, the search needn't find an exact invoice.
