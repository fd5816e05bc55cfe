# backsolve

A library for C programs that works backward from an agreed, tax-inclusive total to an invoice's line prices. It knows no tax rules. Your engine prices every draft, and you get either an invoice that it brought to the target exactly, or the nearest totals that were found on either side.

It scales the unlocked prices together until the total crosses the target, going no lower than your floors and your drift allow. If rounding or a large quantity makes the total jump past it, it rescales the lines with fewer units, and then tries small combinations of cent changes. If none is exact, it does the same from the lowest prices and from high ones, since a total can be met on both sides of a withholding's threshold.

It does all that in whole cents first. If no invoice is exact, and your lines allow it, it does it again with three decimal places, and so on to six.

## Build it, and run the demo

```sh
stet release backsolve.stet --lib c -o out
cc -O2 -iquote out hosts/c/demo.c hosts/c/adapter.c hosts/c/mexico.c \
  out/backsolve_rt.c out/libbacksolve.a -pthread -o out/demo
out/demo 1250000
out/demo fuel 2300000
```
```text
Exact: 12500.00
  Licenses     12 x  436.64  (was 450.00)
  Consulting  7.5 x  776.24  (was 800.00)
  Manuals       3 x  193.95  (was 199.90)
  Shipping      1 x  250.00  (was 250.00)
Exact: 23000.00
  Diesel     850.5 x 23.31286  (was 24.37)
```

In hosts/c/, mexico.c stands in for your engine, adapter.c connects it, and demo.c is a caller that handles every outcome.

## Call it

Define `backsolve_Engine_total`, and call `backsolve_solve`. Totals are in cents, and unit prices and quantities are in millionths.

```c
#include <inttypes.h>
#include <stdio.h>
#include "backsolve.h"

// Call your own engine here. It may give a total, decline this draft alone, or fail the whole call.
backsolve_Reply backsolve_Engine_total(void *context, backsolve_LineItemSlice lines) {
  // A draft's prices can be far above yours, so a price times a quantity may not fit in 64 bits.
  __int128 percent = *(int *)context, total = 0;
  for (size_t i = 0; i < lines.size; i++) {
    __int128 amount = (__int128)lines.data[i].price * lines.data[i].quantity / 10000000000;
    total += amount + (amount * percent + 50) / 100;
  }
  if (total < 0) return (backsolve_Reply){.kind = backsolve_Reply_declined};
  if (total != (int64_t)total) return (backsolve_Reply){.kind = backsolve_Reply_failed};
  return (backsolve_Reply){.kind = backsolve_Reply_total, .total = (int64_t)total};
}

int main(void) {
  int iva_percent = 16;
  backsolve_LineItem lines[] = {
      {.price = 100000000, .quantity = 2000000, .max_places = 6},
      {.price = 50000000, .quantity = 1000000, .is_locked = true},
  };
  backsolve_LineItemSlice invoice = {lines, 2};
  backsolve_Options options = backsolve_default_options();

  // Outside backsolve_TRY, an argument that's out of range or a lack of memory aborts the process.
  backsolve_AnswerOrProblem result;
  if (backsolve_TRY(NULL, result = backsolve_solve(&iva_percent, invoice, 34800, &options)) !=
      backsolve_RETURNED) {
    puts(backsolve_stopped());
    return 1;
  }
  if (result.kind != backsolve_AnswerOrProblem_ok) {
    bool is_declined = result.failed == backsolve_Problem_original_declined;
    puts(is_declined ? "The engine declined the original lines." : "The engine failed.");
    return 1;
  }

  if (result.ok.outcome.kind == backsolve_Outcome_exact) {
    printf("%" PRId64 "\n", result.ok.outcome.exact.lines.data[0].price);  // 125000000
  } else {
    puts("Not exact. See outcome.nearest.below and outcome.nearest.above.");
  }
  backsolve_drop_Answer(&result.ok);
}
```

| Your engine's reply | What follows |
|-|-|
| `backsolve_Reply_total` | The draft has that total. |
| `backsolve_Reply_declined` | The search goes on without this draft, and counts it in the answer's `declined_drafts`. If it's the first, which is your original lines, the call fails with `backsolve_Problem_original_declined`. |
| `backsolve_Reply_failed` | The call fails with `backsolve_Problem_engine_failed`. |

| Option | Default | What it limits |
|-|-|-|
| `max_engine_calls` | 2,000 | Calls of your engine, in all stages together, including those that it declines. An exact invoice usually takes 20 to 150, and about 100 more for each extra place. Each different floor that it passes adds several, for up to 16 floors. With fine original prices or very small quantities, up to one exact invoice in ten takes several hundred, or over 1,000. A total that can't be reached may take them all. The answer's `is_cut_short` says that the search ran out. |
| `max_drift` | 200 (2%) | How far a price may stray from its proportional share, beyond two steps in the last place that its line starts with. That's 0.02 for 24.37, and 0.0002 for 0.0035. It's from 0 to 10,000. A price on its floor is no exception. |

- An invoice may have a million lines, with unit prices within ±10 billion and quantities within ±1 billion.
- Your engine is called on the caller's thread, and may use a draft only until it returns. It sees drafts far from the answer too, from one step above zero, or the lowest that your floors allow, to tens of thousands or several times the answer's prices, so it shouldn't save or stamp them. It may see a draft twice, and should reply the same way. If it both prices and declines the same lines, the total stands. Threads can solve at the same time if your engine allows that.
- Your engine runs in the floating-point rounding mode that your program has set. The library uses no floating point, and never changes the mode.
- **"Nearest" doesn't mean that no exact invoice exists.** Combinations change at most 16 lines, and at most 200,000 are considered at a time, the smallest first. Misses are likeliest when several lines have thousands of units, when prices are under 1.00, or when charges and discounts cancel. Each stage tries them around at most three of the points where the total crosses the target, and the first can use up its calls.
- **Allowing finer places, widening the drift or putting the lines in another order can each lose an exact invoice,** since each changes which drafts are tried. The answer needn't be `is_cut_short`.
- Your engine can decline the totals below a lowest or above a highest. A target within those limits, or on one, is still reached or narrowed to one step on one line. For a target beyond a limit, you get the nearest total that was found at that limit. A withholding can split the priced drafts into two ranges, and the second may be missed if it's narrower than the gap.
- **If your engine declines drafts here and there, with no pattern, the search needn't find an exact invoice,** even one that the engine would price. All that's proved still holds.
- **The common factor has no limit.** To add 0.99 to a charge of 100.00 and a discount of 99.99, both go to about 9,850.00.
- **A total that stands still ends the search.** It turns back once the highest price has both doubled and risen by 10,000.00. So if your engine gives zero for a negative total, 10,000.00 against a locked credit of 30,000.00 is never brought to 1,000.00.
- **Prices may cross a withholding's threshold to be exact.** With 4.65% withheld above 5,000.00, three units come to 4,900.01 by being 4.9% dearer and withheld from, although a total a cent away needs no withholding.

## Prices finer than a cent

A line's `max_places` says how many decimal places its price may have, from 2 to 6. Left unset, as 0, it allows 2. Any other number is out of range, and so is an original price that uses more places than its line allows, even a locked one. Trailing zeros don't count.

- **Plain prices come first.** A line starts with the places that its price uses, and at least 2. The search works in stages, at 2 places, then 3, and so on to 6, and goes on only while no invoice is exact. A line never has fewer places than it starts with, or more than it allows. A stage that gives no adjustable line another place is skipped.
- **Some totals stay out of reach at any number of places.** If your engine rounds a line's amount to the cent and then adds 16% tax, 86.21 comes to 100.00 and 86.22 to 100.02, so no price comes to 100.01. For one such line, that's about one total in seven.
- The nearest totals are the nearest from all stages. Of two drafts with the same one, you get that from the earlier stage, so above it's 86.21 and not 86.214999. A draft counts as from the first stage that could have made it.
- **The stages share your limit on calls.** Once a stage has scaled the prices, it has an equal share of what's left with those still to come. So you can get a finer price, or no exact invoice at all, where whole cents alone would have found one. A stage can end early without the answer being `is_cut_short`. Allow about 500 calls to reach six places.
- **Fine original prices and small quantities are also changed by cents.** If an original price is finer than a cent, or a quantity is 0.2 or less, a step barely moves the total. Combinations of steps go first. If none is exact in its share of the calls, the search combines cents of each line's amount, and then cents of each price. These limits are left:
  - The drift has to leave an amount room to move by a few cents. With no drift, or with an amount under about 1.00, it may not.
  - Steps always get 100 calls, so a stage needs about 200 for cents to get their turn.
  - If your engine rounds unit prices, about 1 reachable total in 1,000 needs more than the default calls.
  - Lines that all have thousands of units can still miss, as they can in cents.
- Code from when prices were in cents no longer compiles. `backsolve_Line` is now `backsolve_LineItem`, and its `unit_price` is now `price`, which is 10,000 times as large.

## Floors

A line's `floor` is the lowest unit price that you'll take, in millionths like its price. Left unset, as 0, there's no floor. These lines come to 285.00, without tax, at 95.50 and 189.50:

```text
{.price = 100000000, .quantity = 1000000, .floor = 95500000},
{.price = 200000000, .quantity = 1000000},
```

- A line that comes down to its floor stops there, and the other lines make up the rest of the cut as far as the drift lets them. With a floor of 95.00 on the first of those lines, they come no lower than 277.50, or 284.94 with no drift. So one line's floor limits the whole invoice.
- A line may sit above its floor to be exact, if it's in proportion.
- A floor is out of range if it's negative, is above the line's price, or uses more places than the line allows, even on a locked line. So a discount can't have one, though a return can.
- A floor doesn't change the places that its line starts with. In whole cents, a line with a floor of 90.004 stops at 90.01.
- If the floors and the drift put the target out of reach, you get the nearest totals.
- A discount or a return follows the common factor, and may use the drift to make up a cut, like any other line. So 100.00 with a floor of 90.00, less 10.00, is exact for 80.90 at 90.00 and -9.10, and comes no lower than 80.62. From each place where a line meets its floor, and from the lowest prices, the search raises just the discounts and returns if the total is too high, or else just the charges.
- **Some totals near the floors can still be missed.**
  - Misses are likeliest, with a discount or without, when several lines have thousands of units, when there's no drift, or when a total needs nearly all of the drift on several lines. Such an answer may have nothing below.
  - If lines meet their floors at more than 16 places, the search uses an even sample of 16.
  - It expects a larger discount or return to lower your engine's total, and a larger charge to raise it.
  - It can't start from a place that your engine declines. If your engine has both a lowest and a highest total, it can also miss a target that's only met after the total has passed one of them and turned back.
- `floor` is the last field, so code that doesn't set it only has to be compiled again. If yours fills in a line a field at a time, start from zeros.

## What's proved

These hold for any engine whose calls return, as long as nothing changes your original lines or a draft during the call. They rest on Stet's own library working as it says. The claims are at the top of `solve`, in backsolve.stet.

**The answer is only proved to be the best of the drafts that were tried.** Other prices may be exact, come nearer or need less adjustment. So even an answer with an empty side, which isn't `is_cut_short`, doesn't show that the target is out of reach.

The answer:

- An invoice is called exact only if the engine returned the target for those very lines. A nearest invoice's total is also the engine's for its lines, and is on the side that it says. An answer has at least one invoice.
- Lines that the engine declined are never in the answer, unless it also gave a total for those very lines.
- If any draft hit the target, the answer is exact, and no draft that hit it had less adjustment. Adjustment is each price's change times its quantity, without signs, added up.
- Otherwise, no priced draft came nearer on either side than the answer does. Of drafts with the same nearest total, the earliest stage wins, and then the least adjustment.

The prices, in the answer and in every draft:

- The lines keep their order, quantities, tax categories, allowed places and floors, and each price keeps its sign. Only adjustable prices change. A price is adjustable unless it's locked, it's zero or its quantity is zero.
- No price is under its line's floor, or has more places than its line allows.
- Adjustable prices stay in proportion, even on a floor. Each has a share, which is its original times one factor for the whole invoice. It's within `max_drift` of that share, plus two steps in the last place that its line starts with. Nothing limits the factor, and at a drift of 10,000 (100%) any prices meet this.

The engine's calls:

- The engine is called no more than `max_engine_calls` times, even in a call that fails. An answer's `engine_calls` and `declined_drafts` are the true counts, and it's only `is_cut_short` if it used all its calls.
- Once a draft has hit the target, the engine sees none from a later stage.
- The call fails with `engine_failed` if the engine fails, and only then. There's then no answer, even if a draft was exact, and the engine isn't called again.
- The first draft is the original lines. The call fails with `original_declined` if the engine declines that draft, and only then, and makes no second call. No other decline fails the call.
- The call ends, and no index, sum or conversion in it can fail. The proof doesn't say how long it takes.

If an answer is neither exact nor `is_cut_short`, the search has done at least one of these two things. A step here is in the last place that a line allows.

- It found a jump over the target: two drafts on opposite sides of it that differ by one step on one line. They may be further apart if the engine declined one of them with a price a step higher, and the other with a price a step lower.
- It tried both the lowest prices and high ones, and their totals were on the same side of the target. No invoice that keeps the floors, the places and the proportions has any price under the lowest ones. The high ones have them all at least doubled, or one at the limit of 10 billion. If the engine declined either, a priced draft that's one step short of a declined one, in that direction, counts instead.

Between the lowest prices and the high ones, the total may reach the target and turn back, as with floors and a discount. The drift also allows totals that scaling doesn't come to. Finding either is only tested, and so is what rescaling and combinations find.

## What's checked at run time

The arguments' ranges are checked on every call. Outside `backsolve_TRY`, one that's out of range aborts the process, and so does running out of memory.

## What's only tested

- That rescaling and combinations of cents find an exact invoice when one is near. The tests use engines that round by line, by invoice and to 50 cents, and one with a withholding threshold.
  - For one line, and for two or three with whole quantities and no tax, the answers are compared with the best that any prices could do. For two or three taxed lines, they're compared with trying all the prices that are in proportion.
  - Near a threshold, totals that scaling or a few cents reach are found, given enough calls. That leaves out a total within a cent of it whose rounding can go backward.
  - On invoices of up to six lines of 10.00 or more, with discounts and returns, the search misses 1 of 1,200 totals that are known to be reachable when quantities go up to 144, and 33 of 1,200 when they go up to 100,000.
- That a target within the engine's limits is reached or narrowed, and that the decline which the search closes in on is at the limit in the target's way.
- That an engine that never declines sees the same drafts as it did before declining was possible.
- That lines which all allow 2 places get the same drafts and answers as when prices were in cents, and that code from then doesn't compile.
- That lines with no floor get the same drafts and answers as before there were floors. This and the last two are tested on fixed samples, and NOTES.md's rule 19 gives two exceptions.
- That the other lines make up the cut. On up to six lines with floors, discounts and returns, totals that scaling reaches in proportion are found, even near a threshold, given enough calls. A target under the floors gets a total as low as scaling gives, to within rounding.
- That a discount or a return doesn't make floors lose exact invoices. On two to five lines of up to 144 units, floors at or just under an exact answer's prices lose none of about 3,000. With prices anywhere in the drift and floors right on them, it misses at most 2 totals in 1,000, with a discount, a return or neither.
- That original prices of 2 to 6 places, and quantities down to 0.0001, come out exact. It finds all of 3,000 totals that are known to be reachable.
- That plain prices are tried first, that each stage gets its turn, and that a skipped stage costs no calls.
- That finer prices reach a total. For one taxed line, the answer is exact if any price is, and has the fewest places that will do. On up to six lines that allow 2 to 6 places, the search finds all of 1,200 totals that are known to be reachable.
- That of two equally good drafts, the first is kept.
- That your engine runs in your rounding mode, so that an exact invoice comes to the target when you price it again. That's tested from C, in all four modes.
- The C code, and calls from several threads.
