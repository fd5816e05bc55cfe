# backsolve

backsolve is a library for C programs that have agreed on an invoice's total, with tax, and need line prices that come to it. You give it the original lines and the total. It knows no tax rules, so it asks your own tax engine to price each draft that it tries.

You get back an invoice that your engine brought to the total exactly, with its prices close to their original proportions. If none is found, you get the nearest invoices that were found below and above the total. One of those may be missing, as when the locked lines alone come to more.

## Run an example

Your program defines `backsolve_Engine_total` and calls `backsolve_solve`. Totals are in cents, and unit prices and quantities are in millionths. This program brings 2 × 100.00 and a locked 1 × 50.00, with 16% tax, to 348.00.

```c
#include <inttypes.h>
#include <stdio.h>
#include "backsolve.h"

// Call your own engine here. It may give a total, decline this draft alone, or fail the whole call.
backsolve_Reply backsolve_Engine_total(void *context, backsolve_LineItemSlice lines) {
  // A draft's prices can be far above yours, so a price times a quantity may not fit in 64 bits.
  __int128 percent = *(int *)context, total = 0;
  for (size_t i = 0; i < lines.size; i++) {
    __int128 amount = (__int128)lines.data[i].price * lines.data[i].quantity / 10000000000;
    total += amount + (amount * percent + 50) / 100;
  }
  if (total < 0) return (backsolve_Reply){.kind = backsolve_Reply_declined};
  if (total != (int64_t)total) return (backsolve_Reply){.kind = backsolve_Reply_failed};
  return (backsolve_Reply){.kind = backsolve_Reply_total, .total = (int64_t)total};
}

int main(void) {
  int iva_percent = 16;
  backsolve_LineItem lines[] = {
      {.price = 100000000, .quantity = 2000000, .max_places = 6},
      {.price = 50000000, .quantity = 1000000, .is_locked = true},
  };
  backsolve_LineItemSlice invoice = {lines, 2};
  backsolve_Options options = backsolve_default_options();

  // Outside backsolve_TRY, an argument that's out of range or a lack of memory aborts the process.
  backsolve_AnswerOrProblem result;
  if (backsolve_TRY(NULL, result = backsolve_solve(&iva_percent, invoice, 34800, &options)) !=
      backsolve_RETURNED) {
    puts(backsolve_stopped());
    return 1;
  }
  if (result.kind != backsolve_AnswerOrProblem_ok) {
    bool is_declined = result.failed == backsolve_Problem_original_declined;
    puts(is_declined ? "The engine declined the original lines." : "The engine failed.");
    return 1;
  }

  if (result.ok.outcome.kind == backsolve_Outcome_exact) {
    printf("%" PRId64 "\n", result.ok.outcome.exact.lines.data[0].price);  // 125000000
  } else {
    puts("Not exact. See outcome.nearest.below and outcome.nearest.above.");
  }
  backsolve_drop_Answer(&result.ok);
}
```

Save it in this folder as example.c, and run these commands. It prints `125000000`, so the first line's new price is 125.00.

```sh
stet release backsolve.stet --lib c -o out
cc -O2 -iquote out example.c out/backsolve_rt.c out/libbacksolve.a -pthread -o out/example
out/example
```

There's a fuller caller in hosts/c/, where demo.c handles every outcome, mexico.c stands in for a real engine, and adapter.c connects them. Its second sample, `out/demo fuel 2300000`, needs a price of five places.

```sh
cc -O2 -iquote out hosts/c/demo.c hosts/c/adapter.c hosts/c/mexico.c \
  out/backsolve_rt.c out/libbacksolve.a -pthread -o out/demo
out/demo 1250000
```
```text
Exact: 12500.00
  Licenses     12 x  436.64  (was 450.00)
  Consulting  7.5 x  776.24  (was 800.00)
  Manuals       3 x  193.95  (was 199.90)
  Shipping      1 x  250.00  (was 250.00)
```

## Lines and options

An invoice may have up to a million lines. Start each from zeros, and set the fields that you need.

| Field | What it means |
|-|-|
| `price` | The unit price is within ±10 billion, and is negative for a discount. It can't use more places than its line allows, apart from trailing zeros. |
| `quantity` | The number of units is within ±1 billion, and is negative for a return. |
| `tax_category` | This is whatever number your engine knows the line's taxes by. |
| `is_locked` | A locked price stays as it is. So does a price of zero, or one whose quantity is zero. All other prices are *adjustable*. |
| `max_places` | The price may have this many decimal places, from 2 to 6. Zero means 2. |
| `floor` | The price goes no lower than this, and zero means that there's no floor. It can't be negative, be above the price or use more places than the line allows. So a discount can't have one, though a return can. |

| Option | Default | What it means |
|-|-|-|
| `max_engine_calls` | 2,000 | Your engine is called at most this often, which is at least once. If the search had more to try, the answer's `is_cut_short` is set. |
| `max_drift` | 200 (2%) | A price may stray this far from its proportional share. It's from 0 to 10,000 (100%). |

These ranges are checked on every call, even for a locked line, and the example shows how to catch a refusal.

**Proportions.** A price's *share* is its original times one factor for the whole invoice. A *step* is one unit in a price's last place. Each adjustable price stays within the drift of its share, plus two steps in the places that it started with, which is 0.02 for 24.37 and 0.0002 for 0.0035. The factor itself has no limit, so to bring a charge of 100.00 and a discount of 99.99 to 1.00, both go to about 9,850.00.

**Places.** The search works in *stages*, at 2 places, then 3, and so on to 6, and stops once an invoice is exact. A line starts with the places that its price uses, and at least 2. It's never worked in fewer than that, or in more than it allows. A stage that gives no adjustable line another place is skipped. Each stage scales the prices toward the total, and then tries small combinations of changes.

**Floors.** A line that comes down to its floor stops there, and the others make up the rest of the cut only as far as the drift lets them. So one floor limits the whole invoice. Without tax, 100.00 with a floor of 95.00, and 200.00 with none, come no lower than 277.50. Discounts and returns are scaled with the other lines, and may use the drift too. A line may end above its floor to be exact. A floor doesn't change its line's places, so in whole cents a floor of 90.004 stops a price at 90.01.

## Your engine

| Its reply | What follows |
|-|-|
| `backsolve_Reply_total` | The draft has that total. |
| `backsolve_Reply_declined` | The search goes on without this draft, and counts it in the answer's `declined_drafts`. If it's the first draft, which is your original lines, the call fails with `backsolve_Problem_original_declined`. |
| `backsolve_Reply_failed` | The call fails with `backsolve_Problem_engine_failed`, even if an earlier draft was exact. A reply that's left as zeros means this. |

- It's called on your thread, in the floating-point rounding mode that your program has set. Threads can solve at the same time if your engine allows that.
- It may use a draft only until it returns. Nothing may change the draft or your original lines during the call.
- It sees drafts far from the answer, from the lowest prices that are allowed up to tens of thousands, or several times the answer's prices. So it shouldn't save or stamp them.
- It may see a draft twice, and should reply the same way. If it both prices and declines the same lines, the total stands.
- It may decline the totals below a lowest or above a highest. For a target beyond such a limit, you get the nearest total that was found at the limit.
- It's the only authority, so prices may cross a withholding's threshold to be exact. With 4.65% withheld above 5,000.00, three units come to 4,900.01 by being 4.9% dearer, although a total a cent away needs no withholding.

## Calls and time

An exact invoice usually takes 20 to 150 calls, and about 100 more for each extra place, so allow about 500 to reach six places. Each different floor that it passes adds several. If an original price is finer than a cent, or a quantity is 0.2 or less, a stage needs about 200 calls, and up to one exact invoice in ten takes several hundred or over 1,000.

A total that can't be reached may take all the calls. With a million lines, an exact invoice takes from seconds to about a minute, and **one that can't be exact can take minutes.**

## What can be missed

**A "nearest" answer doesn't mean that no exact invoice exists,** even if one side is empty and it isn't `is_cut_short`. Other prices may also come nearer, or need less adjustment.

- **Some totals can't be reached at any number of places.** If your engine rounds a line's amount and then adds 16%, 86.21 comes to 100.00 and 86.22 to 100.02. For one such line, about one total in seven is skipped.
- **Combinations are limited.** They change at most 16 lines, and at most 200,000 are considered at a time, the smallest first. They're tried around only a few of the places where the total crosses the target, and the first can use up the calls. Misses are likeliest when several lines have thousands of units, when prices or amounts are under 1.00, when there's no drift, or when charges and discounts cancel.
- **The stages divide the calls.** Once a stage has scaled the prices, it gets an equal part of what's left with those still to come. So you can get a finer price, or no exact invoice, where whole cents alone would have found one. If your engine rounds unit prices, about 1 in 1,000 reachable totals for fine original prices needs more than the default calls.
- **Allowing finer places, widening the drift or reordering the lines can lose an exact invoice,** since each changes which drafts are tried.
- **A total that stands still ends the search,** once the highest price has both doubled and risen by 10,000.00. If your engine gives zero for a negative total, 10,000.00 against a locked credit of 30,000.00 is never brought to 1,000.00.
- **Totals near the floors can be missed,** above all if they need nearly the whole drift on several lines. The search starts from the places where lines meet their floors, but only from an even sample of 16 if there are more, and not from one that your engine declines. There it expects a larger charge to raise the total, and a larger discount or return to lower it.
- **Declined drafts can hide an exact invoice.** That can happen if your engine declines drafts with no pattern, or if a withholding splits the priced drafts into two ranges and the second is narrower than the gap. With floors, and both a lowest and a highest total, the search can miss a target that's only met after the total has passed one limit and turned back.

## What's proved

These hold for any engine whose calls return, and rest on Stet's own library working as it says. The claims are at the top of `solve`, in backsolve.stet.

- An invoice is called exact only if the engine returned the target for those very lines. Otherwise the answer has at least one nearest invoice, with the engine's total for its lines, on the side that it says. Lines that the engine only ever declined are never in the answer.
- If the call succeeds and any draft hit the target, the answer is exact, and no draft that hit it had less adjustment. *Adjustment* is each price's change times its quantity, without signs, added up.
- If no draft hit it, none came nearer on either side than the answer does. Of drafts with the same nearest total, the one that the earliest stage could have made wins, and then the one with the least adjustment.
- In every draft and answer, only adjustable prices change, and each keeps its sign. No price is under its floor or has more places than its line allows. The prices keep their proportions as described above, even on a floor, though at a drift of 100% any prices do.
- The engine is called no more than `max_engine_calls` times. An answer's `engine_calls` and `declined_drafts` are the true counts, and it's only `is_cut_short` if it used all its calls.
- Once a draft has hit the target, the engine sees none from a later stage.
- The first draft is the original lines. The call fails if the engine declines that draft or fails on any, and only then. The problem says which, and the engine isn't called again.
- The call ends, and no index, sum or conversion in it can fail.
- An answer that's neither exact nor `is_cut_short` comes after at least one of these two things, in the finest steps that the lines allow:
  - The search found two drafts on opposite sides of the target that differ by one step on one line. They may be further apart if the engine declined the draft a step above one, and the draft a step below the other.
  - It found the total on the same side of the target with both the lowest prices that the floors and the drift allow, and high ones. The high ones are all at least doubled, or one is at the limit of 10 billion. If the engine declined either, a priced draft that's one step short of a declined one, in that direction, counts instead.

## What's only tested

That the search finds an exact invoice at all is only tested. The tests use engines that round by line, by invoice, by unit price and to 50 cents, and one with a withholding threshold.

| Invoices with a total that's known to be reachable | Misses |
|-|-|
| Up to six lines of 10.00 or more, with discounts and returns, and up to 144 units | 1 of 1,200 |
| The same, with up to 100,000 units | 33 of 1,200 |
| The same, where lines allow 2 to 6 places | 0 of 1,200 |
| Original prices of 2 to 6 places, and quantities down to 0.0001 | 0 of 3,000 |
| Floors at or just under an exact answer's prices, and up to 144 units | 0 of about 3,000 |
| Floors right on prices that are anywhere in the drift | At most 2 of 1,000 |

The tests also check these things:

- For up to three lines, the answers are compared with the best that any prices, or any that are in proportion, could do.
- Totals that scaling reaches are found near a threshold and near the floors, given enough calls. That leaves out a total within a cent of a threshold whose rounding can go backward. A target under the floors gets a total as low as scaling gives, to within rounding.
- A target within your engine's limits, or on one, is reached or narrowed to one step on one line. For a target beyond a limit, the search closes in on that limit.
- Plain prices are tried first, each stage gets its turn, and a skipped stage costs no calls. Of two equally good drafts, the first is kept.
- The drafts and answers for some fixed samples never change.
- Your engine runs in your rounding mode, whichever of the four that is. The C code, a reply that's left as zeros, this page's example and calls from several threads are tested from C.

## Working on it

Start with search.stet, which says what's tried, in which order and with how many calls. allowed.stet explains how the proofs show that every draft is in proportion, and NOTES.md has the rules that must always hold. `stet prove` checks the claims, and `stet test --scripts` runs the tests, including those in C.
