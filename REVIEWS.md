# Reviews

## 2027-01-07, of 9662716
**No bug was found.**

### What was tried
All of it was from a new project that imports the package.
- **A separate model,** written in Python from README.md's rules, agreed with every field of every quote,
  including the items with fuel. That was 484,221 parcels, of which 317,227 had a quote, on 12,000 sets of
  up to 40 cards. The cards were full of ties, near misses, falling prices and all four terms, with
  totals and days around the most that the chart holds. Some had no services or no prices, or over 128
  services, or groups whose names were empty or differed only by case, a space or an accent's encoding.
- **The same parcels** got the same answers alone with their sides turned, and in batches of up to 3,100,
  with and without AVX-512, and on one core and four.
- **Large cards:** 5,000 tied services, 65,535 steps of 1 g, 256 zones with 32 surcharges, and the greatest
  amounts at 99.99% fuel. The slowest was 1,000 cards with different divisors, at 1.5 s for a million parcels.
- **Each kind of bad card,** and cards just at the limits. A Chooser in a constant, used by 64 parallel jobs.
  Changing the Chooser or the batch while its quotes are still in use doesn't compile.
- **README.md's examples** print what it says, and the first proves and releases. Its memory figures for
  far-apart zones hold.

### For the owner to decide
These follow the written rules, but could cost a user money. The pole is 1,210 x 100 x 100 and 1,000 g,
and Long is 900 cents over a longest side of 1,200. Prices are 600 for 1 kg and 100 for each further
kilogram, with a divisor of 5,000 and no fuel. Repacking takes off the default margin.
1. **A near miss that raises the billed weight may not be marked.** Give Long a minimum of 18,000 g, and
   group it with a fee of 1,200 over a middle side of 50. The pole costs 3,500, and nothing is narrow,
   since Long isn't paid. Repacked, it costs 1,900. SPEC.md asks for "any surcharge it only narrowly
   triggered", while rule 5 in NOTES.md covers only those that are paid.
2. **Repacking for a narrow surcharge may save none of it, or cost more.** Group Long with a later fee of
   900 over a middle side of 50. Long is narrow, but the repacked pole pays the other 900. Or make Long 0
   cents with a minimum of 18,000 g, and cut that weight's price to 500. Long is narrow, but repacking
   raises the total from 500 to 700. README.md warns of this, but its first example prints "Repack it to
   save the … surcharge" for any narrow one.
3. **Two equal items can differ by a cent with fuel included.** At 10%, a base price and a fee of 605 each
   come to 666 and 665. That's the open question in NOTES.md.

The owner has already accepted two more, which are still there:
- **A near miss on a card that lost isn't shown.** With a second card at a flat 1,600, the pole goes there
  with nothing narrow. Repacked, it goes to the first for 700.
- **A card in pounds can be a step out.** With steps of 454 g, a parcel of 67,646 g is billed as 149 lb,
  though it's 60 g over that.

### What's called proved
README.md called the rule for bad cards proved, but its claim takes the limits of 32 surcharges and 65,535
prices from the same constants as the code. With the second changed to 60,000, `stet prove` still passes,
and only a test catches it. The other sentences match their claims.
