# Reviews

## 2027-01-07, of 9662716
**No bug was found.**

### What was tried
All of it was from a new project that imports the package.
- **A separate model,** written in Python from README.md's rules, agreed with every field of every quote,
  including the items with fuel. That was 484,221 parcels, of which 317,227 had a quote, on 12,000 sets of
  up to 40 cards. The cards were full of ties, near misses, falling prices and all four terms, with
  totals and days around the most that the chart holds. Some had no services or no prices, or over 128
  services, or groups whose names were empty or differed only by case, a space or an accent's encoding.
- **The same parcels** got the same answers alone with their sides turned, and in batches of up to 3,100,
  with and without AVX-512, and on one core and four.
- **Large cards:** 5,000 tied services, 65,535 steps of 1 g, 256 zones with 32 surcharges, and the greatest
  amounts at 99.99% fuel. The slowest was 1,000 cards with different divisors, at 1.5 s for a million parcels.
- **Each kind of bad card,** and cards just at the limits. A Chooser in a constant, used by 64 parallel jobs.
  Changing the Chooser or the batch while its quotes are still in use doesn't compile.
- **README.md's examples** print what it says, and the first proves and releases. Its memory figures for
  far-apart zones hold.

### For the owner to decide
These follow the written rules, but could cost a user money. The pole is 1,210 x 100 x 100 and 1,000 g,
and Long is 900 cents over a longest side of 1,200. Prices are 600 for 1 kg and 100 for each further
kilogram, with a divisor of 5,000 and no fuel. Repacking takes off the default margin.
1. **A near miss that raises the billed weight may not be marked.** Give Long a minimum of 18,000 g, and
   group it with a fee of 1,200 over a middle side of 50. The pole costs 3,500, and nothing is narrow,
   since Long isn't paid. Repacked, it costs 1,900. SPEC.md asks for "any surcharge it only narrowly
   triggered", while rule 5 in NOTES.md covers only those that are paid.
2. **Repacking for a narrow surcharge may save none of it, or cost more.** Group Long with a later fee of
   900 over a middle side of 50. Long is narrow, but the repacked pole pays the other 900. Or make Long 0
   cents with a minimum of 18,000 g, and cut that weight's price to 500. Long is narrow, but repacking
   raises the total from 500 to 700. README.md warns of this, but its first example prints "Repack it to
   save the … surcharge" for any narrow one.
3. **Two equal items can differ by a cent with fuel included.** At 10%, a base price and a fee of 605 each
   come to 666 and 665. That's the open question in NOTES.md.

The owner has already accepted two more, which are still there:
- **A near miss on a card that lost isn't shown.** With a second card at a flat 1,600, the pole goes there
  with nothing narrow. Repacked, it goes to the first for 700.
- **A card in pounds can be a step out.** With steps of 454 g, a parcel of 67,646 g is billed as 149 lb,
  though it's 60 g over that.

### What's called proved
README.md called the rule for bad cards proved, but its claim takes the limits of 32 surcharges and 65,535
prices from the same constants as the code. With the second changed to 60,000, `stet prove` still passes,
and only a test catches it. The other sentences match their claims.

## 2027-01-07, a second review, of 35b2d3e
**No wrong quote was found.** There's one small bug, in what README.md says about memory.

### The bug: a Chooser can take nearly three times the memory that README.md gives as the most
README.md says that each service takes 1 KB, besides its prices, and that "amounts by zone add up to 40 KB
a service, if 32 surcharges list zone 255".
- **Input.** Each service has one price, for zone 1. Each card has 32 surcharges of 900 cents over a longest
  side of 1,200, and each of those has `zone_amounts: [ZoneAmount { zone: 255, cents: 5 }]`.
- **Right answer.** The amounts add no more than 40 KB a service, or README.md gives the real figure.
- **What it did.** They add 51 to 77 KB, and up to 110 KB if the surcharges have a group. With no amounts,
  a service already takes 5 to 11 KB. This is the growth in resident memory across `Chooser(…)`, from a
  plain `stet build`:

| KB a service | No amounts by zone | With them | With them, in one group |
|-|-:|-:|-:|
| 5 cards of 4 services | 11 | 68 | 77 |
| 250 cards of 4 services | 6 | 61 | 69 |
| 1,000 cards of 1 service | 10 | 87 | 119 |
| 1 card of 1,000 services | 5 | 56 | not tried |

For a handful of cards that's under 2 MB, so it only matters to a caller who has very many.

### For the owner to decide
These follow the written rules, but give a wrong price with no warning. The pole, Long and the prices are
as in the first review. Home is a flat fee of 300 for homes only, and the pole goes to a home.
1. **A blank group is a group.** A caller who copies an empty column into `group` gives both Long and Home
   the group `""`. The pole is then quoted 1,700, with no Home, where with no groups it costs 2,000. It also
   beats a second card at 1,800, which is really the cheapest. And `"Handling"` and `"Handling "` are two
   groups, so both fees are paid. NOTES.md says so, but README.md doesn't, and neither is a bad card.
2. **A card that's read from JSON can lose its divisor.** In Stet, leaving `divisor` out doesn't compile.
   But a `RateCard` inside a caller's JSON type takes a missing one as none, even with `decode_strict`, and
   `decode` does the same for `"Divisor"`. A box of 500 x 500 x 500 at 1,000 g is then quoted 600, and not
   3,000. That's how std's JSON reads any optional, and README.md doesn't mention JSON.

### What was tried
The first review checked the rules, so this one looked at what the proofs take on trust. What's called
proved wasn't checked again.
- **Other builds.** The project's generated trials, with new seeds, and the shipper's day agreed with the
  plain version in a release with and without AVX-512, with `--dev` and `--min`, under valgrind, as
  JavaScript, as Wasm, and as a Python library called from six threads. Nothing was run on ARM.
- **Work that's stopped.** A canceled task still got the right answers for two million parcels. After each of
  71 calls that were stopped by a limit on CPU time or memory, or by a cancel, the same Chooser got the
  next batch right. The same went for a panic from an index outside the batch.
- **Sharing and copying.** One Chooser in 200 tasks, on each of four cores, in a `Frozen`, and copied out of
  an isolated call. Quotes that were worked out at build time, and every card and parcel given twice.
- **Sizes.** No cards, an empty batch, and a batch of 100 million parcels, which took 1.8 s and had the same
  total for each repeat of a parcel. The slowest setup was 10 s, for 5,000 cards like the bug's, with groups.
- **Numbers from outside.** `Side.of` and the like at each edge of their ranges. JSON with a side, divisor,
  price or fuel out of range is refused, and the failure names the field.
- **As a dependency.** The package releases, and `stet prove deps` passes in a new project. The demo and
  bench/day.stet run, and the day's times are near README.md's.
