# parcels
This Stet package picks a shipping service for each parcel in a batch. You give it your carriers' rate
cards, and each parcel's three sides, weight, zone and deadline. It finds the cheapest service that accepts
the parcel and arrives in time, and itemizes the price. It also tells you of a near miss, by marking as
*narrow* a surcharge that the parcel would escape if it were smaller and lighter by a small *margin*.

It's meant for shipping software that quotes many parcels. It works on 64 at once with the processor's
vector instructions (SIMD), and quotes tens of millions a second.

## Quoting a batch
Add the package to your project with `stet add PATH/TO/THIS/FOLDER shipping/parcels`. Make a `Chooser` from
your rate cards, pass a batch to `choose`, and read each parcel's quote by its position in the batch.
Lengths are in millimeters, weights in grams, prices in cents and deadlines in days.

```stet
import shipping/parcels { Chooser, Parcel, RateCard, Service, Surcharge, ZoneRate }

fn main() {
  heron = RateCard {
    carrier: "Heron",
    divisor: 5_000,      // 5,000 cubic centimeters count as a kilogram.
    weight_step: 2_000,  // So the prices below are for up to 2, 4 and 6 kg.
    surcharges: [Surcharge { name: "Long", cents: 900, over: [:longest_side(1_200)] }],
    fuel: 1_250,  // 12.5%
    services: [
      Service {
        name: "Ground",
        limits: [:length_plus_girth(3_000)],
        rates: [ZoneRate { zone: 1, days: 3, prices: [520, 600, 680] }],
      },
    ],
  }

  chooser = Chooser([heron])  // Make this once, and use it for every batch.
  batch = [
    Parcel { sides: [150, 100, 1_210], grams: 900, zone: 1, deadline: 4 },
    Parcel { sides: [300, 200, 100], grams: 1_500, zone: 1, deadline: 3 },
    Parcel { sides: [300, 200, 100], grams: 1_500, zone: 1, deadline: 1 },
  ]

  quotes = chooser.choose(batch)
  for index in 0..quotes.size {
    quote = quotes.for_parcel(index) else {
      Console.print("No service can deliver parcel {index} in time")
      continue
    }

    Console.print("Parcel {index} goes by {quote.carrier} {quote.service}: {quote.total} cents")
    for charge in quote.surcharges() { Console.print("  {charge.name}: {charge.cents} cents") }
    if quote.has_narrow_surcharge() { Console.print("  That's a near miss, so quote it repacked too") }
  }
}
```
```text
Parcel 0 goes by Heron Ground: 1688 cents
  Long: 900 cents
  That's a near miss, so quote it repacked too
Parcel 1 goes by Heron Ground: 585 cents
No service can deliver parcel 2 in time
```
A near miss promises no saving. Quoting the repacked parcel gives the real one, as "Near misses" shows.

Neither a Chooser nor a batch can be changed while its quotes are in use, because the quotes borrow from
both. The compiler refuses a program that tries, so copy out what you need before you change either.

A quote also has `base`, `fuel`, `days`, `billed_grams`, `card_index` and `service_index`. For a longer
example, see demo/main.stet, which `stet build demo/main.stet -o tmp/demo && tmp/demo` runs. If your cards
come from JSON, read "Reading cards from JSON" first, since a missing divisor makes quotes too low.

## What's proved, and what's tested
The package is proved to choose the right service and to price it to the cent. The file rules.stet says
in exact numbers what a right quote is, and the proofs tie the code to it. "How a parcel is priced", below,
says the same in words. Speed, memory and the processor's real instructions are only tested or measured.

A program that imports the package proves some of these claims again, which adds up to a minute
to its first `stet prove`.

### Proved
These hold of the code that you call, for all cards, terms, side steps, margins and batches, on every call
that returns:
- **The choice.** A parcel has a quote exactly when some service accepts it and is in time. The quote
  is from the cheapest of those, and the first of equals.
- **The price.** A quote follows "How a parcel is priced" in its billed weight, `minimum_from()`, base
  price, surcharges, narrow marks, fuel and total, and its items add up to the total. It has the chosen
  service's name, carrier and days.
- **The items with fuel included** are those of "How a parcel is priced", at the chosen card's percentage.
  They add up to the total, each is less than a cent from its exact figure, and each is its nearest cent
  whenever those add up. An item of 0 cents, or on a card with no fuel, is just its amount.
- **The plain version,** which prices one parcel at a time with no SIMD (tests/plain.stet), picks the same
  service. It has the same items to the cent, both with fuel and without.
- **The order of the sides changes nothing,** and nor do the other parcels in the batch.
- **The margin changes no price or choice.**
- **Bad cards.** `Chooser(…)` fails exactly when a card has one of the faults under "Ranges". That
  the limits there are 32 surcharges and 65,535 prices is only tested.
- **The chart of cheapest offers,** which is described under "Speed", never has more than 4 MB of cells.
- **No index, sum or conversion in the package can panic.** Two things still can, and are checked as it
  runs: giving `for_parcel` an index that isn't in the batch, and a Chooser with 2^32 services or more.

The proofs cover the things that make it fast: the chart, the floats and the packing of answers into
bits. The main claim is on `Quotes.for_parcel`.

In case rules.stet has a slip, tests/laws.stet states these rules again without it, and proves them too.
They go by the sides as the card rounds them:
- **A quoted parcel is within its service's limits, and isn't late.**
- **It's never billed below** its real weight, its size-based weight, or the minimum of a surcharge that
  it triggers.
- **`minimum_from()` names a surcharge** exactly when a minimum raised the billed weight.
- **A listed surcharge is narrow** exactly when taking the margin off would escape it.
- **The one that's named for the billed weight is narrow** exactly when taking the margin off would stop
  triggering it. A quote has something narrow exactly when that one is, or a listed one is.
- **A parcel that isn't going to a home never pays a surcharge that's for homes only.**
- **A quote never lists two surcharges of one group.** Of those that the parcel triggers, it lists the
  dearest, and the first of equals.

### Where the proofs stop
- They're about the source, and trust Stet's compiler and standard library. They take the parts of a
  large batch in order, and rely on Stet for the cores giving that same result.
- They say nothing about time, or about memory other than the cells that the chart uses.
- They can't show that rules.stet is what a carrier means.

### Only tested
- **The rules themselves** are checked against prices and limits that were worked out by hand.
- **The real vector instructions and threads** are checked by comparing builds with the plain version, with
  and without AVX-512, on one core, three and all of them, and with several threads using one Chooser.
  They run generated cards full of ties and near misses, the largest card allowed and days like the
  shipper's.
- **The chart settles most parcels,** home fees included, which is what makes the package fast. It holds
  no spare room for more cells.
- **The memory that a service takes** is measured by hand.
- **The defaults** are a margin of 20 mm and 500 g, and a side step of 1 mm. A parcel goes to a home, or a
  surcharge has a term, only if it says so.
- **The whole programs on this page** print what it says.
- **A `BadCard` names the right fault,** blames the right surcharge or service, and has the right message.
  That it points to the first bad card, and names that card's carrier, is proved.

## Items with fuel included
For a bill with no line for fuel, `quote.with_fuel()` gives the base price and each paid surcharge with
its fuel included. They add up to the quote's total. In the first example's loop, parcel 0
prints this:

```stet
items = quote.with_fuel()
Console.print("Base: {items.base} cents")
for charge in items.surcharges { Console.print("{charge.name}: {charge.cents} cents") }
```
```text
Base: 675 cents
Long: 1013 cents
```
`items.surcharges` has the same names, order and narrow marks as `quote.surcharges()`.

## A carrier's own terms
A surcharge has four optional *terms*. It can be for homes only, have its own amounts by zone, belong to
a group and set a minimum billed weight, in any combination. This card uses all four:

```stet
import shipping/parcels { Cents, Chooser, Parcel, RateCard, Service, Surcharge, ZoneAmount, ZoneRate }

fn main() {
  prices = List.filled_by(60, step => Cents(600 + 100 * step))
  otter = RateCard {
    carrier: "Otter",
    divisor: 5_000,
    weight_step: 1_000,
    surcharges: [
      Surcharge { name: "Home", cents: 300, over: [:weight(0)], homes_only: true },
      Surcharge {
        name: "Long",
        cents: 900,
        over: [:longest_side(1_200)],
        zone_amounts: [ZoneAmount { zone: 2, cents: 1_400 }],
        group: "Handling",
        minimum_grams: 18_000,
      },
      Surcharge { name: "Wide", cents: 1_200, over: [:middle_side(90)], group: "Handling" },
    ],
    services: [Service { name: "Ground", rates: [ZoneRate { zone: 2, days: 3, prices }] }],
  }

  chooser = Chooser([otter])
  pole = Parcel { sides: [1_210, 100, 100], grams: 1_000, zone: 2, to_home: true, deadline: 3 }
  quotes = chooser.choose([pole])
  quote = quotes.for_parcel(0) else return
  Console.print("{quote.total} cents, billed as {quote.billed_grams} g")
  if quote.minimum_from() is some(name) { Console.print("That's the minimum for {name}") }
  for charge in quote.surcharges() { Console.print("{charge.name}: {charge.cents} cents") }
}
```
```text
4000 cents, billed as 18000 g
That's the minimum for Long
Home: 300 cents
Long: 1400 cents
```

## Near misses
A surcharge that a parcel only just triggers is *narrow*. There are three ways to ask:
- `charge.is_narrow` is for a surcharge that the quote lists.
- `quote.is_minimum_narrow()` is for the one that `quote.minimum_from()` names, which may not be listed.
- `quote.has_narrow_surcharge()` is whether the quote has anything narrow, of either kind.

None of them says what repacking would save. The parcel might pay another of the group instead, or lose a
minimum's lower price and cost more. For the real saving, quote the repacked parcel:

```stet
import shipping/parcels { Cents, Chooser, Parcel, RateCard, Service, Surcharge, ZoneRate }

fn main() {
  prices = List.filled_by(60, step => Cents(600 + 100 * step))
  long = Surcharge { name: "Long", cents: 900, over: [:longest_side(1_200)], group: "Handling" }
  wide = Surcharge { name: "Wide", cents: 1_200, over: [:middle_side(50)], group: "Handling" }
  otter = RateCard {
    carrier: "Otter",
    divisor: 5_000,
    weight_step: 1_000,
    surcharges: [Surcharge { ..long, minimum_grams: 18_000 }, wide],
    services: [Service { name: "Ground", rates: [ZoneRate { zone: 1, days: 1, prices }] }],
  }

  chooser = Chooser([otter])
  pole = Parcel { sides: [1_210, 100, 100], grams: 1_000, zone: 1, deadline: 1 }
  quotes = chooser.choose([pole])
  quote = quotes.for_parcel(0) else return
  if not quote.has_narrow_surcharge() { return }

  for charge in quote.surcharges() {
    if charge.is_narrow { Console.print("It only just pays {charge.name}") }
  }

  if quote.minimum_from() is some(name) and quote.is_minimum_narrow() {
    Console.print("It's billed as {quote.billed_grams} g because it only just triggers {name}")
  }

  requotes = chooser.choose([Parcel { ..pole, sides: [1_190, 80, 80] }])
  if requotes.for_parcel(0) is some(repacked) and repacked.total < quote.total {
    Console.print("Repacking it saves {quote.total - repacked.total} cents")
  }
}
```
```text
It's billed as 18000 g because it only just triggers Long
Repacking it saves 1600 cents
```

## Reading cards from JSON
**A card with no `divisor` in its JSON is read as `divisor: none`,** so size doesn't count, and a bulky box
is quoted too little. `json.decode` also skips a field that it doesn't know, so `"Divisor"` has the same
effect. Read cards with `json.decode_strict`, which refuses a misspelled field at any depth. Even that
takes a divisor that's simply left out as none, so check for it if your carriers all bill by size:

```stet
import json { Json }
import shipping/parcels { RateCard }

data CardFile is Json { cards: List<RateCard> }

fn check(text: Str) {
  file = json.decode_strict<CardFile>(text) catch e { return Console.print("Refused: {e}") }
  for card in file.cards {
    if card.divisor is none { Console.print("{card.carrier} has no divisor") }
  }
}

fn main() {
  check(`{"cards": [{"carrier": "Heron", "Divisor": 5000, "weight_step": 1000, "services": []}]}`)
  check(`{"cards": [{"carrier": "Heron", "weight_step": 1000, "services": []}]}`)
}
```
```text
Refused: "cards[0]": line 1: Divisor isn't allowed here. Did you mean divisor?
Heron has no divisor
```

## How a parcel is priced
Millimeters, grams, cents and days are all whole numbers. So a card in pounds or inches is only
approximated, and can be a step out near a step's edge.

- **Each side is rounded up** to a multiple of the card's `side_step`. That's 1 mm unless you give
  another, as in `side_step: 10` for whole centimeters. The card uses the rounded sides for volume,
  girth, its services' limits and its surcharges, and refuses a parcel if one is over 65,535 mm. Limits
  and the real weight aren't rounded.
- **Limits** can be on `:longest_side`, `:middle_side`, `:shortest_side`, `:girth` (the distance around
  the two shorter sides), `:length_plus_girth` or the real `:weight`. Exactly at a limit is within it.
- **The billed weight** is the greatest of the real weight, the volume over the card's `divisor` and the
  `minimum_grams` of every triggered surcharge, paid or not, rounded up to a whole `weight_step`. With
  `divisor: none`, the volume doesn't count. The base price is the one for that weight, even if a lighter
  one costs more. If a minimum made it greater, `quote.minimum_from()` names the surcharge with the
  greatest, and the first of equals. Limits and surcharges still go by the real weight.
- **A service accepts a parcel** that's within all of its limits, if it has a price for that zone and
  billed weight. It's in time if its `days` are no more than the `deadline`.
- **A surcharge is triggered** if the parcel is over any of its limits, and, if it's `homes_only`, the
  parcel is marked `to_home`. Its amount is the zone's in `zone_amounts`, or else its `cents`.
- **A triggered surcharge is paid** once, unless it has a `group`. Of a card's triggered surcharges in one
  group, only the dearest for the zone is paid, and the first of equals. A quote lists those that are
  paid, in the card's order, even at 0 cents.
- **A group's name** matches another only if it's spelled exactly the same, so "Handling" and "handling"
  are two groups. For no group, leave `group` out or give `none`. A blank name makes a bad card, as does
  a padded one (see "Ranges"), so turn an empty column into `none`.
- **A listed surcharge is narrow** if the parcel wouldn't pay it with the margin taken off each side and off
  its weight, stopping at 1 mm and 1 g. It might then pay another of the group, or lose a minimum's lower
  price, so repacking may save less than its amount, or even cost more.
  The margin comes off the sides as entered, and the card then rounds them. It's 20 mm and 500 g, unless
  you pass another, as in `Chooser(cards, Margin { millimeters: 5, grams: 100 })`.
  A quote only has the chosen service's surcharges.
- **The surcharge that's named for the billed weight is narrow** if the parcel wouldn't trigger it with the
  margin taken off, whether or not it pays it. No other unpaid surcharge is ever narrow.
- **A flat fee** is a surcharge that's over `:weight(0)`. It's never narrow, even for homes only.
- **Fuel** is a percentage of the base price and the paid surcharges, to the nearest cent. A half
  rounds up.
- **An item with fuel included** is its amount plus the card's fuel percentage of it, rounded up or down to
  a whole cent so that the items add up to the total. Each is rounded down, and the cents left over go one
  each to those with the greatest fractions. Of equals, the base price is first, and then the card's order.
  That gives each item its nearest cent whenever those add up. Where they don't, an item can be a cent
  from what it is on another quote: at 10%, a base price and a fee of 605 each come to 666 and 665.
- **The lowest total wins.** A tie goes to the earlier card, and then to the earlier service on it.

A card's services share its divisor, steps, surcharges and fuel. If a carrier's services differ in
those, give it a card for each.

## Ranges
These come from the widths of the vectors' lanes. For a number from outside, use `Side.of(n)` and the
like, which return none if it's out of range.

| Type | Range |
|-|-|
| `Side`, for a side or a side step | 1 to 65,535 mm |
| `Grams` | 1 to 4,294,967,295 |
| `minimum_grams` | 0, for none, to 4,294,967,295 |
| `Cents`, for one price or surcharge | 0 to 16,777,214 |
| `Divisor` | 1 to 65,535 |
| `BasisPoints`, for fuel | 0 to 10,000, which is 100% |
| `u8`, for zones, days and deadlines | 0 to 255 |

`Chooser(…)` fails with a `BadCard` if a card has more than 32 surcharges, a surcharge with no limits,
a zone that one service or one surcharge lists twice, or more than 65,535 prices for a zone. One bad card
fails the whole Chooser, since leaving it out could quietly raise prices.

It also fails if a group's name is empty, or begins or ends with a space, a tab, a carriage return or a
line feed. The problem is then `:bad_group_name`, with the name of the first such surcharge, unless the
card has one of the other faults too.

## Speed
These times are from one shared AMD EPYC machine with four cores. Each is the median of seven runs, and
single runs differed from it by up to a third.

| Nanoseconds a parcel | AVX-512, four cores | AVX-512, one core | AVX2, four cores | AVX2, one core |
|-|-:|-:|-:|-:|
| The day | 10 | 14 | 11 | 17 |
| The day with `--rounding` | 11 | 15 | 12 | 19 |
| The day with `--terms` | 22 | 26 | 24 | 31 |
| Large parcels in batches of 1 | 67 | 66 | 66 | 68 |
| Large parcels in batches of 1,000 | 11 | 12 | 17 | 17 |
| Large parcels in one batch of a million, reading every total | 4 | 13 | 5 | 18 |
| Large parcels in the plain version, which uses one core | 592 | 569 | 562 | 573 |

The day is bench/day.stet, which is a large shipper's day. It has five cards of three to six services, and
a million parcels, one in ten with a surcharge and one in twenty in an order of 1 to 4. It reads every
quote in full. With `--rounding`, two of the cards have a side step of 10 mm. With `--terms`, every card
uses all four terms, and 70% of the parcels go to homes. Most quotes then have a surcharge, and
`surcharges()` makes a list for each of those. The large parcels are those of bench/main.stet.

To time your own machine, run `stet build bench/day.stet -o tmp/day && tmp/day`. Add `--no-avx512` to the
build for AVX2.

A batch of over 1,024 parcels is shared among the cores that are idle. That changes no answer, but on
the day it takes about 1.5 times the CPU time. Run with `STET_CORES=1` to keep to one. The items with fuel
included are only worked out when you call `with_fuel()`.

The package is fast because a Chooser works out in advance a *chart* of the cheapest offer for each zone,
deadline and weight step. If that service accepts a parcel and adds no surcharge, nothing can beat it. The
other parcels are priced in full on every card.

If a card uses any of the four terms, its flat fees are in the chart too, and homes get rows of their own
if they need them. So a flat home fee doesn't make a parcel be priced in full, whatever its amounts, group
or place on the card. Where a card would be the chart's choice, a parcel is priced in full in these cases:
- It's over the limit of any other surcharge, even one that's for homes only.
- The card has a flat fee, and uses none of the terms.
- A flat fee's minimum raises it, or it's lighter than a minimum whose price is lower.
- The card rounds its sides, and it's within about four side steps of a limit on girth, or five of one on
  length plus girth.

## Memory
The runtime for threads takes about 2 MB, even on one core.

Answers take 8 bytes a parcel, or 10 if a card has amounts by zone, or flat fees in the chart. An offer
takes 28 more, and is always priced in full, if its total is over $5,242.86, it takes over 62 days, its
service isn't among the first 128, or a minimum raised its weight. So does one that the chart doesn't
settle, if it has a surcharge that isn't among its card's first eight.

Besides its prices, a service takes the memory below. The measured figures are the growth in resident memory
across `Chooser(…)`, from bench/memory.stet. That has 1,000 cards of one service each, which is the worst
case, since a card's services share some of it.

| KB a service | Measured | Allow |
|-|-:|-:|
| With no surcharges | 2.4 | 4 |
| With 32 surcharges, and no amounts by zone | 10 | 15 |
| With 32 surcharges that list zone 255 | 88 | 100 |
| The same, in one group | 121 | 135 |

Amounts by zone take less if the highest zone that they list is lower. The last column leaves room for
names of 32 bytes, and six limits on each service and surcharge. However few the services, allow 2 MB
more for the Chooser itself, besides the chart's cells.

A service's prices take 4 bytes for each zone from its card's lowest to its highest, times the length of
that card's longest price list, and up to a quarter more as that's rounded up. So number your zones close
together: eight services with 30,000 prices take 230 MB for zones 1 and 250, and under 13 MB for zones
1 and 2. The chart is a little over 100 KB for the day's cards, or twice that with a home fee, and its
cells never pass 4 MB. Parcels too heavy for it are priced in full.

## A guide to the files
To change a rule, change rules.stet first, and then the code. `stet test` runs the tests, and `--scripts`
adds those in test/, which run built programs. `stet prove` proves the claims. NOTES.md lists the rules
that must always hold.

| Files | What they do |
|-|-|
| parcels.stet, cards.stet | These have all that a caller uses: the Chooser, its quotes, and the cards and parcels. |
| batches.stet | This runs a batch through the chart, and queues the parcels that it doesn't settle. |
| chart.stet, charting.stet, flats.stet | These read the chart, build it, and decide which fees are in it. |
| winners.stet | This prices the queued parcels in full, and keeps the cheapest offer for each. |
| bases.stet, grids.stet | These find a card's cheapest base price. |
| fees.stet, groups.stet, weights.stet, zones.stet | These work out a card's surcharges, billed weight and fuel. |
| shortcuts.stet | This adds up surcharges more quickly for a card with no terms. |
| blocks.stet, rulers.stet | These measure many parcels at once, and round their sides. |
| picks.stet, listings.stet, shares.stet | These pack an answer into 64 bits, unpack it, and share out its fuel. |
| rules.stet, markets.stet, proofs/ | These say what a right quote is, and why the code gives it. They're never compiled. |
| tests/laws.stet, tests/tape.stet | These state the promises again, with their own way of measuring. |
| tests/plain.stet, tests/trials.stet | These are the plain version, and the made-up cards that it's compared on. |
| The .tests files | These are the tests. The hand-worked ones share tests/helpers.tests. |
| demo/, bench/ | These are a longer example, and the programs that measure time and memory. |

The rules, the tape, the plain version and the spec functions are checks on the code. Keep them separate
from it, however alike they look, or one slip would change both.
