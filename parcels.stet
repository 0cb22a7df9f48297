// Checks batches of parcels against carriers' rate cards, and picks for each parcel the cheapest
// service that accepts it and arrives in time.

pub module

// This covers every module below, so each index, sum and conversion has to be proved safe.
must only panic explicitly

part proofs/parcels

import masks
import ./batches { Answers }
import ./cards
import ./chart { Chart }
import ./listings { Figures, Listing, are_listings_for, listings_of, marked_lines }
import ./markets { Market, Offer }
import ./picks
import ./rules
import ./shares
import ./weights { not_raised }
import ./winners { Tariffs }

// What a caller describes, and why a card may be refused. cards.stet explains each.
pub type Side = cards.Side
pub type Grams = cards.Grams
pub type Cents = cards.Cents
pub type BasisPoints = cards.BasisPoints
pub type Divisor = cards.Divisor
pub type Parcel = cards.Parcel
pub type Limit = cards.Limit
pub type Surcharge = cards.Surcharge
pub type ZoneAmount = cards.ZoneAmount
pub type ZoneRate = cards.ZoneRate
pub type Service = cards.Service
pub type RateCard = cards.RateCard
pub type Margin = cards.Margin
pub type BadCard = cards.BadCard
pub type Problem = cards.Problem

// A caller needs none of these to get a quote. They're public because the package's claims are
// stated in them, for a caller who builds proofs on those. An Address is also what
// `Parcel.address()` returns, and the other four exist only in proofs.
pub type Address = cards.Address
pub type Shape = rules.Shape
pub type Shipment = rules.Shipment
pub type Line = rules.Line
pub type Price = rules.Price

// Rate cards that have been checked and laid out for speed. Make one, and use it for many batches.
pub type Chooser {
  listings: List<Listing>,
  chart: Chart,
  tariffs: Tariffs,
  needs_addresses: Bool,
  pub readonly cards: ProofOnly<List<RateCard>>,
  pub readonly margin: ProofOnly<Margin>,
}
  claim cards.are_usable(@cards) and @tariffs.market == market_of(@cards, @margin)
  claim @chart.is_for(markets.lineup(@cards))
    and are_listings_for(@listings, markets.lineup(@cards))
  claim @needs_addresses or every card in @cards { listings.ignores_address(card) }
  claim @chart.cell_bytes() <= 4 << 20  // The README's figure, and not the chart's own constant.

// Fails if a card can't be used. Services are "listed" card by card, in the order given here.
pub fn Chooser.new(take rate_cards: List<RateCard>, margin: Margin = Margin {}) -> Chooser
    fails BadCard {
  claim succeeds == cards.are_usable(old rate_cards)
  claim if fails bad {
    cards.are_usable((old rate_cards)[..bad.card])
      and not (old rate_cards)[bad.card].is_usable()
      and bad.carrier == (old rate_cards)[bad.card].carrier
  }

  claim if succeeds { result.cards == old rate_cards and result.margin == margin }

  cards.check(rate_cards)
  tariffs = Tariffs(rate_cards, margin)
  Chooser {
    listings: listings_of(rate_cards),
    chart: Chart(rate_cards),
    tariffs,
    needs_addresses: rate_cards.any(card => listings.needs_address(card)),
    cards: proof_only(rate_cards),
    margin: proof_only(margin),
  }
}

// Picks for each parcel the cheapest service that accepts it and meets its deadline. A tie goes to
// the service that's listed first. A batch of over 1,024 parcels is shared among the idle cores.
pub fn Chooser.choose(self, parcels: [Parcel]) -> Quotes {
  claim result.size == parcels.size and result.parcels == parcels
  claim result.cards == @cards and result.margin == @margin

  answers = batches.answer(@chart, @tariffs, parcels)
  Quotes {
    listings: @listings,
    answers,
    addresses: if @needs_addresses { parcels.map(parcel => parcel.address()) } else { [] },
    size: parcels.size,
    cards: @cards,
    margin: @margin,
    parcels: proof_only(parcels),
  }
}

// The answers for a batch. Neither the Chooser nor the batch can change while they're in use.
pub type Quotes {
  listings: [Listing],
  answers: Answers,
  addresses: List<Address>,  // A pick has no room for one. This is empty if no Listing needs them.
  pub readonly size: Size,
  pub readonly cards: ProofOnly<List<RateCard>>,
  pub readonly margin: ProofOnly<Margin>,
  pub readonly parcels: ProofOnly<List<Parcel>>,
}
  claim @size == @parcels.size and @answers.are_right(market_of(@cards, @margin), @parcels)
  claim cards.are_usable(@cards) and are_listings_for(@listings, markets.lineup(@cards))
  claim are_addresses_for(@addresses, @parcels, @cards)

// The quote for the parcel at this position in the batch, or none if no service can deliver it in
// time.
pub inline fn Quotes.for_parcel(self, index: Size) -> Quote? {
  require index < @size
  spec shipment = rules.shipment_of(@parcels[index])

  // There's a quote if any service can deliver the parcel in time, and it's the best one's.
  claim (result is none) == rules.nobody_delivers(@cards, shipment)
  claim if result is some(quote) {
    rules.is_best(@cards, quote.card_index, quote.service_index, shipment)
      and quote.is_offered(@cards, @margin, shipment)
  }

  figures = try @figures_for(index)
  listing = figures.listing
  proof offer_is_quoted(@cards, @margin, listing, figures.offer(), shipment, @addresses.get(index))
  Quote {
    card_index: listing.card_index,
    service_index: listing.service_index,
    carrier: listing.carrier,
    service: listing.service,
    days: figures.days,
    billed_grams: (figures.step + 1) * listing.weight_step,
    base: figures.base,
    fuel: figures.fuel,
    total: figures.total,
    listing,
    charged: figures.charged,
    narrow: figures.narrow,
    zone: figures.zone,
    raised_by: figures.raised_by,
  }
}

// The parcel's best offer. Most are packed in their picks, and the rest are kept as Winners.
inline fn Quotes.figures_for(self, index: Size) -> Figures? {
  proved require index < @size
  spec destination = @addresses.get(index)
  spec market = market_of(@cards, @margin)
  spec shipment = rules.shipment_of(@parcels[index])
  claim if result is some(figures) {
    market.entries.get(figures.service) is some(entry)
      and market.is_answer(figures.offer(), shipment)
      and figures.listing.stands_for(entry)
      and listings.will_do(destination, entry.card, shipment)
      and figures.zone == (destination?.zone else 0)
  } else {
    rules.nobody_delivers(@cards, shipment)
  }

  // Each branch looks the address up for itself, which is quicker than doing it once before them.
  pick = @answers.picks[index]
  cell = picks.cell_of(pick)
  proof @pick_is_best(index)
  if picks.is_whole(cell) {
    listing = @listings[picks.service_in(cell)]
    spec offer = market.offer(picks.service_in(cell), shipment) else never
    proof markets.place_entry(@cards, offer.service)
    proof listing.unpacks(market, offer, shipment, pick, destination)
    return listing.unpack_pick(pick, @addresses.get(index))
  }

  winner = try @answers.overflow_winner(index)
  @listings[winner.service].unpack_winner(winner, @addresses.get(index))
}

// A parcel's best service, and its price in cents: `total` is `base`, the surcharges and `fuel`.
pub type Quote {
  pub readonly card_index: Int,
  pub readonly service_index: Int,  // Its position on that card.
  pub readonly carrier: Str,
  pub readonly service: Str,
  pub readonly days: Int,
  pub readonly billed_grams: Int,
  pub readonly base: Int,
  pub readonly fuel: Int,
  pub readonly total: Int,
  listing: read Listing,
  charged: u32,  // Bit n of these two stands for the listing's surcharge n.
  narrow: u32,
  zone: u8,  // The one to look their amounts up by.
  raised_by: u8,
}
  claim 0 <= @base <= cards.max_cents
  claim are_marks(@charged, @narrow, weights.raiser_position(@raised_by), @listing.surcharges.size)
  claim @raised_by == not_raised or @raised_by < min(@listing.surcharges.size, cards.max_surcharges)

pub spec fn Quote.price(self) -> Price {
  Price {
    days: @days,
    billed_grams: @billed_grams,
    minimum_from: listings.name_at(@listing.surcharges, weights.raiser_position(@raised_by)),
    base: @base,
    fuel: @fuel,
    total: @total,
  }
}

pub spec fn Quote.lines(self) -> [Line] {
  marked_lines(@listing.surcharges, @charged, @narrow, @zone, @listing.surcharges.size)
}

// The base price, and then each surcharge's amount.
pub spec fn Quote.amounts(self) -> [Int] { [@base] + @lines().map(line => line.cents) }

pub spec fn Quote.fuel_rate(self) -> Int { @listing.fuel }

// Whether the quote has its service's names, its card's fuel rate, and the price, surcharges and
// narrow marks that the rules give.
pub spec fn Quote.is_offered(
  self,
  rate_cards: [RateCard],
  margin: Margin,
  shipment: Shipment,
) -> Bool {
  if rules.price_at(rate_cards, @card_index, @service_index, shipment) != @price() { return false }
  card = rate_cards[@card_index]
  @carrier == card.carrier
    and @service == card.services[@service_index].name
    and @fuel_rate() == card.fuel
    and @lines() == shipment.lines(card, margin)
    and @is_minimum_narrow() == shipment.is_minimum_narrow(card, margin)
}

// The name of the surcharge whose minimum made `billed_grams` greater than it would have been, or
// none. It isn't among `surcharges()` if the parcel pays another of its group instead.
pub inline fn Quote.minimum_from(self) -> Str? {
  claim if result is some(name) {
    @price().minimum_from == name.bytes
  } else {
    @price().minimum_from is none
  }

  if @raised_by == not_raised { return none }
  @listing.surcharges[@raised_by].name
}

// Whether taking the Margin off the parcel would stop it triggering the surcharge that
// `minimum_from()` names, whether or not it pays that one. It's false if none is named.
pub inline fn Quote.is_minimum_narrow(self) -> Bool {
  claim result == (@raised_by != not_raised and has_bit(@narrow, @raised_by))

  (@narrow & weights.bit_of(@raised_by)) != 0
}

// A surcharge that a parcel pays. It's narrow if taking the Margin off the parcel would escape it.
pub data Charge { name: Str, cents: Int, is_narrow: Bool }

pub spec fn lines_of(charges: [Charge]) -> [Line] {
  charges.map(charge => Line {
    name: charge.name,
    cents: charge.cents,
    is_narrow: charge.is_narrow,
  })
}

// The surcharges in this price, in the card's order.
pub inline fn Quote.surcharges(self) -> List<Charge> {
  claim lines_of(result) == @lines()

  spec items = @listing.surcharges
  proof if @charged == 0 {
    listings.clear_bits_add_no_lines(items, @charged, @narrow, @zone, 0, items.size)
  }

  if @charged == 0 { return [] }

  var charges = List<Charge>(), left = u64(@charged)
  charges.reserve(@charged.count_ones())
  spec var done = 0
  while left != 0 {
    invariant 0 <= done <= items.size
      and lines_of(charges) == marked_lines(items, @charged, @narrow, @zone, done)
    invariant every i in 0..64 { has_bit(left, i) == (i >= done and has_bit(@charged, i)) }

    index = masks.first_set_bit(left)
    left = masks.clear_first_set_bit(left)
    surcharge = @listing.surcharges[index]
    is_narrow = ((@narrow >> index) & 1) != 0
    charges.push(Charge { name: surcharge.name, cents: surcharge.cents.at(@zone), is_narrow })
    proof listings.clear_bits_add_no_lines(items, @charged, @narrow, @zone, done, index)
    spec done = index + 1
  }

  proof listings.clear_bits_add_no_lines(items, @charged, @narrow, @zone, done, items.size)
  charges
}

// Whether any of the surcharges is narrow, or the one that raised the billed weight is, so that
// repacking the parcel may be worthwhile.
pub fn Quote.has_narrow_surcharge(self) -> Bool {
  claim result == (@lines().any(line => line.is_narrow) or @is_minimum_narrow())

  proof narrow_bits_are_listed(
    @listing.surcharges, @charged, @narrow, @zone, @listing.surcharges.size,
  )
  @narrow != 0
}

// A quote's items with their fuel included, in cents. They add up to its total.
pub data WithFuel { base: Int, surcharges: List<Charge> }

// The base price and the same surcharges as `surcharges()`, for a bill that has no line for fuel.
// Each is less than a cent from its exact figure, and is the nearest cent if those would add up.
pub fn Quote.with_fuel(self) -> WithFuel {
  claim [result.base] + result.surcharges.map(charge => charge.cents)
    == rules.with_fuel(@amounts(), @fuel_rate())
  claim result.surcharges.size == @lines().size and every i, line in @lines() {
    result.surcharges[i].name == line.name and result.surcharges[i].is_narrow == line.is_narrow
  }

  charges = @surcharges()
  amounts = [@base] + charges.map(charge => charge.cents)
  prove amounts == @amounts()
  WithFuel {
    base: shares.item_with_fuel(amounts, @listing.fuel, 0),
    surcharges: List.filled_by(charges.size, index => Charge {
      ..charges[index],
      cents: shares.item_with_fuel(amounts, @listing.fuel, index + 1),
    }),
  }
}
