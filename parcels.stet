// Checks batches of parcels against carriers' rate cards, and picks for each parcel the cheapest
// service that accepts it and arrives in time.

pub module

import masks
import ./batches { Answers }
import ./cards
import ./chart { Chart }
import ./grids
import ./listings { Listing, listings_of }
import ./picks
import ./rules
import ./terms { Terms }
import ./winners { Tariffs }

pub type Side = cards.Side
pub type Grams = cards.Grams
pub type Cents = cards.Cents
pub type BasisPoints = cards.BasisPoints
pub type Divisor = cards.Divisor
pub type Parcel = cards.Parcel
pub type Limit = cards.Limit
pub type Surcharge = cards.Surcharge
pub type ZoneRate = cards.ZoneRate
pub type Service = cards.Service
pub type RateCard = cards.RateCard
pub type Margin = cards.Margin
pub type BadCard = cards.BadCard
pub type Problem = cards.Problem

// Rate cards that have been checked and laid out for speed. Make one, and use it for many batches.
pub type Chooser { listings: List<Listing>, chart: Chart, tariffs: Tariffs }
  claim @chart.is_for(@tariffs.terms.entries)

// Fails if a card can't be used. Services are "listed" card by card, in the order given here.
pub fn Chooser.new(take rate_cards: List<RateCard>, margin: Margin = Margin {}) -> Chooser
    fails BadCard {
  cards.check(rate_cards)
  tariffs = Tariffs(rate_cards, margin)
  Chooser { listings: listings_of(rate_cards), chart: Chart(rate_cards), tariffs }
}

// Picks for each parcel the cheapest service that accepts it and meets its deadline. A tie goes to
// the service that's listed first. A batch of over 1,024 parcels is shared among the idle cores.
pub fn Chooser.choose(self, parcels: [Parcel]) -> Quotes {
  answers = batches.answer(@chart, @tariffs, parcels)
  Quotes {
    listings: @listings,
    answers,
    size: parcels.size,
    terms: @tariffs.terms,
    parcels: proof_only(parcels),
  }
}

// The answers for a batch, which borrow their names from the Chooser.
pub type Quotes {
  listings: [Listing],
  answers: Answers,
  pub readonly size: Size,
  terms: ProofOnly<Terms>,
  pub readonly parcels: ProofOnly<List<Parcel>>,
}
  claim @size == @parcels.size and @answers.are_right(@terms, @parcels)

// The quote for the parcel at this position in the batch, or none if no service can deliver it in
// time.
pub inline fn Quotes.for_parcel(self, index: Size) -> Quote? {
  require index < @size

  pick = @answers.picks[index]
  cell = picks.cell_of(pick)
  if picks.is_whole(cell) {
    listing = @listings[picks.service_in(cell)]
    subtotal = listing.fuel_remover.subtotal_in(cell)
    return Quote {
      card_index: listing.card_index,
      service_index: listing.service_index,
      carrier: listing.carrier,
      service: listing.service,
      days: picks.days_in(cell),
      billed_grams: (picks.step_of(pick) + 1) * listing.weight_step,
      base: subtotal - listing.surcharge_sums[picks.charged_in(pick)],
      fuel: Int(picks.total_in(cell)) - subtotal,
      total: picks.total_in(cell),
      listing,
      charged: picks.charged_in(pick),
      narrow: picks.narrow_in(pick),
    }
  }

  winner = try @answers.winner_for(index)
  listing = @listings[winner.service]
  Quote {
    card_index: listing.card_index,
    service_index: listing.service_index,
    carrier: listing.carrier,
    service: listing.service,
    days: grids.days_in(winner.cell),
    billed_grams: (Int(winner.step) + 1) * listing.weight_step,
    base: grids.cents_in(winner.cell),
    fuel: winner.fuel,
    total: winner.total,
    listing,
    charged: winner.charged,
    narrow: winner.narrow,
  }
}

// A parcel's best service, and its price in cents: `total` is `base`, the surcharges and `fuel`.
pub type Quote {
  pub readonly card_index: Int,
  pub readonly service_index: Int,  // Its position on that card.
  pub readonly carrier: Str,
  pub readonly service: Str,
  pub readonly days: Int,
  pub readonly billed_grams: Int,
  pub readonly base: Int,
  pub readonly fuel: Int,
  pub readonly total: Int,
  listing: read Listing,
  charged: u32,  // Bit n of these two stands for the listing's surcharge n.
  narrow: u32,
}

// A surcharge that a parcel pays. It's narrow if the parcel was over by no more than the Margin.
pub data Charge { name: Str, cents: Int, is_narrow: Bool }

// The surcharges in this price, in the card's order.
pub inline fn Quote.surcharges(self) -> List<Charge> {
  if @charged == 0 { return [] }

  var left = u64(@charged)
  List.filled_by(@charged.count_ones(), _ => {
    index = masks.first_set_bit(left)
    left = masks.clear_first_set_bit(left)
    surcharge = @listing.surcharges[index]
    is_narrow = ((@narrow >> index) & 1) != 0
    Charge { name: surcharge.name, cents: surcharge.cents, is_narrow }
  })
}

// Whether any of the surcharges is narrow, so that repacking the parcel may be worthwhile.
pub fn Quote.has_narrow_surcharge(self) -> Bool { @narrow != 0 }
