// Checks batches of parcels against carriers' rate cards, and picks for each parcel the cheapest
// service that accepts it and arrives in time.

pub module

import ./cards

pub type Side = cards.Side
pub type Grams = cards.Grams
pub type Cents = cards.Cents
pub type BasisPoints = cards.BasisPoints
pub type Divisor = cards.Divisor
pub type Parcel = cards.Parcel
pub type Limit = cards.Limit
pub type Surcharge = cards.Surcharge
pub type ZoneRate = cards.ZoneRate
pub type Service = cards.Service
pub type RateCard = cards.RateCard
pub type Margin = cards.Margin
pub type BadCard = cards.BadCard
pub type Problem = cards.Problem
