# Notes

## Rules that must always hold
1. My parcel is never given to a service that would refuse it, or that would deliver it late.
2. If any service can deliver it in time, I get the cheapest, and of equals the one listed first, with
   home fees, amounts by zone, groups and minimums all counted. Each card measures the parcel by its own
   side step, for its volume, its limits and its surcharges alike.
3. My parcel's answer doesn't depend on the order of its sides, on the other parcels in its batch, or on
   the number of cores.
4. Every price matches the plain version to the cent, and its items add up to its total. So do its items
   with fuel included, with no line for fuel, even if one then differs by a cent between two quotes. Each
   of those is less than a cent from the listed amount plus the chosen card's fuel percentage of it.
5. I'm told of each near miss in my price, and of no other. A listed surcharge is narrow exactly when
   taking the margin off my parcel would escape it, even if I'd then pay another of its group. The one
   that's named for my billed weight is narrow exactly when that would stop triggering it, whether or not
   I pay it. A quote has something narrow exactly when one of those is. The margin comes off each side as
   entered and off the weight, stopping at 1 mm and 1 g, and the card then rounds the sides. It never
   changes the address or the zone, and it changes no price or choice.
6. I never pay two surcharges of one group. Of those that my parcel triggers, I pay the dearest for its
   zone, and of equals the one listed first.
7. I never pay a surcharge that's for homes only on a parcel to another address.
8. I'm never billed below the minimum of a surcharge that my parcel triggers, even if I pay another of
   its group. If a minimum raised the billed weight, the quote names the surcharge with the greatest,
   and of equals the one listed first.
9. I'm never quoted from a card with a group whose name is empty, or begins or ends with a space, a tab,
   a carriage return or a line feed.

## Other rules
- A parcel with no quote isn't told why: too large, too heavy, too far and too urgent look the same.
- A surcharge of 0 cents can be narrow.
- The first bad card is reported whatever its fault, so a group's name can come ahead of a later card's
  other fault.
- Other white space, such as a form feed or a no-break space, is part of a group's name like any letter.
- A surcharge that lists a zone twice fails as `:repeated_zone`, as a service does, even if no service
  goes to that zone.
