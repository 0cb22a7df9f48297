# Notes

## Open questions
None.

## Rules that must always hold
1. My parcel is never given to a service that would refuse it, or that would deliver it late.
2. If any service can deliver it in time, I get the cheapest, and of equals the one listed first. Each
   card measures the parcel by its own side step, for its volume, its limits and its surcharges alike.
3. Entering the sides in another order changes nothing.
4. Every price matches the plain version to the cent, and its items add up to its total.
5. I'm told that a surcharge is narrow exactly when I pay it, and taking the margin off my parcel would
   escape it. The margin comes off each side as entered and off the weight, stopping at 1 mm and 1 g,
   and the card then rounds the sides. The margin changes no price or choice.
6. A parcel's answer doesn't depend on the other parcels in its batch, or on the number of cores.

## Other rules
- One bad card fails the whole Chooser, since leaving it out could quietly raise prices.
- A surcharge of 0 cents is still listed when it's triggered, and can be narrow.
- A parcel with no quote isn't told why: too large, too heavy, too far and too urgent look the same.
