# Notes

## Open questions
- **Which units?** The spec names none. Sides are whole millimeters, weights whole grams, and
  deadlines whole days. A card in pounds and inches has to be converted, and a pound isn't a whole
  number of grams, so it may then differ from the carrier's bill at the very edge of a weight step.
- **How narrow is "narrowly"?** The caller sets a margin, which is 20 mm and 500 g by default. It applies
  to whatever a limit measures, so a girth has to be within 20 mm of its limit, although taking 20 mm off
  each side would take 80 mm off the girth.

## Rules that must always hold
1. My parcel is never given to a service that would refuse it, or that would deliver it late.
2. If any service can deliver it in time, I get the cheapest, and of equals the one listed first.
3. Entering the sides in another order changes nothing.
4. Every price matches the plain version to the cent, and its items add up to its total.
5. I'm told that a surcharge was narrow exactly when I pay it, am over none of its limits by more than
   the margin, and could escape it with a smaller or lighter parcel.
6. A parcel's answer doesn't depend on the other parcels in its batch, or on the number of cores.

## Other rules
- One bad card fails the whole Chooser, since leaving it out could quietly raise prices.
- Sides are used as given. They aren't first rounded up to whole centimeters, as some carriers do.
- A surcharge of 0 cents is still listed when it's triggered.
- Narrow surcharges are reported for the chosen service only.
- A parcel with no quote isn't told why: too large, too heavy, too far and too urgent look the same.
