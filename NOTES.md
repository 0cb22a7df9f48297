# Notes

## Open questions
- **Should a narrow surcharge be reported when it cost a service the parcel?** Only the chosen
  service's are. Say that one carrier charges $7, plus $90 over 1,200 mm, and another $42. A
  parcel of 1,201 mm is quoted $42, with no hint that a millimeter less would save $35. Reporting it
  would mean saying which service each narrow surcharge belongs to.
- **Which units?** The spec names none. Sides are whole millimeters, weights whole grams, and
  deadlines whole days. A card in pounds and inches has to be converted, and a pound isn't a whole
  number of grams, so the error grows with each step. With steps of 454 g, a parcel that's 60 g over
  149 lb is still billed as 149, which is a step less than the carrier would charge.
- **Should a card be able to round sides up?** They're used as given, though some carriers first round
  each up to a whole centimeter or inch. At a divisor of 5,000, 401 x 301 x 201 mm is billed as 5 kg
  here, and as 6 kg by such a carrier. A caller can round them, but only for all of its cards at once.
- **How narrow is "narrowly"?** The caller sets a margin, which is 20 mm and 500 g by default. It applies
  to whatever a limit measures, so a girth has to be within 20 mm of its limit, although taking 20 mm off
  each side would take 80 mm off the girth. So a box that's 5 mm too large each way is 25 mm over its
  length plus girth, and isn't told that it was close. The alternative is a margin for each side.
- **Will cards have both far-apart zone numbers and very long price lists?** Memory is taken for every
  zone in between. Eight services with 30,000 prices take 230 MB for zones 1 and 250, and under 13 MB
  for zones 1 and 2. A caller can renumber its zones, or the package could, for one more lookup.

## Rules that must always hold
1. My parcel is never given to a service that would refuse it, or that would deliver it late.
2. If any service can deliver it in time, I get the cheapest, and of equals the one listed first.
3. Entering the sides in another order changes nothing.
4. Every price matches the plain version to the cent, and its items add up to its total.
5. I'm told that a surcharge was narrow exactly when I pay it, am over none of its limits by more than
   the margin, and could escape it with a smaller or lighter parcel.
6. A parcel's answer doesn't depend on the other parcels in its batch, or on the number of cores.

## Other rules
- One bad card fails the whole Chooser, since leaving it out could quietly raise prices.
- A surcharge of 0 cents is still listed when it's triggered, and can be narrow.
- A parcel with no quote isn't told why: too large, too heavy, too far and too urgent look the same.
