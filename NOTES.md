# Notes

## Open questions about the spec
- **Is the duplex gap measured between like edges?** Taken as yes: the downlink is the uplink moved
  up by the gap. It isn't the empty space between the uplink's top and the downlink's bottom.
- **May an uplink be wider than the gap?** Its downlink would then lie partly on top of it. The spec
  doesn't forbid that, but it's refused, as the safer choice.
- **Is a filing refused if it overlaps a block in the register?** Taken as no, since the spec refuses
  only for raster and pairing. Nor does a filing wait for approval. Staff can revoke it.
- **Does a licence end by itself at its expiry?** Taken as no. If its blocks left a rival's search on
  that day, the search would give the date away. They stay occupied until staff end the licence.

## Rules that must always hold
1. Every block in the register starts and ends a whole number of steps from the plan's origin.
2. A licence always has a block. A paired one has one uplink and one downlink, and the downlink is
   as wide as the uplink and exactly the duplex gap above it.
3. My search finds a block exactly when it shares some width of my range and one of my cells. A
   block that only touches my range's edge isn't found.
4. A rival never learns my name, licence numbers or expiry dates from a search: not from its rows,
   its counts, its order or its pages.
5. Nobody but me amends my blocks, and an amendment is saved whole or not at all.
