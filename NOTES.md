# Notes

## Open questions about the spec
- **Is the duplex gap measured between like edges?** Taken as yes: the downlink is the uplink moved
  up by the gap. It isn't the empty space between the uplink's top and the downlink's bottom.
- **May an uplink be wider than the gap?** Its downlink would then lie partly on top of it. The spec
  doesn't forbid that, but it's refused, as the safer choice.
- **Is a filing refused if it overlaps a block in the register?** Taken as no, since the spec refuses
  only for raster and pairing. Nor does a filing wait for approval. Staff can revoke it.
- **Does a licence end by itself at its expiry?** Taken as no. If its blocks left a rival's search on
  that day, the search would give the date away. They stay occupied until staff end the licence.
- **What does a search by expiry, holder or licence number do with rivals' blocks?** It leaves them
  all out, as blocks that have no such field. So such a search doesn't show what's free.
- **Who sets the expiry?** The filing gives it, and any date is taken. After that only staff can.
- **Is there one plan, or one for each band?** One for the whole register.

## Rules that must always hold
1. Every block in the register starts and ends a whole number of steps from the plan's origin.
2. A licence always has a block. A paired one has one uplink and one downlink, and the downlink is
   as wide as the uplink and exactly the duplex gap above it.
3. My search finds a block exactly when it shares some width of my range and one of my cells. A
   block that only touches my range's edge isn't found.
4. A rival never learns my name, licence numbers or expiry dates from a search: not from its rows,
   its counts, its order or its pages.
5. Nobody but me amends my blocks, and an amendment is saved whole or not at all.
6. Once my filing or amendment is accepted, my licence holds exactly the blocks and cells that I sent.
7. Only staff change a licence's expiry, or bring it back once it has ended.

## Other rules
- The raster runs below the origin as well as above it.
- A plan's duplex gap has to be a whole number of steps.
- A pair's two blocks may cover different cells, and the blocks of one licence may overlap.
- An amendment can't pair or unpair a licence, and only an active licence can be amended.
- A block's cells are kept in order, each once. A cell is any whole number from 0 up.
- Licence numbers are random, and licences are never deleted. Ended ones count toward the quota.
- A rival's licence gets the same 404 as a number that isn't in use.
- A search for a range of no width is refused, because an empty answer would make it look free.
- In a sort by a licence's details, rivals' blocks are tied, and come last, or first if it's
  descending. Their status counts as `active`. Remaining ties are in a random but stable order.
- A block that an amendment sends again unchanged keeps its place among those ties.
- All of an operator's people have the same rights. Its keys can file, amend, surrender and read,
  but can't manage keys.
- A key works until one of the operator's people revokes it, even if its maker has been disabled or
  has changed their password. An operator may have 1,000 keys.
- Staff can't file or amend for an operator. Any of them can add staff, but only the first admin can
  disable staff.
- There's no password reset. Staff disable the account, and add another.
