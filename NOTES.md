# Notes

## Open questions about the spec
- **Should the later of two admins from an older version outrank the earlier?** Taken as no, since
  restarting with a name that has been used changes nothing. Neither can disable the other, and a new
  admin can disable both.

## Rules that must always hold
1. Every block in the register starts and ends a whole number of steps from the plan's origin.
2. A licence always has a block. A paired one has one uplink and one downlink, and the downlink is
   as wide as the uplink and exactly the duplex gap above it.
3. My search finds a block exactly when it shares some width of my range and one of my cells. A
   block that only touches my range's edge isn't found.
4. A rival never learns my name, licence numbers or expiry dates from a search, from `GET /free` or
   from a refusal: not from its rows, its counts, its order or its pages.
5. Nobody but my people and keys amends my blocks, and an amendment is saved whole or not at all.
6. Once my filing or amendment is accepted, my licence holds exactly the blocks and cells that I sent.
7. Only staff change a licence's expiry or holder, or bring it back once it has ended.
8. I or staff can revoke a key however busy its script is. Only the requests that have begun can
   finish.
9. Nothing that a rival sends, however often, takes all of the database's connections from me, and
   I can still end a busy session or key.
10. Once staff have disabled someone, no key that the person made can begin a request, however busy
    it is. That includes a key that they were making at that moment.
11. Nobody but staff and my own people can list or revoke my keys, and no list shows a key's secret.
12. A search, or `GET /free`, applies every condition that I send, or is refused. So it's refused if
    it has a body.
13. No change makes me share a frequency in a cell with a rival, unless we shared it just before.
    When rivals race for the same free spectrum, exactly one gets it.
14. `GET /free` offers me nothing that's in use, and hides nothing free that I asked for.
15. A licence has exactly one holder at every moment, and a transfer alone never leaves its spectrum
    free, even for an instant.
16. Once my purchase is saved, the seller can't change the licence, even by a request that was
    already under way.
17. Whoever runs the server can shut any admin out.
18. A ruling that gives a revision is applied to the licence as it was at that revision, or not at
    all.

## Other rules
- Staff are trusted not to act as an operator. Any of them can add an account for one, choose its
  password and log in to it. They can add staff too, and an account keeps working after whoever
  added it is disabled.
- A transfer needs only staff's word. Neither the seller nor the buyer confirms it.
- A transfer may not make a clash, with the seller or with a third operator. So two of a seller's
  licences that overlap can't both be sold while both are active.
- A stale ruling gets `stale_revision` even if the buyer has no room. A `holder` that's no operator's
  code gets its 400 first.
- The only limit on an operator's storage is the number of its licences, and ended ones count.
- There's one plan for the whole register. The first filing fixes it for good, even if that licence
  is later ended.
- The duplex gap is between like edges: the downlink is the uplink moved up by the gap. An uplink
  that's wider than the gap is refused.
- A filing may overlap its operator's own blocks, and doesn't wait for approval. It may give any
  expiry, even one in the past.
- I can't file, restore or buy over a clash that I already have. Only an amendment keeps a clash, and
  only where that same licence holds the spectrum. What my other licences hold doesn't count, and nor
  does what an ended licence held before staff restore it.
- A filing, an amendment, a restoring or a transfer may wait briefly while a rival's is saved, even
  if they're for different spectrum. Renewing and ending a licence don't wait for that.
- A transfer takes its turn among the buyer's own changes.
- With `clashing=true`, the other parameters choose among the blocks that clash. The clash itself
  may be at another frequency, or in another of the block's cells.
- If spectrum is freed between two pages of `GET /free`, a span that has grown may come again. None
  that stayed free is skipped.
- A licence doesn't end by itself, or a rival's search would give its expiry away. Its blocks stay
  occupied until it's surrendered, or staff end it.
- A search by expiry, holder or licence number leaves rivals' blocks out, so it doesn't show what's
  free.
- The raster runs below the origin as well as above it.
- A plan's duplex gap has to be a whole number of steps.
- A pair's two blocks may cover different cells, and the blocks of one licence may overlap.
- An amendment can't pair or unpair a licence, and only an active licence can be amended.
- A block's cells are kept in order, each once. A cell is any whole number from 0 up.
- Licence numbers are random, and licences are never deleted.
- A rival's licence gets the same 404 as a number that isn't in use.
- A search for a range of no width is refused, because an empty answer would make it look free.
- In a sort by a licence's details, rivals' blocks are tied, and come last, or first if it's
  descending. Their status counts as `active`. Remaining ties are in a random but stable order.
- A block that's transferred, or that an amendment sends again unchanged, keeps its place among those
  ties.
- All of an operator's people have the same rights. Its keys can file, amend, surrender and read,
  but can't manage keys.
- A key keeps working if its maker changes their password.
- Disabling someone leaves their colleagues' keys and the operator's licences alone. If it's cut
  short, their keys may have stopped but still be listed, as not `active`, until it's sent again.
- Logging out or changing a password waits for the changes that any of that person's sessions have
  begun.
- Only an admin who was made from `ADMIN_NAME` can disable staff. Two admins who are added at the same
  moment, by different copies of the server, may be unable to disable each other.
- There's no password reset. Staff disable the account, and add another.
