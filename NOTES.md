# Notes
In these rules, "I" am an operator.

## Rules that must always hold
1. Every licence keeps the band plan. It has at least one block, and each block starts and ends a
   whole number of steps from the plan's origin. A paired licence has one uplink and one downlink,
   which is as wide as the uplink and exactly the duplex gap above it.
2. My filing or amendment is saved whole or not at all. Once it's accepted, my licence holds exactly
   the blocks and cells that I sent.
3. A licence has exactly one holder at every moment, and only that holder's people and keys amend its
   blocks. So once my purchase is saved, the seller can't change the licence, even by a request that
   was already under way.
4. Only staff change a licence's expiry or holder, or bring it back once it has ended.
5. A transfer alone never leaves a licence's spectrum free, even for an instant.
6. A ruling that gives a revision is applied to the licence as it was at that revision, or not at
   all.
7. No change makes me share a frequency in a cell with a rival, unless we shared it just before.
   When rivals race for the same free spectrum, exactly one gets it.
8. My search finds a block exactly when it shares some width of my range and one of my cells. A
   block that only touches my range's edge isn't found.
9. `GET /free` offers me nothing that's in use, and hides nothing free that I asked for.
10. A search, or `GET /free`, applies every condition that I send, or is refused. So it's refused if
    it has a body.
11. A rival never learns my name, licence numbers or expiry dates from a search, from `GET /free` or
    from a refusal: not from its rows, its counts, its order or its pages.
12. Nobody but staff and my own people can list or revoke my keys, and no list shows a key's secret.
13. Access can be ended however busy its session or key is, and then only the requests that have
    begun can finish. I can end a session, and I or staff can revoke a key. When staff disable
    someone, that ends every key that the person made, or was making at that moment.
14. Nothing that any one rival sends, however often, takes all of the database's connections from me.
15. Whoever runs the server can shut any admin out.

## Other rules
### The plan
- There's one plan for the whole register. The first filing fixes it for good, even if that licence
  is later ended.
- The raster runs below the origin as well as above it. The plan has no band edges, so one filing can
  take all the spectrum in an unused area.
- A plan's duplex gap has to be a whole number of steps.

### Licences
- A filing doesn't wait for approval, and its expiry may be in the past.
- My own blocks may overlap, in one licence or in several. A pair's two blocks may cover different
  cells.
- I can't file, restore or buy over a clash that I already have. Only an amendment keeps a clash, and
  only where that same licence holds the spectrum. What my other licences hold doesn't count, and nor
  does what an ended licence held before staff restore it.
- A licence doesn't end by itself, or a rival's search would give its expiry away. Its blocks stay
  occupied until it's surrendered, or staff end it.
- A filing, an amendment, a restoring or a transfer may wait briefly while a rival's is saved, even
  if they're for different spectrum. Renewing and ending a licence don't wait for that.
- Licence numbers are random, and a rival's gets the same 404 as one that isn't in use.
- The only limit on an operator's storage is the number of its licences, and ended ones count.

### Rulings
- A transfer needs only staff's word. Neither the seller nor the buyer confirms it.
- Ending one of two overlapping licences in order to sell them lets a rival take its spectrum
  meanwhile.
- A transfer takes its turn among the buyer's own changes. A ruling waits behind a transfer of that
  licence, which may be waiting for a busy buyer.
- A stale ruling gets `stale_revision` even if the buyer has no room. A `holder` that's no operator's
  code gets its 400 first.

### Searches
- A search for a range of no width is refused, because an empty answer would make it look free.
- With `clashing=true`, the other parameters choose among the blocks that clash. The clash itself
  may be at another frequency, or in another of the block's cells.
- In a sort by a licence's details, rivals' blocks are tied, and come last, or first if it's
  descending. Their status counts as `active`.
- Remaining ties are in a random but stable order. A block keeps its place among them if it's
  transferred, or if an amendment sends it again unchanged. A block that's amended between two pages
  of a search can be missed.
- If spectrum is freed between two pages of `GET /free`, a span that has grown may come again. None
  that stayed free is skipped.

### People and keys
- Staff are trusted not to act as an operator, though they choose its accounts' passwords. An account
  keeps working after whoever added it is disabled.
- Only an admin who was made from `ADMIN_NAME` can disable staff.
- Two admins who were added before admins had ranks stay equals, so neither can disable the other,
  and a new admin can disable both. Two who are added at the same moment, by different copies of the
  server, may be equals too.
- There's no password reset. Staff disable the account, and add another.
- All of an operator's people have the same rights. Its keys can file, amend, surrender and read,
  but can't manage keys.
- A key works until it's revoked or its own maker is disabled, even if they change their password.
- If a disabling is cut short, the person's keys may have stopped but still be listed, as not
  `active`, until it's sent again.
- A person has at most 20 sessions, so a further login ends an old one.
- Logging out or changing a password waits for the changes that any of that person's sessions have
  begun.
- A waiting `POST /keys` may get 503 if its session ends.
