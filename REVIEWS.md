# Reviews

## 2027-01-07, at 995aa9a
One bug was found, in searching a register that has many different cells. None was found in
transfers.

### Bug: `clashing=true` times out on 1,600 blocks whose cells differ
- **Input.** Start with an empty register, and the plan in README.md. Acme and bolt take turns to
  file 80 licences of 20 blocks each. Block i, from 0 to 1,599, is 703–708 MHz in the 10,000 cells
  that start at 10,000 × i. That's one channel over a map 400 km square, in cells of 100 m. Every
  filing gets 201. Staff then send `GET /blocks?clashing=true`.
- **Right answer.** 200 with a total of 0, in a few seconds. It's inside every limit, and lists about
  half as many cells as the register that README.md says takes 10 to 15 s. As many blocks of that
  size take 0.7 s if they're on different channels in the same cells.
- **What it did.** 504 `the request took too long` after 30 s, in both of two runs, on an idle server
  with four cores. With 200, 400 and 800 blocks it took 0.8, 3.2 and 10.6 s. Searching a band at a
  time, as README.md advises, can't help with one channel. Narrowing it to two blocks, with
  `&cell=0&cell=15999999`, still took 19 s, though either cell alone took 0.01 s.

With 100 such blocks, or a million cells, it took 0.3 s, so this needs a large or fine map.

### For the owner to decide
Each of these was seen, and follows from a rule or a gap in README.md or NOTES.md.
1. **A seller can swap what it's selling, just before staff approve.** Acme amended a licence from
   20 MHz in three cells to 5 MHz elsewhere, and filed the 20 MHz again as a new licence. The transfer
   got 200, and bolt got the 5 MHz. Should a ruling be able to give the `revision` that staff read?
   Today that gets 400.
2. **Selling two licences that overlap can lose their spectrum.** This is the open question in
   NOTES.md. Each transfer gets 409 `occupied`, even to the same buyer, so staff have to end one
   first. Cora then filed in the part that had been freed, and restoring the licence for the buyer got
   409. The same rule lets a seller stop a sale, by filing one block over the licence.
3. **A revocation or an expiry doesn't bind an operator.** Staff revoked acme's licence, and acme at
   once filed the same spectrum, to expire on 9999-12-31, with 201.
4. **One filing can shut rivals out of an unused area.** Cora filed nearly all 3,000 GHz in 10,000
   cells, with an expiry in 2000, and got 201. Bolt's filing there got 409, and would until that
   licence was ended.
5. **A busy buyer can delay a revocation.** A transfer waited 6.5 s for the buyer's slow filings.
   Another of the staff revoked that licence meanwhile, and waited 6.4 s behind the transfer.

### What was tried, and held
- Odd rulings, filings and searches: unknown, repeated, null and empty fields, control characters,
  the first and last dates, the largest cells, and 1,000 cells of 18 digits.
- Strangers, keys on people's routes, a disabled person's key, and a seller's repeats after a sale.
- About 100,000 requests from 20 callers on two copies of the server, who filed, amended, surrendered,
  restored and transferred in six cells. There was no clash, deadlock, 5xx or lost revision.
- Killing a copy during six transfers, and repeating them on the other. Each was saved once, whole.
- Four transfers and two filings racing for a buyer's 100,000th licence. One got it.
- An operator's pages, in every sort, before and after transfers among its rivals. None changed.
- Filing, amending and transferring licences of nearly 2 MB, and a page of 100 blocks of 10,000 cells.
- The register of 300,000 blocks. An operator's `clashing=true` took 8 s, and the slowest search, for
  1,000 cells, 11 s. While three operators ran twelve slow searches, a fourth's took under 0.3 s.
