# Reviews

## 2027-01-07, at 995aa9a
One bug was found, in searching a register that has many different cells. None was found in
transfers.

### Bug: `clashing=true` times out on 1,600 blocks whose cells differ
- **Input.** Start with an empty register, and the plan in README.md. Acme and bolt take turns to
  file 80 licences of 20 blocks each. Block i, from 0 to 1,599, is 703–708 MHz in the 10,000 cells
  that start at 10,000 × i. That's one channel over a map 400 km square, in cells of 100 m. Every
  filing gets 201. Staff then send `GET /blocks?clashing=true`.
- **Right answer.** 200 with a total of 0, in a few seconds. It's inside every limit, and lists about
  half as many cells as the register that README.md says takes 10 to 15 s. As many blocks of that
  size take 0.7 s if they're on different channels in the same cells.
- **What it did.** 504 `the request took too long` after 30 s, in both of two runs, on an idle server
  with four cores. With 200, 400 and 800 blocks it took 0.8, 3.2 and 10.6 s. Searching a band at a
  time, as README.md advises, can't help with one channel. Narrowing it to two blocks, with
  `&cell=0&cell=15999999`, still took 19 s, though either cell alone took 0.01 s.

With 100 such blocks, or a million cells, it took 0.3 s, so this needs a large or fine map.

### For the owner to decide
Each of these was seen, and follows from a rule or a gap in README.md or NOTES.md.
1. **A seller can swap what it's selling, just before staff approve.** Acme amended a licence from
   20 MHz in three cells to 5 MHz elsewhere, and filed the 20 MHz again as a new licence. The transfer
   got 200, and bolt got the 5 MHz. Should a ruling be able to give the `revision` that staff read?
   Today that gets 400.
2. **Selling two licences that overlap can lose their spectrum.** This is the open question in
   NOTES.md. Each transfer gets 409 `occupied`, even to the same buyer, so staff have to end one
   first. Cora then filed in the part that had been freed, and restoring the licence for the buyer got
   409. The same rule lets a seller stop a sale, by filing one block over the licence.
3. **A revocation or an expiry doesn't bind an operator.** Staff revoked acme's licence, and acme at
   once filed the same spectrum, to expire on 9999-12-31, with 201.
4. **One filing can shut rivals out of an unused area.** Cora filed nearly all 3,000 GHz in 10,000
   cells, with an expiry in 2000, and got 201. Bolt's filing there got 409, and would until that
   licence was ended.
5. **A busy buyer can delay a revocation.** A transfer waited 6.5 s for the buyer's slow filings.
   Another of the staff revoked that licence meanwhile, and waited 6.4 s behind the transfer.

### What was tried, and held
- Odd rulings, filings and searches: unknown, repeated, null and empty fields, control characters,
  the first and last dates, the largest cells, and 1,000 cells of 18 digits.
- Strangers, keys on people's routes, a disabled person's key, and a seller's repeats after a sale.
- About 100,000 requests from 20 callers on two copies of the server, who filed, amended, surrendered,
  restored and transferred in six cells. There was no clash, deadlock, 5xx or lost revision.
- Killing a copy during six transfers, and repeating them on the other. Each was saved once, whole.
- Four transfers and two filings racing for a buyer's 100,000th licence. One got it.
- An operator's pages, in every sort, before and after transfers among its rivals. None changed.
- Filing, amending and transferring licences of nearly 2 MB, and a page of 100 blocks of 10,000 cells.
- The register of 300,000 blocks. An operator's `clashing=true` took 8 s, and the slowest search, for
  1,000 cells, 11 s. While three operators ran twelve slow searches, a fourth's took under 0.3 s.

## 2027-01-07, a second review, at 8ad0e1b
This looked where the first didn't: at accounts, the plan, paging, ended licences, database faults and
the routes that don't wait for a turn. One more bug was found. The first review's is still open.

### Bug: one operator can stall everyone, by repeating a logout or a key's revocation
- **Input.** Start one copy of the server on an empty register, with the plan in README.md. One of
  acme's sessions sends three filings at once. Each has 100 blocks, on the 100 channels from 703 MHz
  up, in cells 0 to 3,999. After 0.3 s the same session sends `POST /logout` 20 times at once. After
  another 0.2 s, cora sends `GET /blocks?cell=99999` and files one small block, and the admin logs in.
- **Right answer.** Cora and the admin are served at once, by rule 9 in NOTES.md: "A rival's slow
  requests can't take all of the database's connections from mine." README.md says too that they
  "don't hold up anyone else's". With a single logout or revocation, each took 0.05 s at most.
- **What it did.** All three waited 2.3 s, until acme's last filing was saved. Postgres showed 13
  connections waiting for locks. It's the same if a key files, and a person sends `DELETE /keys/:id`
  for it 20 times. Eleven repeats were enough for a short stall, and ten weren't.
- **It can be kept up.** Acme logged in and did that again and again for 30 s, while cora sent
  `GET /free` in a loop. Cora was stalled for 28 s of the 30, and got 474 replies. With one logout in
  each round it got 9,457, and never waited over 0.05 s.

No request of cora's failed, and no data was lost.

### For the owner to decide
Each of these was seen, and follows from a rule or a gap in NOTES.md.
1. **An admin can never be shut out.** Someone who had the admin's password changed it. Restarting
   with a new `ADMIN_PASSWORD` didn't reset it. Restarting with a new `ADMIN_NAME` added a second
   admin, who got 403 `outranked` for disabling the first. The first then transferred a licence, with
   200. An admin who leaves would keep their access in the same way.
2. **One operator's ended licences slow its rivals for good.** Acme filed and surrendered the same
   licence 3,500 times, in 11 minutes, using 3.5% of its quota. It had the 100 channels from 703 MHz,
   in every 32nd cell from 0 to 992. Nothing was then in use, but bolt's `GET /free` for that band in
   cells 0 to 999 took 27 s, and 29 s after a vacuum, of the 30 s that a request has. It had taken
   0.01 s. Filing that band in cell 0 took 9 s, against 0.02 s. Staff can't delete those licences.
3. **A block that's amended between two pages can be missed, though it was in use throughout.** Bolt
   read the first of two blocks on one channel, with `limit=1`, and acme added a cell to the other. In
   13 of 40 rounds the next page was empty, with a `total` that was still 2.
4. **Staff can outlast being disabled.** One added a second staff account, and was then disabled. The
   second logged in and revoked a licence. `GET /accounts` doesn't say who added an account.

### What was tried, and held
- About 4,500 filings, amendments, rulings, searches and looks for free spans, against a separate
  model. They used four odd plans, with steps of 1 Hz to 125 GHz and origins at 0 and 3,000 GHz, cells
  around 2^53 and 2^63, sorts of up to eight keys, and pages of two.
- 1,500 races between two rivals for a pair, on two copies of the server, with every database
  connection cut about three times a second. After retries each had one winner, saved once.
- 100 races between two plans. The plan that stayed was always one that had got 200.
- An `Idempotency-Key` sent twelve times at once, by a rival, with another body, for another licence,
  and for keys and accounts.
- Account names that differ in case or accents, odd passwords and labels, `ADMIN_NAME` naming an
  operator's person, and 40 guesses at the admin's password.
- Numbers with points and exponents, odd dates, and cursors that were cut short or from another route.
- Eight operators sending 24 filings of nearly 2 MB at once, and then as many amendments. All were
  saved, the last after 18 s. Sixty unread pages of 20 MB held nobody up, but took the server to 1.3 GB.
