# Spectrum Holdings Registry

This is an HTTP service with which a regulator keeps the register of who holds which radio spectrum.
Operators use it to file licences, and to see what is already in use before they plan a new site. A
licence holds one or more blocks, and a block is a frequency range over a set of map cells.

An operator sees its own licences in full, but sees a rival's only as occupied spans and cells. The
regulator's staff see everything, and can renew, end or transfer a licence. A filing is refused if
it breaks the band plan, or takes spectrum that a rival holds. SPEC.md is the owner's brief, and
NOTES.md has the finer rules.

## Running it
The register is kept in Postgres 14 or later. Set `DATABASE_URL` to an empty database, and then build
the server and start it:

    stet build
    ADMIN_NAME=admin ADMIN_PASSWORD='a long admin password' tmp/main

It creates its tables and the first staff account. It listens on 127.0.0.1:8080 unless you set `HOST`
or `PORT`. Any number of copies can share the database.

### An example
Run these commands in another shell. They need curl 7.82 or later, and Python. A line that begins
with `#` shows the reply, in which your ids and licence number will differ.

    api() { token=$1 route=$2; shift 2; curl -s -w '\n' "127.0.0.1:8080$route" -H "Authorization: Bearer $token" "$@"; }
    field() { python3 -c "import json, sys; print(json.load(sys.stdin)['$1'])"; }
    log_in() { curl -s 127.0.0.1:8080/login --json "{\"name\": \"$1\", \"password\": \"$2\"}" | field token; }

The admin sets the band plan. Every block has to start and end on its raster, which here is a whole
number of 5 MHz steps from 703 MHz, and a downlink has to be 55 MHz above its uplink.

    admin=$(log_in admin 'a long admin password')
    api $admin /plan -X PUT --json '{"origin_hz": 703000000, "step_hz": 5000000, "duplex_gap_hz": 55000000}'
    # {"origin_hz":703000000,"step_hz":5000000,"duplex_gap_hz":55000000}

The admin adds two operators. Ann works for Acme, and Bob works for its rival, Bolt.

    api $admin /operators --json '{"code": "acme", "name": "Acme Mobile"}'
    # {"code":"acme","name":"Acme Mobile"}
    api $admin /operators --json '{"code": "bolt", "name": "Bolt Wireless"}'
    # {"code":"bolt","name":"Bolt Wireless"}
    api $admin /accounts --json '{"name": "ann", "password": "a long password for ann", "operator": "acme"}'
    # {"id":"m066484dd05721375f652c2587350d6b0","name":"ann","operator":"acme"}
    api $admin /accounts --json '{"name": "bob", "password": "a long password for bob", "operator": "bolt"}'
    # {"id":"m066484dd05c3c26ede8073e92232cafc","name":"bob","operator":"bolt"}

Ann makes a key for Acme's script, which files a paired licence in cells 17 and 18.

    ann=$(log_in ann 'a long password for ann')
    key=$(api $ann /keys --json '{"label": "filing script", "password": "a long password for ann"}' | field key)
    api $key /licences --json '{"expires_on": "2040-12-31", "blocks": [
      {"link": "uplink", "low_hz": 703000000, "high_hz": 713000000, "cells": [17, 18]},
      {"link": "downlink", "low_hz": 758000000, "high_hz": 768000000, "cells": [17, 18]}]}'
    # {"number":"L-7c629e91904f30bb25213a06","holder":"acme","status":"active","expires_on":"2040-12-31","revision":1,"blocks":[{"link":"uplink","low_hz":703000000,"high_hz":713000000,"cells":[17,18]},{"link":"downlink","low_hz":758000000,"high_hz":768000000,"cells":[17,18]}]}

When Acme searches from 700 to 720 MHz in cell 18, it sees its uplink in full.

    api $key '/blocks?low_hz=700000000&high_hz=720000000&cell=18'
    # {"items":[{"low_hz":703000000,"high_hz":713000000,"cells":[17,18],"link":"uplink","holder":"acme","licence":"L-7c629e91904f30bb25213a06","status":"active","expires_on":"2040-12-31"}],"total":1}

Bob sends the same search, and sees only that the span is occupied in those cells.

    bob=$(log_in bob 'a long password for bob')
    api $bob '/blocks?low_hz=700000000&high_hz=720000000&cell=18'
    # {"items":[{"low_hz":703000000,"high_hz":713000000,"cells":[17,18]}],"total":1}

He can't file over it, but he can ask what is free.

    api $bob /licences --json '{"expires_on": "2040-12-31", "blocks": [{"low_hz": 708000000, "high_hz": 718000000, "cells": [18]}]}'
    # {"error":"A rival holds some of that spectrum.","code":"occupied","taken":{"cell":18,"hz":708000000}}
    api $bob '/free?low_hz=700000000&high_hz=735000000&cell=18'
    # {"items":[{"low_hz":713000000,"high_hz":733000000}],"total":1}

### Replacing an admin
1. Restart the server with a new `ADMIN_PASSWORD`, and an `ADMIN_NAME` that no account has had. A name
   that has been used changes nothing, not even its password.
2. Log in as the new admin, and find the old one's `id` in `GET /accounts`.
3. Send `POST /accounts/:id/disable`. Accounts that the old admin added keep working, so disable any
   that you don't trust too.

An admin can disable every earlier admin. They get 403 `outranked` for a later one, as other staff do
for any admin.

### Upgrading
Stop every copy of the server before you start a newer version, and don't go back to an earlier one.
If the database is from before blocks had a status, the first start rebuilds its indexes, which takes
about 20 s for 300,000 blocks.

## Routes
Send the token from `POST /login`, or a key, as a bearer token.

| Route | Who | What it does |
|-|-|-|
| `POST /login`, `POST /logout` | People | Begins or ends a session |
| `PUT /password` | People | Takes `password` and `new_password` |
| `GET /plan` | Anyone | Shows the band plan |
| `PUT /plan` | Staff | Sets it, until the first licence is filed |
| `GET /operators`, `POST /operators` | Staff | Lists or adds operators |
| `GET /accounts`, `POST /accounts` | Staff | Lists accounts, each with `is_disabled`, or adds one, with an `operator` or `"is_staff": true` |
| `POST /accounts/:id/disable` | Staff | Stops someone logging in, ends their sessions, and revokes the keys that they made |
| `GET /keys`, `POST /keys`, `DELETE /keys/:id` | An operator's people | Lists, makes or revokes its keys |
| `GET /operators/:code/keys`, `DELETE /operators/:code/keys/:id` | Staff | Lists or revokes an operator's keys. Each key's `creator` is an account's `id` |
| `POST /licences` | An operator | Files a pair, or one or more blocks that have no `link` |
| `GET /licences/:number` | Its holder, staff | Shows a licence |
| `PUT /licences/:number/blocks` | Its holder | Replaces its `blocks`, given the `revision` that was last read |
| `POST /licences/:number/surrender` | Its holder | Gives it up |
| `PATCH /licences/:number` | Staff | Sets any of `expires_on`, `holder` and `status`, which is `active`, `surrendered`, `revoked` or `expired`. It may give a `revision` |
| `GET /blocks` | Operators, staff | Searches the register |
| `GET /free` | Operators, staff | Finds free spans |

### Filings and retries
A filing that breaks the plan gets 422, with a `code` such as `off_raster` or `wrong_duplex_gap`. A
filing that the same person or key sends again within a day, with the same `Idempotency-Key` header,
is saved once. The repeat gets the first reply, or 409 `already_done` if that was over 1 MiB or the
licence now has another holder.

### Rulings and transfers
A ruling is a change that staff make with `PATCH /licences/:number`. One that's refused changes
nothing.

A ruling whose `holder` is another operator's code transfers the licence to that buyer, with its
number and all of its blocks, even if it has ended. It gets 400 if no operator has that code, and 409
`too_many_licences` if the buyer has no room.

Any ruling may give the `revision` that staff read, and gets 409 `stale_revision` if the licence is at
another. Give it in a transfer, or the seller could amend the licence just before it's sold.

### Clashes
Two blocks clash if they share some width and a cell, and belong to active licences of different
operators. A filing, an amendment or a ruling that restores or transfers a licence gets 409 `occupied`
if it would make a clash, and has no other fault. So a licence can't be sold while it overlaps another
that the seller keeps in use. The reply's `taken` has the lowest `cell` that's refused, and the lowest
`hz` that's refused there.

A register may still have clashes from before they were refused. Those licences can be renewed and
ended, and an amendment is refused only for what it adds. One can be transferred only if it then has
no clash.

### Searches
`GET /blocks` replies with `items`, a `total` for all pages, and `next` if there's another page. A
rival's block is there only while its licence is active, and has just `low_hz`, `high_hz` and
`cells`. Each parameter is optional:

| Parameter | Finds blocks |
|-|-|
| `low_hz`, `high_hz` | That share some width with this range. Touching it isn't enough |
| `cell`, `status` | That have any of the values. Repeat the parameter for each |
| `expires_from`, `expires_to` | That expire between these dates, inclusive. Never a rival's |
| `holder`, `licence` | With this operator's code or licence number. Never a rival's |
| `clashing` | That clash, if it's `true`, which is its only value. Never a rival's |
| `sort` | In an order such as `-expires_on,low_hz`. The other keys are `high_hz`, `width_hz`, `link`, `status`, `holder` and `licence` |
| `limit`, `after` | Up to 100 at a time, after the page whose `next` this is |

A search gets 400 for any other parameter, or for an empty one apart from `sort` and `after`, and the
reply's `field` names it. It also gets 400 if `expires_from` is later than `expires_to`, or if it has
a body.

### Free spans
`GET /free` replies with the spans that no active licence uses in any of the cells, not even the
caller's. They're lowest first, on the raster, and as wide as they can be. Its pages and its 400s are
as in a search, and it gets 409 `no_plan` until there's a plan.

| Parameter | Finds spans |
|-|-|
| `low_hz`, `high_hz` | Inside this range, which needn't be on the raster. Both are required |
| `cell` | That are free in all of these cells. At least one is required |
| `width_hz` | That are at least this wide |
| `paired` | That are also free when moved up by the duplex gap, if it's `true`. `width_hz` then can't be over the gap |

## Limits
### Sizes
Frequencies are whole hertz, up to 3,000 GHz, and a cell is any whole number from 0 up. An operator
may have 1,000 keys and 100,000 licences. A licence may have 100 blocks, and a block 10,000 cells, in
a request of up to 2 MB. A search may name 1,000 cells.

### Turns and database connections
Each copy of the server runs four of an operator's requests at once, and at most three for its keys
or for any one person. The rest wait their turn, and get 429 `busy` if that takes over 25 s.

Logging out, changing a password and revoking a key have turns of their own: six at once for an
operator, or for all of the staff, and five for one person. A repeat for the same person or key waits
until the first is done.

So one operator holds at most 10 of the 16 connections to the database, but two operators together
can take all of them. If you set `SQL_POOL`, don't make it smaller.

### Timings and memory
With 300,000 blocks of 100 cells, on four cores, filing or transferring ten takes up to 0.6 s, and so
does `GET /free` for 100 cells. `clashing=true` reads every block that's near those which the other
parameters find. If that's the whole register, each page takes up to 15 s and 200 MB of memory, and a
map of 16 million cells takes no more. A search may use 512 MB, so search a band at a time if the
register is much larger, or the server is busy. Leave Postgres's autovacuum on, because that clears
ended blocks from the indexes of those in use. It also gathers the tables' statistics, without which
an operator's search by cell, or its `clashing=true`, can time out on a large register.

A search for up to 32 cells is slow if very many wide blocks have those cells. Among 130,000 of the
caller's own blocks, of which 30,000 have 125 cells each, it takes 10 to 20 s.

## How sure it is
`stet prove --thorough` checks the proofs, which hold for every input. `stet test --thorough --scripts`
runs the tests, which try only some.

### Proved
#### Filing and changing a licence
- The plan's check accepts a licence's blocks exactly when there's at least one, every edge is on the
  raster, and they're either all unpaired, or one uplink and one downlink. That downlink is the
  uplink moved up by the duplex gap, and shares no frequency with it.
- A filing under a new number is accepted exactly when its blocks pass that check. The licence is
  then active, with the expiry that was sent.
- An amendment is accepted exactly when the licence is active, the revision is the current one, and
  the new blocks pass the check and don't pair or unpair it. It leaves the status and expiry alone.
- After either, the licence holds just the blocks that were sent, with the same links, edges and
  cells. Each cell is there once, in order.
- A surrender is accepted exactly when the licence is active, and changes only its status and
  revision.
- A staff ruling is accepted exactly when it gives the current revision, or none. It sets the status
  and the expiry that it names, and keeps either that it leaves out.
- Handing a licence over gives the buyer all of it, with all of its blocks, and leaves the seller
  nothing under that number. Who ends up holding it is only tested: that a ruling with a new `holder`
  hands it to that operator, and that nothing else changes the holder.
- Whatever change a route asks for, even a route that's added later:
  - No change takes a licence that keeps the plan's rules to one that doesn't. None deletes a
    licence, or pairs or unpairs it, and each raises its revision by one.
  - An operator can't change an expiry once it's filed, or change a licence that has ended. It can
    still file the same spectrum as a new licence, with any expiry, even after a revocation.
  - A staff account can't file a licence, or change its blocks. Staff can still add an account for
    an operator, and log in to that.

These are about a licence once it's loaded, and up to where it's saved. A request can be refused
before that, for its caller, size or form, for the quota, or because there's no plan. It can be
refused afterward for a clash, or for a buyer's quota. That a valid request gets through is only
tested, and so is working out who sent it.

#### Refusing clashes
- Given a licence's blocks before and after a change, and some rivals' blocks, the check for clashes
  refuses exactly when the licence would share a frequency in a cell with one of those, and didn't
  hold it before. It names the lowest such cell, and the lowest such frequency there.
- Every change that succeeds has called the code that looks for clashes. What that code does is only
  tested: finding the rivals' blocks, running the check and refusing the change, even in a race. So
  it isn't proved that the register never gains a clash.

#### Offering free spans
These take the spans that are in use in the cells as given.
- Each span that's offered is inside the range, on the raster, wide enough and unused. For a pair,
  its downlink is unused too, and doesn't pass 3,000 GHz.
- Any span that meets those conditions is inside one that's offered. They're lowest first, and no
  two touch.
- Finding the spans that are in use is only tested, and so are reading the request and paging.

#### Searching
- A search's filter passes a block exactly when they share a span of nonzero width, and it meets
  each condition on status, expiry, holder and number. A block whose expiry, holder or number is
  hidden meets no condition on it. Hiding a rival's from the filter is only tested. So are matching
  cells and `clashing`, and that the SQL applies the filter.
- Whatever rows the database returns, an operator is shown a block's link, holder, number, status
  and expiry only if the row names that operator as its holder. This covers what each item shows. It
  doesn't cover which items are found, their order, `total` or `next`, which the SQL decides.

### Checked
- On every save, the plan's rules are checked again, and the licence is read back and compared.
- The database refuses to edit the plan's row, or to delete it once a licence refers to it.
- The database keeps each block's copy of its licence's status the same as the licence's.
- The database stops an account's keys in the transaction that disables it.
- The compiler allows only four functions to send writes of their own. One saves licences, and the
  others save the plan, operators and accounts.

### Only tested
- Finding, sorting, counting and paging agree with a plain list of licences. That's tried for each
  sort key in both directions, a block at a time, and for generated searches with up to 1,000 cells.
- Refusals for clashes, `clashing=true` and `GET /free` agree with that list too, over generated
  histories that begin with old clashes, and include transfers.
- Of rivals who race to file, amend or restore the same spectrum, exactly one gets it, on one copy of
  the server or two. Searches, renewals and surrenders don't wait for them.
- A transfer that races the seller's changes, a filing or another ruling leaves one holder, frees no
  spectrum and makes no clash. The seller's change is saved first, or gets 404.
- A ruling that gives a revision is refused if an amendment or a transfer is saved while it waits.
- A buyer can't pass 100,000 licences, even in a race with its own filing.
- Blocks that cover wide areas don't slow a search for other cells, and 130,000 ended blocks add
  little to a rival's searches, changes or `GET /free`.
- Which blocks a search finds, their order, `total` and `next` tell an operator nothing of a rival's
  holder, licence numbers or expiry, and nor do `GET /free` or `taken`. The tests change those, and
  compare every page byte for byte. How long a request takes isn't covered.
- An operator can't read or change a rival's licence, and sessions and keys end when they should,
  even while they're busy.
- Disabling someone revokes every key that they made, and no other. That's tried for generated
  histories of people and keys, in races, and on a database from before that rule.
- A new admin can disable every earlier one, after generated histories of restarts and disablings.
- Only staff and an operator's own people can list or revoke its keys, and it can have 1,000.
- A search that has a body, an unknown or empty parameter, or its dates in the wrong order, is
  refused.
- One operator's slow requests don't hold up anyone else's, apart from a brief wait while its
  filing, amendment or restoring is committed. A transfer waits for the buyer's changes, and for the
  seller's to that licence.
- Nor do its logouts, password changes and revocations, however often they're sent. That's tried for
  generated mixes of writes. Repeats don't delay ending another person's or key's access.
- `clashing=true` is answered in time on a map of 16 million cells. slow/layouts.py tries other
  layouts of those, and slow/register.py has the times for 300,000 blocks. Both are run by hand.
- Requests are read, replies are written, and a licence is loaded, locked and saved as they should
  be, even with retries, restarts and racing scripts.
