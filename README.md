# Spectrum Holdings Registry

An HTTP register of who holds which radio spectrum, kept in Postgres. Operators file licences, and
search by frequency and map cell. They see their own holdings in full, and a rival's only as occupied
spans and cells. Staff see everything. A filing that breaks the band plan is refused. NOTES.md has
the open questions and the finer rules.

## Running it
Build it with `stet build`, and set `DATABASE_URL` to a database on Postgres 14 or later. It creates
its tables and the first staff account, and listens on 127.0.0.1:8080 unless you set `HOST` or `PORT`.

    ADMIN_NAME=admin ADMIN_PASSWORD='a long admin password' tmp/main

Staff set the plan and add an operator, whose person makes a key, with which a script files and
searches:

    api() { token=$1 path=$2; shift 2; curl -s "127.0.0.1:8080$path" -H "Authorization: Bearer $token" "$@"; }
    field() { python3 -c "import json, sys; print(json.load(sys.stdin)['$1'])"; }

    staff=$(curl -s 127.0.0.1:8080/login --json '{"name": "admin", "password": "a long admin password"}' | field token)
    api $staff /plan -X PUT --json '{"origin_hz": 703000000, "step_hz": 5000000, "duplex_gap_hz": 55000000}'
    api $staff /operators --json '{"code": "acme", "name": "Acme Mobile"}'
    api $staff /accounts --json '{"name": "ann", "password": "a long password for ann", "operator": "acme"}'

    ann=$(curl -s 127.0.0.1:8080/login --json '{"name": "ann", "password": "a long password for ann"}' | field token)
    key=$(api $ann /keys --json '{"label": "filing script", "password": "a long password for ann"}' | field key)

    api $key /licences --json '{"expires_on": "2040-12-31", "blocks": [
      {"link": "uplink", "low_hz": 703000000, "high_hz": 713000000, "cells": [17, 18]},
      {"link": "downlink", "low_hz": 758000000, "high_hz": 768000000, "cells": [17, 18]}]}'
    api $key '/blocks?low_hz=710000000&high_hz=760000000&cell=18&sort=-low_hz'

## Routes
| Route | Who | What it does |
|-|-|-|
| `POST /login`, `POST /logout` | People | Begins or ends a session |
| `PUT /password` | People | Takes `password` and `new_password` |
| `GET /plan` | Anyone | Shows the band plan |
| `PUT /plan` | Staff | Sets it, until the first licence is filed |
| `GET /operators`, `POST /operators` | Staff | Lists or adds operators |
| `GET /accounts`, `POST /accounts` | Staff | Lists or adds accounts, with an `operator` or `"is_staff": true` |
| `POST /accounts/:id/disable` | Staff | Shuts someone out |
| `GET /keys`, `POST /keys`, `DELETE /keys/:id` | An operator's people | Lists, makes or revokes its keys |
| `POST /licences` | An operator | Files a pair, or one or more blocks that have no `link` |
| `GET /licences/:number` | Its holder, staff | Shows a licence |
| `PUT /licences/:number/blocks` | Its holder | Replaces its `blocks`, given the `revision` that was last read |
| `POST /licences/:number/surrender` | Its holder | Gives it up |
| `PATCH /licences/:number` | Staff | Sets `expires_on`, or `status` to `active`, `surrendered`, `revoked` or `expired` |
| `GET /blocks` | Operators, staff | Searches the register |

A filing that breaks the plan gets 422, with a `code` such as `off_raster` or `wrong_duplex_gap`. A
filing that's sent again with the same `Idempotency-Key` header is saved once.

A search replies with `items`, a `total` for all pages, and `next` if there's another page. A rival's
block is there only while its licence is active, and has just `low_hz`, `high_hz` and `cells`. Each
parameter is optional:

| Parameter | Finds blocks |
|-|-|
| `low_hz`, `high_hz` | That share some width with this range. Touching it isn't enough |
| `cell`, `status` | That have any of the values. Repeat the parameter for each |
| `expires_from`, `expires_to` | That expire between these dates, inclusive. Never a rival's |
| `holder`, `licence` | With this operator's code or licence number. Never a rival's |
| `sort` | In an order such as `-expires_on,low_hz`. The other keys are `high_hz`, `width_hz`, `link`, `status`, `holder` and `licence` |
| `limit`, `after` | Up to 100 at a time, after the page whose `next` this is |

Frequencies are whole hertz, up to 3,000 GHz. An operator may have 100,000 licences, a licence 100
blocks and a block 10,000 cells, in a request of up to 2 MB. A search may name 1,000 cells.

## How sure it is
Proved:
- The plan's check accepts a licence's blocks exactly when there's at least one, every edge is on the
  raster, and they're either all unpaired, or one uplink and one downlink. That downlink is the
  uplink moved up by the duplex gap, and shares no frequency with it.
- No filing, amendment, surrender or staff ruling takes a licence that keeps those rules to one that
  doesn't. None deletes a licence, or pairs or unpairs it, and each raises its revision by one.
- An amendment succeeds only if it names the current revision. A staff ruling leaves the blocks alone.
- A search's frequency condition holds of a block exactly when they share a span of nonzero width.
  Turning that condition into SQL is only tested.

The plan's rules are also checked on every save. Loading, locking and saving a licence are only
tested, and so are these:
- Matching by cell, status, expiry, holder and number, and sorting, counting and paging.
- A search tells an operator nothing of a rival's holder, licence numbers or expiry. How long a
  search takes isn't covered.
- An operator can't read or change a rival's licence, and sessions and keys end when they should.
- The blocks that are saved are the ones that were filed, even with retries and racing scripts.
