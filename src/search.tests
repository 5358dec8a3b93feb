import time { Date }

fn date(text: Str) -> Date { Date.parse(text) else panic("it isn't a date") }

// An active block from 10 to 20.
fn finds(search: Search, expires_on: Value = :null) -> Bool? {
  row: filters.Record = Map.of_pairs([
    ("low_hz", Value.int(10)),
    ("high_hz", Value.int(20)),
    ("status", Value.text("active")),
    ("expires_on", expires_on),
  ])
  search.filter().matches(row)
}

test "a range finds a block that it shares some width with, and not one that it touches" {
  (low_hz, high_hz, is_found) = each(
    (0, 10, false),
    (0, 11, true),
    (10, 20, true),
    (14, 15, true),
    (0, 30, true),
    (19, 30, true),
    (20, 30, false),
  )
  expect finds(Search { low_hz, high_hz }) == is_found
}

test "any of the statuses will do" {
  expect finds(Search {}) == true and finds(Search { status: [:revoked, :active] }) == true
  expect finds(Search { status: [:revoked] }) == false
}

test "expiry dates are inclusive, and never find a block whose expiry is unknown" {
  june = Search { expires_from: date("2040-06-01"), expires_to: date("2040-06-30") }
  expect finds(june, :date(date(each("2040-06-01", "2040-06-30")))) == true
  expect finds(june, :date(date(each("2040-05-31", "2040-07-01")))) == false
  expect finds(june) == false
}

test "a sort order names known fields" {
  expect Search { sort: "-expires_on,low_hz" }.order().map(key => key.descending) == [true, false]
  expect Search { sort: each("id", "cells", "holder.name") }.order() fails error.Error {
    status: 400,
    ..,
  }
}
