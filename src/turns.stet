// Each operator has only a few requests running at once. The rest wait here, where they hold none
// of the database's connections, so one operator's slow work can't stall its rivals.
import error
import server/http
import server/slots
import ./access

// A request has 30 s in all.
const max_wait = 25s

type Answer = fn() -> http.Response fails error.Error

fn too_busy() -> error.Error {
  error.with_retry_after(error.new(429, "You have too many requests under way.", code: "busy"), 5s)
}

// ## Ordinary requests

const max_per_operator = 4

// This is for all of an operator's keys together, and for each of its people.
const max_per_sender = 3

pub fn as_usual(caller: Str, answer: Answer) -> http.Response {
  // Each of the staff has a queue of their own.
  queue = access.operator_id_of(caller) else caller
  slots.run_when_free(queue, () => max_per_operator, max_wait, max_per_sender, answer)
    else fail too_busy()
}

// ## Ending access
// A request that shuts a caller out mustn't wait behind that caller's ordinary ones.

// These leave room to end an idle caller's access while each busy one's is being ended. With its
// other requests, an operator can then hold 10 of the 16 connections.
const max_endings_per_operator = 6
const max_endings_per_sender = 5

// Ending access holds a connection until the writes that had begun are done. So requests with the
// same `target` go one at a time, since a repeat couldn't end it any sooner. Here all of the
// staff count as one operator.
pub fn to_end_access(caller: Str, target: Str, end: Answer) -> http.Response {
  queue = "{access.operator_id_of(caller) else "staff"} ending"
  slots.run_when_free("{queue} {target}", () => 1, max_wait, () => {
    slots.run_when_free(
      queue,
      () => max_endings_per_operator,
      max_wait,
      max_endings_per_sender,
      end,
    ) else fail too_busy()
  }) else fail too_busy()
}
