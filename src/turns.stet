// Each operator has only a few requests running at once. The rest wait here, where they hold none
// of the database's connections, so one operator's slow work can't stall its rivals.
import error
import server/http
import server/slots
import ./access

const max_per_operator = 4

// This is for all of an operator's keys together, and for each of its people.
const max_per_sender = 3

// This is for routes that don't set their own.
pub const max_body = 65_536

// A request has 30 s in all.
const max_wait = 25s

// These shut a caller out, so they mustn't wait behind that caller's requests. They go through
// `to_end_access` instead, which the handlers of the first two call themselves.
const ways_to_end_sessions: [Str] = ["/logout", "/password"]
const revocations: [Str] = ["/keys/:id", "/operators/:code/keys/:id"]

// These leave room to end an idle caller's access while each busy one's is being ended. With its
// other requests, an operator can then hold 10 of the 16 connections.
const max_endings_per_operator = 6
const max_endings_per_sender = 5

// Conditions that were sent to these in a body would be ignored. A GET's handler can't see its
// body, so that's refused here.
const searches: [Str] = ["/blocks", "/free"]

pub data TakingTurns {}

pub TakingTurns is http.Order<Text> {
  fn answer(self, edit arrived: http.Arrived<Text>, steps: http.OrderSteps<Text>) -> http.Response {
    arrived.require_path()
    route = arrived.require_route()
    if ways_to_end_sessions.has(arrived.pattern(route)) { return arrived.run(steps, route) }
    caller = arrived.caller() else return arrived.run(steps, route)
    if revocations.has(arrived.pattern(route)) {
      // A slow body mustn't keep the key's turn.
      arrived.read_body(steps, max_body)
      key = arrived.values(route).map(((_, value)) => value).join("/")
      return to_end_access(caller, "key {key}", () => arrived.run(steps, route))
    }

    if searches.has(arrived.pattern(route)) {
      arrived.read_body(steps, 0) catch error.Error { status: 413, .. } {
        fail error.bad_request("A search can't have a body. Send its conditions in the query.")
      }
    }

    // Each of the staff has a queue of their own.
    queue = access.operator_id_of(caller) else caller
    slots.run_when_free(queue, () => max_per_operator, max_wait, max_per_sender, () => {
      arrived.run(steps, route)
    }) else fail too_busy()
  }
}

// Ending access holds a connection until the writes that had begun are done. So requests with the
// same `target` go one at a time, since a repeat couldn't end it any sooner. Here all of the
// staff count as one operator.
pub fn to_end_access(
  caller: Str,
  target: Str,
  end: fn() -> http.Response fails error.Error,
) -> http.Response {
  queue = "{access.operator_id_of(caller) else "staff"} ending"
  slots.run_when_free("{queue} {target}", () => 1, max_wait, () => {
    slots.run_when_free(
      queue,
      () => max_endings_per_operator,
      max_wait,
      max_endings_per_sender,
      end,
    ) else fail too_busy()
  }) else fail too_busy()
}

fn too_busy() -> error.Error {
  error.with_retry_after(error.new(429, "You have too many requests under way.", code: "busy"), 5s)
}
