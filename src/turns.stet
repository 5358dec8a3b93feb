// Each operator has only a few requests running at once. The rest wait here, where they hold none
// of the database's connections, so one operator's slow work can't stall its rivals.
import error
import server/http
import server/slots
import ./access

const max_per_operator = 4

// This is for all of an operator's keys together, and for each of its people.
const max_per_sender = 3

// A request has 30 s in all.
const max_wait = 25s

// These shut a caller out, so they mustn't wait behind that caller's requests.
const ways_to_end_access: [Str] = ["/logout", "/password", "/keys/:id", "/operators/:code/keys/:id"]

// Conditions that were sent to these in a body would be ignored. A GET's handler can't see its
// body, so that's refused here.
const searches: [Str] = ["/blocks", "/free"]

pub data TakingTurns {}

pub TakingTurns is http.Order<Text> {
  fn answer(self, edit arrived: http.Arrived<Text>, steps: http.OrderSteps<Text>) -> http.Response {
    arrived.require_path()
    route = arrived.require_route()
    if ways_to_end_access.has(arrived.pattern(route)) { return arrived.run(steps, route) }
    caller = arrived.caller() else return arrived.run(steps, route)
    if searches.has(arrived.pattern(route)) {
      arrived.read_body(steps, 0) catch error.Error { status: 413, .. } {
        fail error.bad_request("A search can't have a body. Send its conditions in the query.")
      }
    }

    // Each of the staff has a queue of their own.
    queue = access.operator_id_of(caller) else caller
    slots.run_when_free(queue, () => max_per_operator, max_wait, max_per_sender, () => {
      arrived.run(steps, route)
    }) else fail too_busy()
  }
}

fn too_busy() -> error.Error {
  error.with_retry_after(error.new(429, "You have too many requests under way.", code: "busy"), 5s)
}
