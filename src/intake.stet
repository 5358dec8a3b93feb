// What happens to a request between its arrival and its handler.
import server/http
import ./search
import ./turns

// This is for routes that don't set their own.
pub const max_body = 65_536

pub type Intake =
  | ordinary         // It waits for an ordinary turn.
  | search           // The same, unless it's refused for having a body.
  | revocation       // It waits for a turn to end the access of the key that its path names.
  | left_to_handler  // Its handler has to take a turn itself.

// A module of routes lists one of these for each of its paths that isn't ordinary.
pub data SpecialPath { path: Text, intake: Intake }

pub data ByPath { special_paths: List<SpecialPath> }

pub ByPath is http.Order<Text> {
  fn answer(self, edit arrived: http.Arrived<Text>, steps: http.OrderSteps<Text>) -> http.Response {
    arrived.require_path()
    route = arrived.require_route()
    match @intake_at(arrived.pattern(route)) {
      :ordinary => run_ordinary(edit arrived, steps, route)
      :search => run_search(edit arrived, steps, route)
      :revocation => run_revocation(edit arrived, steps, route)
      :left_to_handler => arrived.run(steps, route)
    }
  }
}

fn ByPath.intake_at(self, path: Str) -> Intake {
  @special_paths.first_where(each => each.path == path)?.intake else :ordinary
}

type Arrived = http.Arrived<Text>
type Steps = http.OrderSteps<Text>

// In each of these, someone who hasn't signed in goes straight to `run`, which refuses them unless
// the route is public.
fn run_ordinary(edit arrived: Arrived, steps: Steps, route: http.Match) -> http.Response {
  caller = arrived.caller() else return arrived.run(steps, route)
  turns.as_usual(caller, () => arrived.run(steps, route))
}

fn run_search(edit arrived: Arrived, steps: Steps, route: http.Match) -> http.Response {
  caller = arrived.caller() else return arrived.run(steps, route)
  search.refuse_body(edit arrived, steps)
  turns.as_usual(caller, () => arrived.run(steps, route))
}

fn run_revocation(edit arrived: Arrived, steps: Steps, route: http.Match) -> http.Response {
  caller = arrived.caller() else return arrived.run(steps, route)

  // A slow body mustn't keep the key's turn.
  arrived.read_body(steps, max_body)
  key = arrived.values(route).map(((_, value)) => value).join("/")
  turns.to_end_access(caller, "key {key}", () => arrived.run(steps, route))
}
