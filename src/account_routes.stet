// Logging in and out.
import json { Json }
import server/account { Password }
import server/http { Anyone, NoLimit, Request, Response, SignedIn }
import server/members
import server/verbs { Verbs }
import ./database { accounts }
import ./intake { SpecialPath }
import ./turns

// These two call `turns.to_end_access`, so they mustn't wait for an ordinary turn first.
pub const special_paths: List<SpecialPath> = [
  SpecialPath { path: "/logout", intake: :left_to_handler },
  SpecialPath { path: "/password", intake: :left_to_handler },
]

pub fn add_routes(edit router: http.Router<Text>) {
  router.write("POST /logout", log_out)

  // These hash a password, so they get a longer time limit.
  router.with(members.slow, group => {
    group.write("POST /login", log_in)
    group.write("PUT /password", change_password)
  })
}

// server/members slows a guesser down itself.
fn log_in(_: Anyone<NoLimit>, request: Request) -> Response {
  members.log_in_by_name(request, accounts)
}

fn log_out(caller: SignedIn<Text>, request: Request) -> Response {
  turns.to_end_access(caller.id, "session of {caller.id}", () => {
    members.log_out(request, caller, accounts)
  })
}

data PasswordChange is Json { password: Password, new_password: Password }

// All of the caller's sessions end, and the reply has a new token.
fn change_password(caller: SignedIn<Text>, request: Request, change: PasswordChange) -> Response {
  // A guesser is made to wait, and mustn't keep the owner's turn meanwhile.
  members.confirm_caller(request, caller, change.password, accounts)
  turns.to_end_access(
    caller.id,
    "password of {caller.id}",
    () => members.new_password(
      request,
      caller,
      change.password,
      change.new_password,
      accounts,
      (_, member) => member.to_response(),
    ),
  )
}
