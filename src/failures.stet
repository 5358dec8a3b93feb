// The replies to requests that fail.
import error
import json
import server/http
import ./clash { Taken }

pub fn occupied(taken: Taken) -> error.Error {
  refusal = error.conflict("A rival holds some of that spectrum.", code: "occupied")
  error.with_attachment(refusal, "taken", json.encode(taken).into_bytes())
}

// Answers a failure as the library does, and adds `taken` for a clash.
pub fn reply_to(request: http.Request, failure: error.Error) -> http.Response {
  [("taken", attached)] = failure.attachments() else return http.json_errors(request, failure)
  taken = json.decode<Taken>(attached) catch _ { panic("`occupied` wrote it") }
  reply = json.object().put("error", failure.public_message()).put("code", failure.client_code())
  http.json(failure.status, reply.put("taken", taken).finish())
}
