// Refusals that name the permits in the way.
import error
import json
import server/http
import ./access { PermitId }

const permit_ids: Str = "permit_ids"

pub fn because_of(permits: [PermitId], take refusal: error.Error) -> error.Error {
  error.with_attachment(refusal, permit_ids, json.encode(permits).into_bytes())
}

// The library's usual reply to a failure, with a list of those permits if there is one.
pub fn reply(request: http.Request, e: error.Error) -> http.Response {
  (_, encoded) = e.attachments().first_where(((name, _)) => name == permit_ids)
    else return http.json_errors(request, e)
  ids = json.decode<List<PermitId>>(encoded) catch _ { panic("because_of wrote these ids") }
  body = json.object().text("error", e.public_message()).text("code", e.code).put(permit_ids, ids)
  http.json(e.status, body.finish())
}
