// Sends the reasons for a refusal to the caller.
import error
import json { Json }
import server/http
import ./reasons { Reason }

data Refusal is Json { error: Text, code: Text, reasons: List<Reason> }

const attachment_name: Str = "refusal"

// A 409 that has each reason as data, and all of them in words.
pub fn because(reasons: [Reason]) -> error.Error {
  body = body_for(reasons)
  error.with_attachment(error.conflict(code: "refused"), attachment_name, body.into_bytes())
}

fn body_for(reasons: [Reason]) -> Text {
  claim json.try_decode<Refusal>(result) is some(refusal) and refusal.reasons == reasons

  words = reasons.map(reason => reason.sentence()).join(" ")
  json.encode(Refusal { error: words, code: "refused", reasons })
}

// Makes the response for every failure.
pub fn respond(request: http.Request, failure: error.Error) -> http.Response {
  (_, body) = failure.attachments().first_where(((name, _)) => name == attachment_name)
    else return http.json_errors(request, failure)
  http.json(failure.status, body.utf8() else panic("JSON is text"))
}
