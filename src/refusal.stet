// Sends the reasons for a refusal to the caller.
import error
import json { Json }
import server/http
import ./access { LessonId }
import ./reasons { Reason, Resource }

data Refusal is Json { error: Text, code: Text, reasons: List<Reason> }

const attachment_name: Str = "refusal"

// A 409 that has each reason as data, and all of them in words.
pub fn because(reasons: [Reason]) -> error.Error {
  with_body(error.conflict(code: "refused"), body_for(reasons))
}

fn body_for(reasons: [Reason]) -> Text {
  claim json.try_decode<Refusal>(result) is some(refusal) and refusal.reasons == reasons

  words = reasons.map(reason => reason.sentence()).join(" ")
  json.encode(Refusal { error: words, code: "refused", reasons })
}

// A 409 that says which room or class has the name.
pub fn name_taken(holder: Resource, id: Int, name: Str) -> error.Error {
  words = "That name is taken by {holder.name} {id}, \"{name}\"."
  body = json.object().put("error", words).put("code", "name_taken").finish()
  with_body(error.conflict(code: "name_taken"), body)
}

pub fn lesson_started(id: LessonId) -> error.Error {
  error.conflict("Lesson {id.value} has already started.", code: "lesson_started")
}

fn with_body(take failure: error.Error, take body: Text) -> error.Error {
  error.with_attachment(failure, attachment_name, body.into_bytes())
}

// Makes the response for every failure.
pub fn respond(request: http.Request, failure: error.Error) -> http.Response {
  (_, body) = failure.attachments().first_where(((name, _)) => name == attachment_name)
    else return http.json_errors(request, failure)
  http.json(failure.status, body.utf8() else panic("JSON is text"))
}
