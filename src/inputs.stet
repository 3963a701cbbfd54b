// What a route that saves reads, if it needs nothing from the body.
import json { Json }
import server/http

pub data NoFields is Json {}

// A route that took no body would ignore one, and do more than was asked if it had a count, say.
pub fn refuse_fields(body: http.Body, fields: http.Later<NoFields>) {
  if not body.bytes.is_empty() { _ = fields.read() }
}
