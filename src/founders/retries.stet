// What's kept under a founder's idempotency keys.
//
// The store keeps the response that a write's change returns for a day, outside the quotas, and
// even if its test is deleted. So a change returns an id at most, and its handler then makes the
// reply, for the first request and for a repeat alike.
import json { Json }
import server/http { Response }

// That's enough to fill the quotas in a day. README.md gives the most that these take.
pub const max_keys_per_founder = 30_000
pub const max_kept_bytes = 64

data Kept is Json { id: Text }

pub fn keep_nothing() -> Response { http.empty(204) }

pub fn keep_id(id: Str) -> Response { http.json_of(201, Kept { id }) }

// Earlier releases kept the whole reply, which has the id in the same field.
pub fn id_in(kept: Response) -> Text {
  body = kept.bytes() else panic("no token is kept")
  (json.decode<Kept>(body) catch _ { panic("a creation keeps its id") }).id
}

pub fn reply_for(kept: Response, take reply: Response) -> Response {
  if kept.is_repeat { reply.as_repeat() } else { reply }
}
