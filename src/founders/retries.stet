// Makes a founder's change just once for each idempotency key.
//
// The store keeps the response that a change returns for a day, outside the quotas, and even if its
// test is deleted. So what's kept here is an id at most, and the reply is made afterward, for the
// first request and for a repeat alike.
import error
import json { Json }
import server/http { Request, Response, SignedIn }
import server/saved_state { Tx }
import ../state { database, State }

// That's enough to fill the quotas in a day. README.md gives the most that these take.
pub const max_keys_per_founder = 30_000
pub const max_kept_bytes = 64

// Gives `add` a new id, and keeps it. `reply` is given that first id on a repeat too.
pub fn create_once(
  request: Request,
  caller: SignedIn<Text>,
  add: fn(edit State, edit Tx, Str),
  reply: fn(Str) -> Response,
) -> Response {
  kept = database.write(request, caller, (state, tx) => {
    id = tx.new_id()
    add(edit state, edit tx, id)
    http.json_of(201, Kept { id })
  })

  marked_if_repeat(kept, reply(id_in(kept)))
}

// Keeps only the fact that the change was made.
pub fn change_once(
  request: Request,
  caller: SignedIn<Text>,
  change: fn(edit State, edit Tx) fails error.Error,
  reply: fn() -> Response fails error.Error,
) -> Response {
  kept = database.write(request, caller, (state, tx) => {
    change(edit state, edit tx)
    http.empty(204)  // The store has to keep some response, and this is the smallest.
  })

  marked_if_repeat(kept, reply())
}

// Works however full the server is. If there's no room for the key, it goes ahead without it, which
// is safe because a second deletion gets 404 and does nothing. The reply is kept as it is.
pub fn delete_once(
  request: Request,
  caller: SignedIn<Text>,
  delete: fn(edit State, edit Tx) -> Response fails error.Error,
) -> Response {
  database.write(request, caller, (state, tx) => {
    tx.allow_when_full()
    delete(edit state, edit tx)
  }) catch refusal {
    if not may_lack_room_for_key(refusal) { fail refusal }
    database.change(caller, (state, tx) => {
      tx.allow_when_full()
      delete(edit state, edit tx)
    })
  }
}

fn may_lack_room_for_key(refusal: error.Error) -> Bool {
  (has_too_many_keys, is_full) = (refusal.status == 429, refusal.status == 507)
  (has_too_many_keys or is_full) and refusal.had_no_effect()
}

data Kept is Json { id: Text }

// Earlier releases kept the whole reply, which has the id in the same field.
fn id_in(kept: Response) -> Text {
  body = kept.bytes() else panic("no token is kept")
  (json.decode<Kept>(body) catch _ { panic("a creation keeps its id") }).id
}

fn marked_if_repeat(kept: Response, take reply: Response) -> Response {
  if kept.is_repeat { reply.as_repeat() } else { reply }
}
