// The route by which founders invite a prospect, or give one a new token.
import codec
import error
import json { Json }
import unicode
import server/auth
import server/http { Created, Reply, Request, Response, SignedIn }
import server/verbs { Verbs }
import ../access
import ../links
import ../state { Invitation, State }
import ../texts { ProspectName }
import ./retries

pub fn add_routes(edit router: http.Router<Text>) {
  router.write("POST /tests/:id/invitations", invite)
}

data Invitee is Json { prospect: ProspectName, new_token: Bool = false }
data InviteeReply is Json { prospect: Text }

fn invite(caller: SignedIn<Text>, request: Request, id: Str, invitee: Invitee) -> Response {
  token = auth.new_prefixed_token("invite_")
  invitation = Invitation { name: invitee.prospect, token_hash: codec.hex(token.hash) }
  invited = retries.change_once(
    request,
    caller,
    change: (state, tx) => {
      new_id = tx.new_id()
      add_invitation(edit state, tx.user_id, id, invitation, invitee.new_token, new_id)
    },
    reply: () => Created(InviteeReply { prospect: invitation.name }).respond(),
  )

  invited.with_token("token", token).with_token("link", links.link_for(token))
}

// A new token keeps its prospect's id, so that their answer stays and they still count once. Only a
// new name gets `new_id`.
pub fn add_invitation(
  edit state: State,
  founder: Str,
  id: Str,
  invitation: Invitation,
  wants_new_token: Bool,
  new_id: Str,
) {
  // An open test takes a name that it doesn't have, or gives a new token to one that it has.
  claim succeeds
    == ((old state).tests.row((founder, id))?.status == :open
      and wants_new_token == has_invited(old state, founder, id, invitation.name))
  claim if fails { identical(state, old state) }

  access.check_open(access.own_test(state, founder, id))
  name = (founder, id, unicode.name_key(invitation.name))
  match state.invitations.find(it => it.name, name) {
    some((known, _)) if wants_new_token => state.invitations.put(known, invitation)
    some(_) => fail error.conflict(
      "This test already has that name. Use another, or send new_token to replace their token.",
      code: "already_invited",
    )
    none if wants_new_token =>
      fail error.new(404, "This test has nobody by that name.", code: "not_invited")
    none => state.invitations.insert((founder, id, "prospect:{new_id}"), invitation)
  }
}

spec fn has_invited(state: State, founder: Str, id: Str, name: Str) -> Bool {
  any prospect: Text {
    state.invitations.row((founder, id, prospect)) is some(known)
      and unicode.name_key(known.name) == unicode.name_key(name)
  }
}
