// Who is in a move. Its id is also its invitation: whoever has that can ask to be let in.
import calls { Seen }
import server/backend { Tx, User }
import server/private_rows { Private }
import ./access
import ./state { Move, Request, State }

pub data Invitation { organizer_name: Text }

// Where a person stands with one move. Its name may be the new address, so only a member gets that.
pub type Standing = stranger | waiting | member(move_name: Text) | in_another_move

// This can't have a letter of another alphabet that looks like one of ours, or an invisible one.
pub type PrintableAscii = Text where it.bytes.all(byte => byte is ' '..='~')

pub data Newcomer { key id: Text, name: Text, email: PrintableAscii }

export query has_move(user: User, db: State) -> Bool { db.memberships.has(user.id) }

export query invitation(user: User, db: State, move_id: Text) -> (Invitation, Standing) {
  claim succeeds == db.moves.has(move_id)
  claim if succeeds { is_invitation_to(db, move_id, result.0) }
  claim if succeeds {
    (result.1 is :member(_)) == (db.memberships.row(user.id) == move_id)
  }

  (access.invitation(db, move_id), access.standing(db, user, move_id))
}

// The move that the user is waiting to be let into.
export query awaited(user: User, db: State) -> Invitation? {
  claim if succeeds and result is some(sent) {
    db.requests.row(user.id) is some(request) and is_invitation_to(db, request.owner, sent)
  }

  access.invitation(db, (try db.requests.get(user.id)).owner)
}

export query newcomers(user: User, db: State) -> List<Newcomer> {
  access.viewer_for(db, user).requests(db).map((id, request) => {
    Newcomer { id, name: db.name_of(id), email: spelled_out(request.email) }
  })
}

// Writes each character that isn't printable ASCII by its code, as in "cy@ex[U+0430]mple.com".
fn spelled_out(email: Str) -> PrintableAscii {
  var spelled = ""
  for char in email.chars {
    if char is ' '..='~' {
      spelled.push_char(char)
    } else {
      spelled.add("[U+{Int(char).hex(4).upper_ascii()}]")
    }
  }

  // allow(slow-guard): An address is short.
  spelled
}

// This replaces any request that the user has made to another move.
export mutation ask_to_join(user: User, edit db: State, edit tx: Tx, move_id: Text) {
  claim succeeds == ((old db).moves.has(move_id) and not (old db).memberships.has(user.id))
  claim if succeeds {
    db.requests.row(user.id)?.owner == move_id and differs_only_in_request(db, old db, user.id)
  }

  _ = access.invitation(db, move_id)
  access.check_has_no_move(db, user)
  email = tx.members.get(user.id)?.name else panic("a user has an account")
  db.requests.put(user.id, Private(move_id, Request { email }))
}

export mutation stop_asking(user: User, edit db: State) {
  claim not db.requests.has(user.id) and differs_only_in_request(db, old db, user.id)

  db.requests.remove(user.id)
}

export mutation let_in(user: User, edit db: State, person_id: Text) {
  claim succeeds == ((old db).organizes(user.id) and is_asking(old db, person_id, user.id))
  claim if succeeds {
    are_together(db, person_id, user.id)
      and not db.requests.has(person_id)
      and db.memberships.differs_only_at((old db).memberships, person_id)
      and differs_only_in_request(db, State { ..old db, memberships: db.memberships }, person_id)
  }

  viewer = access.organizer_for(db, user, "let people in")
  viewer.check_is_asking(db, person_id)
  db.requests.remove(person_id)
  db.memberships.insert(person_id, viewer.move_id())
}

export mutation turn_away(user: User, edit db: State, person_id: Text) {
  claim succeeds == ((old db).organizes(user.id) and is_asking(old db, person_id, user.id))
  claim if succeeds {
    not db.requests.has(person_id) and differs_only_in_request(db, old db, person_id)
  }

  access.organizer_for(db, user, "turn people away").check_is_asking(db, person_id)
  db.requests.remove(person_id)
}

export mutation hand_over(user: User, edit db: State, person_id: Text) {
  claim succeeds == ((old db).organizes(user.id) and are_together(old db, person_id, user.id))
  claim if succeeds {
    db.organizes(person_id)
      and (old db).move_for(user.id) is some(was)
      and db.move_for(user.id) == Move { ..was, organizer_id: person_id }
      and identical(db, State { ..old db, moves: db.moves })
  }

  viewer = access.organizer_for(db, user, "choose a new organizer")
  viewer.check_is_member(db, person_id)
  db.moves.put(viewer.move_id(), viewer.own(Move { ..viewer.move, organizer_id: person_id }))
}

export mutation remove(user: User, edit db: State, edit tx: Tx, person_id: Text) {
  claim succeeds
    == ((old db).organizes(user.id)
      and are_together(old db, person_id, user.id)
      and person_id != user.id)
  claim if succeeds { has_only_lost(db, old db, person_id) }

  viewer = access.organizer_for(db, user, "remove people")
  viewer.check_is_member(db, person_id)
  end_membership(edit db, edit tx, viewer.move, person_id)
}

// This takes the move's id so that a screen that was left open can't leave a later move.
export mutation leave(user: User, edit db: State, edit tx: Tx, move_id: Seen<Text>) {
  claim succeeds
    == ((old db).memberships.row(user.id) == move_id.value and not (old db).organizes(user.id))
  claim if succeeds { has_only_lost(db, old db, user.id) }

  viewer = access.viewer_for(db, user)
  move_id.check_unchanged(Text(viewer.move_id()), message: "You've already left that move.")
  end_membership(edit db, edit tx, viewer.move, viewer.id)
}

fn end_membership(edit db: State, edit tx: Tx, move: Move, person_id: Str) {
  if person_id == move.organizer_id {
    fail calls.invalid("Make someone else the organizer before you leave.")
  }

  db.memberships.remove(person_id)
  tx.withhold_stored_responses(person_id)
}

// It has the organizer's name, and nothing else.
spec fn is_invitation_to(db: State, move_id: Str, sent: Invitation) -> Bool {
  db.saved_move(move_id) is some(move)
    and db.names.row(move.organizer_id) is some(name)
    and sent == Invitation { organizer_name: name }
}

spec fn is_asking(db: State, person_id: Str, host_id: Str) -> Bool {
  db.requests.row(person_id) is some(request) and db.memberships.row(host_id) == request.owner
}

spec fn are_together(db: State, person_id: Str, other_id: Str) -> Bool {
  db.memberships.row(person_id) is some(move_id) and db.memberships.row(other_id) == move_id
}

spec fn differs_only_in_request(db: State, was: State, person_id: Str) -> Bool {
  db.requests.differs_only_at(was.requests, person_id)
    and identical(db, State { ..was, requests: db.requests })
}

spec fn has_only_lost(db: State, was: State, person_id: Str) -> Bool {
  not db.memberships.has(person_id)
    and db.memberships.differs_only_at(was.memberships, person_id)
    and identical(db, State { ..was, memberships: db.memberships })
}
