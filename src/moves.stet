// Starting a household's move, changing its name or its day, and deleting it. For moving a thing to
// another box, start with share/transfer.stet.
import calls { Edit, Seen }
import tzdata
import server/backend { Tx, User }
import server/private_rows { Private }
import ../share/plan { MoveDetails }
import ./access
import ./state { Move, State }

// Whoever starts a move is its organizer. `device_zone` is a name such as "Europe/Berlin".
export mutation start(
  user: User,
  edit db: State,
  edit tx: Tx,
  device_zone: Text,
  details: MoveDetails,
) {
  spec zone = if tzdata.load(device_zone) is none { "UTC" } else { device_zone }
  spec asked = Move {
    name: details.name,
    moving_day: details.moving_day,
    time_zone: zone,
    organizer_id: user.id,
  }

  claim succeeds
    == (not (old db).memberships.has(user.id) and asked.today(old tx.now) <= details.moving_day)
  claim if succeeds { db.move_for(user.id) == asked }

  access.check_has_no_move(db, user)

  // Nobody could do anything about a zone that we don't know, so it isn't refused.
  time_zone = if tzdata.load(device_zone) is none { "UTC" } else { device_zone }
  MoveDetails { name, moving_day } = details
  move = Move { name, moving_day, time_zone, organizer_id: user.id }
  check_not_past(move, tx.now)

  id = tx.new_id()
  db.moves.insert(id, Private(id, move))
  db.memberships.insert(user.id, id)
  db.requests.remove(user.id)
}

// Everyone's dates stay as they are, until they call `needs.review`.
export mutation update(
  user: User,
  edit db: State,
  edit tx: Tx,
  change: Edit<MoveDetails>,
) -> MoveDetails {
  spec before = old db
  claim succeeds
    == (before.organizes(user.id)
      and before.move_for(user.id) is some(was)
      and change.over(was.details()) returns sent
      and (sent.moving_day == was.moving_day or was.today(old tx.now) <= sent.moving_day))
  claim if succeeds {
    before.move_for(user.id) is some(was)
      and result == change.over(was.details())
      and db.move_for(user.id) == Move { ..was, name: result.name, moving_day: result.moving_day }
      and identical(db, State { ..before, moves: db.moves })
  }

  viewer = access.organizer_for(db, user, "change the move")
  details = change.over(viewer.move.details())
  move = Move { ..viewer.move, name: details.name, moving_day: details.moving_day }
  if move.moving_day != viewer.move.moving_day { check_not_past(move, tx.now) }
  db.moves.put(viewer.move_id(), viewer.own(move))
  details
}

// This takes the move's id so that a screen that was left open can't delete a later move.
export mutation delete(user: User, edit db: State, move_id: Seen<Text>) {
  spec before = old db
  claim succeeds
    == (before.organizes(user.id)
      and before.memberships.row(user.id) == move_id.value
      and before.memberships.rows_with(it => it.move, move_id.value).size() <= 1)

  viewer = access.organizer_for(db, user, "delete the move")
  id = Text(viewer.move_id())
  move_id.check_unchanged(id, message: "That move has already gone.")
  if db.memberships.count_by(it => it.move, id) > 1 {
    fail calls.invalid("Other people are still in this move, so it can't be deleted.")
  }

  things = db.things.all_with_key(it => it.move, id).keys()
  for at, key in things {
    invariant every done in things[..at] { db.things.row(done) is none }
    invariant every other: Text {
      is_kept_unless_in(id, before.things.row(other), db.things.row(other))
    }

    db.things.remove(key)
  }

  boxes = db.boxes.all_with_key(it => it.move, id).keys()
  for at, key in boxes {
    invariant every done in boxes[..at] { db.boxes.row(done) is none }
    invariant every other: Text {
      is_kept_unless_in(id, before.boxes.row(other), db.boxes.row(other))
    }

    db.boxes.remove(key)
  }

  requests = db.requests.all_with_key(it => it.move, id).keys()
  for at, key in requests {
    invariant every done in requests[..at] { db.requests.row(done) is none }
    invariant every other: Text {
      is_kept_unless_in(id, before.requests.row(other), db.requests.row(other))
    }

    db.requests.remove(key)
  }

  db.memberships.remove(viewer.id)
  db.moves.remove(id)
}

// The row is as it was, or else it was this move's and has gone.
spec fn is_kept_unless_in<T>(move_id: Str, was: Private<T>?, now: Private<T>?) -> Bool {
  identical(was, now) or (now is none and was is some(row) and row.owner == move_id)
}

fn check_not_past(move: Move, now: Moment) {
  if move.moving_day < move.today(now) {
    fail calls.invalid("That day has already passed.", field: "moving_day")
  }
}
