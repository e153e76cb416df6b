// Starting a move, and changing its name or its day.
import calls { Edit }
import tzdata
import server/backend { Tx, User }
import server/private_rows { Private }
import ../share/plan { MoveDetails }
import ./access
import ./state { Move, State }

// Whoever starts a move is its organizer. `device_zone` is a name such as "Europe/Berlin".
export mutation start(
  user: User,
  edit db: State,
  edit tx: Tx,
  device_zone: Text,
  details: MoveDetails,
) {
  access.check_has_no_move(db, user)

  // Nobody could do anything about a zone that we don't know, so it isn't refused.
  time_zone = if tzdata.load(device_zone) is none { "UTC" } else { device_zone }
  MoveDetails { name, moving_day } = details
  move = Move { name, moving_day, time_zone, organizer_id: user.id }
  check_not_past(move, tx.now)

  id = tx.new_id()
  db.moves.insert(id, Private(id, move))
  db.memberships.insert(user.id, id)
  db.requests.remove(user.id)
}

// Everyone's dates stay as they are, until they call `needs.review`.
export mutation update(
  user: User,
  edit db: State,
  edit tx: Tx,
  change: Edit<MoveDetails>,
) -> MoveDetails {
  viewer = access.organizer_for(db, user, "change the move")
  details = change.over(viewer.move.details())
  move = Move { ..viewer.move, name: details.name, moving_day: details.moving_day }
  if move.moving_day != viewer.move.moving_day { check_not_past(move, tx.now) }
  db.moves.put(viewer.move_id(), viewer.own(move))
  details
}

fn check_not_past(move: Move, now: Moment) {
  if move.moving_day < move.today(now) {
    fail calls.invalid("That day has already passed.", field: "moving_day")
  }
}
