// These tests break each rule on purpose. The mutations never do, so nothing else would notice if
// one were weakened.
import ./family { march }

// Ann organizes the move "ours", which Bo and Cy are in. Mal organizes "theirs".
fn sample_state() -> State {
  var db = State {}
  put_move(edit db, "ours", "ann")
  put_move(edit db, "theirs", "mal")
  for id in ["ann", "bo", "cy"] { db.memberships.put(id, "ours") }
  db.memberships.put("mal", "theirs")
  db
}

fn put_move(edit db: State, id: Str, organizer_id: Str, day: Int = 20) {
  move = Move { name: "A move", moving_day: march(day), time_zone: "UTC", organizer_id }
  db.moves.put(id, Private(id, move))
}

// Returns the name of the first rule that `user_id` would break by making this edit on March 10.
fn broken_by(user_id: Str, make_edit: fn(edit State)) -> Text? {
  before = sample_state()
  var after = copy before, tx = saved_state.fake_tx(user_id, march(10).start_of_day())
  make_edit(edit after)
  saved_state.run_rules(before, after, edit tx)
  tx.broken_rule.map(rule => "{rule.text()}")
}

test "nobody sets someone else's name" {
  expect broken_by("ann", db => db.names.put("ann", "Ann")) is none
  expect broken_by("bo", db => db.names.put("ann", "Ann")) == "nobody sets someone else's name"
}

test "only its organizer changes a move" {
  rule = "only its organizer changes a move"
  expect broken_by("ann", db => put_move(edit db, "ours", "ann", day: 27)) is none
  expect broken_by(each("bo", "mal", ""), db => put_move(edit db, "ours", "ann", day: 27)) == rule
  expect broken_by("bo", db => put_move(edit db, "ours", "bo")) == rule
  expect broken_by("bo", db => db.moves.remove("ours")) == rule
  expect broken_by("di", db => put_move(edit db, "new", "bo")) == rule
}
