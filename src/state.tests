// These tests break each rule on purpose. The mutations never do, so nothing else would notice if
// one were weakened.
import ./family { march }

// Ann organizes the move "ours", which Bo and Cy are in and Di has asked to join. Mal organizes
// "theirs". Box 4 has been removed.
fn sample_state() -> State {
  var db = State {}
  put_move(edit db, "ours", "ann")
  put_move(edit db, "theirs", "mal")
  for id in ["ann", "bo", "cy"] { db.memberships.put(id, "ours") }
  db.memberships.put("mal", "theirs")
  db.requests.put("di", Private("ours", Request { email: "di@example.com" }))
  put_box(edit db, "open", books)
  put_box(edit db, "empty", Box { ..books, number: 2, size: :small })
  put_thing(edit db, "kettle", "open", [("bo", 10), ("cy", 11)])
  put_thing(edit db, "lamp", "open", [("bo", 4)])
  put_box(edit db, "shut", sealed("bo", 8, box: maps))
  put_thing(edit db, "atlas", "shut", [("bo", 7)])
  put_box(edit db, "full", Box { ..books, number: 0, size: :medium })
  for n in 0..8 {
    put_thing(edit db, "full {n}", "full", [("bo", 4)])
    resize_thing(edit db, "full {n}", :medium)
  }

  db
}

fn put_move(edit db: State, id: Str, organizer_id: Str, day: Int = 20, last_box_number: Int = 4) {
  move = Move {
    name: "A move",
    moving_day: march(day),
    time_zone: "UTC",
    organizer_id,
    last_box_number,
  }

  db.moves.put(id, Private(id, move))
}

const books = Box { number: 1, name: "Books", room: "" }
const maps = Box { number: 3, name: "Maps", room: "" }

fn sealed(sealer_id: Str, day: Int, box: Box = books) -> Box {
  Box { ..box, seal: Seal { sealer_id, day: march(day) } }
}

fn put_box(edit db: State, id: Str, box: Box, move_id: Str = "ours") {
  db.boxes.put(id, Private(move_id, box))
}

// Each need is a person, and the last day of March that they need it.
fn put_thing(edit db: State, id: Str, box_id: Str, last_days: [(Str, Int)], move_id: Str = "ours") {
  needs = Map.of(last_days, ((person_id, day)) => {
    (
      Text(person_id),
      Need { last_needed: march(day), first_wanted: march(21), moving_day: march(20) },
    )
  })

  db.things.put(id, Private(move_id, Thing { name: "A thing", box_id, needs }))
}

// Returns the name of the first rule that `user_id` would break by making this edit on a day of
// March.
fn broken_by(user_id: Str, day: Int = 10, make_edit: fn(edit State)) -> Text? {
  before = sample_state()
  var after = copy before, tx = saved_state.fake_tx(user_id, march(day).start_of_day())
  make_edit(edit after)
  saved_state.run_rules(before, after, edit tx)
  tx.broken_rule.map(rule => "{rule.text()}")
}

test "nobody sets someone else's name" {
  expect broken_by("ann", db => db.names.put("ann", "Ann")) is none
  expect broken_by("bo", db => db.names.put("ann", "Ann")) == "nobody sets someone else's name"
}

test "only its organizer changes a move" {
  rule = "only its organizer changes a move"
  expect broken_by("ann", db => put_move(edit db, "ours", "ann", day: 27)) is none
  expect broken_by(each("bo", "mal", ""), db => put_move(edit db, "ours", "ann", day: 27)) == rule
  expect broken_by("bo", db => put_move(edit db, "ours", "bo")) == rule
  expect broken_by("bo", db => db.moves.remove("ours")) == rule
  expect broken_by("di", db => put_move(edit db, "new", "bo")) == rule
}

test "a move's organizer is in its household" {
  rule = "a move's organizer is in its household"
  expect broken_by("ann", db => put_move(edit db, "ours", "bo")) is none
  expect broken_by("ann", db => put_move(edit db, "ours", each("di", "mal", ""))) == rule
  expect broken_by("ann", db => db.memberships.remove("ann")) == rule
  expect broken_by("di", db => put_move(edit db, "new", "di")) == rule
  expect broken_by("ann", db => put_move(edit db, "new", "ann")) == rule
}

test "nobody asks to join in someone else's name" {
  rule = "nobody asks to join in someone else's name"
  request = Private("ours", Request { email: "ed@example.com" })
  expect broken_by("ed", db => db.requests.put("ed", request)) is none
  expect broken_by("ann", db => db.requests.put("ed", request)) == rule
  expect broken_by(each("di", "ann"), db => db.requests.remove("di")) is none
  expect broken_by(each("bo", "mal"), db => db.requests.remove("di")) == rule
}

test "the organizer lets in those who ask, and only they or the organizer can end that" {
  rule = "the organizer lets in those who ask, and only they or the organizer can end that"
  expect broken_by("ann", db => db.memberships.put("di", "ours")) is none
  expect broken_by(each("di", "bo", "mal"), db => db.memberships.put("di", "ours")) == rule
  expect broken_by("mal", db => db.memberships.put(each("di", "bo", "ed"), "theirs")) == rule
  expect broken_by(each("ann", "bo"), db => db.memberships.remove("bo")) is none
  expect broken_by(each("cy", "mal"), db => db.memberships.remove("bo")) == rule
}

test "only the organizer adds, renames or removes a box" {
  rule = "only the organizer adds, renames or removes a box"
  changed =
    each(Box { ..books, name: "Toys" }, Box { ..books, room: "Den" }, Box { ..books, number: 9 })
  id = each("open", "new")
  expect broken_by("ann", db => put_box(edit db, "open", Box { ..changed, number: 1 })) is none
  expect broken_by("ann", db => add_boxes(edit db, [5], 5)) is none
  expect broken_by("bo", db => put_box(edit db, id, changed)) == rule
  expect broken_by("bo", db => db.boxes.remove("empty")) == rule
}

fn add_boxes(edit db: State, numbers: [Int], counter: Int) {
  put_move(edit db, "ours", "ann", last_box_number: counter)
  for at, number in numbers { put_box(edit db, "new {at}", Box { ..books, number }) }
}

test "a box's number never changes, and is never used again" {
  rule = "a box's number never changes, and is never used again"
  expect broken_by("ann", db => add_boxes(edit db, [5, 6], 6)) is none
  expect broken_by("ann", db => add_boxes(edit db, [5, 5], 6)) == rule
  expect broken_by("ann", db => add_boxes(edit db, [each(1, 4, 6)], 5)) == rule
  expect broken_by("ann", db => add_boxes(edit db, [], 3)) == rule
  expect broken_by("ann", db => put_box(edit db, "open", Box { ..books, number: 4 })) == rule
}

test "only its household changes a box or a thing" {
  rule = "only its household changes a box or a thing"
  outsider = each("di", "mal", "")
  expect broken_by("bo", db => put_thing(edit db, "new", "open", [("bo", 5)])) is none
  expect broken_by(outsider, db => put_thing(edit db, "new", "open", [(outsider, 5)])) == rule
  expect broken_by(each("ann", "mal"), db => put_box(edit db, "open", books, move_id: "theirs"))
    == rule
}

test "nobody changes another person's dates" {
  rule = "nobody changes another person's dates"
  expect broken_by("bo", db => put_thing(edit db, "kettle", "open", [("bo", 3), ("cy", 11)]))
    is none
  expect broken_by("bo", db => put_thing(edit db, "kettle", "open", [("cy", 11)])) is none

  other = each("ann", "cy")
  expect broken_by(other, db => put_thing(edit db, "kettle", "open", [("bo", 3), ("cy", 11)]))
    == rule
  expect broken_by(other, db => put_thing(edit db, "kettle", "open", [("cy", 11)])) == rule
  expect broken_by(other, db => put_thing(edit db, "new", "open", [("bo", 3)])) == rule
  expect broken_by(other, db => db.things.remove("kettle")) == rule
}

test "every thing is in one of its household's boxes" {
  rule = "every thing is in one of its household's boxes"
  expect broken_by("ann", db => db.boxes.remove("empty")) is none
  expect broken_by("ann", db => db.boxes.remove("open")) == rule
  expect broken_by("bo", db => put_thing(edit db, "new", "missing", [("bo", 3)])) == rule
  expect broken_by("mal", db => put_thing(edit db, "new", "open", [("mal", 3)], move_id: "theirs"))
    == rule
}

test "nothing goes into or out of a sealed box" {
  rule = "nothing goes into or out of a sealed box"
  expect broken_by("bo", db => put_thing(edit db, "new", "shut", [("bo", 3)])) == rule
  expect broken_by("ann", db => put_thing(edit db, "kettle", "shut", [("bo", 10), ("cy", 11)]))
    == rule
  expect broken_by("bo", db => put_thing(edit db, "atlas", "open", [("bo", 7)])) == rule
  expect broken_by("bo", db => db.things.remove("atlas")) == rule
}

fn rename(edit db: State, id: Str) {
  thing = copy opened(db.things.get(id) else never)
  db.things.put(id, Private("ours", Thing { ..thing, name: "Something else" }))
}

test "nothing in a sealed box is renamed" {
  expect broken_by("bo", db => rename(edit db, "lamp")) is none
  expect broken_by(each("ann", "bo"), db => rename(edit db, "atlas"))
    == "nothing in a sealed box is renamed"
}

test "nobody renames a thing that has another person's dates" {
  rule = "nobody renames a thing that has another person's dates"
  expect broken_by("bo", db => rename(edit db, "lamp")) is none
  expect broken_by(each("ann", "cy"), db => rename(edit db, "lamp")) == rule
  expect broken_by(each("ann", "bo", "cy"), db => rename(edit db, "kettle")) == rule

  // Dates that are added by the same change don't help.
  expect broken_by("cy", db => {
    put_thing(edit db, "lamp", "open", [("bo", 4), ("cy", 4)])
    rename(edit db, "lamp")
  }) == rule
}

test "only the organizer or someone who needs a thing moves it" {
  rule = "only the organizer or someone who needs a thing moves it"
  lamp = copy opened(sample_state().things.get("lamp") else never)
  changed = Thing { ..lamp, box_id: "empty" }
  expect broken_by(each("ann", "bo"), db => db.things.put("lamp", Private("ours", changed))) is none
  expect broken_by("cy", db => db.things.put("lamp", Private("ours", changed))) == rule

  // Dates that are added by the same change don't count.
  with_dates = changed.with_need("cy", lamp.needs["bo"])
  expect broken_by("cy", db => db.things.put("lamp", Private("ours", with_dates))) == rule
}

test "nothing is sealed away while someone needs it" {
  rule = "nothing is sealed away while someone needs it"
  expect broken_by("bo", day: 11, db => put_box(edit db, "open", sealed("bo", 11))) is none
  expect broken_by("bo", db => put_thing(edit db, "atlas", "shut", [("bo", 8)])) is none
  expect broken_by("bo", db => put_box(edit db, "open", sealed("bo", each(10, 11)))) == rule
  expect broken_by("bo", db => put_thing(edit db, "atlas", "shut", [("bo", 9)])) == rule
  expect broken_by("cy", db => put_thing(edit db, "atlas", "shut", [("bo", 7), ("cy", 9)])) == rule
}

test "no box is sealed while someone in the household could shift a last day in it past today" {
  rule = "no box is sealed while someone in the household could shift a last day in it past today"
  expect sealing_after_delay_breaks(day: 13) == rule
  expect sealing_after_delay_breaks(day: 14) is none
  expect sealing_after_delay_breaks(day: 13, leaver: "cy") is none
  expect sealing_after_delay_breaks(day: 12, leaver: "cy") == rule
}

// Putting the move off by three days would shift Bo's kettle to the 13th, and Cy's to the 14th.
fn sealing_after_delay_breaks(day: Int = 10, leaver: Str = "") -> Text? {
  broken_by("ann", day: day, db => {
    put_move(edit db, "ours", "ann", day: 23)
    db.memberships.remove(leaver)
    put_box(edit db, "open", sealed("ann", day))
  })
}

test "only the organizer or its sealer reopens a box" {
  rule = "only the organizer or its sealer reopens a box"
  expect broken_by(each("ann", "bo"), db => put_box(edit db, "shut", maps)) is none
  expect broken_by("cy", db => put_box(edit db, "shut", each(maps, sealed("cy", 8, box: maps))))
    == rule
  expect broken_by("cy", day: 11, db => put_box(edit db, "open", sealed("bo", 11))) == rule
}

test "a move isn't deleted while other people are in it" {
  expect broken_by("mal", db => {
    db.moves.remove("theirs")
    db.memberships.remove("mal")
  }) is none

  expect broken_by("ann", db => db.moves.remove("ours"))
    == "a move isn't deleted while other people are in it"
}

test "a deleted move leaves nothing behind" {
  expect broken_by("mal", db => db.moves.remove("theirs")) == "a deleted move leaves nothing behind"
}

// Adds that many large things of Bo's.
fn add_trunks(edit db: State, box_id: Str, count: Int) {
  lamp = copy opened(db.things.get("lamp") else never)
  for n in 0..count {
    db.things.put("trunk {n}", Private("ours", Thing { ..lamp, box_id, size: :large }))
  }
}

test "no box holds more than it has space for" {
  rule = "no box holds more than it has space for"
  expect broken_by("bo", db => add_trunks(edit db, "empty", 2)) is none
  expect broken_by("bo", db => add_trunks(edit db, "open", 50)) is none
  expect broken_by("bo", db => add_trunks(edit db, "empty", 3)) == rule
  expect broken_by("bo", db => {
    add_trunks(edit db, "empty", 2)
    put_thing(edit db, "lamp", "empty", [("bo", 4)])
  }) == rule
}

fn resize_box(edit db: State, id: Str, size: BoxSize) {
  put_box(edit db, id, Box { ..opened(db.boxes.get(id) else never), size })
}

fn resize_thing(edit db: State, id: Str, size: ThingSize) {
  db.things.put(id, Private("ours", Thing { ..opened(db.things.get(id) else never), size }))
}

test "no change of size overfills a box" {
  rule = "no box holds more than it has space for"
  expect broken_by("ann", db => resize_box(edit db, "full", :large)) is none
  expect broken_by("ann", db => resize_box(edit db, "full", :small)) == rule
  expect broken_by("bo", db => resize_thing(edit db, "full 0", :small)) is none
  expect broken_by("bo", db => resize_thing(edit db, "full 0", :large)) == rule
}

test "only the organizer resizes a box, and only they or someone who needs a thing resizes that" {
  rule = "only the organizer resizes a box, and only they or someone who needs a thing resizes that"
  expect broken_by("ann", db => resize_box(edit db, "open", :small)) is none
  expect broken_by("bo", db => resize_box(edit db, "open", :small)) == rule
  expect broken_by(each("ann", "bo"), db => resize_thing(edit db, "lamp", :large)) is none
  expect broken_by("cy", db => resize_thing(edit db, "lamp", :large)) == rule

  // Dates that are added by the same change don't count.
  expect broken_by("cy", db => {
    put_thing(edit db, "lamp", "open", [("bo", 4), ("cy", 4)])
    resize_thing(edit db, "lamp", :large)
  }) == rule
}

test "no size changes in a sealed box" {
  rule = "no size changes in a sealed box"
  expect broken_by("ann", db => resize_box(edit db, "shut", :large)) == rule
  expect broken_by(each("ann", "bo"), db => resize_thing(edit db, "atlas", :large)) == rule
}
