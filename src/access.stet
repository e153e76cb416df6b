// Who may see and do what. Queries and mutations get their rows from these functions, and don't
// test the user themselves.
import calls
import server/backend { User }
import server/private_rows { Private, Reader }
import ./household { Invitation, Standing }
import ./state { Box, Move, Request, Seal, State, Thing }

// A member of a household. Only this module can make one, or use its reader, so an export can't
// skip the check or look into another household.
pub check Viewer { reader: Reader, pub readonly id: Text, pub readonly move: Move }

pub fn viewer_for(db: State, user: User) -> Viewer {
  claim if succeeds {
    result.id == user.id and db.memberships.get(user.id) == result.reader.owner
  }

  claim if succeeds {
    db.move_for(user.id) is some(saved) and identical(saved, result.move)
  }

  move_id = db.memberships.get(user.id)
    else fail calls.forbidden("You aren't part of a move.").with_code("no_move")
  reader = private_rows.read_as(move_id)
  stored = db.moves.get(move_id) else panic("a member's move exists")
  move = copy (stored.read(reader) else panic("a move owns its own row"))
  Viewer { reader, id: user.id, move }
}

// `deed` finishes the sentence "Only Ann can …".
pub fn organizer_for(db: State, user: User, deed: Str) -> Viewer {
  viewer = viewer_for(db, user)
  if not viewer.is_organizer() {
    fail calls.forbidden("Only {db.name_of(viewer.move.organizer_id)} can {deed}.")
  }

  viewer
}

pub fn Viewer.move_id(self) -> Str { @reader.owner }
pub fn Viewer.is_organizer(self) -> Bool { @move.organizer_id == @id }

// Wraps a row as one of the viewer's household's, ready to be saved.
pub fn Viewer.own<T>(self, take row: T) -> Private<T> { Private(@reader.owner, row) }

fn Viewer.open_all<T: Copy + Owned>(self, rows: Map<Text, Private<T>>) -> Map<Text, T> {
  claim every id, stored in rows {
    result.get(id) is some(row) and stored.read(@reader) is some(saved) and identical(row, saved)
  }

  claim every id: Text { result.has(id) == rows.has(id) }
  claim result.keys() == rows.keys()

  var opened = Map<Text, T>()
  for id, stored in rows {
    opened[id] = stored.read(@reader) else panic("the index gave another household's row")
  }

  opened
}

// ## People

// This is all that someone outside a household may see of it, and they need its id.
pub fn invitation(db: State, move_id: Str) -> Invitation {
  stored = db.moves.get(move_id)
    else fail calls.not_found("That invitation doesn't work. Ask for the link again.")
  move = stored.read(private_rows.read_as(move_id)) else panic("a move owns its own row")
  Invitation { organizer_name: db.name_of(move.organizer_id) }
}

pub fn standing(db: State, user: User, move_id: Str) -> Standing {
  match db.memberships.get(user.id) {
    some(own_move) if own_move == move_id => :member(viewer_for(db, user).move.name)
    some(_) => :in_another_move
    none => if db.requests.get(user.id)?.owner == move_id { :waiting } else { :stranger }
  }
}

pub fn check_has_no_move(db: State, user: User) {
  if db.memberships.has(user.id) { fail calls.invalid("You're already part of a move.") }
}

// The requests to join, by user id. Only the organizer sees them.
pub fn Viewer.requests(self, db: State) -> Map<Text, Request> {
  if not @is_organizer() { return Map() }
  @open_all(db.requests.all_with_key(it => it.move, @move_id()).to_map())
}

pub fn Viewer.member_ids(self, db: State) -> List<Text> {
  db.memberships.all_with_key(it => it.move, @move_id()).keys()
}

pub fn Viewer.check_is_asking(self, db: State, person_id: Str) {
  if db.requests.get(person_id)?.owner != @move_id() {
    fail calls.not_found("That person is no longer asking to join.")
  }
}

pub fn Viewer.has_member(self, db: State, person_id: Str) -> Bool {
  db.memberships.get(person_id) == @move_id()
}

pub fn Viewer.check_is_member(self, db: State, person_id: Str) {
  if not @has_member(db, person_id) {
    fail calls.not_found("That person is no longer in your household.")
  }
}

// ## Boxes

pub fn Viewer.boxes(self, db: State) -> Map<Text, Box> {
  claim every id: Text { result.has(id) == (db.boxes.row(id)?.owner == @move_id()) }
  claim every id, box in result { db.saved_box(id) == box }

  @open_all(db.boxes.all_with_key(it => it.move, @move_id()).to_map())
}

pub fn Viewer.box_count(self, db: State) -> Int { db.boxes.count_by(it => it.move, @move_id()) }

// Another household's box gets the same answer as one that doesn't exist.
pub fn Viewer.box(self, db: State, id: Str) -> Box {
  claim succeeds == (db.boxes.row(id)?.owner == @move_id())
  claim if succeeds { db.saved_box(id) == result }

  if db.boxes.get(id) is some(stored) and stored.read(@reader) is some(box) { return box }
  fail calls.not_found("That box has been removed.")
}

pub fn Viewer.may_reopen(self, seal: Seal) -> Bool { @is_organizer() or seal.sealer_id == @id }

pub fn Viewer.box_to_reopen(self, db: State, id: Str) -> Box {
  box = @box(db, id)
  if box.seal is some(seal) and not @may_reopen(seal) {
    fail calls.forbidden("Only the organizer, or whoever sealed a box, can reopen it.")
  }

  box
}

// ## Things

pub fn Viewer.things_in(self, db: State, box_id: Str) -> Map<Text, Thing> {
  claim result.keys() == db.list_of(box_id)
  claim every id: Text { result.has(id) == (db.saved_thing(id)?.box_id == box_id) }
  claim every id, thing in result {
    db.saved_thing(id) is some(saved) and identical(saved, thing)
  }

  @open_all(db.things.all_with_key(it => it.box, box_id).to_map())
}

pub fn Viewer.spaces_used(self, db: State, box_id: Str) -> Int {
  claim result == db.spaces_in(box_id)

  contents = @things_in(db, box_id)
  proof state.contents_add_up(db, box_id, contents, thing => thing.size.spaces)
  contents.values().sum(thing => thing.size.spaces)
}

pub fn Viewer.thing_ids(self, db: State) -> List<Text> {
  db.things.all_with_key(it => it.move, @move_id()).keys()
}

pub fn Viewer.thing_count(self, db: State) -> Int { db.things.count_by(it => it.move, @move_id()) }

// Anyone in the household may read a thing, and put their own dates on it.
pub fn Viewer.thing(self, db: State, id: Str) -> Thing {
  if db.things.get(id) is some(stored) and stored.read(@reader) is some(thing) { return thing }
  fail calls.not_found("That thing has been removed.")
}

pub fn Viewer.may_move(self, thing: Thing) -> Bool { @is_organizer() or thing.needs.has(@id) }

// Removing a thing removes its dates, and renaming it puts them on something else. So even the
// organizer can do neither to a thing that has someone else's.
pub fn Viewer.is_alone_on(self, thing: Thing) -> Bool {
  thing.needs.all((person_id, _) => person_id == @id)
}

// Whoever may move a thing may resize it too. `verb` says which they're doing.
pub fn Viewer.thing_to_move(self, db: State, id: Str, verb: Str = "move") -> Thing {
  thing = @thing(db, id)
  if not @may_move(thing) {
    fail calls.forbidden("Only the organizer, or someone who needs it, can {verb} that.")
  }

  thing
}

// `deed` finishes the sentence "… so you can't …".
pub fn Viewer.unshared_thing(self, db: State, id: Str, deed: Str) -> Thing {
  thing = @thing(db, id)
  if not @is_alone_on(thing) {
    fail calls.forbidden("Someone else has dates on that, so you can't {deed}.")
  }

  thing
}
