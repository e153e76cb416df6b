// A box goes from open to sealed to unpacked, and each step can be taken back.
import calls { Seen }
import time { Date }
import server/backend { Tx, User }
import ../share/checklist { Checklist, Line }
import ../share/sealed_box { SealedBox }
import ./access { Viewer }
import ./overview
import ./state { Box, Seal, State, Thing }

// Whoever tapes a box up is saying that everything on its list is inside. So `seen` is the
// list that they saw.
export mutation seal(user: User, edit db: State, edit tx: Tx, id: Text, seen: Seen<Checklist>) {
  spec before = old db
  spec day_now = before.move_for(user.id)?.today(old tx.now)
  claim if succeeds {
    day_now is some(day)
      and is_ready(before, user.id, id, day)
      and before.saved_box(id) is some(saved)
      and db.has_only_put_box(before, user.id, id, Box {
        ..saved,
        seal: Seal { sealer_id: user.id, day },
      })
  }

  // Nothing is taped in that the person didn't see on the list, just as it's saved.
  claim if succeeds {
    is_up_to_date(before, user.id, id, seen.value) and every key: Text {
      seen.value.lines.map(line => line.thing_id).has(key)
        == (before.saved_thing(key)?.box_id == id)
    }
  }

  claim if day_now is some(day)
      and is_ready(before, user.id, id, day)
      and is_up_to_date(before, user.id, id, seen.value) {
    succeeds
  }

  // This is what the proof of the stored rule needs.
  claim if succeeds {
    tx.now == old tx.now and day_now is some(day) and db.is_done_with(id, day)
  }

  viewer = access.viewer_for(db, user)
  box = viewer.box(db, id)
  if box.seal is some(earlier) {
    fail calls.invalid("{db.name_of(earlier.sealer_id)} has already sealed box {box.number}.")
  }

  today = viewer.move.today(tx.now)
  check_is_not_waiting(db, viewer, id, box, today)
  check_is_up_to_date(db, viewer, id, box, seen)
  things = viewer.things_in(db, id)
  if things.size == 0 { fail calls.invalid("Box {box.number} is empty.") }
  prove db.saved_thing(things.keys()[0])?.box_id == id

  for _, thing in things {
    invariant every key, done in things {
      _rest.has(key) or every _, need in done.needs { need.last_needed <= today }
    }

    check_is_done_with(db, viewer, thing, today)
  }

  // The loop saw the same things that the rule looks at.
  prove db.is_done_with(id, today)
  prove day_now == today and is_ready(db, user.id, id, today)
  db.boxes.put(id, viewer.own(Box { ..box, seal: Seal { sealer_id: viewer.id, day: today } }))
}

fn check_is_not_waiting(db: State, viewer: Viewer, id: Str, box: Box, today: Date) {
  proved require db.memberships.get(viewer.id) == viewer.move_id()
  proved require db.move_for(viewer.id) == viewer.move
  claim succeeds == not is_waiting(db, viewer.id, id, today)
  claim if succeeds {
    db.awaits_nobody(id, viewer.move_id(), viewer.move.moving_day, today)
  }

  things = viewer.things_in(db, id)
  var waited_for = List<Text>()
  for _, thing in things {
    invariant waited_for.is_empty() == every key, done in things {
      _rest.has(key) or who_could_shift(db, viewer, done, today).is_empty()
    }

    waited_for.append(who_could_shift(db, viewer, thing, today))
  }

  if waited_for.is_empty() { return }
  names = Set.of(waited_for).map(person_id => db.name_of(person_id)).sorted().join(" and ")
  fail calls.invalid("Box {box.number} is waiting for {names} to check their dates.")
}

// The ids of those in the household who could still shift their last day for it past today. The
// page finds the same people in the plan that it's sent, with `unchecked_dates.waiting_for`.
fn who_could_shift(db: State, viewer: Viewer, thing: Thing, today: Date) -> List<Text> {
  could_shift = thing.needs.filter((person_id, need) => {
    viewer.has_member(db, person_id) and need.shifts_past(viewer.move.moving_day, today)
  })

  could_shift.keys()
}

fn check_is_up_to_date(db: State, viewer: Viewer, id: Str, box: Box, seen: Seen<Checklist>) {
  proved require db.move_for(viewer.id) == viewer.move
  claim succeeds == is_up_to_date(db, viewer.id, id, seen.value)

  current = Checklist(overview.shown_box(db, viewer, id, box), viewer.move.moving_day)
  prove is_up_to_date(db, viewer.id, id, current)
  seen.check_unchanged(current, message: "The box's list has just changed. Check it again.")
}

spec fn is_up_to_date(db: State, user_id: Str, box_id: Str, list: Checklist) -> Bool {
  db.move_for(user_id)?.moving_day == list.moving_day
    and list.lines.map(line => line.thing_id) == db.list_of(box_id)
    and every line in list.lines { is_as_saved(db, line) }
}

spec fn is_as_saved(db: State, line: Line) -> Bool {
  thing = db.saved_thing(line.thing_id) else return false
  is_needed_then = any _, need in thing.needs { need.last_needed == line.last_needed }
  thing.name == line.name
    and is_needed_then
    and every _, need in thing.needs { need.last_needed <= line.last_needed }
}

spec fn is_ready(db: State, user_id: Str, box_id: Str, today: Date) -> Bool {
  is_done_with = every id: Text {
    if db.saved_thing(id) is some(thing) and thing.box_id == box_id {
      every _, need in thing.needs { need.last_needed <= today }
    }
  }

  db.is_open_for(user_id, box_id)
    and not db.is_empty_box(box_id)
    and is_done_with
    and not is_waiting(db, user_id, box_id, today)
}

// Someone in the user's household could still shift a last day in the box past today.
spec fn is_waiting(db: State, user_id: Str, box_id: Str, today: Date) -> Bool {
  move = db.move_for(user_id) else return false
  any id: Text {
    db.saved_thing(id) is some(thing)
      and thing.box_id == box_id
      and any person_id, need in thing.needs {
        db.memberships.row(person_id) == db.memberships.row(user_id)
          and need.shifts_past(move.moving_day, today)
      }
  }
}

fn check_is_done_with(db: State, viewer: Viewer, thing: Thing, today: Date) {
  claim succeeds == (every _, need in thing.needs { need.last_needed <= today })

  for person_id, need in thing.needs {
    if need.last_needed > today {
      person = overview.person(db, viewer, person_id)
      fail calls.invalid("Not yet! {person.label()} still needs “{thing.name}”.")
    }
  }
}

// `seen` is the box as it was when the person was asked, so that a late answer can't cut a newer
// seal.
export mutation reopen(user: User, edit db: State, id: Text, seen: Seen<SealedBox>) {
  spec before = old db
  claim succeeds
    == (before.box_for(user.id, id) is some(saved)
      and if saved.seal is some(was) {
        is_sealed_as(before, id, seen.value)
          and (was.sealer_id == user.id or before.organizes(user.id))
      })

  claim if succeeds {
    before.saved_box(id) is some(saved)
      and db.has_only_put_box(before, user.id, id, Box { ..saved, seal: none })
  }

  viewer = access.viewer_for(db, user)

  // This comes first, so that someone whose seal has been replaced is told what happened.
  check_is_sealed_as(db, viewer, id, seen)
  box = viewer.box_to_reopen(db, id)
  db.boxes.put(id, viewer.own(Box { ..box, seal: none }))
}

// An open box passes, since reopening leaves it as it is.
fn check_is_sealed_as(db: State, viewer: Viewer, id: Str, seen: Seen<SealedBox>) {
  claim succeeds
    == (db.boxes.row(id)?.owner == viewer.move_id()
      and (db.saved_box(id)?.seal is none or is_sealed_as(db, id, seen.value)))

  box = viewer.box(db, id)
  current = as_sealed(db, viewer, id, box) else return
  seen.check_unchanged(current, message: has_changed(box))
}

// The box as a page that's up to date would send it. This is none if it's open.
fn as_sealed(db: State, viewer: Viewer, id: Str, box: Box) -> SealedBox? {
  proved require db.saved_box(id) == box
  claim if result is some(current) { is_sealed_as(db, id, current) } else { box.seal is none }

  shown = overview.shown_box(db, viewer, id, box)
  SealedBox(shown, try shown.seal)
}

fn has_changed(box: Box) -> Text {
  "Box {box.number} has changed since you saw it. Check it again."
}

spec fn is_sealed_as(db: State, box_id: Str, seen: SealedBox) -> Bool {
  is_packed_as(db, box_id, seen) and db.saved_box(box_id)?.seal?.is_unpacked == seen.is_unpacked
}

// It was sealed by that person on that day, with just those things under those names.
spec fn is_packed_as(db: State, box_id: Str, seen: SealedBox) -> Bool {
  db.saved_box(box_id)?.seal is some(seal)
    and seal.sealer_id == seen.sealer_id
    and seal.day == seen.day
    and seen.contents.map(packed => packed.thing_id) == db.list_of(box_id)
    and every packed in seen.contents { db.saved_thing(packed.thing_id)?.name == packed.name }
}

// `seen` is the box that the person saw, though someone may since have marked it just as they do.
export mutation set_unpacked(
  user: User,
  edit db: State,
  edit tx: Tx,
  id: Text,
  seen: Seen<SealedBox>,
  is_unpacked: Bool,
) {
  spec before = old db
  claim succeeds
    == (before.box_for(user.id, id) is not none
      and is_packed_as(before, id, seen.value)
      and before.move_for(user.id) is some(move)
      and (not is_unpacked or move.moving_day <= move.today(old tx.now)))
  claim if succeeds {
    before.saved_box(id) is some(saved)
      and saved.seal is some(was)
      and db.has_only_put_box(before, user.id, id, Box {
        ..saved,
        seal: Seal { ..was, is_unpacked },
      })
  }

  viewer = access.viewer_for(db, user)
  box = viewer.box(db, id)
  sealed = box.seal else fail calls.invalid("Box {box.number} isn't sealed.")
  check_is_packed_as(db, viewer, id, box, seen)
  if is_unpacked and viewer.move.today(tx.now) < viewer.move.moving_day {
    fail calls.invalid("Unpacking starts on moving day.")
  }

  db.boxes.put(id, viewer.own(Box { ..box, seal: Seal { ..sealed, is_unpacked } }))
}

fn check_is_packed_as(db: State, viewer: Viewer, id: Str, box: Box, seen: Seen<SealedBox>) {
  proved require db.saved_box(id) == box and box.seal is not none
  claim succeeds == is_packed_as(db, id, seen.value)

  current = as_sealed(db, viewer, id, box) else never
  Seen.of(seen.value.packing()).check_unchanged(current.packing(), message: has_changed(box))
}

// Call this before a thing goes into a box, comes out of it or is renamed, and before either is
// resized.
pub fn check_is_open(
  db: State,
  viewer: Viewer,
  box_id: Str,
  consequence: Str = "nothing can go in or come out",
) {
  box = viewer.box(db, box_id)
  if box.seal is not none {
    fail calls.invalid("Box {box.number} has been sealed, so {consequence}.")
  }
}
