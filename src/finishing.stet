// "Done with all of it", which ends a person's need for everything in a box today. Like the
// mutations in needs.stet, it changes only the sender's own dates.
import calls { CallError }
import time { Date }
import server/backend { Tx, User }
import server/private_rows { Private }
import ../share/checklist { Line }
import ../share/unchecked_dates { check_dates_first }
import ./access { Viewer }
import ./sealing
import ./state { Need, State, Thing }

// `listed` is what the person was shown, in any order, with their own last day for each thing.
export mutation finish_box(user: User, edit db: State, edit tx: Tx, id: Text, listed: List<Line>) {
  spec before = old db
  spec day_now = before.move_for(user.id)?.today(old tx.now)
  claim succeeds == (day_now is some(today) and can_finish(before, user.id, id, listed, today))

  // Rule 17: it changes everything that was listed and nothing else, or else nothing.
  claim if succeeds {
    day_now is some(today) and has_finished_just(before, db, user.id, listed, today)
  } else {
    identical(db, before)
  }

  // The rest of rule 17, for everyone's dates on every thing.
  claim every key: Text { only_ends_needs_sooner(before, db, key) }

  // Nothing of the sender's still holds the box open.
  claim if succeeds {
    day_now is some(today) and every key: Text { not is_still_needed(db, user.id, id, key, today) }
  }

  viewer = access.viewer_for(db, user)
  today = viewer.move.today(tx.now)
  check_can_finish(db, viewer, id, listed, today) catch e {
    fail CallError { ..e, message: "Nothing was changed. {e.message}" }
  }

  rows = listed.map(line => finished_thing(db, viewer, id, line, today))
  for at, line in listed {
    invariant has_finished_just(before, db, user.id, listed[..at], today)
    invariant every key: Text {
      identical(db.things.row(key), before.things.row(key))
        or (db.things.row(key) is some(now) and before.is_redating(viewer.id, key, now))
    }

    db.things.put(line.thing_id, rows[at])
  }

  prove every key: Text { only_ends_needs_sooner(before, db, key) } by {
    finishing_only_ends_needs(before, db, user.id, id, listed, today, key)
  }
}

fn check_can_finish(db: State, viewer: Viewer, box_id: Str, listed: [Line], today: Date) {
  proved require db.memberships.get(viewer.id) == viewer.move_id()
  proved require db.move_for(viewer.id) == viewer.move
  claim succeeds == can_finish(db, viewer.id, box_id, listed, today)

  sealing.check_is_open(db, viewer, box_id, consequence: "everyone is already done with it")
  check_has_no_unchecked_dates(db, viewer)
  for line in listed { check_line(db, viewer, box_id, line, today) }
  check_lists_all(db, viewer, box_id, listed, today)
}

// A later "Shift" would move today's date along with the rest.
fn check_has_no_unchecked_dates(db: State, viewer: Viewer) {
  proved require db.memberships.get(viewer.id) == viewer.move_id()
  proved require db.move_for(viewer.id) == viewer.move
  claim succeeds == has_no_unchecked_dates(db, viewer.id)

  for id in viewer.thing_ids(db) {
    if viewer.thing(db, id).needs.get(viewer.id) is some(need)
        and need.moving_day != viewer.move.moving_day {
      fail calls.invalid(check_dates_first)
    }
  }
}

fn check_line(db: State, viewer: Viewer, box_id: Str, line: Line, today: Date) {
  proved require db.memberships.get(viewer.id) == viewer.move_id()
  claim succeeds == belongs_on_list(db, viewer.id, box_id, line, today)

  thing = viewer.thing(db, line.thing_id) catch _ {
    fail list_changed(line.name, "has been removed")
  }

  if thing.box_id != box_id { fail list_changed(line.name, "is no longer in this box") }
  if thing.name != line.name { fail list_changed(line.name, "has been renamed") }
  need = thing.needs.get(viewer.id) else fail list_changed(line.name, "no longer has your dates")
  if need.last_needed <= today { fail list_changed(line.name, "has reached its last day") }
  if need.last_needed != line.last_needed { fail list_changed(line.name, "has another last day") }
}

fn check_lists_all(db: State, viewer: Viewer, box_id: Str, listed: [Line], today: Date) {
  claim succeeds == lists_all(db, viewer.id, box_id, listed, today)

  listed_ids = Set.of(listed.map(line => line.thing_id))
  things = viewer.things_in(db, box_id)
  for id, thing in things {
    invariant every key: Text {
      if is_still_needed(db, viewer.id, box_id, key, today) {
        _rest.has(key) or listed_ids.has(key)
      }
    }

    need = thing.needs.get(viewer.id) else continue
    if today < need.last_needed and not listed_ids.has(id) {
      fail list_changed(thing.name, "is missing from it")
    }
  }
}

fn list_changed(name: Str, how: Str) -> CallError {
  calls.invalid("The list is out of date: “{name}” {how}.")
}

fn finished_thing(
  db: State,
  viewer: Viewer,
  box_id: Str,
  line: Line,
  today: Date,
) -> Private<Thing> {
  proved require db.memberships.get(viewer.id) == viewer.move_id()
  proved require db.is_open_for(viewer.id, box_id)
  proved require belongs_on_list(db, viewer.id, box_id, line, today)
  claim succeeds and db.is_redating(viewer.id, line.thing_id, result)
  claim succeeds and is_finished(db, viewer.id, line.thing_id, today, result)

  thing = viewer.thing(db, line.thing_id)
  need = thing.needs.get(viewer.id) else panic("a listed thing has the viewer's dates")
  changed = thing.with_need(viewer.id, Need { ..need, last_needed: today })

  // These keep the search short.
  prove db.saved_thing(line.thing_id) is some(was) and identical(was, thing)
  prove identical(state.inside(viewer.own(changed)), changed)
  proof state.own_dates_redate(db, viewer.id, line.thing_id, viewer.own(changed))
  viewer.own(changed)
}

spec fn can_finish(db: State, user_id: Str, box_id: Str, listed: [Line], today: Date) -> Bool {
  db.is_open_for(user_id, box_id)
    and has_no_unchecked_dates(db, user_id)
    and lists_all(db, user_id, box_id, listed, today)
    and every line in listed { belongs_on_list(db, user_id, box_id, line, today) }
}

spec fn lists_all(db: State, user_id: Str, box_id: Str, listed: [Line], today: Date) -> Bool {
  every id: Text {
    if is_still_needed(db, user_id, box_id, id, today) {
      any line in listed { line.thing_id == id }
    }
  }
}

spec fn belongs_on_list(db: State, user_id: Str, box_id: Str, line: Line, today: Date) -> Bool {
  is_still_needed(db, user_id, box_id, line.thing_id, today)
    and db.thing_for(user_id, line.thing_id) is some(thing)
    and thing.name == line.name
    and thing.needs.get(user_id)?.last_needed == line.last_needed
}

spec fn is_still_needed(db: State, user_id: Str, box_id: Str, id: Str, today: Date) -> Bool {
  db.saved_thing(id) is some(thing)
    and thing.box_id == box_id
    and thing.needs.get(user_id) is some(need)
    and today < need.last_needed
}

// All of the user's dates were chosen for moving day as it is now.
spec fn has_no_unchecked_dates(db: State, user_id: Str) -> Bool {
  every id: Text {
    if db.thing_for(user_id, id)?.needs.get(user_id) is some(need) {
      db.move_for(user_id)?.moving_day == need.moving_day
    }
  }
}

spec fn has_finished_just(was: State, db: State, user_id: Str, done: [Line], today: Date) -> Bool {
  has_finished_each = every line in done {
    db.things.row(line.thing_id) is some(row)
      and is_finished(was, user_id, line.thing_id, today, row)
  }

  has_left_the_rest = every id: Text {
    identical(db.things.row(id), was.things.row(id)) or any line in done { line.thing_id == id }
  }

  has_finished_each and has_left_the_rest and identical(db, State { ..was, things: db.things })
}

// `row` is the saved thing, but for the user's last day, which is today.
spec fn is_finished(db: State, user_id: Str, id: Str, today: Date, row: Private<Thing>) -> Bool {
  (some(was), now) = (db.saved_thing(id), state.inside(row)) else return false
  (some(need), some(left)) = (was.needs.get(user_id), now.needs.get(user_id)) else return false
  db.things.row(id)?.owner == row.owner
    and now.differs_only_in_dates_of(was, user_id)
    and left.last_needed == today
    and left.first_wanted == need.first_wanted
    and left.moving_day == need.moving_day
}

// Nobody's last day for the thing is any later, and everyone wants it back on the same day.
spec fn only_ends_needs_sooner(was: State, db: State, id: Str) -> Bool {
  every person_id: Text {
    match (was.saved_thing(id)?.needs.get(person_id), db.saved_thing(id)?.needs.get(person_id)) {
      (some(need), some(left)) =>
        left.last_needed <= need.last_needed and left.first_wanted == need.first_wanted
      (none, none) => true
      else => false
    }
  }
}

proof fn finishing_only_ends_needs(
  was: State,
  db: State,
  user_id: Str,
  box_id: Str,
  listed: [Line],
  today: Date,
  id: Str,
) {
  require has_finished_just(was, db, user_id, listed, today)
  require every line in listed { belongs_on_list(was, user_id, box_id, line, today) }
  claim only_ends_needs_sooner(was, db, id)
}
