// The things in the boxes. needs.stet has each person's dates for them.
import calls { Edit, Seen }
import time { Date }
import server/backend { Tx, User }
import ../share/days { last_needed }
import ../share/plan { Dates, Title }
import ../share/suggestions { delay }
import ./access { Viewer }
import ./needs
import ./overview
import ./sealing
import ./state { Need, State, Thing }

const max_things = 3_000

pub data NewThing { name: Title, dates: Dates }

export mutation add(
  user: User,
  edit db: State,
  edit tx: Tx,
  box_id: Text,
  moving_day: Seen<Date>,
  new_thing: NewThing,
) {
  spec before = old db
  claim succeeds
    == (before.is_open_for(user.id, box_id)
      and needs.fit_move(before, user.id, moving_day, new_thing.dates)
      and before.memberships.row(user.id) is some(move_id)
      and before.things.rows_with(it => it.move, move_id).size() < 3_000)

  // It adds one thing, whose only dates are those that were sent, as the sender's.
  claim if succeeds {
    any id: Text {
      db.thing_for(user.id, id) is some(added)
        and before.saved_thing(id) is none
        and db.differs_only_in_thing(before, id)
        and added.name == new_thing.name
        and added.box_id == box_id
        and added.needs.size == 1
        and needs.are_saved(added, user.id, moving_day, new_thing.dates)
    }
  }

  viewer = access.viewer_for(db, user)
  sealing.check_is_open(db, viewer, box_id)
  if viewer.thing_count(db) >= max_things {
    fail calls.invalid("A move can have up to {max_things.with_commas()} things.")
  }

  var first_needs = Map<Text, Need>()
  first_needs[viewer.id] = needs.checked(viewer.move, moving_day, new_thing.dates)
  thing = Thing { name: new_thing.name, box_id, needs: first_needs }
  db.things.insert(tx.new_id(), viewer.own(thing))
}

export mutation rename(user: User, edit db: State, id: Text, change: Edit<Title>) -> Title {
  spec before = old db
  claim succeeds
    == (before.saved_thing(id) is some(saved)
      and before.may_change_thing(user.id, id)
      and change.over(saved.name) returns _)
  claim if succeeds {
    before.saved_thing(id) is some(saved)
      and change.over(saved.name) == result
      and db.has_only_put_thing(before, user.id, id, Thing { ..saved, name: result })
  }

  viewer = access.viewer_for(db, user)
  thing = viewer.thing_to_change(db, id)
  name = change.over(thing.name)
  db.things.put(id, viewer.own(Thing { ..thing, name }))
  name
}

// `may_delay` says that the person was told that the other box would be sealed later. A suggestion
// promises that it won't, and that may have stopped being true since it was drawn.
export mutation move(
  user: User,
  edit db: State,
  edit tx: Tx,
  id: Text,
  box_id: Text,
  may_delay: Bool = false,
) {
  spec before = old db
  spec day_now = before.move_for(user.id)?.today(old tx.now)
  claim succeeds
    == (before.saved_thing(id) is some(saved)
      and before.may_change_thing(user.id, id)
      and before.is_open_for(user.id, saved.box_id)
      and before.is_open_for(user.id, box_id)
      and day_now is some(today)
      and (may_delay or stays_open_for(before, box_id, saved, today)))
  claim if succeeds {
    before.saved_thing(id) is some(saved)
      and db.has_only_put_thing(before, user.id, id, Thing { ..saved, box_id })
  }

  // Rule 11: no box that had a sealing day has to wait any longer to be sealed.
  claim if succeeds and not may_delay {
    day_now is some(today) and every other_id: Text {
      before.is_empty_box(other_id) or every day: Date {
        if today < day and db.is_needed_until(other_id, day) {
          before.is_needed_until(other_id, day)
        }
      }
    }
  }

  viewer = access.viewer_for(db, user)
  thing = viewer.thing_to_change(db, id)
  sealing.check_is_open(db, viewer, thing.box_id)
  sealing.check_is_open(db, viewer, box_id)
  if not may_delay {
    check_causes_no_delay(db, viewer, id, thing, box_id, viewer.move.today(tx.now))
  }

  db.things.put(id, viewer.own(Thing { ..thing, box_id }))
}

fn check_causes_no_delay(
  db: State,
  viewer: Viewer,
  id: Str,
  thing: Thing,
  box_id: Str,
  today: Date,
) {
  proved require db.boxes.row(box_id)?.owner == viewer.move_id()
  claim succeeds == stays_open_for(db, box_id, thing, today)

  target = overview.shown_box(db, viewer, box_id, viewer.box(db, box_id))
  moved = overview.shown_thing(db, viewer, id, thing)
  proof overview.days_are_those_of_saved_rows(db, target, last_needed(moved))
  prove target.things.is_empty() == db.is_empty_box(box_id)
  if delay(target, moved, today) > 0 {
    fail calls.invalid("The plan has just changed, and that would now hold up box {target.number}.")
  }
}

spec fn stays_open_for(db: State, box_id: Str, thing: Thing, today: Date) -> Bool {
  db.is_empty_box(box_id) or every _, need in thing.needs {
    need.last_needed <= today or db.is_needed_until(box_id, need.last_needed)
  }
}

export mutation remove(user: User, edit db: State, id: Text) {
  spec before = old db
  claim succeeds
    == (before.thing_for(user.id, id) is some(saved)
      and before.is_open_for(user.id, saved.box_id)
      and every person_id, _ in saved.needs { person_id == user.id })
  claim if succeeds {
    db.saved_thing(id) is none and db.differs_only_in_thing(before, id)
  }

  viewer = access.viewer_for(db, user)
  thing = viewer.thing_to_remove(db, id)
  sealing.check_is_open(db, viewer, thing.box_id)
  db.things.remove(id)
}
