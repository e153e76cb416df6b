// What moving a thing to another box is checked against.
import calls
import time { Date }
import ../share/days {
  days_before, days_to_come, first_wanted, last_needed, opening_day, sealing_day,
}
import ./access { Viewer }
import ./overview
import ./sealing
import ./state { State, Thing }

// The plan may have changed since the person chose. So `source_id` is the box that they saw the
// thing in. They accepted that the other box is sealed up to `max_delay` days later, which is 0 for
// a suggestion, and opened up to `max_sooner` days sooner.
pub data Transfer {
  thing_id: Text,
  source_id: Text,
  box_id: Text,
  max_delay: Size,
  max_sooner: Size,
}

// The box that a thing is going to. It has no days if it's empty.
pub data Target { number: Int, sealing_day: Date?, opening_day: Date? }

pub fn Target.new(db: State, viewer: Viewer, box_id: Str) -> Target {
  claim succeeds == (db.boxes.row(box_id)?.owner == viewer.move_id())
  claim if succeeds { result.has_days_of(db, box_id) }

  box = overview.shown_box(db, viewer, box_id, viewer.box(db, box_id))
  target = Target {
    number: box.number,
    sealing_day: sealing_day(box.things),
    opening_day: opening_day(box.things),
  }

  prove box.things.is_empty() == db.is_empty_box(box_id)
  prove every day: Date { target.agrees_on(db, box_id, day) } by {
    overview.days_are_those_of_saved_rows(db, box, day)
  }

  target
}

pub spec fn Target.has_days_of(self, db: State, box_id: Str) -> Bool {
  (@sealing_day is none) == db.is_empty_box(box_id)
    and (@opening_day is none) == db.is_empty_box(box_id)
    and every day: Date { @agrees_on(db, box_id, day) }
}

spec fn Target.agrees_on(self, db: State, box_id: Str, day: Date) -> Bool {
  db.is_needed_until(box_id, day) == (@sealing_day is some(last) and day <= last)
    and db.is_wanted_by(box_id, day) == (@opening_day is some(first) and first <= day)
}

// Checks all but the space, and returns the thing as it's saved.
pub fn check(db: State, viewer: Viewer, transfer: Transfer, target: Target, today: Date) -> Thing {
  proved require db.memberships.get(viewer.id) == viewer.move_id()
  proved require db.move_for(viewer.id) == viewer.move
  proved require target.has_days_of(db, transfer.box_id)
  claim succeeds == is_allowed(db, viewer.id, transfer, today)
  claim if succeeds {
    db.saved_thing(transfer.thing_id) is some(saved) and identical(saved, result)
  }

  thing = viewer.thing_to_move(db, transfer.thing_id)
  if thing.box_id != transfer.source_id {
    fail calls.invalid("Someone has just moved that to another box.")
  }

  sealing.check_is_open(db, viewer, thing.box_id)
  sealing.check_is_open(db, viewer, transfer.box_id)
  check_delay(db, viewer, transfer, thing, target, today)
  check_opening(db, viewer, transfer, thing, target, today)
  thing
}

pub spec fn is_allowed(db: State, user_id: Str, transfer: Transfer, today: Date) -> Bool {
  db.saved_thing(transfer.thing_id) is some(saved)
    and db.may_move_thing(user_id, transfer.thing_id)
    and saved.box_id == transfer.source_id
    and db.is_open_for(user_id, saved.box_id)
    and db.is_open_for(user_id, transfer.box_id)
    and can_wait_for(db, transfer.box_id, saved, today, transfer.max_delay)
    and can_open_for(db, transfer.box_id, saved, today, transfer.max_sooner)
}

fn check_delay(
  db: State,
  viewer: Viewer,
  transfer: Transfer,
  thing: Thing,
  target: Target,
  today: Date,
) {
  proved require target.has_days_of(db, transfer.box_id)
  claim succeeds == can_wait_for(db, transfer.box_id, thing, today, transfer.max_delay)

  Transfer { thing_id, max_delay, .. } = transfer
  open_until = target.sealing_day else return
  last_day = last_needed(overview.shown_thing(db, viewer, thing_id, thing))
  proof days.days_to_come_are_within(open_until, last_day, today, max_delay)
  proof days.days_before_keeps_order(max_delay)
  prove any _, need in thing.needs { need.last_needed == last_day }
  if days_to_come(open_until, last_day, today) > max_delay {
    extent = if max_delay > 0 { " for longer" } else { "" }
    fail calls.invalid(
      "The plan has just changed, and that would now hold up box {target.number}{extent}."
    )
  }
}

pub spec fn can_wait_for(
  db: State,
  box_id: Str,
  thing: Thing,
  today: Date,
  max_delay: Size,
) -> Bool {
  db.is_empty_box(box_id) or every _, need in thing.needs {
    is_within_delay(db, box_id, need.last_needed, today, max_delay)
  }
}

// The box can't be sealed more than `max_delay` days before `day` anyway.
spec fn is_within_delay(db: State, box_id: Str, day: Date, today: Date, max_delay: Size) -> Bool {
  earliest = days_before(day, max_delay)
  earliest <= today or db.is_needed_until(box_id, earliest)
}

pub spec fn delays_no_box_more(was: State, db: State, today: Date, max_delay: Size) -> Bool {
  every box_id: Text {
    was.is_empty_box(box_id) or every day: Date {
      if db.is_needed_until(box_id, day) { is_within_delay(was, box_id, day, today, max_delay) }
    }
  }
}

pub proof fn only_the_target_waits(
  was: State,
  db: State,
  id: Str,
  thing: Thing,
  box_id: Str,
  today: Date,
  max_delay: Size,
) {
  require db.things.differs_only_at(was.things, id)
  require db.saved_thing(id) is some(now)
    and now.box_id == box_id
    and identical(now.needs, thing.needs)
  require can_wait_for(was, box_id, thing, today, max_delay)
  claim delays_no_box_more(was, db, today, max_delay)

  days.days_before_keeps_order(max_delay)
}

fn check_opening(
  db: State,
  viewer: Viewer,
  transfer: Transfer,
  thing: Thing,
  target: Target,
  today: Date,
) {
  proved require target.has_days_of(db, transfer.box_id)
  claim succeeds == can_open_for(db, transfer.box_id, thing, today, transfer.max_sooner)

  Transfer { thing_id, max_sooner, .. } = transfer
  opens_on = target.opening_day else return
  first_day = first_wanted(overview.shown_thing(db, viewer, thing_id, thing))
  proof days.days_to_come_are_within(first_day, opens_on, today, max_sooner)
  proof days.days_before_keeps_order(max_sooner)
  prove db.is_wanted_by(transfer.box_id, opens_on)
  prove any _, need in thing.needs { need.first_wanted == first_day }
  prove every _, need in thing.needs { first_day <= need.first_wanted }
  if days_to_come(first_day, opens_on, today) > max_sooner {
    fail calls.invalid(
      "The plan has just changed, and you'd now open box {target.number} sooner than you agreed to."
    )
  }
}

// The box is to be opened at most `max_sooner` days after each person wants the thing back anyway.
spec fn can_open_for(db: State, box_id: Str, thing: Thing, today: Date, max_sooner: Size) -> Bool {
  db.is_empty_box(box_id) or every _, need in thing.needs {
    any day: Date {
      db.is_wanted_by(box_id, day) and days_before(day, max_sooner) <= max(need.first_wanted, today)
    }
  }
}

// Saves a move that has been checked.
pub fn carry_out(edit db: State, viewer: Viewer, id: Str, thing: Thing, box_id: Str) {
  proved require db.saved_thing(id) is some(saved) and identical(saved, thing)
  spec moved = Thing { ..thing, box_id }
  claim identical(db.things.row(id), some(viewer.own(moved)))
    and db.differs_only_in_thing(old db, id)
  claim db.saved_thing(id) is some(now) and identical(now, moved)
  claim every any_id: Text {
    db.spaces_in(any_id)
      == (old db).spaces_in(any_id) - thing.spaces_in(any_id) + moved.spaces_in(any_id)
  }

  db.things.put(id, viewer.own(Thing { ..thing, box_id }))
}
