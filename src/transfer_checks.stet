// What's checked before a thing goes to another box, whether alone or with others. `things.move`
// and `together.move_all` then save it.
import calls { CallError }
import time { Date }
import ../share/days {
  days_before, days_to_come, first_wanted, last_needed, opening_day, sealing_day,
}
import ../share/transfer { Transfer }
import ./access { Viewer }
import ./fitting
import ./overview
import ./sealing
import ./state { State, Thing }

// Returns the thing as it's saved.
pub fn check_one(db: State, viewer: Viewer, transfer: Transfer, today: Date) -> Thing {
  proved require db.memberships.get(viewer.id) == viewer.move_id()
  proved require db.move_for(viewer.id) == viewer.move
  claim succeeds
    == (is_allowed(db, viewer.id, transfer, today)
      and db.has_space_for(transfer.box_id, spaces_brought(db, transfer.thing_id, transfer.box_id)))
  claim if succeeds {
    db.saved_thing(transfer.thing_id) is some(saved) and identical(saved, result)
  }

  Transfer { box_id, .. } = transfer
  thing = check_all_but_space(db, viewer, transfer, Target(db, viewer, box_id), today)
  fitting.check_fits(db, viewer, box_id, viewer.box(db, box_id), extra_spaces(thing, box_id))
  thing
}

// Each transfer is checked against the boxes as they stand before any of the things moves.
pub fn check_all(db: State, viewer: Viewer, asked: [Transfer], today: Date) {
  proved require db.memberships.get(viewer.id) == viewer.move_id()
  proved require db.move_for(viewer.id) == viewer.move
  claim succeeds == are_allowed(db, viewer.id, asked, today)

  check_lists_each_once(asked)
  for box_id in Set.of(asked.map(transfer => transfer.box_id)) {
    check_arrivals(db, viewer, asked, box_id, today)
  }
}

fn check_lists_each_once(asked: [Transfer]) {
  claim succeeds == lists_each_once(asked)

  var listed = Set<Text>()
  for at, transfer in asked {
    invariant lists_each_once(asked[..at])
    invariant every id: Text {
      listed.has(id) == any done in asked[..at] { done.thing_id == id }
    }

    if not listed.add(transfer.thing_id) { fail calls.invalid("A thing was listed twice.") }
  }
}

// Checks the transfers into one box. The space comes last, so that all that's lacking is counted.
fn check_arrivals(db: State, viewer: Viewer, asked: [Transfer], box_id: Str, today: Date) {
  proved require db.memberships.get(viewer.id) == viewer.move_id()
  proved require db.move_for(viewer.id) == viewer.move
  claim succeeds
    == (db.box_for(viewer.id, box_id) is not none
      and db.has_space_for(box_id, spaces_arriving(db, asked, box_id))
      and every transfer in asked {
        if transfer.box_id == box_id { is_allowed(db, viewer.id, transfer, today) }
      })

  target = Target(db, viewer, box_id)
  var extra = 0
  for at, transfer in asked {
    invariant extra == spaces_arriving(db, asked[..at], box_id)
    invariant every done in asked[..at] {
      if done.box_id == box_id { is_allowed(db, viewer.id, done, today) }
    }

    if transfer.box_id != box_id { continue }
    thing = viewer.thing(db, transfer.thing_id) catch _ {
      fail calls.not_found("One of the things has been removed.")
    }

    _ = check_all_but_space(db, viewer, transfer, target, today) catch e {
      fail CallError { ..e, message: "“{thing.name}” can't go. {e.message}" }
    }

    extra += extra_spaces(thing, box_id)
  }

  fitting.check_fits(db, viewer, box_id, viewer.box(db, box_id), extra)
}

pub spec fn are_allowed(db: State, user_id: Str, asked: [Transfer], today: Date) -> Bool {
  lists_each_once(asked) and every transfer in asked {
    is_allowed(db, user_id, transfer, today)
      and db.has_space_for(transfer.box_id, spaces_arriving(db, asked, transfer.box_id))
  }
}

pub spec fn lists_each_once(asked: [Transfer]) -> Bool {
  every i, transfer in asked {
    every j in 0..i { asked[j].thing_id != transfer.thing_id }
  }
}

// Nothing is taken off for what leaves the box, since each transfer has to fit by itself too.
pub spec fn spaces_arriving(db: State, asked: [Transfer], box_id: Str) -> Int {
  asked.sum(transfer => if transfer.box_id == box_id {
    spaces_brought(db, transfer.thing_id, box_id)
  } else {
    0
  })
}

// ## What's asked of each transfer

// A thing that's already in the box needs no more.
fn extra_spaces(thing: Thing, box_id: Str) -> Int {
  if thing.box_id == box_id { 0 } else { thing.size.spaces }
}

pub spec fn spaces_brought(db: State, thing_id: Str, box_id: Str) -> Int {
  thing = db.saved_thing(thing_id) else return 0
  state.spaces_for(thing.size) - thing.spaces_in(box_id)
}

// The box that a thing is going to. It has no days if it's empty.
data Target { number: Int, sealing_day: Date?, opening_day: Date? }

fn Target.new(db: State, viewer: Viewer, box_id: Str) -> Target {
  claim succeeds == (db.boxes.row(box_id)?.owner == viewer.move_id())
  claim if succeeds { result.has_days_of(db, box_id) }

  box = overview.shown_box(db, viewer, box_id, viewer.box(db, box_id))
  target = Target {
    number: box.number,
    sealing_day: sealing_day(box.things),
    opening_day: opening_day(box.things),
  }

  prove box.things.is_empty() == db.is_empty_box(box_id)
  prove every day: Date { target.agrees_on(db, box_id, day) } by {
    overview.days_are_those_of_saved_rows(db, box, day)
  }

  target
}

spec fn Target.has_days_of(self, db: State, box_id: Str) -> Bool {
  (@sealing_day is none) == db.is_empty_box(box_id)
    and (@opening_day is none) == db.is_empty_box(box_id)
    and every day: Date { @agrees_on(db, box_id, day) }
}

spec fn Target.agrees_on(self, db: State, box_id: Str, day: Date) -> Bool {
  db.is_needed_until(box_id, day) == (@sealing_day is some(last) and day <= last)
    and db.is_wanted_by(box_id, day) == (@opening_day is some(first) and first <= day)
}

// Returns the thing as it's saved.
fn check_all_but_space(
  db: State,
  viewer: Viewer,
  transfer: Transfer,
  target: Target,
  today: Date,
) -> Thing {
  proved require db.memberships.get(viewer.id) == viewer.move_id()
  proved require db.move_for(viewer.id) == viewer.move
  proved require target.has_days_of(db, transfer.box_id)
  claim succeeds == is_allowed(db, viewer.id, transfer, today)
  claim if succeeds {
    db.saved_thing(transfer.thing_id) is some(saved) and identical(saved, result)
  }

  thing = viewer.thing_to_move(db, transfer.thing_id)
  if thing.box_id != transfer.source_id {
    fail calls.invalid("Someone has just moved that to another box.")
  }

  sealing.check_is_open(db, viewer, thing.box_id)
  sealing.check_is_open(db, viewer, transfer.box_id)
  check_delay(db, viewer, transfer, thing, target, today)
  check_opening(db, viewer, transfer, thing, target, today)
  thing
}

pub spec fn is_allowed(db: State, user_id: Str, transfer: Transfer, today: Date) -> Bool {
  Transfer { thing_id, source_id, box_id, max_delay, max_sooner } = transfer
  db.saved_thing(thing_id) is some(saved)
    and may_go_between(db, user_id, thing_id, source_id, box_id)
    and can_wait_for(db, box_id, saved, today, max_delay)
    and can_open_for(db, box_id, saved, today, max_sooner)
}

// The user may move the thing, it's in the first box, and both boxes are open.
pub spec fn may_go_between(db: State, user_id: Str, id: Str, source_id: Str, box_id: Str) -> Bool {
  db.may_move_thing(user_id, id)
    and db.saved_thing(id)?.box_id == source_id
    and db.is_open_for(user_id, source_id)
    and db.is_open_for(user_id, box_id)
}

fn check_delay(
  db: State,
  viewer: Viewer,
  transfer: Transfer,
  thing: Thing,
  target: Target,
  today: Date,
) {
  proved require target.has_days_of(db, transfer.box_id)
  claim succeeds == can_wait_for(db, transfer.box_id, thing, today, transfer.max_delay)

  Transfer { thing_id, max_delay, .. } = transfer
  open_until = target.sealing_day else return
  last_day = last_needed(overview.shown_thing(db, viewer, thing_id, thing))
  proof days.days_to_come_are_within(open_until, last_day, today, max_delay)
  proof days.days_before_keeps_order(max_delay)
  prove any _, need in thing.needs { need.last_needed == last_day }
  if days_to_come(open_until, last_day, today) > max_delay {
    extent = if max_delay > 0 { " for longer" } else { "" }
    fail calls.invalid(
      "The plan has just changed, and that would now hold up box {target.number}{extent}."
    )
  }
}

pub spec fn can_wait_for(
  db: State,
  box_id: Str,
  thing: Thing,
  today: Date,
  max_delay: Size,
) -> Bool {
  db.is_empty_box(box_id) or every _, need in thing.needs {
    is_within_delay(db, box_id, need.last_needed, today, max_delay)
  }
}

// The box can't be sealed more than `max_delay` days before `day` anyway.
spec fn is_within_delay(db: State, box_id: Str, day: Date, today: Date, max_delay: Size) -> Bool {
  earliest = days_before(day, max_delay)
  earliest <= today or db.is_needed_until(box_id, earliest)
}

pub spec fn delays_no_box_more(was: State, db: State, today: Date, max_delay: Size) -> Bool {
  every box_id: Text {
    was.is_empty_box(box_id) or every day: Date {
      if db.is_needed_until(box_id, day) { is_within_delay(was, box_id, day, today, max_delay) }
    }
  }
}

pub proof fn only_the_target_waits(
  was: State,
  db: State,
  id: Str,
  thing: Thing,
  box_id: Str,
  today: Date,
  max_delay: Size,
) {
  require db.things.differs_only_at(was.things, id)
  require db.saved_thing(id) is some(now)
    and now.box_id == box_id
    and identical(now.needs, thing.needs)
  require can_wait_for(was, box_id, thing, today, max_delay)
  claim delays_no_box_more(was, db, today, max_delay)

  days.days_before_keeps_order(max_delay)
}

fn check_opening(
  db: State,
  viewer: Viewer,
  transfer: Transfer,
  thing: Thing,
  target: Target,
  today: Date,
) {
  proved require target.has_days_of(db, transfer.box_id)
  claim succeeds == can_open_for(db, transfer.box_id, thing, today, transfer.max_sooner)

  Transfer { thing_id, max_sooner, .. } = transfer
  opens_on = target.opening_day else return
  first_day = first_wanted(overview.shown_thing(db, viewer, thing_id, thing))
  proof days.days_to_come_are_within(first_day, opens_on, today, max_sooner)
  proof days.days_before_keeps_order(max_sooner)
  prove db.is_wanted_by(transfer.box_id, opens_on)
  prove any _, need in thing.needs { need.first_wanted == first_day }
  prove every _, need in thing.needs { first_day <= need.first_wanted }
  if days_to_come(first_day, opens_on, today) > max_sooner {
    fail calls.invalid(
      "The plan has just changed, and you'd now open box {target.number} sooner than you agreed to."
    )
  }
}

// The box is to be opened at most `max_sooner` days after each person wants the thing back anyway.
pub spec fn can_open_for(
  db: State,
  box_id: Str,
  thing: Thing,
  today: Date,
  max_sooner: Size,
) -> Bool {
  db.is_empty_box(box_id) or every _, need in thing.needs {
    any day: Date {
      db.is_wanted_by(box_id, day) and days_before(day, max_sooner) <= max(need.first_wanted, today)
    }
  }
}
