// The things in the boxes. needs.stet has each person's dates for them.
import calls { Edit, Seen }
import time { Date }
import server/backend { Tx, User }
import ../share/days { days_before, first_wanted, last_needed, opening_day, sealing_day }
import ../share/plan { Dates, Title }
import ../share/space { ThingSize }
import ../share/suggestions { days_sooner, delay }
import ./access { Viewer }
import ./fitting
import ./needs
import ./overview
import ./sealing
import ./state { Need, State, Thing }

const max_things = 3_000

pub data NewThing { name: Title, dates: Dates, size: ThingSize = :small }

export mutation add(
  user: User,
  edit db: State,
  edit tx: Tx,
  box_id: Text,
  moving_day: Seen<Date>,
  new_thing: NewThing,
) {
  spec before = old db
  claim succeeds
    == (before.is_open_for(user.id, box_id)
      and needs.fit_move(before, user.id, moving_day, new_thing.dates)
      and before.has_space_for(box_id, state.spaces_for(new_thing.size))
      and before.memberships.row(user.id) is some(move_id)
      and before.things.rows_with(it => it.move, move_id).size() < 3_000)

  // It adds one thing, whose only dates are those that were sent, as the sender's.
  claim if succeeds {
    any id: Text {
      db.thing_for(user.id, id) is some(added)
        and before.saved_thing(id) is none
        and db.differs_only_in_thing(before, id)
        and added.name == new_thing.name
        and added.size == new_thing.size
        and added.box_id == box_id
        and added.needs.size == 1
        and needs.are_saved(added, user.id, moving_day, new_thing.dates)
    }
  }

  viewer = access.viewer_for(db, user)
  sealing.check_is_open(db, viewer, box_id)
  if viewer.thing_count(db) >= max_things {
    fail calls.invalid("A move can have up to {max_things.with_commas()} things.")
  }

  var first_needs = Map<Text, Need>()
  first_needs[viewer.id] = needs.checked(viewer.move, moving_day, new_thing.dates)
  fitting.check_fits(db, viewer, box_id, viewer.box(db, box_id), new_thing.size.spaces)
  thing = Thing { name: new_thing.name, box_id, needs: first_needs, size: new_thing.size }
  db.things.insert(tx.new_id(), viewer.own(thing))
}

export mutation rename(user: User, edit db: State, id: Text, change: Edit<Title>) -> Title {
  spec before = old db
  claim succeeds
    == (before.saved_thing(id) is some(saved)
      and before.has_only_dates_of(user.id, id)
      and before.is_open_for(user.id, saved.box_id)
      and change.over(saved.name) returns _)
  claim if succeeds {
    before.saved_thing(id) is some(saved)
      and change.over(saved.name) == result
      and db.has_only_put_thing(before, user.id, id, Thing { ..saved, name: result })
  }

  viewer = access.viewer_for(db, user)
  thing = viewer.unshared_thing(db, id, "rename it")
  sealing.check_is_open(db, viewer, thing.box_id, consequence: "nothing in it can be renamed")
  name = change.over(thing.name)
  db.things.put(id, viewer.own(Thing { ..thing, name }))
  name
}

export mutation resize(user: User, edit db: State, id: Text, change: Edit<ThingSize>) -> ThingSize {
  spec before = old db
  claim succeeds
    == (before.saved_thing(id) is some(saved)
      and before.may_move_thing(user.id, id)
      and before.is_open_for(user.id, saved.box_id)
      and change.over(saved.size) returns sent
      and before.has_space_for(saved.box_id, state.spaces_for(sent) - state.spaces_for(saved.size)))
  claim if succeeds {
    before.saved_thing(id) is some(saved)
      and change.over(saved.size) == result
      and db.has_only_put_thing(before, user.id, id, Thing { ..saved, size: result })
  }

  viewer = access.viewer_for(db, user)
  thing = viewer.thing_to_move(db, id, verb: "resize")
  sealing.check_is_open(db, viewer, thing.box_id, consequence: "nothing in it can be resized")
  size = change.over(thing.size)
  extra = Int(size.spaces) - thing.size.spaces
  fitting.check_fits(db, viewer, thing.box_id, viewer.box(db, thing.box_id), extra)
  db.things.put(id, viewer.own(Thing { ..thing, size }))
  size
}

// The plan may have changed since the person chose. So `source_id` is the box that they saw the
// thing in. They accepted that the other box is sealed up to `max_delay` days later, which is 0 for
// a suggestion, and opened up to `max_sooner` days sooner.
export mutation move(
  user: User,
  edit db: State,
  edit tx: Tx,
  id: Text,
  source_id: Text,
  box_id: Text,
  max_delay: Size = 0,
  max_sooner: Size = 0,
) {
  spec before = old db
  spec day_now = before.move_for(user.id)?.today(old tx.now)
  claim succeeds
    == (before.saved_thing(id) is some(saved)
      and before.may_move_thing(user.id, id)
      and saved.box_id == source_id
      and before.is_open_for(user.id, saved.box_id)
      and before.is_open_for(user.id, box_id)
      and before.has_space_for(box_id, state.spaces_for(saved.size) - saved.spaces_in(box_id))
      and day_now is some(today)
      and can_wait_for(before, box_id, saved, today, max_delay)
      and can_open_for(before, box_id, saved, today, max_sooner))
  claim if succeeds {
    before.saved_thing(id) is some(saved)
      and db.has_only_put_thing(before, user.id, id, Thing { ..saved, box_id })
  }

  // No box has to wait longer to be sealed than the person accepted. That includes rule 11.
  claim if succeeds {
    day_now is some(today) and delays_no_box_more(before, db, today, max_delay)
  }

  viewer = access.viewer_for(db, user)
  thing = viewer.thing_to_move(db, id)
  if thing.box_id != source_id {
    fail calls.invalid("Someone has just moved that to another box.")
  }

  sealing.check_is_open(db, viewer, thing.box_id)
  sealing.check_is_open(db, viewer, box_id)
  check_delay(db, viewer, id, thing, box_id, viewer.move.today(tx.now), max_delay)
  check_opening(db, viewer, id, thing, box_id, viewer.move.today(tx.now), max_sooner)
  extra = if box_id == source_id { 0 } else { thing.size.spaces }
  fitting.check_fits(db, viewer, box_id, viewer.box(db, box_id), extra)
  spec moved = thing
  db.things.put(id, viewer.own(Thing { ..thing, box_id }))
  proof only_the_target_waits(before, db, id, moved, box_id, viewer.move.today(tx.now), max_delay)
}

fn check_delay(
  db: State,
  viewer: Viewer,
  id: Str,
  thing: Thing,
  box_id: Str,
  today: Date,
  max_delay: Size,
) {
  proved require db.boxes.row(box_id)?.owner == viewer.move_id()
  claim succeeds == can_wait_for(db, box_id, thing, today, max_delay)

  target = overview.shown_box(db, viewer, box_id, viewer.box(db, box_id))
  moved = overview.shown_thing(db, viewer, id, thing)
  spec earliest = days_before(last_needed(moved), max_delay)
  proof overview.days_are_those_of_saved_rows(db, target, earliest)
  proof days.days_to_come_are_within(
    sealing_day(target.things) else today,
    last_needed(moved),
    today,
    max_delay,
  )
  proof days.days_before_keeps_order(max_delay)
  prove target.things.is_empty() == db.is_empty_box(box_id)
  prove target.things.is_empty()
    or (delay(target, moved, today) <= max_delay)
      == is_within_delay(db, box_id, last_needed(moved), today, max_delay)
  prove any _, need in thing.needs { need.last_needed == last_needed(moved) }
  if delay(target, moved, today) > max_delay {
    extent = if max_delay > 0 { " for longer" } else { "" }
    fail calls.invalid(
      "The plan has just changed, and that would now hold up box {target.number}{extent}."
    )
  }
}

spec fn can_wait_for(db: State, box_id: Str, thing: Thing, today: Date, max_delay: Size) -> Bool {
  db.is_empty_box(box_id) or every _, need in thing.needs {
    is_within_delay(db, box_id, need.last_needed, today, max_delay)
  }
}

// The box can't be sealed more than `max_delay` days before `day` anyway.
spec fn is_within_delay(db: State, box_id: Str, day: Date, today: Date, max_delay: Size) -> Bool {
  earliest = days_before(day, max_delay)
  earliest <= today or db.is_needed_until(box_id, earliest)
}

spec fn delays_no_box_more(was: State, db: State, today: Date, max_delay: Size) -> Bool {
  every box_id: Text {
    was.is_empty_box(box_id) or every day: Date {
      if db.is_needed_until(box_id, day) { is_within_delay(was, box_id, day, today, max_delay) }
    }
  }
}

proof fn only_the_target_waits(
  was: State,
  db: State,
  id: Str,
  thing: Thing,
  box_id: Str,
  today: Date,
  max_delay: Size,
) {
  require db.things.differs_only_at(was.things, id)
  require db.saved_thing(id) is some(now)
    and now.box_id == box_id
    and identical(now.needs, thing.needs)
  require can_wait_for(was, box_id, thing, today, max_delay)
  claim delays_no_box_more(was, db, today, max_delay)

  days.days_before_keeps_order(max_delay)
}

fn check_opening(
  db: State,
  viewer: Viewer,
  id: Str,
  thing: Thing,
  box_id: Str,
  today: Date,
  max_sooner: Size,
) {
  proved require db.boxes.row(box_id)?.owner == viewer.move_id()
  claim succeeds == can_open_for(db, box_id, thing, today, max_sooner)

  target = overview.shown_box(db, viewer, box_id, viewer.box(db, box_id))
  moved = overview.shown_thing(db, viewer, id, thing)
  prove every day: Date {
    db.is_wanted_by(box_id, day) == (opening_day(target.things) is some(first) and first <= day)
  } by {
    overview.days_are_those_of_saved_rows(db, target, day)
  }

  proof days.days_to_come_are_within(
    first_wanted(moved),
    opening_day(target.things) else today,
    today,
    max_sooner,
  )
  proof days.days_before_keeps_order(max_sooner)
  prove target.things.is_empty() == db.is_empty_box(box_id)
  prove if opening_day(target.things) is some(first) { db.is_wanted_by(box_id, first) }
  prove any _, need in thing.needs { need.first_wanted == first_wanted(moved) }
  prove every _, need in thing.needs { first_wanted(moved) <= need.first_wanted }
  if days_sooner(target, moved, today) > max_sooner {
    fail calls.invalid(
      "The plan has just changed, and you'd now open box {target.number} sooner than you agreed to."
    )
  }
}

// The box is to be opened at most `max_sooner` days after each person wants the thing back anyway.
spec fn can_open_for(db: State, box_id: Str, thing: Thing, today: Date, max_sooner: Size) -> Bool {
  db.is_empty_box(box_id) or every _, need in thing.needs {
    any day: Date {
      db.is_wanted_by(box_id, day) and days_before(day, max_sooner) <= max(need.first_wanted, today)
    }
  }
}

export mutation remove(user: User, edit db: State, id: Text, name: Seen<Title>) {
  spec before = old db
  claim succeeds
    == (before.thing_for(user.id, id) is some(saved)
      and saved.name == name.value
      and before.is_open_for(user.id, saved.box_id)
      and before.has_only_dates_of(user.id, id))
  claim if succeeds {
    db.saved_thing(id) is none and db.differs_only_in_thing(before, id)
  }

  viewer = access.viewer_for(db, user)
  thing = viewer.unshared_thing(db, id, "remove it")
  name.check_unchanged(thing.name, message: "Someone has just renamed that. Check it again.")
  sealing.check_is_open(db, viewer, thing.box_id)
  db.things.remove(id)
}
