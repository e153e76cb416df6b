// A person's own dates for a thing. No mutation takes a person's id, so there's no way even to ask
// for someone else's to be changed.
import calls { Edit, Seen }
import time { Date }
import server/backend { User }
import server/private_rows { Private }
import ../share/days { days_between }
import ../share/plan { Dates, Title }
import ./access { Viewer }
import ./state { Box, Move, Need, State, Thing }

// People choose their dates by looking at moving day, so `seen_day` is the one that they were
// shown.
pub fn checked(move: Move, seen_day: Seen<Date>, dates: Dates) -> Need {
  moving_day = move.moving_day
  seen_day.check_unchanged(moving_day, message: "Moving day has just changed. Check your dates.")
  Dates { last_needed, first_wanted } = dates
  if last_needed > moving_day {
    fail calls.invalid("Everything is packed by moving day, so you can't need it until later.")
  }

  if first_wanted < moving_day {
    fail calls.invalid("Boxes are opened after the move, so you can't want it back before then.")
  }

  Need { last_needed, first_wanted, moving_day }
}

// The dates were chosen for the user's moving day as it is now, and lie on either side of it.
pub spec fn fit_move(db: State, user_id: Str, seen_day: Seen<Date>, dates: Dates) -> Bool {
  day = db.move_for(user_id)?.moving_day else return false
  seen_day.value == day and dates.last_needed <= day and day <= dates.first_wanted
}

pub spec fn are_saved(thing: Thing, user_id: Str, seen_day: Seen<Date>, dates: Dates) -> Bool {
  thing.needs.get(user_id) is some(need)
    and need.has_dates(dates)
    and need.moving_day == seen_day.value
}

// `name` is the one that the thing had when the person opened their form.
export mutation set(
  user: User,
  edit db: State,
  thing_id: Text,
  name: Seen<Title>,
  moving_day: Seen<Date>,
  change: Edit<Dates>,
) -> Dates {
  spec before = old db
  claim succeeds
    == (before.thing_for(user.id, thing_id) is some(was)
      and was.name == name.value
      and before.box_for(user.id, was.box_id) is some(its_box)
      and change.over(dates_in_form(was, its_box, user.id, moving_day.value)) returns sent
      and fit_move(before, user.id, moving_day, sent)
      and if its_box.seal is some(seal) { sent.last_needed <= seal.day })

  // It saves the dates that were sent, as the sender's, and nothing else.
  claim if succeeds {
    before.thing_for(user.id, thing_id) is some(was)
      and before.box_for(user.id, was.box_id) is some(its_box)
      and result == change.over(dates_in_form(was, its_box, user.id, moving_day.value))
      and db.thing_for(user.id, thing_id) is some(now)
      and are_saved(now, user.id, moving_day, result)
      and now.differs_only_in_dates_of(was, user.id)
      and db.differs_only_in_thing(before, thing_id)
  }

  // Nobody ends up needing something that they never saw.
  claim if succeeds { db.saved_thing(thing_id)?.name == name.value }

  viewer = access.viewer_for(db, user)
  thing = viewer.thing(db, thing_id)
  name.check_unchanged(
    thing.name,
    message: "That has been renamed “{thing.name}”. If you still need it, cancel and start again.",
  )
  box = viewer.box(db, thing.box_id)
  saved =
    thing.needs.get(viewer.id)?.dates() else Dates.to_start_from(moving_day.value, box.seal?.day)
  dates = change.over(saved)
  if box.seal is some(seal) and dates.last_needed > seal.day {
    fail calls.invalid("Box {box.number} was sealed before that day. Have it reopened first.")
  }

  need = checked(viewer.move, moving_day, dates)
  db.things.put(thing_id, viewer.own(thing.with_need(viewer.id, need)))
  dates
}

// What a form that's up to date began with.
spec fn dates_in_form(thing: Thing, box: Box, user_id: Str, moving_day: Date) -> Dates {
  thing.needs.get(user_id)?.dates() else Dates.to_start_from(moving_day, box.seal?.day)
}

export mutation clear(user: User, edit db: State, thing_id: Text) {
  spec before = old db
  claim succeeds
    == (before.thing_for(user.id, thing_id) is some(was)
      and any person_id, _ in was.needs { person_id != user.id })
  claim if succeeds {
    before.thing_for(user.id, thing_id) is some(was)
      and db.thing_for(user.id, thing_id) is some(now)
      and not now.needs.has(user.id)
      and now.differs_only_in_dates_of(was, user.id)
      and db.differs_only_in_thing(before, thing_id)
  }

  viewer = access.viewer_for(db, user)
  thing = viewer.thing(db, thing_id)
  var others = copy thing.needs
  _ = others.swap_remove(viewer.id)
  if others.size == 0 {
    fail calls.invalid("Yours are the only dates on it, so change them or remove it.")
  }

  db.things.put(thing_id, viewer.own(Thing { ..thing, needs: others }))
}

// A review is how someone checks their unchecked dates, once moving day has changed.
pub type Review = shift | keep

export mutation review(user: User, edit db: State, moving_day: Seen<Date>, choice: Review) {
  claim if (old db).has_boxes_for_things(user.id) {
    succeeds == ((old db).move_for(user.id)?.moving_day == moving_day.value)
  }

  // None of the household's things is missed.
  claim if succeeds {
    every id: Text {
      if (old db).thing_for(user.id, id) is not none {
        is_reviewed(old db, user.id, id, choice, db.saved_thing(id))
      }
    }
  }

  viewer = access.viewer_for(db, user)
  moving_day.check_unchanged(viewer.move.moving_day, message: "Moving day has just changed again.")
  rows = viewer.thing_ids(db).map(id => (Text(id), reviewed_thing(db, viewer, id, choice)))
  spec before = db
  for at, (id, row) in rows {
    invariant every done in rows[..at] {
      is_reviewed(before, viewer.id, done.0, choice, db.saved_thing(done.0))
    }

    invariant every key: Text {
      identical(db.things.row(key), before.things.row(key))
        or (db.things.row(key) is some(now) and before.is_redating(viewer.id, key, now))
    }

    db.things.put(id, row)
  }
}

fn reviewed_thing(db: State, viewer: Viewer, id: Str, choice: Review) -> Private<Thing> {
  proved require db.memberships.get(viewer.id) == viewer.move_id()
  proved require db.move_for(viewer.id) == viewer.move
  claim if db.thing_for(viewer.id, id) is some(was)
      and db.box_for(viewer.id, was.box_id) is not none {
    succeeds
  }

  claim if succeeds { db.is_redating(viewer.id, id, result) }
  claim if succeeds { is_reviewed(db, viewer.id, id, choice, state.inside(result)) }

  thing = viewer.thing(db, id)
  need = thing.needs.get(viewer.id) else return viewer.own(thing)
  moving_day = viewer.move.moving_day
  packed_by = viewer.box(db, thing.box_id).seal?.day else moving_day

  // These tell the proof that the claim gives `reviewed` the same arguments.
  prove db.saved_thing(id) is some(was) and identical(was.needs.get(viewer.id), some(need))
  prove identical(db.move_for(viewer.id)?.moving_day, some(moving_day))
  prove identical(db.saved_box(thing.box_id)?.seal?.day else moving_day, packed_by)
  changed = thing.with_need(viewer.id, reviewed(need, choice, moving_day, packed_by))
  prove identical(state.inside(viewer.own(changed)), changed)
  proof state.own_dates_redate(db, viewer.id, id, viewer.own(changed))
  viewer.own(changed)
}

// `now` has the user's dates as `reviewed` gives them, or still has none of theirs.
spec fn is_reviewed(db: State, user_id: Str, id: Str, choice: Review, now: Thing?) -> Bool {
  (some(was), some(thing), some(move)) =
    (db.saved_thing(id), now, db.move_for(user_id)) else return false
  need = was.needs.get(user_id) else return not thing.needs.has(user_id)
  packed_by = db.saved_box(was.box_id)?.seal?.day else move.moving_day
  thing.needs.get(user_id) == reviewed(need, choice, move.moving_day, packed_by)
}

// Each need knows the day that it was chosen for, so one that's up to date isn't shifted again.
fn reviewed(need: Need, choice: Review, moving_day: Date, packed_by: Date) -> Need {
  claim result.last_needed <= packed_by and result.moving_day == moving_day
  claim if need.moving_day == moving_day and need.last_needed <= packed_by { result == need }

  // Keeping changes only a date that's on the wrong side of moving day.
  claim if choice is :keep and min(need.last_needed, moving_day) <= packed_by {
    result.last_needed == min(need.last_needed, moving_day)
      and result.first_wanted == max(need.first_wanted, moving_day)
  }

  spec days_moved = days_between(need.moving_day, moving_day)
  claim if choice is :shift and need.last_needed.plus_days(days_moved) is some(day) {
    result.last_needed == min(day, packed_by)
  }

  claim if choice is :shift and need.first_wanted.plus_days(days_moved) is some(day) {
    result.first_wanted == day
  }

  shift = if choice is :shift { days_between(need.moving_day, moving_day) } else { 0 }

  // A date that would run off the end of the calendar stays where it is.
  last_needed = need.last_needed.plus_days(shift) else need.last_needed
  first_wanted = need.first_wanted.plus_days(shift) else need.first_wanted
  Need {
    last_needed: min(last_needed, min(packed_by, moving_day)),
    first_wanted: max(first_wanted, moving_day),
    moving_day,
  }
}

// A last day that has come makes its box wait just if "Shift" or "Keep" would put it after today.
pub proof fn boxes_wait_for_what_review_would_do(need: Need, moving_day: Date, today: Date) {
  require need.last_needed <= today
  claim need.shifts_past(moving_day, today)
    == (today < reviewed(need, :shift, moving_day, moving_day).last_needed)
  claim reviewed(need, :keep, moving_day, moving_day).last_needed <= today
}
