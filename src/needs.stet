// A person's own dates for a thing. No mutation takes a person's id, so there's no way even to ask
// for someone else's to be changed.
import calls { Edit, Seen }
import time { Date }
import server/backend { User }
import ../share/plan { Dates }
import ./access
import ./state { Move, Need, State, Thing }

// People choose their dates by looking at moving day, so `seen_day` is the one that they were
// shown.
pub fn checked(move: Move, seen_day: Seen<Date>, dates: Dates) -> Need {
  moving_day = move.moving_day
  seen_day.check_unchanged(moving_day, message: "Moving day has just changed. Check your dates.")
  Dates { last_needed, first_wanted } = dates
  if last_needed > moving_day {
    fail calls.invalid("Everything is packed by moving day, so you can't need it until later.")
  }

  if first_wanted < moving_day {
    fail calls.invalid("Boxes are opened after the move, so you can't want it back before then.")
  }

  Need { last_needed, first_wanted, moving_day }
}

export mutation set(
  user: User,
  edit db: State,
  thing_id: Text,
  moving_day: Seen<Date>,
  change: Edit<Dates>,
) -> Dates {
  viewer = access.viewer_for(db, user)
  var thing = viewer.thing(db, thing_id)
  saved = thing.needs.get(viewer.id)?.dates() else Dates.without_a_break(moving_day.value)
  dates = change.over(saved)
  box = viewer.box(db, thing.box_id)
  if box.seal is some(seal) and dates.last_needed > seal.day {
    fail calls.invalid("Box {box.number} was sealed before that day. Have it reopened first.")
  }

  thing.needs[viewer.id] = checked(viewer.move, moving_day, dates)
  db.things.put(thing_id, viewer.own(thing))
  dates
}

export mutation clear(user: User, edit db: State, thing_id: Text) {
  viewer = access.viewer_for(db, user)
  thing = viewer.thing(db, thing_id)
  var others = copy thing.needs
  _ = others.swap_remove(viewer.id)
  if others.size == 0 {
    fail calls.invalid("Yours are the only dates on it, so change them or remove it.")
  }

  db.things.put(thing_id, viewer.own(Thing { ..thing, needs: others }))
}
