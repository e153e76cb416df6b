// The one query that a household's screens are drawn from.
import time { Date }
import server/backend { Now, User }
import ../share/days { opening_day, sealing_day }
import ../share/plan { Box, BoxDetails, MoveDetails, Need, Person, Plan, Seal, Thing }
import ./access { Viewer }
import ./state { State }

export query current(user: User, db: State, now: Now) -> Plan {
  claim succeeds == db.memberships.has(user.id)
  claim if succeeds {
    db.move_for(user.id) is some(move)
      and result.move.moving_day == move.moving_day
      and result.today == move.today(now)
  }

  // It has each of the household's boxes once, and nobody else's.
  claim if succeeds {
    every id: Text {
      result.boxes.any(box => box.id == id) == (db.box_for(user.id, id) is not none)
    }
  }

  claim if succeeds {
    every i, box in result.boxes {
      every earlier in result.boxes[..i] { earlier.id != box.id }
    }
  }

  claim if succeeds {
    every box in result.boxes {
      db.saved_box(box.id) is some(saved)
        and box.number == saved.number
        and box.size == saved.size
        and box.seal?.day == saved.seal?.day
    }
  }

  claim if succeeds {
    every box in result.boxes { has_saved_things(db, box) }
  }

  // A seal is accepted for a box's list just as it's sent here.
  claim if succeeds {
    every box in result.boxes { box.things.map(thing => thing.id) == db.list_of(box.id) }
  }

  viewer = access.viewer_for(db, user)
  boxes = viewer.boxes(db).map((id, saved) => shown_box(db, viewer, id, saved))
  Plan {
    move_id: viewer.move_id(),
    move: viewer.move.details(),
    today: viewer.move.today(now),
    me: person(db, viewer, viewer.id),
    organizer: person(db, viewer, viewer.move.organizer_id),
    is_organizer: viewer.is_organizer(),
    people: viewer.member_ids(db).map(id => person(db, viewer, id)).sorted_by(it => it.name),
    boxes: boxes.sorted_by(box => box.number),
  }
}

pub fn person(db: State, viewer: Viewer, id: Str) -> Person {
  Person { id, name: db.name_of(id), has_left: not viewer.has_member(db, id) }
}

pub fn shown_box(db: State, viewer: Viewer, id: Str, saved: state.Box) -> Box {
  claim result.id == id and result.number == saved.number and result.seal?.day == saved.seal?.day
  claim result.size == saved.size
  claim result.seal?.sealer.id == saved.seal?.sealer_id
  claim result.seal?.is_unpacked == saved.seal?.is_unpacked
  claim has_saved_things(db, result)
  claim result.things.map(thing => thing.id) == db.list_of(id)

  Box {
    id,
    number: saved.number,
    details: BoxDetails { name: saved.name, room: saved.room },
    size: saved.size,
    things: viewer.things_in(db, id).map((key, thing) => shown_thing(db, viewer, key, thing)),
    seal: saved.seal.map(seal => Seal {
      sealer: person(db, viewer, seal.sealer_id),
      day: seal.day,
      is_unpacked: seal.is_unpacked,
      may_reopen: viewer.may_reopen(seal),
    }),
  }
}

pub fn shown_thing(db: State, viewer: Viewer, id: Str, saved: state.Thing) -> Thing {
  claim result.id == id and is_thing_as_saved(result, saved)

  needs = saved.needs.map((person_id, need) => Need {
    person: person(db, viewer, person_id),
    dates: need.dates(),
    old_moving_day: if need.moving_day == viewer.move.moving_day { none } else { need.moving_day },
    shifts_to: if viewer.has_member(db, person_id) {
      need.shifts_to(viewer.move.moving_day)
    } else {
      none
    },
  })

  Thing {
    id,
    name: saved.name,
    size: saved.size,
    needs: needs.sorted_by(need => need.person.name),
    may_move: viewer.may_move(saved),
    is_only_mine: viewer.is_alone_on(saved),
  }
}

// Rules 1 and 2: for a box that `current` sends, the page works out the days of the saved rows.
pub proof fn days_are_those_of_saved_rows(db: State, box: Box, day: Date) {
  require has_saved_things(db, box)
  claim db.is_needed_until(box.id, day) == (sealing_day(box.things) is some(last) and day <= last)
  claim db.is_wanted_by(box.id, day) == (opening_day(box.things) is some(first) and first <= day)
}

// It has every thing that's saved in it, and no other.
spec fn has_saved_things(db: State, box: Box) -> Bool {
  has_all = every id: Text {
    if db.saved_thing(id)?.box_id == box.id {
      any thing in box.things { thing.id == id }
    }
  }

  has_no_other = every thing in box.things {
    db.saved_thing(thing.id) is some(row) and row.box_id == box.id and is_thing_as_saved(thing, row)
  }

  has_all and has_no_other
}

// It has each person's saved dates, as that person's, and no others.
spec fn is_thing_as_saved(thing: Thing, saved: state.Thing) -> Bool {
  has_all = every person_id, need in saved.needs {
    any shown in thing.needs { shown.person.id == person_id and need.has_dates(shown.dates) }
  }

  has_no_other = every shown in thing.needs {
    saved.needs.get(shown.person.id) is some(need) and need.has_dates(shown.dates)
  }

  thing.name == saved.name and thing.size == saved.size and has_all and has_no_other
}
