// The one query that a household's screens are drawn from.
import server/backend { Now, User }
import ../share/plan { Box, BoxDetails, MoveDetails, Need, Person, Plan, Seal, Thing }
import ./access { Viewer }
import ./state { State }

export query current(user: User, db: State, now: Now) -> Plan {
  viewer = access.viewer_for(db, user)
  boxes = viewer.boxes(db).map((id, saved) => shown_box(db, viewer, id, saved))
  Plan {
    move_id: viewer.move_id(),
    move: viewer.move.details(),
    today: viewer.move.today(now),
    me: person(db, viewer.id),
    organizer: person(db, viewer.move.organizer_id),
    is_organizer: viewer.is_organizer(),
    people: viewer.member_ids(db).map(id => person(db, id)).sorted_by(it => it.name),
    boxes: boxes.sorted_by(box => box.number),
  }
}

fn person(db: State, id: Str) -> Person { Person { id, name: db.name_of(id) } }

pub fn shown_box(db: State, viewer: Viewer, id: Str, saved: state.Box) -> Box {
  Box {
    id,
    number: saved.number,
    details: BoxDetails { name: saved.name, room: saved.room },
    things: viewer.things_in(db, id).map((key, thing) => shown_thing(db, viewer, key, thing)),
    seal: saved.seal.map(seal => Seal {
      sealer: person(db, seal.sealer_id),
      day: seal.day,
      is_unpacked: seal.is_unpacked,
      may_reopen: viewer.may_reopen(seal),
    }),
  }
}

pub fn shown_thing(db: State, viewer: Viewer, id: Str, saved: state.Thing) -> Thing {
  needs = saved.needs.map((person_id, need) => Need {
    person: person(db, person_id),
    dates: need.dates(),
    old_moving_day: if need.moving_day == viewer.move.moving_day { none } else { need.moving_day },
  })

  Thing {
    id,
    name: saved.name,
    needs: needs.sorted_by(need => need.person.name),
    may_change: viewer.may_change(saved),
    may_remove: viewer.may_remove(saved),
  }
}
