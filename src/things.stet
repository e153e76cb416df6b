// The things in the boxes. needs.stet has each person's dates for them.
import calls { Edit, Seen }
import time { Date }
import server/backend { Tx, User }
import ../share/plan { Dates, Title }
import ../share/suggestions { takes_without_delay }
import ./access
import ./needs
import ./overview
import ./sealing
import ./state { Need, State, Thing }

const max_things = 3_000

pub data NewThing { name: Title, dates: Dates }

export mutation add(
  user: User,
  edit db: State,
  edit tx: Tx,
  box_id: Text,
  moving_day: Seen<Date>,
  new_thing: NewThing,
) {
  viewer = access.viewer_for(db, user)
  sealing.check_is_open(db, viewer, box_id)
  if viewer.thing_count(db) >= max_things {
    fail calls.invalid("A move can have up to {max_things.with_commas()} things.")
  }

  var first_needs = Map<Text, Need>()
  first_needs[viewer.id] = needs.checked(viewer.move, moving_day, new_thing.dates)
  thing = Thing { name: new_thing.name, box_id, needs: first_needs }
  db.things.insert(tx.new_id(), viewer.own(thing))
}

export mutation rename(user: User, edit db: State, id: Text, change: Edit<Title>) -> Title {
  viewer = access.viewer_for(db, user)
  thing = viewer.thing_to_change(db, id)
  name = change.over(thing.name)
  db.things.put(id, viewer.own(Thing { ..thing, name }))
  name
}

// `may_delay` says that the person was told that the other box would be sealed later. A suggestion
// promises that it won't, and that may have stopped being true since it was drawn.
export mutation move(user: User, edit db: State, id: Text, box_id: Text, may_delay: Bool = false) {
  viewer = access.viewer_for(db, user)
  thing = viewer.thing_to_change(db, id)
  sealing.check_is_open(db, viewer, thing.box_id)
  sealing.check_is_open(db, viewer, box_id)
  target = overview.shown_box(db, viewer, box_id, viewer.box(db, box_id))
  if not may_delay
      and not takes_without_delay(target, overview.shown_thing(db, viewer, id, thing)) {
    fail calls.invalid("The plan has just changed, and that would now hold up box {target.number}.")
  }

  db.things.put(id, viewer.own(Thing { ..thing, box_id }))
}

export mutation remove(user: User, edit db: State, id: Text) {
  viewer = access.viewer_for(db, user)
  thing = viewer.thing_to_remove(db, id)
  sealing.check_is_open(db, viewer, thing.box_id)
  db.things.remove(id)
}
