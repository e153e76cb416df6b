// The organizer's list of boxes.
import calls { Edit }
import server/backend { Tx, User }
import ../share/plan { BoxDetails }
import ../share/space { BoxSize }
import ./access
import ./fitting
import ./sealing
import ./state { Box, Move, State }

const max_boxes = 300

// Returns the box's number.
export mutation add(
  user: User,
  edit db: State,
  edit tx: Tx,
  details: BoxDetails,
  size: BoxSize = :medium,
) -> Int {
  spec before = old db
  claim succeeds
    == (before.organizes(user.id)
      and before.memberships.row(user.id) is some(move_id)
      and before.boxes.rows_with(it => it.move, move_id).size() < 300)
  claim if succeeds {
    any id: Text {
      db.box_for(user.id, id)
          == Box { number: result, name: details.name, room: details.room, size }
        and before.saved_box(id) is none
        and db.boxes.differs_only_at(before.boxes, id)
    }
  }

  claim if succeeds {
    before.move_for(user.id) is some(was)
      and result == was.last_box_number + 1
      and db.move_for(user.id) == Move { ..was, last_box_number: result }
      and identical(db, State { ..before, moves: db.moves, boxes: db.boxes })
  }

  viewer = access.organizer_for(db, user, "add boxes")
  if viewer.box_count(db) >= max_boxes {
    fail calls.invalid("A move can have up to {max_boxes} boxes.")
  }

  number = viewer.move.last_box_number + 1
  db.moves.put(viewer.move_id(), viewer.own(Move { ..viewer.move, last_box_number: number }))
  db.boxes.insert(
    tx.new_id(),
    viewer.own(Box { number, name: details.name, room: details.room, size }),
  )
  number
}

export mutation rename(
  user: User,
  edit db: State,
  id: Text,
  change: Edit<BoxDetails>,
) -> BoxDetails {
  spec before = old db
  claim succeeds
    == (before.organizes(user.id)
      and before.box_for(user.id, id) is some(saved)
      and change.over(BoxDetails { name: saved.name, room: saved.room }) returns _)
  claim if succeeds {
    before.saved_box(id) is some(saved)
      and result == change.over(BoxDetails { name: saved.name, room: saved.room })
      and db.has_only_put_box(before, user.id, id, Box {
        ..saved,
        name: result.name,
        room: result.room,
      })
  }

  viewer = access.organizer_for(db, user, "rename boxes")
  box = viewer.box(db, id)
  details = change.over(BoxDetails { name: box.name, room: box.room })
  db.boxes.put(id, viewer.own(Box { ..box, name: details.name, room: details.room }))
  details
}

export mutation resize(user: User, edit db: State, id: Text, change: Edit<BoxSize>) -> BoxSize {
  spec before = old db
  claim succeeds
    == (before.organizes(user.id)
      and before.box_for(user.id, id) is some(saved)
      and saved.seal is none
      and change.over(saved.size) returns sent
      and Box { ..saved, size: sent }.can_hold(before.spaces_in(id)))
  claim if succeeds {
    before.saved_box(id) is some(saved)
      and result == change.over(saved.size)
      and db.has_only_put_box(before, user.id, id, Box { ..saved, size: result })
  }

  viewer = access.organizer_for(db, user, "change a box's size")
  sealing.check_is_open(db, viewer, id, consequence: "its size can't change")
  box = viewer.box(db, id)
  resized = Box { ..box, size: change.over(box.size) }
  fitting.check_fits(db, viewer, id, resized, 0)
  db.boxes.put(id, viewer.own(resized))
  resized.size
}

export mutation remove(user: User, edit db: State, id: Text) {
  spec before = old db
  claim succeeds
    == (before.organizes(user.id)
      and before.box_for(user.id, id) is not none
      and before.is_empty_box(id))
  claim if succeeds {
    db.saved_box(id) is none and db.differs_only_in_box(before, id)
  }

  viewer = access.organizer_for(db, user, "remove boxes")
  box = viewer.box(db, id)
  if has_things(db, id) {
    fail calls.invalid("Box {box.number} has things in it. Move them to another box first.")
  }

  db.boxes.remove(id)
}

fn has_things(db: State, box_id: Str) -> Bool {
  claim result == not db.is_empty_box(box_id)

  spec ids = db.things.rows_with(it => it.box, box_id).keys()
  prove if ids.size > 0 { db.saved_thing(ids[0])?.box_id == box_id }
  db.things.count_by(it => it.box, box_id) > 0
}
