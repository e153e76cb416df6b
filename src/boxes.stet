// The organizer's list of boxes.
import calls { Edit }
import server/backend { Tx, User }
import ../share/plan { BoxDetails }
import ./access
import ./state { Box, Move, State }

const max_boxes = 300

// Returns the box's number.
export mutation add(user: User, edit db: State, edit tx: Tx, details: BoxDetails) -> Int {
  viewer = access.organizer_for(db, user, "add boxes")
  if viewer.box_count(db) >= max_boxes {
    fail calls.invalid("A move can have up to {max_boxes} boxes.")
  }

  number = viewer.move.last_box_number + 1
  db.moves.put(viewer.move_id(), viewer.own(Move { ..viewer.move, last_box_number: number }))
  db.boxes.insert(tx.new_id(), viewer.own(Box { number, name: details.name, room: details.room }))
  number
}

export mutation rename(
  user: User,
  edit db: State,
  id: Text,
  change: Edit<BoxDetails>,
) -> BoxDetails {
  viewer = access.organizer_for(db, user, "rename boxes")
  box = viewer.box(db, id)
  details = change.over(BoxDetails { name: box.name, room: box.room })
  db.boxes.put(id, viewer.own(Box { ..box, name: details.name, room: details.room }))
  details
}

export mutation remove(user: User, edit db: State, id: Text) {
  viewer = access.organizer_for(db, user, "remove boxes")
  box = viewer.box(db, id)
  if db.things.count_by(it => it.box, id) > 0 {
    fail calls.invalid("Box {box.number} has things in it. Move them to another box first.")
  }

  db.boxes.remove(id)
}
