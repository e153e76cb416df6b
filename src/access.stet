// Who may see and do what. Queries and mutations get their rows from these functions, and don't
// test the user themselves.
import calls
import server/backend { User }
import server/private_rows { Reader }
import ./state { Move, State }

// A member of a household. Only this module can make one, or use its reader, so an export can't
// skip the check or look into another household.
pub check Viewer { reader: Reader, pub readonly id: Text, pub readonly move: Move }

pub fn viewer_for(db: State, user: User) -> Viewer {
  claim if succeeds {
    result.id == user.id and db.memberships.get(user.id) == result.reader.owner
  }

  move_id = db.memberships.get(user.id)
    else fail calls.forbidden("You aren't part of a move.").with_code("no_move")
  reader = private_rows.read_as(move_id)
  stored = db.moves.get(move_id) else panic("a member's move exists")
  move = copy (stored.read(reader) else panic("a move owns its own row"))
  Viewer { reader, id: user.id, move }
}

// `deed` finishes the sentence "Only Ann can …".
pub fn organizer_for(db: State, user: User, deed: Str) -> Viewer {
  viewer = viewer_for(db, user)
  if not viewer.is_organizer() {
    fail calls.forbidden("Only {db.name_of(viewer.move.organizer_id)} can {deed}.")
  }

  viewer
}

pub fn Viewer.move_id(self) -> Str { @reader.owner }
pub fn Viewer.is_organizer(self) -> Bool { @move.organizer_id == @id }
