// Whether a change leaves a box with enough space.
import calls
import ../share/space { count_spaces }
import ./access { Viewer }
import ./state { Box, State }

// `box` is as it would be after the change, and its things would take `extra` more spaces.
pub fn check_fits(db: State, viewer: Viewer, box_id: Str, box: Box, extra: Int) {
  claim succeeds == box.can_hold(db.spaces_in(box_id) + extra)

  spaces = box.size.spaces else return
  lacking = viewer.spaces_used(db, box_id) + extra - spaces
  if lacking > 0 {
    fail calls.invalid("That would overfill box {box.number}, for lack of {count_spaces(lacking)}.")
  }
}
