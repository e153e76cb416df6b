// "Done with all of it", which ends a person's need for everything in a box today. Like the
// mutations in needs.stet, it changes only the sender's own dates.
import calls { CallError }
import time { Date }
import server/backend { Tx, User }
import ../share/checklist { Line }
import ./access { Viewer }
import ./sealing
import ./state { Need, State, Thing }

// `listed` is what the person was shown, in any order, with their own last day for each thing.
export mutation finish_box(user: User, edit db: State, edit tx: Tx, id: Text, listed: List<Line>) {
  viewer = access.viewer_for(db, user)
  today = viewer.move.today(tx.now)
  check_can_finish(db, viewer, id, listed, today) catch e {
    fail CallError { ..e, message: "Nothing was changed. {e.message}" }
  }

  rows = listed.map(line => (line.thing_id, finished_thing(db, viewer, line.thing_id, today)))
  for (thing_id, row) in rows { db.things.put(thing_id, viewer.own(row)) }
}

fn check_can_finish(db: State, viewer: Viewer, box_id: Str, listed: [Line], today: Date) {
  sealing.check_is_open(db, viewer, box_id, consequence: "everyone is already done with it")
  check_has_reviewed(db, viewer)
  things = viewer.things_in(db, box_id)
  for line in listed { check_line(line, things, viewer.id, today) }

  listed_ids = Set.of(listed.map(line => line.thing_id))
  for id, thing in things {
    if thing.needs.get(viewer.id) is some(need)
        and today < need.last_needed
        and not listed_ids.has(id) {
      fail list_changed(thing.name, "is missing from it")
    }
  }
}

// A later "Shift" would move today's date along with the rest.
fn check_has_reviewed(db: State, viewer: Viewer) {
  for id in viewer.thing_ids(db) {
    if viewer.thing(db, id).needs.get(viewer.id) is some(need)
        and need.moving_day != viewer.move.moving_day {
      fail calls.invalid(checklist.review_first)
    }
  }
}

fn check_line(line: Line, things: Map<Text, Thing>, user_id: Str, today: Date) {
  thing = things.get(line.thing_id) else fail list_changed(line.name, "is no longer in this box")
  if thing.name != line.name { fail list_changed(line.name, "has been renamed") }
  need = thing.needs.get(user_id) else fail list_changed(line.name, "no longer has your dates")
  if need.last_needed <= today { fail list_changed(line.name, "has reached its last day") }
  if need.last_needed != line.last_needed { fail list_changed(line.name, "has another last day") }
}

fn list_changed(name: Str, how: Str) -> CallError {
  calls.invalid("The list is out of date: “{name}” {how}.")
}

fn finished_thing(db: State, viewer: Viewer, id: Str, today: Date) -> Thing {
  thing = viewer.thing(db, id)
  need = thing.needs.get(viewer.id) else panic("a listed thing has the viewer's dates")
  thing.with_need(viewer.id, Need { ..need, last_needed: today })
}
