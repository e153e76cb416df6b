// The things in the boxes. needs.stet has each person's dates for them.
import calls { Edit, Seen }
import time { Date }
import server/backend { Tx, User }
import ../share/plan { Dates, Title }
import ../share/space { ThingSize }
import ../share/transfer { Transfer }
import ./access { Viewer }
import ./fitting
import ./needs
import ./sealing
import ./state { Need, State, Thing }
import ./transfer_checks { can_open_for, can_wait_for, may_go_between, spaces_brought }

const max_things = 3_000

pub data NewThing { name: Title, dates: Dates, size: ThingSize = :small }

export mutation add(
  user: User,
  edit db: State,
  edit tx: Tx,
  box_id: Text,
  moving_day: Seen<Date>,
  new_thing: NewThing,
) {
  spec before = old db
  claim succeeds
    == (before.is_open_for(user.id, box_id)
      and needs.fit_move(before, user.id, moving_day, new_thing.dates)
      and before.has_space_for(box_id, state.spaces_for(new_thing.size))
      and before.memberships.row(user.id) is some(move_id)
      and before.things.rows_with(it => it.move, move_id).size() < 3_000)

  // It adds one thing, whose only dates are those that were sent, as the sender's.
  claim if succeeds {
    any id: Text {
      db.thing_for(user.id, id) is some(added)
        and before.saved_thing(id) is none
        and db.differs_only_in_thing(before, id)
        and added.name == new_thing.name
        and added.size == new_thing.size
        and added.box_id == box_id
        and added.needs.size == 1
        and needs.are_saved(added, user.id, moving_day, new_thing.dates)
    }
  }

  viewer = access.viewer_for(db, user)
  sealing.check_is_open(db, viewer, box_id)
  if viewer.thing_count(db) >= max_things {
    fail calls.invalid("A move can have up to {max_things.with_commas()} things.")
  }

  var first_needs = Map<Text, Need>()
  first_needs[viewer.id] = needs.checked(viewer.move, moving_day, new_thing.dates)
  fitting.check_fits(db, viewer, box_id, viewer.box(db, box_id), new_thing.size.spaces)
  thing = Thing { name: new_thing.name, box_id, needs: first_needs, size: new_thing.size }
  db.things.insert(tx.new_id(), viewer.own(thing))
}

export mutation rename(user: User, edit db: State, id: Text, change: Edit<Title>) -> Title {
  spec before = old db
  claim succeeds
    == (before.saved_thing(id) is some(saved)
      and before.has_only_dates_of(user.id, id)
      and before.is_open_for(user.id, saved.box_id)
      and change.over(saved.name) returns _)
  claim if succeeds {
    before.saved_thing(id) is some(saved)
      and change.over(saved.name) == result
      and db.has_only_put_thing(before, user.id, id, Thing { ..saved, name: result })
  }

  viewer = access.viewer_for(db, user)
  thing = viewer.unshared_thing(db, id, "rename it")
  sealing.check_is_open(db, viewer, thing.box_id, consequence: "nothing in it can be renamed")
  name = change.over(thing.name)
  db.things.put(id, viewer.own(Thing { ..thing, name }))
  name
}

export mutation resize(user: User, edit db: State, id: Text, change: Edit<ThingSize>) -> ThingSize {
  spec before = old db
  claim succeeds
    == (before.saved_thing(id) is some(saved)
      and before.may_move_thing(user.id, id)
      and before.is_open_for(user.id, saved.box_id)
      and change.over(saved.size) returns sent
      and before.has_space_for(saved.box_id, state.spaces_for(sent) - state.spaces_for(saved.size)))
  claim if succeeds {
    before.saved_thing(id) is some(saved)
      and change.over(saved.size) == result
      and db.has_only_put_thing(before, user.id, id, Thing { ..saved, size: result })
  }

  viewer = access.viewer_for(db, user)
  thing = viewer.thing_to_move(db, id, verb: "resize")
  sealing.check_is_open(db, viewer, thing.box_id, consequence: "nothing in it can be resized")
  size = change.over(thing.size)
  extra = Int(size.spaces) - thing.size.spaces
  fitting.check_fits(db, viewer, thing.box_id, viewer.box(db, thing.box_id), extra)
  db.things.put(id, viewer.own(Thing { ..thing, size }))
  size
}

// `Transfer` says what the parameters mean.
export mutation move(
  user: User,
  edit db: State,
  edit tx: Tx,
  id: Text,
  source_id: Text,
  box_id: Text,
  max_delay: Size = 0,
  max_sooner: Size = 0,
) {
  spec before = old db
  spec day_now = before.move_for(user.id)?.today(old tx.now)
  claim succeeds
    == (before.saved_thing(id) is some(saved)
      and day_now is some(today)
      and may_go_between(before, user.id, id, source_id, box_id)
      and can_wait_for(before, box_id, saved, today, max_delay)
      and can_open_for(before, box_id, saved, today, max_sooner)
      and before.has_space_for(box_id, spaces_brought(before, id, box_id)))
  claim if succeeds {
    before.saved_thing(id) is some(saved)
      and db.has_only_put_thing(before, user.id, id, Thing { ..saved, box_id })
  }

  // No sealing day is put off by more than the person accepted, which for a suggestion is not at
  // all (rule 11). A box may still have to wait for unchecked dates.
  claim if succeeds {
    day_now is some(today) and transfer_checks.delays_no_box_more(before, db, today, max_delay)
  }

  viewer = access.viewer_for(db, user)
  today = viewer.move.today(tx.now)
  transfer = Transfer { thing_id: id, source_id, box_id, max_delay, max_sooner }
  thing = transfer_checks.check_one(db, viewer, transfer, today)
  put_in_box(edit db, viewer, id, thing, box_id)
  prove db.spaces_in(box_id) == before.spaces_in(box_id) + spaces_brought(before, id, box_id)
  proof transfer_checks.only_the_target_waits(before, db, id, thing, box_id, today, max_delay)
}

// Saves a transfer that has been checked.
pub fn put_in_box(edit db: State, viewer: Viewer, id: Str, thing: Thing, box_id: Str) {
  proved require db.saved_thing(id) is some(saved) and identical(saved, thing)
  spec moved = Thing { ..thing, box_id }
  claim identical(db.things.row(id), some(viewer.own(moved)))
    and db.differs_only_in_thing(old db, id)
  claim db.saved_thing(id) is some(now) and identical(now, moved)
  claim every any_id: Text {
    db.spaces_in(any_id)
      == (old db).spaces_in(any_id) - thing.spaces_in(any_id) + moved.spaces_in(any_id)
  }

  db.things.put(id, viewer.own(Thing { ..thing, box_id }))
}

export mutation remove(user: User, edit db: State, id: Text, name: Seen<Title>) {
  spec before = old db
  claim succeeds
    == (before.thing_for(user.id, id) is some(saved)
      and saved.name == name.value
      and before.is_open_for(user.id, saved.box_id)
      and before.has_only_dates_of(user.id, id))
  claim if succeeds {
    db.saved_thing(id) is none and db.differs_only_in_thing(before, id)
  }

  viewer = access.viewer_for(db, user)
  thing = viewer.unshared_thing(db, id, "remove it")
  name.check_unchanged(thing.name, message: "Someone has just renamed that. Check it again.")
  sealing.check_is_open(db, viewer, thing.box_id)
  db.things.remove(id)
}
