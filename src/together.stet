// "Move all", which transfers several things in one change. Its Undo is the same change, the other
// way. This file's name is part of the call's address.
import calls { CallError }
import time { Date }
import server/backend { Tx, User }
import ../share/days
import ../share/transfer { Transfer }
import ./access
import ./state { State, Thing }
import ./things
import ./transfer_checks { are_allowed, lists_each_once, spaces_arriving }

export mutation move_all(user: User, edit db: State, edit tx: Tx, asked: List<Transfer>) {
  spec before = old db
  spec day_now = before.move_for(user.id)?.today(old tx.now)
  claim succeeds == (day_now is some(today) and are_allowed(before, user.id, asked, today))

  // It moves every thing that was listed and no other, or else nothing.
  claim if succeeds { has_moved_just(before, db, user.id, asked) } else { identical(db, before) }

  // No box that takes a thing ends up overfull.
  claim if succeeds {
    every transfer in asked { db.has_space_for(transfer.box_id, 0) }
  }

  // No sealing day is put off by more than the person accepted, which for a suggestion is not at
  // all (rule 11). A box may still have to wait for unchecked dates.
  claim if succeeds {
    day_now is some(today) and every limit: Size {
      if every transfer in asked { transfer.max_delay <= limit } {
        transfer_checks.delays_no_box_more(before, db, today, limit)
      }
    }
  }

  viewer = access.viewer_for(db, user)
  today = viewer.move.today(tx.now)
  transfer_checks.check_all(db, viewer, asked, today) catch e {
    fail CallError { ..e, message: "Nothing was moved. {e.message}" }
  }

  for at, transfer in asked {
    invariant has_moved_just(before, db, user.id, asked[..at])
    invariant every box_id: Text {
      db.spaces_in(box_id)
        <= before.spaces_in(box_id) + spaces_arriving(before, asked[..at], box_id)
    }

    prove identical(db.things.row(transfer.thing_id), before.things.row(transfer.thing_id))
    thing = viewer.thing(db, transfer.thing_id)
    spec so_far = db
    things.put_in_box(edit db, viewer, transfer.thing_id, thing, transfer.box_id)
    proof has_moved_one_more(before, so_far, db, user.id, asked, at)
  }

  prove every limit: Size {
    if every transfer in asked { transfer.max_delay <= limit } {
      transfer_checks.delays_no_box_more(before, db, today, limit)
    }
  } by {
    only_the_targets_wait(before, db, user.id, asked, today, limit)
  }
}

spec fn has_moved_just(was: State, db: State, user_id: Str, moved: [Transfer]) -> Bool {
  has_moved_each = every transfer in moved {
    was.saved_thing(transfer.thing_id) is some(saved)
      and db.thing_for(user_id, transfer.thing_id) is some(now)
      and identical(now, Thing { ..saved, box_id: transfer.box_id })
  }

  has_left_the_rest = every id: Text {
    identical(db.things.row(id), was.things.row(id))
      or any transfer in moved { transfer.thing_id == id }
  }

  has_moved_each and has_left_the_rest and identical(db, State { ..was, things: db.things })
}

proof fn has_moved_one_more(
  was: State,
  so_far: State,
  db: State,
  user_id: Str,
  asked: [Transfer],
  at: Int,
) {
  require 0 <= at < asked.size and lists_each_once(asked)
  require has_moved_just(was, so_far, user_id, asked[..at])
  require db.differs_only_in_thing(so_far, asked[at].thing_id)
  require was.saved_thing(asked[at].thing_id) is some(saved)
    and db.thing_for(user_id, asked[at].thing_id) is some(now)
    and identical(now, Thing { ..saved, box_id: asked[at].box_id })
  claim has_moved_just(was, db, user_id, asked[..at + 1])

  prove every i in 0..at {
    identical(db.things.row(asked[i].thing_id), so_far.things.row(asked[i].thing_id))
  }
}

proof fn only_the_targets_wait(
  was: State,
  db: State,
  user_id: Str,
  asked: [Transfer],
  today: Date,
  limit: Size,
) {
  require has_moved_just(was, db, user_id, asked)
  require every transfer in asked {
    transfer.max_delay <= limit and transfer_checks.is_allowed(was, user_id, transfer, today)
  }

  claim transfer_checks.delays_no_box_more(was, db, today, limit)

  days.days_before_keeps_order(limit)
  prove every transfer in asked {
    was.saved_thing(transfer.thing_id) is some(thing)
      and transfer_checks.can_wait_for(was, transfer.box_id, thing, today, limit)
  } by {
    days.more_days_before_is_earlier(transfer.max_delay, limit)
  }
}
