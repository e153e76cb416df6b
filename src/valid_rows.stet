// What the rules are for. Each rule judges only the rows that a change touches, so this says what
// has to be true of all of them, after any number of changes.
part of state

pub proof fn new_server_is_valid() {
  claim State {}.is_valid() and State {}.overfills_no_box()

  unfold State {}.overfills_no_box()
}

spec fn State.is_valid(self) -> Bool {
  @has_organizers_at_home()
    and @has_distinct_numbers()
    and @has_everything_boxed()
    and @seals_nothing_needed()
}

spec fn State.has_organizers_at_home(self) -> Bool {
  every id: Text {
    if @saved_move(id) is some(move) { @memberships.row(move.organizer_id) == id }
  }
}

// No two boxes of a move have one number, and the next box won't get one of theirs.
spec fn State.has_distinct_numbers(self) -> Bool {
  every id: Text {
    if @boxes.row(id) is some(box) {
      @saved_move(box.owner) is some(move)
        and opened(box).number <= move.last_box_number
        and every other_id: Text {
          if other_id != id and @boxes.row(other_id) is some(other) and other.owner == box.owner {
            opened(other).number != opened(box).number
          }
        }
    }
  }
}

// So no thing is missing from its household's plan.
spec fn State.has_everything_boxed(self) -> Bool {
  every id: Text {
    if @things.row(id) is some(thing) { @boxes.row(opened(thing).box_id)?.owner == thing.owner }
  }
}

spec fn State.seals_nothing_needed(self) -> Bool {
  every id: Text {
    if @saved_thing(id) is some(thing) and @saved_box(thing.box_id)?.seal is some(seal) {
      every _, need in thing.needs { need.last_needed <= seal.day }
    }
  }
}

// This is apart from `is_valid`, and opaque, to keep sums out of the proofs of the rest.
spec fn State.overfills_no_box(self) -> Bool {
  opaque

  every id: Text { @has_space_for(id, 0) }
}
