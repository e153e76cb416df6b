// The rules about who is in a move, and what each of them may change.
part of state

fn State.is_organizer(self, user_id: Str, move_id: Str) -> Bool {
  @moves.get(move_id) is some(move) and opened(move).organizer_id == user_id
}

fn organizer_changes_move(before: State, after: State, user_id: Str) -> Bool {
  after.moves.all_changes(before.moves, (id, was, _) => {
    if was is none { after.is_organizer(user_id, id) } else { before.is_organizer(user_id, id) }
  })
}

// This can be broken by saving a move, or by ending a membership.
fn organizers_are_members(before: State, after: State) -> Bool {
  State { moves, memberships, .. } = after
  are_chosen_from_members = moves.all_changes(before.moves, (id, _, now) => {
    move = now else return true
    memberships.get(opened(move).organizer_id) == id
  })

  are_chosen_from_members and memberships.all_changes(before.memberships, (person_id, was, _) => {
    left = was else return true
    not after.is_organizer(person_id, left)
  })
}

fn moves_outlast_their_people(before: State, after: State) -> Bool {
  after.moves.all_changes(before.moves, (id, _, now) => {
    now is not none or before.memberships.count_by(it => it.move, id) <= 1
  })
}

fn deleted_moves_are_gone(before: State, after: State) -> Bool {
  after.moves.all_changes(before.moves, (id, _, now) => {
    if now is not none { return true }
    after.boxes.count_by(it => it.move, id) == 0
      and after.things.count_by(it => it.move, id) == 0
      and after.memberships.count_by(it => it.move, id) == 0
      and after.requests.count_by(it => it.move, id) == 0
  })
}

fn people_ask_for_themselves(before: State, after: State, user_id: Str) -> Bool {
  after.requests.all_changes(before.requests, (person_id, was, now) => {
    is_answered =
      now is none and was is some(request) and before.is_organizer(user_id, request.owner)
    person_id == user_id or is_answered
  })
}

fn organizer_lets_people_in(before: State, after: State, user_id: Str) -> Bool {
  after.memberships.all_changes(before.memberships, (person_id, was, now) => {
    if was is some(left) {
      return now is none and (person_id == user_id or before.is_organizer(user_id, left))
    }

    joined = now else return true
    is_willing = person_id == user_id or before.requests.get(person_id)?.owner == joined
    is_willing and after.is_organizer(user_id, joined)
  })
}

fn organizer_lists_boxes(before: State, after: State, user_id: Str) -> Bool {
  after.boxes.all_changes(before.boxes, (_, was, now) => match (was, now) {
    (some(old_box), some(new_box)) => has_same_label(opened(old_box), opened(new_box))
      or before.is_organizer(user_id, old_box.owner)
    (some(box), none) | (none, some(box)) => before.is_organizer(user_id, box.owner)
    (none, none) => true
  })
}

fn has_same_label(a: Box, b: Box) -> Bool {
  a.number == b.number and a.name == b.name and a.room == b.room
}

// A move's counter never goes back, and each new box gets its own one of the numbers that the
// counter has just passed.
fn numbers_are_used_once(before: State, after: State) -> Bool {
  counters_rise = after.moves.all_changes(before.moves, (id, _, now) => {
    now is none or before.last_box_number(id) <= after.last_box_number(id)
  })

  counters_rise and after.boxes.all_changes(before.boxes, (id, was, now) => {
    box = now else return true
    number = opened(box).number
    if was is some(old_box) { return opened(old_box).number == number }

    before.last_box_number(box.owner) < number <= after.last_box_number(box.owner)
      and after.boxes.all_changes(before.boxes, (other_id, _, other) => {
        other_id == id or not (other is some(row) and share_a_number(box, row))
      })
  })
}

fn State.last_box_number(self, move_id: Str) -> Int {
  move = @moves.get(move_id) else return 0
  opened(move).last_box_number
}

fn share_a_number(a: Private<Box>, b: Private<Box>) -> Bool {
  a.owner == b.owner and opened(a).number == opened(b).number
}

fn outsiders_change_nothing(before: State, after: State, user_id: Str) -> Bool {
  State { boxes, things, .. } = after
  boxes.all_changes(before.boxes, (_, was, now) => before.stays_at_home(user_id, was, now))
    and things.all_changes(before.things, (_, was, now) => before.stays_at_home(user_id, was, now))
}

// Returns whether a row is the user's household's, both before and after it's changed.
fn State.stays_at_home<T>(self, user_id: Str, was: Private<T>?, now: Private<T>?) -> Bool {
  home = @memberships.get(user_id) else return false
  (was is none or was?.owner == home) and (now is none or now?.owner == home)
}
