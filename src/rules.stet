// The rules of NOTES.md that are about saved data. They run after every change, whichever mutation
// made it, and nothing is saved if one is broken. Each `proved require` also has `stet prove` show
// that no mutation breaks that rule.
part of state

pub State is saved_state.Stored {
  keeps_members = true
  keeps_jobs = true

  fn rules(before: State, after: State, edit tx: saved_state.Tx) {
    // A new table won't compile until it's listed here.
    State { names, moves: _, boxes: _, things: _, memberships: _, requests: _ } = after
    user_id = copy tx.user_id

    own_name = names.all_changes(before.names, (id, _, _) => id == user_id)
    tx.guard_rule("nobody sets someone else's name", own_name)

    kept_move = tx.keeps_rule(
      "only its organizer changes a move",
      organizer_changes_move(before, after, user_id),
    )
    proved require kept_move

    kept_company = tx.keeps_rule(
      "a move isn't deleted while other people are in it",
      after.moves.all_changes(before.moves, (id, _, now) => {
        now is not none or before.memberships.count_by(it => it.move, id) <= 1
      }),
    )
    proved require kept_company

    kept_requests = tx.keeps_rule(
      "nobody asks to join in someone else's name",
      people_ask_for_themselves(before, after, user_id),
    )
    proved require kept_requests

    kept_household = tx.keeps_rule(
      "the organizer lets in those who ask, and only they or the organizer can end that",
      organizer_lets_people_in(before, after, user_id),
    )
    proved require kept_household

    kept_boxes = tx.keeps_rule(
      "only the organizer adds, renames or removes a box",
      organizer_lists_boxes(before, after, user_id),
    )
    proved require kept_boxes

    kept_outsiders = tx.keeps_rule(
      "only its household changes a box or a thing",
      after.boxes.all_changes(
        before.boxes,
        (_, was, now) => before.stays_at_home(user_id, was, now),
      )
        and after.things.all_changes(
          before.things,
          (_, was, now) => before.stays_at_home(user_id, was, now),
        ),
    )
    proved require kept_outsiders

    kept_dates = tx.keeps_rule(
      "nobody changes another person's dates",
      others_dates_stay(before, after, user_id),
    )
    proved require kept_dates

    kept_places = tx.keeps_rule(
      "every thing is in one of its household's boxes",
      things_have_boxes(before, after),
    )
    proved require kept_places

    kept_shut = tx.keeps_rule(
      "nothing goes into or out of a sealed box",
      sealed_boxes_stay_shut(before, after),
    )
    proved require kept_shut

    kept_needs = tx.keeps_rule(
      "nothing is sealed away while someone needs it",
      seals_wait_for_needs(before, after, tx.now) and needs_end_by_seals(before, after, user_id),
    )
    proved require kept_needs

    kept_seals = tx.keeps_rule(
      "only the organizer or its sealer reopens a box",
      seals_are_respected(before, after, user_id),
    )
    proved require kept_seals
  }
}

// The rules judge every household's rows. They may open them all, since they show nobody anything.
fn opened<T>(row: Private<T>) -> read T {
  from row

  row.read(private_rows.read_as(row.owner)) else panic("a row's owner can read it")
}

fn State.is_organizer(self, user_id: Str, move_id: Str) -> Bool {
  @moves.get(move_id) is some(move) and opened(move).organizer_id == user_id
}

// When a move is deleted, all that's in it goes too.
fn State.has_lost_move_of<T>(self, row: Private<T>?) -> Bool {
  row is some(stored) and not @moves.has(stored.owner)
}

fn organizer_changes_move(before: State, after: State, user_id: Str) -> Bool {
  after.moves.all_changes(before.moves, (id, was, _) => {
    if was is none { after.is_organizer(user_id, id) } else { before.is_organizer(user_id, id) }
  })
}

fn people_ask_for_themselves(before: State, after: State, user_id: Str) -> Bool {
  after.requests.all_changes(before.requests, (person_id, was, now) => {
    is_answered =
      now is none and was is some(request) and before.is_organizer(user_id, request.owner)
    person_id == user_id or is_answered
  })
}

fn organizer_lets_people_in(before: State, after: State, user_id: Str) -> Bool {
  after.memberships.all_changes(before.memberships, (person_id, was, now) => {
    if was is some(left) {
      return now is none and (person_id == user_id or before.is_organizer(user_id, left))
    }

    joined = now else return true
    is_willing = person_id == user_id or before.requests.get(person_id)?.owner == joined
    is_willing and after.is_organizer(user_id, joined)
  })
}

fn organizer_lists_boxes(before: State, after: State, user_id: Str) -> Bool {
  after.boxes.all_changes(before.boxes, (_, was, now) => match (was, now) {
    (some(old_box), some(new_box)) => has_same_label(opened(old_box), opened(new_box))
      or before.is_organizer(user_id, old_box.owner)
    (some(box), none) | (none, some(box)) => before.is_organizer(user_id, box.owner)
    (none, none) => true
  })
}

fn has_same_label(a: Box, b: Box) -> Bool {
  a.number == b.number and a.name == b.name and a.room == b.room
}

// Returns whether a row is the user's household's, both before and after it's changed.
fn State.stays_at_home<T>(self, user_id: Str, was: Private<T>?, now: Private<T>?) -> Bool {
  home = @memberships.get(user_id) else return false
  (was is none or was?.owner == home) and (now is none or now?.owner == home)
}

fn others_dates_stay(before: State, after: State, user_id: Str) -> Bool {
  after.things.all_changes(before.things, (_, was, now) => match (was, now) {
    (some(old_thing), some(new_thing)) =>
      differ_only_for(user_id, opened(old_thing).needs, opened(new_thing).needs)
    (none, some(thing)) => is_only_for(user_id, opened(thing))
    (some(thing), none) => is_only_for(user_id, opened(thing)) or after.has_lost_move_of(was)
    (none, none) => true
  })
}

fn is_only_for(user_id: Str, thing: Thing) -> Bool {
  thing.needs.all((person_id, _) => person_id == user_id)
}

fn differ_only_for(user_id: Str, a: Map<Text, Need>, b: Map<Text, Need>) -> Bool {
  a.all((person_id, need) => person_id == user_id or b.get(person_id) == need)
    and b.all((person_id, _) => person_id == user_id or a.has(person_id))
}

fn things_have_boxes(before: State, after: State) -> Bool {
  State { boxes, things, .. } = after
  is_in_a_box = things.all_new_values(
    before.things,
    thing => (thing.owner, opened(thing).box_id),
    ((move_id, box_id)) => boxes.get(box_id)?.owner == move_id,
  )

  only_empty_boxes_go = boxes.all_changes(before.boxes, (id, was, now) => {
    now is not none or things.count_by(it => it.box, id) == 0 or after.has_lost_move_of(was)
  })

  is_in_a_box and only_empty_boxes_go
}

// ## Seals

fn seal_on(box: Private<Box>?) -> Seal? { opened(try box).seal }

fn State.seal_of(self, box_id: Str) -> Seal? { seal_on(@boxes.get(box_id)) }

fn State.is_sealed_in(self, thing: Private<Thing>?) -> Bool {
  thing is some(row) and @seal_of(opened(row).box_id) is not none
}

fn sealed_boxes_stay_shut(before: State, after: State) -> Bool {
  after.things.all_changes(before.things, (_, was, now) => {
    stays_put = was is some(a) and now is some(b) and opened(a).box_id == opened(b).box_id
    stays_put
      or after.has_lost_move_of(was)
      or not (before.is_sealed_in(was) or before.is_sealed_in(now))
  })
}

// A new seal has today's date, and nobody needs anything in the box after that.
fn seals_wait_for_needs(before: State, after: State, time_now: Moment) -> Bool {
  after.boxes.all_changes(before.boxes, (id, was, now) => {
    box = now else return true
    seal = opened(box).seal else return true
    if seal_on(was)?.day == seal.day { return true }

    move = after.moves.get(box.owner) else return false
    seal.day == opened(move).today(time_now) and after.is_done_with(id, seal.day)
  })
}

pub fn State.is_done_with(self, box_id: Str, day: Date) -> Bool {
  contents = @things.all_with_key(it => it.box, box_id).to_map()
  contents.all((_, thing) => opened(thing).needs.all((_, need) => need.last_needed <= day))
}

// This looks only at the user's own dates, since another rule keeps them from changing the rest.
fn needs_end_by_seals(before: State, after: State, user_id: Str) -> Bool {
  after.things.all_changes(before.things, (_, was, now) => {
    thing = now else return true
    seal = after.seal_of(opened(thing).box_id) else return true
    need = opened(thing).needs.get(user_id) else return true
    is_unchanged = was is some(old_thing) and opened(old_thing).needs.get(user_id) == need
    is_unchanged or need.last_needed <= seal.day
  })
}

fn seals_are_respected(before: State, after: State, user_id: Str) -> Bool {
  after.boxes.all_changes(before.boxes, (_, was, now) => match (seal_on(was), seal_on(now)) {
    (none, none) => true
    (none, some(seal)) => seal.sealer_id == user_id
    (some(old_seal), some(seal)) => old_seal.sealer_id == seal.sealer_id
    (some(seal), none) =>
      seal.sealer_id == user_id or (was is some(box) and before.is_organizer(user_id, box.owner))
  })
}

// For the proof of a loop that edits many things: this edit changes only the user's own dates, and
// those fit any seal on the box.
pub spec fn State.is_redating(self, user_id: Str, id: Str, now: Private<Thing>) -> Bool {
  was = @things.row(id) else return false
  (old_thing, thing) = (opened(was), opened(now))
  fits_seal = if @seal_of(thing.box_id) is some(seal) and thing.needs.get(user_id) is some(need) {
    need.last_needed <= seal.day
  } else {
    true
  }

  @stays_at_home(user_id, some(was), some(now))
    and old_thing.box_id == thing.box_id
    and differ_only_for(user_id, old_thing.needs, thing.needs)
    and fits_seal
}
