// The rules about things, their dates and sealed boxes.
part of state

// When a move is deleted, all that's in it goes too.
fn State.has_lost_move_of<T>(self, row: Private<T>?) -> Bool {
  row is some(stored) and not @moves.has(stored.owner)
}

fn others_dates_stay(before: State, after: State, user_id: Str) -> Bool {
  after.things.all_changes(before.things, (_, was, now) => match (was, now) {
    (some(old_thing), some(new_thing)) =>
      differ_only_for(user_id, opened(old_thing).needs, opened(new_thing).needs)
    (none, some(thing)) => is_only_for(user_id, opened(thing))
    (some(thing), none) => is_only_for(user_id, opened(thing)) or after.has_lost_move_of(was)
    (none, none) => true
  })
}

fn is_only_for(user_id: Str, thing: Thing) -> Bool {
  thing.needs.all((person_id, _) => person_id == user_id)
}

fn differ_only_for(user_id: Str, a: Map<Text, Need>, b: Map<Text, Need>) -> Bool {
  a.all((person_id, need) => person_id == user_id or b.get(person_id) == need)
    and b.all((person_id, _) => person_id == user_id or a.has(person_id))
}

// A new name would put the other people's dates on something else.
fn others_things_keep_their_names(before: State, after: State, user_id: Str) -> Bool {
  after.things.all_changes(before.things, (_, was, now) => {
    not is_renamed(was, now) or (was is some(thing) and is_only_for(user_id, opened(thing)))
  })
}

fn things_are_moved_by_their_people(before: State, after: State, user_id: Str) -> Bool {
  after.things.all_changes(before.things, (_, was, now) => {
    (some(old_row), some(new_row)) = (was, now) else return true
    (old_thing, thing) = (opened(old_row), opened(new_row))
    old_thing.box_id == thing.box_id
      or old_thing.needs.has(user_id)
      or before.is_organizer(user_id, old_row.owner)
  })
}

fn is_renamed(was: Private<Thing>?, now: Private<Thing>?) -> Bool {
  was is some(a) and now is some(b) and opened(a).name != opened(b).name
}

fn things_have_boxes(before: State, after: State) -> Bool {
  State { boxes, things, .. } = after
  is_in_a_box = things.all_new_values(
    before.things,
    thing => (thing.owner, opened(thing).box_id),
    ((move_id, box_id)) => boxes.get(box_id)?.owner == move_id,
  )

  only_empty_boxes_go = boxes.all_changes(before.boxes, (id, was, now) => {
    now is not none or things.count_by(it => it.box, id) == 0 or after.has_lost_move_of(was)
  })

  is_in_a_box and only_empty_boxes_go
}

// ## Seals

fn seal_on(box: Private<Box>?) -> Seal? { opened(try box).seal }

fn State.seal_of(self, box_id: Str) -> Seal? { seal_on(@boxes.get(box_id)) }

fn State.is_sealed_in(self, thing: Private<Thing>?) -> Bool {
  thing is some(row) and @seal_of(opened(row).box_id) is not none
}

fn sealed_boxes_stay_shut(before: State, after: State) -> Bool {
  after.things.all_changes(before.things, (_, was, now) => {
    stays_put = was is some(a) and now is some(b) and opened(a).box_id == opened(b).box_id
    stays_put
      or after.has_lost_move_of(was)
      or not (before.is_sealed_in(was) or before.is_sealed_in(now))
  })
}

fn sealed_things_keep_their_names(before: State, after: State) -> Bool {
  after.things.all_changes(before.things, (_, was, now) => {
    not (is_renamed(was, now) and before.is_sealed_in(was))
  })
}

// A new seal has today's date, and nobody needs anything in the box after that.
fn seals_wait_for_needs(before: State, after: State, time_now: Moment) -> Bool {
  after.boxes.all_changes(before.boxes, (id, was, now) => {
    box = now else return true
    seal = opened(box).seal else return true
    if seal_on(was)?.day == seal.day { return true }

    move = after.moves.get(box.owner) else return false
    seal.day == opened(move).today(time_now) and after.is_done_with(id, seal.day)
  })
}

pub fn State.is_done_with(self, box_id: Str, day: Date) -> Bool {
  contents = @things.all_with_key(it => it.box, box_id).to_map()
  contents.all((_, thing) => opened(thing).needs.all((_, need) => need.last_needed <= day))
}

// Those who have left can't shift their dates, so theirs count as they stand.
fn seals_wait_for_shifts(before: State, after: State) -> Bool {
  after.boxes.all_changes(before.boxes, (id, was, now) => {
    box = now else return true
    seal = opened(box).seal else return true
    if seal_on(was)?.day == seal.day { return true }

    move = after.moves.get(box.owner) else return false
    after.awaits_nobody(id, box.owner, opened(move).moving_day, seal.day)
  })
}

pub fn State.awaits_nobody(self, box_id: Str, move_id: Str, moving_day: Date, today: Date) -> Bool {
  contents = @things.all_with_key(it => it.box, box_id).to_map()
  contents.all((_, thing) => opened(thing).needs.all((person_id, need) => {
    @memberships.get(person_id) != move_id or not need.shifts_past(moving_day, today)
  }))
}

// This looks only at the user's own dates, since another rule keeps them from changing the rest.
fn needs_end_by_seals(before: State, after: State, user_id: Str) -> Bool {
  after.things.all_changes(before.things, (_, was, now) => {
    thing = now else return true
    seal = after.seal_of(opened(thing).box_id) else return true
    need = opened(thing).needs.get(user_id) else return true
    is_unchanged = was is some(old_thing) and opened(old_thing).needs.get(user_id) == need
    is_unchanged or need.last_needed <= seal.day
  })
}

fn seals_are_respected(before: State, after: State, user_id: Str) -> Bool {
  after.boxes.all_changes(before.boxes, (_, was, now) => match (seal_on(was), seal_on(now)) {
    (none, none) => true
    (none, some(seal)) => seal.sealer_id == user_id
    (some(old_seal), some(seal)) => old_seal.sealer_id == seal.sealer_id
    (some(seal), none) =>
      seal.sealer_id == user_id or (was is some(box) and before.is_organizer(user_id, box.owner))
  })
}

// For the proof of a loop that edits many things: this edit changes only the user's own dates, and
// those fit any seal on the box.
pub spec fn State.is_redating(self, user_id: Str, id: Str, now: Private<Thing>) -> Bool {
  was = @things.row(id) else return false
  (old_thing, thing) = (opened(was), opened(now))
  fits_seal = if @seal_of(thing.box_id) is some(seal) and thing.needs.get(user_id) is some(need) {
    need.last_needed <= seal.day
  } else {
    true
  }

  @stays_at_home(user_id, some(was), some(now))
    and old_thing.name == thing.name
    and old_thing.size == thing.size
    and old_thing.box_id == thing.box_id
    and differ_only_for(user_id, old_thing.needs, thing.needs)
    and fits_seal
}

// This keeps the search short in a function that has much else to prove.
pub proof fn own_dates_redate(db: State, user_id: Str, id: Str, now: Private<Thing>) {
  require db.memberships.row(user_id) == now.owner
  require db.thing_for(user_id, id) is some(was)
    and opened(now).differs_only_in_dates_of(was, user_id)
  require if db.saved_box(opened(now).box_id)?.seal is some(seal)
      and opened(now).needs.get(user_id) is some(need) {
    need.last_needed <= seal.day
  }

  claim db.is_redating(user_id, id, now)
}
