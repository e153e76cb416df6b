// How claims speak of the saved rows. None of these calls access.stet, and only `list_of` uses an
// index, so a slip in finding rows can't change a claim along with the code.
part of state

pub spec fn inside<T: Copy>(row: Private<T>) -> T { opened(row) }

pub spec fn State.saved_move(self, id: Str) -> Move? { opened(try @moves.row(id)) }
pub spec fn State.saved_box(self, id: Str) -> Box? { opened(try @boxes.row(id)) }
pub spec fn State.saved_thing(self, id: Str) -> Thing? { opened(try @things.row(id)) }

// These three are none unless the row belongs to the user's household.
pub spec fn State.move_for(self, user_id: Str) -> Move? {
  @saved_move(try @memberships.row(user_id))
}

pub spec fn State.box_for(self, user_id: Str, id: Str) -> Box? {
  row = try @boxes.row(id)
  if @memberships.row(user_id) == row.owner { opened(row) } else { none }
}

pub spec fn State.thing_for(self, user_id: Str, id: Str) -> Thing? {
  row = try @things.row(id)
  if @memberships.row(user_id) == row.owner { opened(row) } else { none }
}

pub spec fn State.organizes(self, user_id: Str) -> Bool {
  @move_for(user_id)?.organizer_id == user_id
}

pub spec fn State.is_open_for(self, user_id: Str, box_id: Str) -> Bool {
  @box_for(user_id, box_id) is some(box) and box.seal is none
}

pub spec fn State.may_move_thing(self, user_id: Str, id: Str) -> Bool {
  @thing_for(user_id, id) is some(thing) and (@organizes(user_id) or thing.needs.has(user_id))
}

pub spec fn State.has_only_dates_of(self, user_id: Str, id: Str) -> Bool {
  @thing_for(user_id, id) is some(thing)
    and every person_id, _ in thing.needs { person_id == user_id }
}

// This is rule 10, for the user's household.
pub spec fn State.has_boxes_for_things(self, user_id: Str) -> Bool {
  every id: Text {
    if @thing_for(user_id, id) is some(thing) { @box_for(user_id, thing.box_id) is not none }
  }
}

pub spec fn State.is_empty_box(self, box_id: Str) -> Bool {
  every id: Text { @saved_thing(id)?.box_id != box_id }
}

// The ids of the things in a box, in the order that the plan lists them.
pub spec fn State.list_of(self, box_id: Str) -> [Text] {
  @things.all_with_key(it => it.box, box_id).to_map().keys()
}

// Someone needs something in the box on that day, or later.
pub spec fn State.is_needed_until(self, box_id: Str, day: Date) -> Bool {
  any id: Text {
    @saved_thing(id) is some(thing)
      and thing.box_id == box_id
      and any _, need in thing.needs { day <= need.last_needed }
  }
}

// Someone wants something in the box back on that day, or earlier.
pub spec fn State.is_wanted_by(self, box_id: Str, day: Date) -> Bool {
  any id: Text {
    @saved_thing(id) is some(thing)
      and thing.box_id == box_id
      and any _, need in thing.needs { need.first_wanted <= day }
  }
}

pub spec fn Need.has_dates(self, dates: Dates) -> Bool {
  @last_needed == dates.last_needed and @first_wanted == dates.first_wanted
}

// ## Space

// The numbers here are written out again, so that a slip in share/space.stet can't pass.
pub spec fn spaces_for(size: ThingSize) -> Int {
  match size {
    :small => 1
    :medium => 3
    :large => 6
  }
}

pub spec fn Box.can_hold(self, spaces: Int) -> Bool {
  match @size {
    :small => spaces <= 12
    :medium => spaces <= 24
    :large => spaces <= 36
    :unmeasured => true
  }
}

pub spec fn Thing.spaces_in(self, box_id: Str) -> Int {
  if @box_id == box_id { spaces_for(@size) } else { 0 }
}

pub spec fn State.spaces_in(self, box_id: Str) -> Int {
  @things.entries().sum(entry => opened(entry.1).spaces_in(box_id))
}

// The box wouldn't be overfull if its things took `extra` more spaces.
pub spec fn State.has_space_for(self, box_id: Str, extra: Int) -> Bool {
  if @saved_box(box_id) is some(box) { box.can_hold(@spaces_in(box_id) + extra) } else { true }
}

// ## What a change saved

// The only change since `was` is that the user's household now has `thing` under `id`.
pub spec fn State.has_only_put_thing(
  self,
  was: State,
  user_id: Str,
  id: Str,
  thing: Thing,
) -> Bool {
  @thing_for(user_id, id) == thing and @differs_only_in_thing(was, id)
}

pub spec fn State.differs_only_in_thing(self, was: State, id: Str) -> Bool {
  @things.differs_only_at(was.things, id) and identical(self, State { ..was, things: @things })
}

pub spec fn Thing.differs_only_in_dates_of(self, was: Thing, user_id: Str) -> Bool {
  @name == was.name and @size == was.size and @box_id == was.box_id and every person_id: Text {
    person_id == user_id or @needs.get(person_id) == was.needs.get(person_id)
  }
}

pub spec fn State.has_only_put_box(self, was: State, user_id: Str, id: Str, box: Box) -> Bool {
  @box_for(user_id, id) == box and @differs_only_in_box(was, id)
}

pub spec fn State.differs_only_in_box(self, was: State, id: Str) -> Bool {
  @boxes.differs_only_at(was.boxes, id) and identical(self, State { ..was, boxes: @boxes })
}
