// The rules about sizes, and what a box has space for.
part of state

fn sizes_are_set_by_their_people(before: State, after: State, user_id: Str) -> Bool {
  only_organizer = after.boxes.all_changes(before.boxes, (_, was, now) => {
    (some(old_box), some(box)) = (was, now) else return true
    opened(old_box).size == opened(box).size or before.is_organizer(user_id, old_box.owner)
  })

  only_organizer and after.things.all_changes(before.things, (_, was, now) => {
    (some(old_thing), some(thing)) = (was, now) else return true
    opened(old_thing).size == opened(thing).size
      or opened(old_thing).needs.has(user_id)
      or before.is_organizer(user_id, old_thing.owner)
  })
}

fn sealed_sizes_stay(before: State, after: State) -> Bool {
  boxes_stay = after.boxes.all_changes(before.boxes, (_, was, now) => {
    now is none or seal_on(was) is none or size_of_box(was) == size_of_box(now)
  })

  boxes_stay and after.things.all_changes(before.things, (_, was, now) => {
    (some(old_thing), some(thing)) = (was, now) else return true
    opened(old_thing).size == opened(thing).size or not before.is_sealed_in(was)
  })
}

// This can be broken by saving a thing, or by changing a box's size.
fn boxes_have_space(before: State, after: State) -> Bool {
  things_fit = after.things.all_new_values(
    before.things,
    thing => (opened(thing).box_id, opened(thing).size),
    ((box_id, _)) => not after.is_overfull(box_id),
  )

  things_fit and after.boxes.all_changes(before.boxes, (id, was, now) => {
    was is none or size_of_box(was) == size_of_box(now) or not after.is_overfull(id)
  })
}

fn size_of_box(box: Private<Box>?) -> BoxSize? { opened(try box).size }

fn State.is_overfull(self, box_id: Str) -> Bool {
  claim result == not @has_space_for(box_id, 0)

  spaces = size_of_box(@boxes.get(box_id))?.spaces else return false
  contents = @things.all_with_key(it => it.box, box_id).to_map()
  proof contents_add_up(self, box_id, contents, thing => opened(thing).size.spaces)
  contents.values().sum(thing => opened(thing).size.spaces) > spaces
}
