// The rules about sizes, and what a box has space for.
part of state

// This can be broken by saving a thing, or by changing a box's size.
fn boxes_have_space(before: State, after: State) -> Bool {
  things_fit = after.things.all_new_values(
    before.things,
    thing => (opened(thing).box_id, opened(thing).size),
    ((box_id, _)) => not after.is_overfull(box_id),
  )

  things_fit and after.boxes.all_changes(before.boxes, (id, was, now) => {
    size_of_box(was) == size_of_box(now) or not after.is_overfull(id)
  })
}

fn size_of_box(box: Private<Box>?) -> BoxSize? { opened(try box).size }

fn State.is_overfull(self, box_id: Str) -> Bool {
  claim result == not @has_space_for(box_id, 0)

  spaces = size_of_box(@boxes.get(box_id))?.spaces else return false
  contents = @things.all_with_key(it => it.box, box_id).to_map()
  contents.values().sum(thing => opened(thing).size.spaces) > spaces
}
