// Proofs about the spaces that a box's things add up to.
part of state

// The code adds up the rows that the index gives, and the claims go through the whole table.
pub proof fn contents_add_up<V: Copy + Owned>(
  db: State,
  box_id: Str,
  contents: Map<Text, V>,
  spaces: fn(V) -> Int,
) {
  require every id: Text { contents.has(id) == (db.saved_thing(id)?.box_id == box_id) }
  require every id, row in contents {
    db.saved_thing(id) is some(thing) and spaces(row) == spaces_for(thing.size)
  }

  claim contents.values().sum(spaces) == db.spaces_in(box_id)

  (listed, rows) = (contents.entry_list(), db.things.entries())
  sum_within(
    listed,
    rows,
    it => it.key,
    row => row.0,
    it => spaces(it.value),
    row => opened(row.1).spaces_in(box_id),
  )
  sum_within(
    rows,
    listed,
    row => row.0,
    it => it.key,
    row => opened(row.1).spaces_in(box_id),
    it => spaces(it.value),
  )
}

// The rule looks only at a box that has been resized, or has a thing that's new to it or resized.
// No other box can have become overfull.
proof fn space_rule_is_enough(before: State, after: State) {
  spec was_fine = before.has_everything_boxed() and before.overfills_no_box()
  claim if was_fine and changed_boxes_have_space(before, after) { after.overfills_no_box() }

  if not (was_fine and changed_boxes_have_space(before, after)) { return }
  unfold before.overfills_no_box()
  unfold after.overfills_no_box()
  prove every box_id: Text { after.has_space_for(box_id, 0) } by {
    box_stays_within_its_space(before, after, box_id)
  }
}

spec fn changed_boxes_have_space(before: State, after: State) -> Bool {
  things_fit = every id: Text {
    if after.saved_thing(id) is some(thing) and not before.has_just_so(id, thing) {
      after.has_space_for(thing.box_id, 0)
    }
  }

  things_fit and every id: Text {
    if before.saved_box(id) is some(was) and after.saved_box(id)?.size != was.size {
      after.has_space_for(id, 0)
    }
  }
}

// It has that thing in the same box, at the same size.
spec fn State.has_just_so(self, id: Str, thing: Thing) -> Bool {
  @saved_thing(id) is some(was) and was.box_id == thing.box_id and was.size == thing.size
}

proof fn box_stays_within_its_space(before: State, after: State, box_id: Str) {
  require before.has_everything_boxed() and before.has_space_for(box_id, 0)
  require changed_boxes_have_space(before, after)
  claim after.has_space_for(box_id, 0)

  if gains_nothing(before, after, box_id) {
    is_no_fuller(before, after, box_id)
    prove if before.saved_box(box_id) is none { before.is_empty_box(box_id) }
  }
}

spec fn gains_nothing(before: State, after: State, box_id: Str) -> Bool {
  every id: Text {
    if after.saved_thing(id) is some(thing) and thing.box_id == box_id {
      before.has_just_so(id, thing)
    }
  }
}

proof fn is_no_fuller(before: State, after: State, box_id: Str) {
  require gains_nothing(before, after, box_id)
  claim after.spaces_in(box_id) <= before.spaces_in(box_id)
  claim if before.is_empty_box(box_id) { after.spaces_in(box_id) <= 0 }

  sum_within(
    after.things.entries(),
    before.things.entries(),
    row => row.0,
    row => row.0,
    row => opened(row.1).spaces_in(box_id),
    row => opened(row.1).spaces_in(box_id),
  )
}

// If each of `xs` that counts is matched by one of `ys` that counts as much, they add up to no
// more.
proof fn sum_within<X: Exact, Y: Exact>(
  xs: [X],
  ys: [Y],
  x_id: fn(X) -> Text,
  y_id: fn(Y) -> Text,
  f: fn(X) -> Int,
  g: fn(Y) -> Int,
) {
  require every i, x in xs {
    every j in 0..i { x_id(xs[j]) != x_id(x) }
  }

  require every y in ys { g(y) >= 0 }
  require every x in xs {
    f(x) <= 0 or any y in ys { y_id(y) == x_id(x) and f(x) <= g(y) }
  }

  claim xs.sum(f) <= ys.sum(g)
  decreases xs.size

  if xs.size == 0 { return }
  (rest, last) = (xs[..xs.size - 1], xs[xs.size - 1])
  if ys.find_where(y => y_id(y) == x_id(last) and f(last) <= g(y)) is some(at) {
    sum_without(ys, at, g)
    sum_within(rest, ys.without(at), x_id, y_id, f, g)
  } else {
    sum_within(rest, ys, x_id, y_id, f, g)
  }
}
