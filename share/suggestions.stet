// Where else a thing could go.
import time { Date }
import ./days {
  waits_until, days_between, days_to_come, first_wanted, last_needed, opening_day, sealing_day,
}
import ./holdups { holdup }
import ./outline { Outline }
import ./plan { Box, Thing }

// Another open box, and what moving the thing there would do to it.
pub data Destination {
  key box_id: Text,
  number: Int,
  name: Text,
  room: Text,
  free_spaces: Int?,        // none if it's unmeasured
  open_until: Date?,        // none for an empty box
  is_waiting: Bool,         // for someone to check their dates
  would_wait_longer: Bool,  // if the thing's unchecked dates count as well
  days_sealed_later: Int,
  days_opened_sooner: Int,
  things_kept_waiting: Int,
  is_same_room: Bool,
  has_space: Bool,
  suits_days: Bool,  // It's suggested, or would be but for space.
}

pub fn Destination.is_suggested(self) -> Bool { @has_space and @suits_days }

// The best has the lowest rank.
pub fn Destination.rank(self) -> ((Bool, Bool, Bool), (Int, Bool), (Int, Int, Int)) {
  (
    (not @has_space, not @is_suggested(), not (@is_suggested() and @is_same_room)),
    (@days_sealed_later, @open_until is none),
    (@days_opened_sooner, @things_kept_waiting, @number),
  )
}

// How many more days a box would wait to be sealed, if it took the thing.
pub fn delay(box: Box, thing: Thing, today: Date) -> Int {
  claim (result == 0)
    == (box.things.is_empty()
      or last_needed(thing) <= today
      or any other in box.things { last_needed(thing) <= last_needed(other) })

  day = sealing_day(box.things) else return 0
  days_to_come(day, last_needed(thing), today)
}

// How many days sooner a box would be opened, if it took the thing.
pub fn days_sooner(box: Box, thing: Thing, today: Date) -> Int {
  day = opening_day(box.things) else return 0
  days_to_come(first_wanted(thing), day, today)
}

// The boxes that a thing could move to from `source`, with the best first.
pub fn destinations(thing: Thing, source: Box, boxes: [Box], today: Date) -> List<Destination> {
  // Each is another open box, under its own label, and one that's suggested has space for the thing
  // and doesn't have to wait for it.
  claim every place in result {
    any box in boxes {
      box.id == place.box_id
        and box.number == place.number
        and box.details.name == place.name
        and box.details.room == place.room
        and free_spaces(box) == place.free_spaces
        and can_take(box, [thing]) == place.has_space
        and delay(box, thing, today) == place.days_sealed_later
        and days_sooner(box, thing, today) == place.days_opened_sooner
        and box.id != source.id
        and box.seal is none
        and (not place.is_suggested() or (delay(box, thing, today) == 0 and can_take(box, [thing])))
        and (not place.is_suggested() or not would_wait_longer(box, thing, today))
    }
  }

  // Every other open box that's sealed after the thing's last day is suggested, if it has space and
  // wouldn't wait for the thing's dates to be checked.
  claim every box in boxes {
    if box.id != source.id
        and box.seal is none
        and sealing_day(box.things) is some(day)
        and last_needed(thing) < day
        and not would_wait_longer(box, thing, today)
        and can_take(box, [thing]) {
      any place in result { place.box_id == box.id and place.is_suggested() }
    }
  }

  // Each other open box is listed, and this settles whether it's suggested, even if the days tie.
  claim result.size == boxes.count(box => box.id != source.id and box.seal is none)
  claim every box in boxes {
    if box.id != source.id and box.seal is none {
      any place in result {
        place.box_id == box.id
          and place.suits_days == suits(thing, source, box, today)
          and place.is_suggested() == (suits(thing, source, box, today) and can_take(box, [thing]))
      }
    }
  }

  // The page lets a move delay a box only if it has shown a delay, so a suggestion mustn't show
  // one.
  claim every place in result {
    if place.is_suggested() { place.days_sealed_later == 0 }
  }

  from = Outline(source, today)
  var places = List<Destination>()
  for at, box in boxes {
    invariant every earlier in boxes[..at] {
      if earlier.id != source.id and earlier.seal is none {
        any place in places { describes(place, thing, source, earlier, today) }
      }
    }

    invariant every place in places {
      any other in boxes {
        other.id != source.id
          and other.seal is none
          and describes(place, thing, source, other, today)
      }
    }

    if box.id != source.id and box.seal is none {
      proof outlines_suffice(thing, source, box, today)
      places.push(destination(thing, from, Outline(box, today), today))
    }
  }

  places.sort_by(place => place.rank())
  places
}

// `place` is what's true of moving the thing to that box.
spec fn describes(place: Destination, thing: Thing, source: Box, box: Box, today: Date) -> Bool {
  place.box_id == box.id
    and place.number == box.number
    and place.name == box.details.name
    and place.room == box.details.room
    and place.free_spaces == free_spaces(box)
    and place.days_sealed_later == delay(box, thing, today)
    and place.days_opened_sooner == days_sooner(box, thing, today)
    and place.has_space == can_take(box, [thing])
    and place.suits_days == suits(thing, source, box, today)
    and (not place.suits_days or place.days_sealed_later == 0)
}

proof fn outlines_suffice(thing: Thing, source: Box, box: Box, today: Date) {
  spec place = destination(thing, Outline(source, today), Outline(box, today), today)
  claim describes(place, thing, source, box, today)
}

spec fn suits(thing: Thing, source: Box, box: Box, today: Date) -> Bool {
  day = sealing_day(box.things) else return true
  if would_wait_longer(box, thing, today) { return false }
  if last_needed(thing) <= today { return true }
  if last_needed(thing) != day { return last_needed(thing) < day }
  (some(theirs), some(ours)) = (holdup(box, today), holdup(source, today)) else return true
  ours.until != day
    or theirs.days_to_gain() <= ours.days_to_gain()
    or not can_take(source, theirs.things)
}

// If nobody checked their dates, the box would be sealed later with the thing than without it.
spec fn would_wait_longer(box: Box, thing: Thing, today: Date) -> Bool {
  not box.things.is_empty()
    and today < waits_until(thing)
    and every other in box.things { waits_until(other) < waits_until(thing) }
}

spec fn free_spaces(box: Box) -> Int? {
  (try box.size.spaces) - box.things.sum(thing => thing.size.spaces)
}

spec fn can_take(box: Box, things: [Thing]) -> Bool {
  free = free_spaces(box) else return true
  things.sum(thing => thing.size.spaces) <= free
}

pub fn destination(thing: Thing, source: Outline, box: Outline, today: Date) -> Destination {
  // Nobody is told that a move costs a day that has already passed.
  claim result.days_sealed_later <= max(0, days_between(today, last_needed(thing)))
  claim result.days_opened_sooner <= max(0, days_between(today, box.opens_on else today))

  (last_day, first_day) = (last_needed(thing), first_wanted(thing))
  days_sealed_later = days_to_come(box.open_until else last_day, last_day, today)
  waits_longer = box.waits_until is some(day) and max(day, today) < waits_until(thing)
  Destination {
    box_id: box.box_id,
    number: box.number,
    name: box.details.name,
    room: box.details.room,
    free_spaces: box.free_spaces,
    open_until: box.open_until,
    is_waiting: box.is_waiting,
    would_wait_longer: waits_longer,
    days_sealed_later,
    days_opened_sooner: days_to_come(first_day, box.opens_on else first_day, today),
    things_kept_waiting: box.last_days.count(day => day < last_day),
    is_same_room: box.shares_room_with(source),
    has_space: box.has_space_for(thing.size.spaces),
    suits_days: days_sealed_later == 0
      and not waits_longer
      and not (box.open_until == last_day and has_more_to_gain(box, source)),
  }
}

// Two boxes that are held open until the same day could each take the other's things. Only one of
// them can gain by that, so we don't spoil it for the one that would gain more. But it gains
// nothing unless its rival has space for all that holds it open.
fn has_more_to_gain(box: Outline, rival: Outline) -> Bool {
  (some(own), some(rivals)) = (box.held, rival.held) else return false
  own.until == rivals.until
    and own.days_to_gain > rivals.days_to_gain
    and rival.has_space_for(own.spaces)
}

// Two boxes never both wait for the other: at least one suits what holds the other open. If either
// thing's last day could still shift later, that goes just for two that would shift to the same
// day, as is usual after a move is put off. Any others may have to be checked first.
pub proof fn ties_leave_a_way_out(a: Box, b: Box, from_a: Thing, from_b: Thing, today: Date) {
  spec neither_shifts_later =
    waits_until(from_a) == last_needed(from_a) and waits_until(from_b) == last_needed(from_b)
  spec shift_to_one_day =
    a.things.has(from_a) and b.things.has(from_b) and waits_until(from_a) == waits_until(from_b)

  require sealing_day(a.things) == last_needed(from_a)
  require sealing_day(b.things) == last_needed(from_b)
  require neither_shifts_later or shift_to_one_day

  spec to_b = destination(from_a, Outline(a, today), Outline(b, today), today)
  spec to_a = destination(from_b, Outline(b, today), Outline(a, today), today)
  claim to_b.suits_days or to_a.suits_days

  // A box that has the space is never passed over in favor of a move that wouldn't fit.
  claim if last_needed(from_a) == last_needed(from_b) and b.things.has(from_b) and to_b.has_space {
    to_b.is_suggested() or to_a.is_suggested()
  }

  outlines_suffice(from_a, a, b, today)
  outlines_suffice(from_b, b, a, today)

  // Unchecked dates never rule out the box that's open longer.
  prove if last_needed(from_a) <= last_needed(from_b) { not would_wait_longer(b, from_a, today) }
  prove if last_needed(from_b) <= last_needed(from_a) { not would_wait_longer(a, from_b, today) }

  if holdup(b, today) is some(held) and b.things.has(from_b) {
    prove held.things.has(from_b)
    one_takes_no_more_than_all(held.things, from_b)
  }
}

proof fn one_takes_no_more_than_all(things: [Thing], one: Thing) {
  require things.has(one)
  claim one.size.spaces <= things.sum(thing => thing.size.spaces)

  if things.find(one) is some(at) { sum_without(things, at, thing => thing.size.spaces) }
}
