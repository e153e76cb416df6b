// Where else a thing could go.
import time { Date }
import ./days { days_between, days_to_come, first_wanted, last_needed, opening_day, sealing_day }
import ./holdups { holdup }
import ./plan { Box, Thing }

// Another open box, and what moving the thing there would do to it.
pub data Destination {
  key box_id: Text,
  number: Int,
  name: Text,
  open_until: Date?,  // none for an empty box
  days_sealed_later: Int,
  days_opened_sooner: Int,
  things_kept_waiting: Int,
  is_suggested: Bool,
}

// How many more days a box would wait to be sealed, if it took the thing.
pub fn delay(box: Box, thing: Thing, today: Date) -> Int {
  claim (result == 0)
    == (box.things.is_empty()
      or last_needed(thing) <= today
      or any other in box.things { last_needed(thing) <= last_needed(other) })

  day = sealing_day(box.things) else return 0
  days_to_come(day, last_needed(thing), today)
}

// How many days sooner a box would be opened, if it took the thing.
pub fn days_sooner(box: Box, thing: Thing, today: Date) -> Int {
  day = opening_day(box.things) else return 0
  days_to_come(first_wanted(thing), day, today)
}

// The boxes that a thing could move to from `source`, with the best first.
pub fn destinations(thing: Thing, source: Box, boxes: [Box], today: Date) -> List<Destination> {
  // Each is another open box, under its own label, and one that's suggested doesn't have to wait
  // for the thing.
  claim every place in result {
    any box in boxes {
      box.id == place.box_id
        and box.number == place.number
        and box.details.name == place.name
        and delay(box, thing, today) == place.days_sealed_later
        and days_sooner(box, thing, today) == place.days_opened_sooner
        and box.id != source.id
        and box.seal is none
        and (not place.is_suggested or delay(box, thing, today) == 0)
    }
  }

  // Every other open box that's sealed after the thing's last day is suggested.
  claim every box in boxes {
    if box.id != source.id
        and box.seal is none
        and sealing_day(box.things) is some(day)
        and last_needed(thing) < day {
      any place in result { place.box_id == box.id and place.is_suggested }
    }
  }

  // Each other open box is listed, and this settles whether it's suggested, even if the days tie.
  claim result.size == boxes.count(box => box.id != source.id and box.seal is none)
  claim every box in boxes {
    if box.id != source.id and box.seal is none {
      any place in result {
        place.box_id == box.id and place.is_suggested == suits(thing, source, box, today)
      }
    }
  }

  // The page lets a move delay a box only if it has shown a delay, so a suggestion mustn't show
  // one.
  claim every place in result {
    if place.is_suggested { place.days_sealed_later == 0 }
  }

  var places = List<Destination>()
  for at, box in boxes {
    invariant every earlier in boxes[..at] {
      if earlier.id != source.id and earlier.seal is none {
        places.has(destination(thing, source, earlier, today))
      }
    }

    if box.id != source.id and box.seal is none {
      places.push(destination(thing, source, box, today))
    }
  }

  places.sort_by(
    place => (
      (not place.is_suggested, place.days_sealed_later, place.open_until is none),
      (place.days_opened_sooner, place.things_kept_waiting, place.number),
    )
  )
  places
}

spec fn suits(thing: Thing, source: Box, box: Box, today: Date) -> Bool {
  day = sealing_day(box.things) else return true
  if last_needed(thing) <= today { return true }
  if last_needed(thing) != day { return last_needed(thing) < day }
  (some(theirs), some(ours)) = (holdup(box, today), holdup(source, today)) else return true
  ours.until != day or theirs.days_to_gain() <= ours.days_to_gain()
}

fn destination(thing: Thing, source: Box, box: Box, today: Date) -> Destination {
  claim result.box_id == box.id and result.number == box.number and result.name == box.details.name
  claim if sealing_day(box.things) is some(day) and last_needed(thing) < day { result.is_suggested }
  claim result.is_suggested == suits(thing, source, box, today)
  claim result.days_sealed_later == delay(box, thing, today)
  claim result.days_opened_sooner == days_sooner(box, thing, today)

  // Nobody is told that a move costs a day that has already passed.
  claim result.days_sealed_later <= max(0, days_between(today, last_needed(thing)))
  claim result.days_opened_sooner <= max(0, days_between(today, opening_day(box.things) else today))

  last_day = last_needed(thing)
  (open_until, days_sealed_later) = (sealing_day(box.things), delay(box, thing, today))
  Destination {
    box_id: box.id,
    number: box.number,
    name: box.details.name,
    open_until,
    days_sealed_later,
    days_opened_sooner: days_sooner(box, thing, today),
    things_kept_waiting: box.things.count(other => last_needed(other) < last_day),
    is_suggested: days_sealed_later == 0
      and not (open_until == last_day and has_more_to_gain(box, source, today)),
  }
}

// Two boxes that are held open until the same day could each take the other's things. Only one of
// them can gain by that, so we don't spoil it for the one that would gain more.
fn has_more_to_gain(box: Box, rival: Box, today: Date) -> Bool {
  (some(own), some(rivals)) = (holdup(box, today), holdup(rival, today)) else return false
  own.until == rivals.until and own.days_to_gain() > rivals.days_to_gain()
}

// Two boxes never both wait for the other: at least one is suggested for what holds the other open.
pub proof fn ties_leave_a_way_out(a: Box, b: Box, from_a: Thing, from_b: Thing, today: Date) {
  require sealing_day(a.things) == last_needed(from_a)
  require sealing_day(b.things) == last_needed(from_b)
  claim destination(from_a, a, b, today).is_suggested
    or destination(from_b, b, a, today).is_suggested
}
