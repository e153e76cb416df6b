// Where else a thing could go.
import time { Date }
import ./days { days_between, first_wanted, last_needed, opening_day, sealing_day }
import ./holdups { holdup }
import ./plan { Box, Thing }

// Another open box, and what moving the thing there would do to it.
pub data Destination {
  key box_id: Text,
  number: Int,
  name: Text,
  open_until: Date?,  // none for an empty box
  days_sealed_later: Int,
  days_opened_sooner: Int,
  things_kept_waiting: Int,
  is_suggested: Bool,
}

// Returns whether a box can take the thing without waiting any longer to be sealed.
pub fn takes_without_delay(box: Box, thing: Thing) -> Bool {
  claim result
    == (box.things.is_empty()
      or any other in box.things { last_needed(thing) <= last_needed(other) })

  day = sealing_day(box.things) else return true
  last_needed(thing) <= day
}

// The boxes that a thing could move to from `source`, with the best first.
pub fn destinations(thing: Thing, source: Box, boxes: [Box], today: Date) -> List<Destination> {
  // Each is another open box, and one that's suggested doesn't have to wait for the thing.
  claim every place in result {
    any box in boxes {
      box.id == place.box_id
        and box.id != source.id
        and box.seal is none
        and (not place.is_suggested or takes_without_delay(box, thing))
    }
  }

  // Every other open box that's sealed after the thing's last day is suggested.
  claim every box in boxes {
    if box.id != source.id
        and box.seal is none
        and sealing_day(box.things) is some(day)
        and last_needed(thing) < day {
      any place in result { place.box_id == box.id and place.is_suggested }
    }
  }

  var places = List<Destination>()
  for at, box in boxes {
    invariant every earlier in boxes[..at] {
      if earlier.id != source.id and earlier.seal is none {
        places.has(destination(thing, source, earlier, today))
      }
    }

    if box.id != source.id and box.seal is none {
      places.push(destination(thing, source, box, today))
    }
  }

  places.sort_by(
    place => (
      (not place.is_suggested, place.days_sealed_later, place.open_until is none),
      (place.days_opened_sooner, place.things_kept_waiting, place.number),
    )
  )
  places
}

fn destination(thing: Thing, source: Box, box: Box, today: Date) -> Destination {
  claim result.box_id == box.id
  claim if sealing_day(box.things) is some(day) and last_needed(thing) < day { result.is_suggested }

  (last_day, first_day) = (last_needed(thing), first_wanted(thing))
  open_until = sealing_day(box.things)
  Destination {
    box_id: box.id,
    number: box.number,
    name: box.details.name,
    open_until,
    days_sealed_later: max(0, days_between(open_until else last_day, last_day)),
    days_opened_sooner: max(0, days_between(first_day, opening_day(box.things) else first_day)),
    things_kept_waiting: box.things.count(other => last_needed(other) < last_day),
    is_suggested: takes_without_delay(box, thing)
      and not (open_until == last_day and has_more_to_gain(box, source, today)),
  }
}

// Two boxes that are held open until the same day could each take the other's things. Only one of
// them can gain by that, so we don't spoil it for the one that would gain more.
fn has_more_to_gain(box: Box, rival: Box, today: Date) -> Bool {
  (some(own), some(rivals)) = (holdup(box, today), holdup(rival, today)) else return false
  own.until == rivals.until and own.days_to_gain() > rivals.days_to_gain()
}
