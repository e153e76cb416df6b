// What the suggestions need to know of a box. The plan compares each box with every other, so this
// is worked out once.
import time { Date }
import ./days { waits_until, last_needed, opening_day, sealing_day }
import ./holdups { holdup }
import ./plan { Box, BoxDetails }
import ./unchecked_dates { waiting_for }

pub data Outline {
  box_id: Text,
  number: Int,
  details: BoxDetails,
  room_key: Text,
  free_spaces: Int?,  // none if it's unmeasured
  open_until: Date?,
  waits_until: Date?,  // the day that it can be sealed, if nobody checks their dates
  is_waiting: Bool,    // for someone to check their dates
  opens_on: Date?,
  last_days: List<Date>,  // one for each thing
  held: Held?,
}

// `spaces` is what the things that hold the box open take.
pub data Held { until: Date, days_to_gain: Int, spaces: Int }

pub fn Outline.new(box: Box, today: Date) -> Outline {
  claim result.box_id == box.id and result.number == box.number and result.details == box.details
  claim result.open_until == sealing_day(box.things) and result.opens_on == opening_day(box.things)
  claim result.waits_until == box.things.map(waits_until).max()
  claim (result.free_spaces is none) == (box.size.spaces is none)
  claim if box.size.spaces is some(spaces) {
    result.free_spaces == spaces - box.things.sum(thing => thing.size.spaces)
  }

  claim (result.held is none) == (holdup(box, today) is none)
  claim if result.held is some(held) and holdup(box, today) is some(found) {
    held.until == found.until
      and held.days_to_gain == found.days_to_gain()
      and held.spaces == found.things.sum(thing => thing.size.spaces)
  }

  Outline {
    box_id: box.id,
    number: box.number,
    details: box.details,
    room_key: box.details.room_key(),
    free_spaces: box.size.spaces.map(spaces => spaces - box.spaces_used()),
    open_until: sealing_day(box.things),
    waits_until: box.things.map(waits_until).max(),
    is_waiting: not waiting_for(box.things, today).is_empty(),
    opens_on: opening_day(box.things),
    last_days: box.things.map(last_needed),
    held: holdup(box, today).map(found => Held {
      until: found.until,
      days_to_gain: found.days_to_gain(),
      spaces: found.things.sum(thing => thing.size.spaces),
    }),
  }
}

pub fn Outline.has_space_for(self, spaces: Int) -> Bool {
  free = @free_spaces else return true
  spaces <= free
}

pub fn Outline.shares_room_with(self, other: Outline) -> Bool {
  not @room_key.is_empty() and @room_key == other.room_key
}
