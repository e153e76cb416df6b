// Finds what's holding a box open.
import time { Date }
import ./days { days_between, last_needed, sealing_day }
import ./plan { Box, Thing }

pub data Holdup {
  things: List<Thing>,  // There are several if they tie.
  until: Date,          // the box's sealing day

  // When the box could be sealed without them. It's none if they're all that it holds.
  day_without: Date?,
}

pub fn Holdup.days_to_gain(self) -> Int {
  claim if @day_without is some(day) { day.plus_days(result) == @until } else { result == 0 }

  days_between(@day_without else @until, @until)
}

pub fn holdup(box: Box, today: Date) -> Holdup? {
  claim (result is not none)
    == (box.seal is none and any thing in box.things { today < last_needed(thing) })

  // It names all the things that are needed on the sealing day, and blames no other.
  claim if result is some(found) {
    sealing_day(box.things) == found.until
      and found.things == box.things.filter(thing => last_needed(thing) == found.until)
  }

  // The earlier day that it offers is one on which the rest really could be sealed.
  claim if result is some(found) and found.day_without is some(day) {
    today <= day and day < found.until and every thing in box.things {
      last_needed(thing) == found.until or last_needed(thing) <= day
    }
  }

  // It offers one whenever anything is done with sooner, and none could be earlier.
  claim if result is some(found) and any thing in box.things { last_needed(thing) < found.until } {
    found.day_without is some(day)
      and (day == today or any thing in box.things { last_needed(thing) == day })
  }

  // If everything is needed equally long, it promises no gain.
  claim if result is some(found) and found.day_without is not none {
    any thing in box.things { last_needed(thing) < found.until }
  }

  until = try sealing_day(box.things)
  if box.seal is not none or until <= today { return none }
  Holdup {
    things: box.things.filter(thing => last_needed(thing) == until),
    until,
    day_without: latest_before(box.things, until).map(day => max(day, today)),
  }
}

// The sealing day of just those things that are done with before `day`.
fn latest_before(things: [Thing], day: Date) -> Date? {
  things.map(last_needed).filter(other => other < day).max()
}

// The open boxes that have the latest sealing day.
pub fn last_to_close(boxes: [Box]) -> List<Box> {
  claim result == boxes.filter(box => is_last_to_close(box, boxes))

  // The page says that the last box is closed when there's none, so no open box may be overlooked.
  claim result.is_empty() == every box in boxes { box.seal is not none or box.things.is_empty() }

  // Once one of them can be sealed, nobody needs anything that's in any open box.
  claim every last in result {
    sealing_day(last.things) is some(day) and every box in boxes {
      box.seal is not none or every thing in box.things {
        every need in thing.needs { need.dates.last_needed <= day }
      }
    }
  }

  open = boxes.filter(box => box.seal is none)
  latest = open.filter_map(box => sealing_day(box.things)).max() else return []
  proof filter_same(
    boxes,
    box => is_last_to_close(box, boxes),
    box => box.seal is none and sealing_day(box.things) == latest,
  )

  boxes.filter(box => box.seal is none and sealing_day(box.things) == latest)
}

spec fn is_last_to_close(box: Box, boxes: [Box]) -> Bool {
  day = sealing_day(box.things) else return false
  box.seal is none and every other in boxes {
    if other.seal is none and sealing_day(other.things) is some(other_day) { other_day <= day }
  }
}
