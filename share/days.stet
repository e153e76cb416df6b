// The days on which a box is sealed and opened. The server and the page both work them out here.
import time { Date }
import ./plan { Box, Plan, Thing }
import ./unchecked_dates { waiting_for }

// This is negative if `to` is the earlier day.
pub fn days_between(from: Date, to: Date) -> Int {
  claim from.plus_days(result) == to
  claim (result > 0) == (from < to)

  Int(to.day_number()) - from.day_number()
}

// Counts just those of the days between that haven't passed.
pub fn days_to_come(from: Date, to: Date, today: Date) -> Int {
  claim if max(from, today) < to { max(from, today).plus_days(result) == to } else { result == 0 }

  max(0, days_between(max(from, today), to))
}

// This stops at the calendar's first day.
pub spec fn days_before(day: Date, count: Size) -> Date {
  opaque

  claim result <= day

  day.plus_days(-count) else Date { year: 0, month: 1, day: 1 }
}

// These three keep the calendar's arithmetic out of proofs about the saved rows.
pub proof fn days_before_keeps_order(count: Size) {
  claim every a: Date {
    every b: Date {
      if a <= b { days_before(a, count) <= days_before(b, count) }
    }
  }
}

pub proof fn more_days_before_is_earlier(fewer: Size, more: Size) {
  require fewer <= more
  claim every day: Date { days_before(day, more) <= days_before(day, fewer) }
}

pub proof fn days_to_come_are_within(from: Date, to: Date, today: Date, count: Size) {
  claim (days_to_come(from, to, today) <= count) == (days_before(to, count) <= max(from, today))
}

// The latest day that anyone needs the thing.
pub fn last_needed(thing: Thing) -> Date {
  claim every need in thing.needs { need.dates.last_needed <= result }
  claim any need in thing.needs { need.dates.last_needed == result }

  thing.needs.map(need => need.dates.last_needed).max() else panic("every thing has dates")
}

// This is the order of a box's screen.
pub fn longest_needed_first(things: [Thing]) -> List<Thing> {
  things.sorted_by(it => -last_needed(it).day_number())
}

// The earliest day that anyone wants it back.
pub fn first_wanted(thing: Thing) -> Date {
  claim every need in thing.needs { result <= need.dates.first_wanted }
  claim any need in thing.needs { need.dates.first_wanted == result }

  thing.needs.map(need => need.dates.first_wanted).min() else panic("every thing has dates")
}

// The sealing day of a box that holds these things.
pub fn sealing_day(things: [Thing]) -> Date? {
  claim (result is none) == things.is_empty()

  // Nobody needs anything after it, and it's no later than it has to be.
  claim if result is some(day) {
    every thing in things {
      every need in thing.needs { need.dates.last_needed <= day }
    }
  }

  claim if result is some(day) {
    any thing in things {
      any need in thing.needs { need.dates.last_needed == day }
    }
  }

  things.map(last_needed).max()
}

pub fn opening_day(things: [Thing]) -> Date? {
  claim (result is none) == things.is_empty()

  // Nobody wants anything before it, and it's no earlier than it has to be.
  claim if result is some(day) {
    every thing in things {
      every need in thing.needs { day <= need.dates.first_wanted }
    }
  }

  claim if result is some(day) {
    any thing in things {
      any need in thing.needs { need.dates.first_wanted == day }
    }
  }

  things.map(first_wanted).min()
}

// How long a box waits for the thing, if nobody checks their dates before then.
pub fn waits_until(thing: Thing) -> Date {
  claim last_needed(thing) <= result
  claim every need in thing.needs {
    if need.shifts_to is some(day) { day <= result }
  }

  claim result == last_needed(thing) or any need in thing.needs { need.shifts_to == result }

  days = thing.needs.map(it => max(it.dates.last_needed, it.shifts_to else it.dates.last_needed))
  days.max() else panic("every thing has dates")
}

pub type Stage = empty | in_use | waiting | ready_to_seal | sealed | ready_to_open | unpacked

pub fn stage(box: Box, plan: Plan) -> Stage {
  if box.seal is some(seal) {
    if seal.is_unpacked { return :unpacked }

    // If the move has been put off, an opening day can come before it.
    has_moved = plan.move.moving_day <= plan.today
    is_wanted = opening_day(box.things) is some(day) and day <= plan.today
    return if has_moved and is_wanted { :ready_to_open } else { :sealed }
  }

  day = sealing_day(box.things) else return :empty
  if plan.today < day { return :in_use }
  if waiting_for(box.things, plan.today).is_empty() { :ready_to_seal } else { :waiting }
}
