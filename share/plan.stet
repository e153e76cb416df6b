// A household's plan, as the server sends it to one of its members.
import time { Date }
import unicode
import ./space { BoxSize, ThingSize }

// A form shows the message that follows each `where`.
pub type Title = Text
  where not it.is_blank() and it.char_count() <= 60, "Enter a name of up to 60 characters."

pub type Room = Text where it.char_count() <= 40, "Keep the room to 40 characters."

pub data MoveDetails { name: Title, moving_day: Date }

// `room` is where the box goes in the new home, and may be blank.
pub data BoxDetails { name: Title, room: Room }

// Rooms match whatever their capitals or outer spaces. This is empty for a blank one.
pub fn BoxDetails.room_key(self) -> Text { unicode.name_key(@room) }

// Someone's dates stay in the plan after they've left the household.
pub data Person { key id: Text, name: Text, has_left: Bool = false }

// How to name them when saying that they need something.
pub fn Person.label(self) -> Text {
  if @has_left { "{@name} (has left)" } else { @name }
}

pub data Dates { last_needed: Date, first_wanted: Date }

// Someone's dates for a thing start out keeping it from them for as short a time as possible.
pub fn Dates.to_start_from(moving_day: Date, sealed_on: Date?) -> Dates {
  Dates { last_needed: min(sealed_on else moving_day, moving_day), first_wanted: moving_day }
}

// One person's dates for one thing.
pub data Need {
  person: Person,
  dates: Dates,
  old_moving_day: Date? = none,  // the one that they were chosen for, while they're unchecked

  // Where "Shift" would put the last day, in an open box. It's none once they've checked, or left.
  shifts_to: Date? = none,
}

// Only someone whose dates are the only ones on a thing may rename or remove it.
pub data Thing {
  key id: Text,
  name: Title,
  size: ThingSize,
  needs: List<Need>,
  may_move: Bool,
  is_only_mine: Bool,
} where needs.size > 0

pub fn Thing.dates_of(self, person: Person) -> Dates? {
  @needs.first_where(need => need.person.id == person.id)?.dates
}

pub data Seal { sealer: Person, day: Date, is_unpacked: Bool, may_reopen: Bool }

pub data Box {
  key id: Text,
  number: Int,
  details: BoxDetails,
  size: BoxSize,
  things: List<Thing>,
  seal: Seal?,
}

pub fn Box.spaces_used(self) -> Int { @things.sum(thing => thing.size.spaces) }

pub data Plan {
  move_id: Text,
  move: MoveDetails,
  today: Date,  // in the move's time zone, so that everyone agrees on it
  me: Person,
  organizer: Person,
  is_organizer: Bool,
  people: List<Person>,
  boxes: List<Box>,  // in order of number
}
