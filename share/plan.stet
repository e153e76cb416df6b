// A household's plan, as the server sends it to one of its members.
import time { Date }

// A form shows the message that follows each `where`.
pub type Title = Text
  where not it.is_blank() and it.char_count() <= 60, "Enter a name of up to 60 characters."

pub type Room = Text where it.char_count() <= 40, "Keep the room to 40 characters."

pub data MoveDetails { name: Title, moving_day: Date }

// `room` is where the box goes in the new home, and may be blank.
pub data BoxDetails { name: Title, room: Room }

pub data Person { key id: Text, name: Text }

pub data Box { key id: Text, number: Int, details: BoxDetails }

pub data Plan {
  move_id: Text,
  move: MoveDetails,
  today: Date,  // in the move's time zone, so that everyone agrees on it
  me: Person,
  organizer: Person,
  is_organizer: Bool,
  people: List<Person>,
  boxes: List<Box>,  // in order of number
}
