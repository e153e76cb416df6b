// What someone goes by when they're done with a box, seal it or reopen it. The server refuses if
// any of it has changed.
import time { Date }
import ./days { last_needed, longest_needed_first }
import ./plan { Box, Person, Seal }

pub data Line { thing_id: Text, name: Text, last_needed: Date }

pub data Checklist { lines: List<Line>, moving_day: Date }

pub fn Checklist.new(box: Box, moving_day: Date) -> Checklist {
  lines =
    box.things.map(it => Line { thing_id: it.id, name: it.name, last_needed: last_needed(it) })
  Checklist { lines, moving_day }
}

// The things that this person needs after today, each with their own last day.
pub fn still_needed(box: Box, person: Person, today: Date) -> List<Line> {
  longest_needed_first(box.things).filter_map(it => {
    until = try it.dates_of(person)?.last_needed
    if today < until { Line { thing_id: it.id, name: it.name, last_needed: until } } else { none }
  })
}

pub data Packed { thing_id: Text, name: Text }

// This leaves out the dates, since those can change without the tape being cut.
pub data SealedBox { sealer_id: Text, day: Date, is_unpacked: Bool, contents: List<Packed> }

pub fn SealedBox.new(box: Box, seal: Seal) -> SealedBox {
  contents = box.things.map(it => Packed { thing_id: it.id, name: it.name })
  SealedBox { sealer_id: seal.sealer.id, day: seal.day, is_unpacked: seal.is_unpacked, contents }
}
