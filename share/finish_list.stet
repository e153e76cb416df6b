// The list that someone agrees to with "Done with all of it". The server refuses if it has changed.
import time { Date }
import ./checklist { Line }
import ./days { longest_needed_first }
import ./plan { Box, Person }

// The things that this person needs after today, each with their own last day.
pub fn still_needed(box: Box, person: Person, today: Date) -> List<Line> {
  longest_needed_first(box.things).filter_map(it => {
    until = try it.dates_of(person)?.last_needed
    if today < until { Line { thing_id: it.id, name: it.name, last_needed: until } } else { none }
  })
}
