// The list that someone goes by when they seal a box. The server refuses if any of it has changed.
import time { Date }
import ./days { last_needed }
import ./plan { Box }

pub data Line { thing_id: Text, name: Text, last_needed: Date }

pub data Checklist { lines: List<Line>, moving_day: Date }

pub fn Checklist.new(box: Box, moving_day: Date) -> Checklist {
  lines =
    box.things.map(it => Line { thing_id: it.id, name: it.name, last_needed: last_needed(it) })
  Checklist { lines, moving_day }
}
