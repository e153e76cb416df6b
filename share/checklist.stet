// What someone goes by when they seal a box or reopen one. The server refuses if any of it has
// changed.
import time { Date }
import ./days { last_needed }
import ./plan { Box, Seal }

pub data Line { thing_id: Text, name: Text, last_needed: Date }

pub data Checklist { lines: List<Line>, moving_day: Date }

pub fn Checklist.new(box: Box, moving_day: Date) -> Checklist {
  lines =
    box.things.map(it => Line { thing_id: it.id, name: it.name, last_needed: last_needed(it) })
  Checklist { lines, moving_day }
}

pub data Packed { thing_id: Text, name: Text }

// This leaves out the dates, since those can change without the tape being cut.
pub data SealedBox { sealer_id: Text, day: Date, is_unpacked: Bool, contents: List<Packed> }

pub fn SealedBox.new(box: Box, seal: Seal) -> SealedBox {
  contents = box.things.map(it => Packed { thing_id: it.id, name: it.name })
  SealedBox { sealer_id: seal.sealer.id, day: seal.day, is_unpacked: seal.is_unpacked, contents }
}
