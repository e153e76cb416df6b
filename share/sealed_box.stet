// What someone goes by when they reopen a box, or mark it unpacked or still packed.
import time { Date }
import ./plan { Box, Seal }

pub data Packed { thing_id: Text, name: Text }

// This leaves out the dates, since those can change without the tape being cut.
pub data SealedBox { sealer_id: Text, day: Date, is_unpacked: Bool, contents: List<Packed> }

pub fn SealedBox.new(box: Box, seal: Seal) -> SealedBox {
  contents = box.things.map(it => Packed { thing_id: it.id, name: it.name })
  SealedBox { sealer_id: seal.sealer.id, day: seal.day, is_unpacked: seal.is_unpacked, contents }
}

// Who sealed it, when and with what in it. Marking it unpacked changes none of that.
pub fn SealedBox.packing(self) -> (Text, Date, List<Packed>) { (@sealer_id, @day, @contents) }
