// Short ways for the tests to write things and boxes.
import time { Date }
import ./plan { Box, BoxDetails, Dates, Need, Person, Seal, Thing }
import ./space { BoxSize, ThingSize }

const someone = Person { id: "someone", name: "Someone" }

// Counts from the start of March 2027, so 0 is February 28, and 32 is April 1.
pub fn day(number: Int) -> Date { Date.of(2027, 3, 1)?.plus_days(number - 1) else never }

// Each need is one person's last day needed and first day wanted.
pub fn thing(name: Str, needs: [(Int, Int)], size: ThingSize = :small) -> Thing {
  Thing { id: name, name, size, needs: needs.map(need), may_move: true, is_only_mine: false }
}

fn need(days: (Int, Int)) -> Need {
  Need { person: someone, dates: Dates { last_needed: day(days.0), first_wanted: day(days.1) } }
}

pub fn open_box(number: Int, things: [Thing], size: BoxSize = :unmeasured, room: Str = "") -> Box {
  Box {
    id: "{number}",
    number,
    details: BoxDetails { name: "A box", room },
    size,
    things,
    seal: none,
  }
}

pub fn sealed_box(number: Int, things: [Thing]) -> Box {
  seal = Seal { sealer: someone, day: day(1), is_unpacked: false, may_reopen: false }
  Box { ..open_box(number, things), seal }
}
