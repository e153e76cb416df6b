// A box's two days, as they're written on its label.
import time { Date }
import ../../share/days { opening_day, sealing_day }
import ../../share/plan { Box }
import ./wording { day_text, how_soon }

pub view BoxDays(box: Box, today: Date, says_how_soon: Bool = false, ...dl) {
  sealing = sealing_day(box.things) else return
  opening = opening_day(box.things) else return
  <dl ...>
    for (term, day) in [("Sealing day", sealing), ("Opening day", opening)] key term {
      <div>
        <dt>{term}</dt>
        <dd>{day_text(day, today)}</dd>
        if says_how_soon { <dd>{how_soon(day, today)}</dd> }
      </div>
    }
  </dl>
}
