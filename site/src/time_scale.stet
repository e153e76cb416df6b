// Where each day falls along the timeline.
import time { Date }
import ../../share/days { days_between, opening_day }
import ../../share/plan { Plan }

// The days that are drawn, which are counted from moving day.
pub data Scale { moving_day: Date, days_before: Int, days_after: Int }

// The limits keep a far-off date, such as next Christmas, from squeezing all the rest.
pub fn Scale.new(plan: Plan) -> Scale {
  moving_day = plan.move.moving_day
  last_opening = plan.boxes.filter_map(box => opening_day(box.things)).max() else moving_day
  Scale {
    moving_day,
    days_before: (days_between(plan.today, moving_day) + 1).clamp(4, 42),
    days_after: (days_between(moving_day, last_opening) + 1).clamp(7, 35),
  }
}

// Returns a percentage of the width. A day that isn't drawn is put at the nearer end.
pub fn Scale.position(self, day: Date) -> F64 {
  length = @days_before + @days_after
  offset = (@days_before + days_between(@moving_day, day)).clamp(0, length)
  100.0 * F64(offset) / F64(length)
}

// The days to label, which are whole weeks from moving day.
pub fn Scale.ticks(self) -> List<Date> {
  step = if @days_before + @days_after > 42 { 14 } else { 7 }
  var ticks = List<Date>()
  for offset in 1 - @days_before..@days_after {
    if offset % step == 0 and @moving_day.plus_days(offset) is some(day) { ticks.push(day) }
  }

  ticks
}
