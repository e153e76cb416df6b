// The next few boxes to seal or to open.
import time { Date }
import ../../share/days { opening_day, sealing_day, stage }
import ../../share/plan { Box, Plan }
import ../../share/unchecked_dates { waiting_for }
import ./seal_controls { SealButton, UnpackButton }
import ./wording { box_title, day_text, for_dates_of, how_soon }

const max_shown = 7

pub view NextUp(plan: Plan) {
  // All the sealing comes before any of the opening.
  live chores = plan.boxes
    .filter_map(box => next_day(box).map(day => (day, copy box)))
    .sorted_by(((day, box)) => (box.seal is not none, day))

  if @chores.is_empty() { return }
  <div class="stack next-up">
    <h2>"Next up"</h2>
    <ul class="list">
      for (day, box) in @chores[..min(max_shown, @chores.size)] key box.id {
        <Chore box={box} day={day} plan={plan}/>
      }
    </ul>
  </div>
}

fn next_day(box: Box) -> Date? {
  seal = box.seal else return sealing_day(box.things)
  if seal.is_unpacked { none } else { opening_day(box.things) }
}

view Chore(box: Box, day: Date, plan: Plan) {
  verb = if box.seal is none { "Seal" } else { "Open" }
  reached = stage(box, plan)

  <li>
    <div>
      <a href="/boxes/{box.number}">{box_title(box)}</a>
      if reached is :waiting {
        <small>"Waiting {for_dates_of(waiting_for(box.things, plan.today))}"</small>
      } else {
        <small>"{verb} on {day_text(day, plan.today)}, {how_soon(day, plan.today)}"</small>
      }
    </div>
    match reached {
      :ready_to_seal => <SealButton box={box} plan={plan} class="small"/>
      :ready_to_open => if box.seal is some(seal) {
        <UnpackButton box={box} seal={seal} class="small"/>
      }
      else => {}
    }
  </li>
}
