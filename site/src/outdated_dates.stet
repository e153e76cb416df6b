// Nobody's dates change when moving day does, so the page asks each person to look at their own.
import calls
import locale
import ../../share/plan { Box, Plan }
import ../../src/needs
import ./wording { day_text }

pub view ReviewPrompt(plan: Plan) {
  live count = plan.boxes.sum(box => box.things.count(thing => {
    thing.needs.any(need => need.is_outdated and need.person.id == plan.me.id)
  }))

  live moving_day = calls.deciding_on(plan.move.moving_day)

  if @count > 0 {
    <div class="card stack review">
      <h2>"Moving day is now {day_text(plan.move.moving_day, plan.today)}"</h2>
      <p>
        "You dated {@count.with_noun("thing", "things")} before it changed. Should those dates move with it?"
      </p>
      <div class="row">
        <button class="primary" on.click={await Server.needs.review(@moving_day.seen, :shift)}>
          "Shift my dates"
        </button>
        <button on.click={await Server.needs.review(@moving_day.seen, :keep)}>
          "Keep my dates"
        </button>
      </div>
      <small class="muted">
        "If you keep them, any on the wrong side of moving day become that day."
      </small>
    </div>
  }
}

pub fn outdated_warning(box: Box) -> Text? {
  outdated = box.things.flat_map(thing => thing.needs).filter(need => need.is_outdated)
  if outdated.is_empty() { return none }
  names = Map.of(outdated, need => (need.person.id, need.person.name)).values()
  verb = if names.size == 1 { "hasn't" } else { "haven't" }
  "{locale.list(names)} {verb} checked their dates since moving day changed."
}
